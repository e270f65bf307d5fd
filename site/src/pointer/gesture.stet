// Decides what a press on the sheet is for, and passes its moves on to the module that does that.
import extra/gestures
import ../state/cluster
import ../state/picture
import ../state/viewpoint
import ./drags
import ./events
import ./pencil
import ./presses

pub table Tool | title: Str | hint: Str {
  draw         | "Draw"     | "Drag from a crystal's root to its tip, and wobble to make it thicker."
  turn         | "Turn"     | "Drag to turn the cluster. Scroll or pinch to zoom."
  move         | "Move"     | "Drag a crystal through its neighbors, or drag the paper to slide it."
}

type Gesture = idle | drawing | turning | moving | sliding

pub var tool = Tool.draw
var current = Gesture.idle

pub fn take_up(chosen: Tool) { @tool = chosen }

pub fn press(event: PointerEvent) {
  presses.add(event)
  abandon()
  viewpoint.set_spinning(false)
  @current = begin(event)
}

fn begin(event: PointerEvent) -> Gesture {
  if presses.count() > 1 or event.button == 1 { return :sliding }
  if event.shift or event.button != 0 { return :turning }
  match @tool {
    :draw => {
      pencil.begin(events.in_drawing(event))
      :drawing
    }
    :turn => :turning
    :move => {
      select_under(event)
      if cluster.selection is none { :sliding } else { :moving }
    }
  }
}

fn select_under(event: PointerEvent) {
  cluster.select(picture.seen.touch(events.in_drawing(event))?.body)
}

pub fn move(event: PointerEvent) {
  if @current == :drawing { return extend_stroke(event) }
  motion = presses.follow(event) else return
  match @current {
    :idle | :drawing => {}
    :turning => drags.turn_cluster(motion)
    :moving => drags.move_crystal(motion, event)
    :sliding => drags.slide_and_zoom(motion, event)
  }
}

fn extend_stroke(event: PointerEvent) {
  for passed in presses.trace(event) { pencil.extend(events.in_drawing(passed)) }
}

pub fn lift(event: PointerEvent) {
  if @current == :drawing { extend_stroke(event) }
  release = presses.lift(event) else return
  if release == :click {
    abandon()
    return select_under(event)
  }

  if @current == :drawing { pencil.finish() }
  if @current == :moving { cluster.keep_adjustment() }
  @current = :idle
}

pub fn cancel(event: PointerEvent) {
  if presses.cancel(event) { abandon() }
}

// Drops whatever the pointer is in the middle of.
pub fn abandon() {
  @current = :idle
  pencil.abandon()
  cluster.drop_adjustment()
}

pub fn scroll(event: PointerEvent) {
  event.prevent_default()
  drags.slide_and_zoom(gestures.wheel(event, always_zooms: true), event)
}
