// What the pointer does on the sheet.
import browser
import vectors { vec2 }
import extra/gestures
import ../geometry/shapes { Spot }
import ../pointer/pencil
import ./cluster
import ./picture
import ./viewpoint
import ../sketching/camera { sheet_size }

const degrees_a_pixel = 0.4

pub table Tool | title: Str | hint: Str {
  draw         | "Draw"     | "Drag from a crystal's root to its tip, and wobble to make it thicker."
  turn         | "Turn"     | "Drag to turn the cluster. Scroll or pinch to zoom."
  move         | "Move"     | "Drag a crystal through its neighbors, or drag the paper to slide it."
}

type Gesture = idle | drawing | turning | moving | panning

pub var tool = Tool.draw
var pointers = gestures.Pointers.new()
var gesture = Gesture.idle

// The presses that make up the gesture: one pen or mouse, or else any number of fingers.
var presses: List<PointerEvent> = []

fn units_a_pixel(event: PointerEvent) -> F64 {
  sheet_size / max(min(event.width, event.height), 1.0)
}

fn on_sheet(x: F64, y: F64, event: PointerEvent) -> Spot {
  vec2(x - event.width / 2.0, y - event.height / 2.0) * units_a_pixel(event)
}

fn in_drawing(event: PointerEvent) -> Spot {
  viewpoint.current.to_drawing(on_sheet(event.x, event.y, event))
}

pub fn take_up(chosen: Tool) { @tool = chosen }

pub fn press(event: PointerEvent) {
  if not event.touch {
    @pointers = gestures.Pointers.new()
    @presses = []
  }

  @presses.push(event)
  @pointers.press(event)
  abandon()
  viewpoint.set_spinning(false)
  @gesture = begin(event)
}

fn begin(event: PointerEvent) -> Gesture {
  if @pointers.count() > 1 or event.button == 1 { return :panning }
  if event.shift or event.button != 0 { return :turning }
  match @tool {
    :draw => {
      pencil.begin(in_drawing(event))
      :drawing
    }
    :turn => :turning
    :move => {
      select_under(event)
      if cluster.selection is none { :panning } else { :moving }
    }
  }
}

fn select_under(event: PointerEvent) { cluster.select(picture.seen.touch(in_drawing(event))?.body) }

pub fn move(event: PointerEvent) {
  if @gesture == :drawing { return extend_stroke(event) }
  motion = @pointers.move(event) else return
  match @gesture {
    :idle | :drawing => {}
    :turning => viewpoint.turn_by(motion.dx * degrees_a_pixel, motion.dy * degrees_a_pixel)
    :moving => carry(vec2(motion.dx, motion.dy) * units_a_pixel(event))
    :panning => pan_and_zoom(motion, event)
  }
}

// Places are measured from the press, so a hand that's still scrolling the page can't bend them.
fn extend_stroke(event: PointerEvent) {
  start = @presses.first_where(held => held.id == event.id) else return
  for (client_x, client_y) in places_passed(event) {
    (x, y) = (start.x + client_x - start.client_x, start.y + client_y - start.client_y)
    passed = PointerEvent { ..start, x, y, client_x, client_y }

    // Otherwise a stroke that came back to its start could be taken for a click.
    _ = @pointers.move(passed)
    pencil.extend([in_drawing(passed)])
  }
}

// A busy page gets one event for several moves. Not every browser says what they were.
fn places_passed(event: PointerEvent) -> List<(F64, F64)> {
  whole = browser.event_of(event.handle)?.as<browser.PointerEvent>() else panic("it's a pointer's")
  moves = if whole.supports("getCoalescedEvents") { whole.get_coalesced_events() } else { [] }
  if moves.is_empty() { return [(event.client_x, event.client_y)] }
  moves.map(each => (each.client_x, each.client_y))
}

// Moves the selected crystal across the sheet, at the depth that it's at.
fn carry(distance: Spot) {
  in_space = viewpoint.turn.inverse().rotate(shapes.under(distance / viewpoint.current.zoom, 0.0))
  cluster.adjust(held => held.move_by(in_space))
}

pub fn scroll(event: PointerEvent) {
  event.prevent_default()
  pan_and_zoom(gestures.wheel(event, always_zooms: true), event)
}

fn pan_and_zoom(motion: gestures.Motion, event: PointerEvent) {
  viewpoint.pan_by(vec2(motion.dx, motion.dy) * units_a_pixel(event))
  viewpoint.zoom_by(motion.scale, on_sheet(motion.x, motion.y, event))
}

// Returns false if the pointer had no part in the gesture.
fn end_press(event: PointerEvent) -> Bool {
  count = @presses.size
  @presses.retain(held => held.id != event.id)
  @presses.size < count
}

pub fn lift(event: PointerEvent) {
  if @gesture == :drawing { extend_stroke(event) }
  if not end_press(event) { return }
  if @pointers.lift(event) {
    abandon()
    return select_under(event)
  }

  if @gesture == :drawing { pencil.finish() }
  if @gesture == :moving { cluster.keep_adjustment() }
  @gesture = :idle
}

pub fn cancel(event: PointerEvent) {
  if not end_press(event) { return }
  @pointers.cancel(event)
  abandon()
}

// Drops whatever the pointer is in the middle of.
pub fn abandon() {
  @gesture = :idle
  pencil.abandon()
  cluster.drop_adjustment()
}
