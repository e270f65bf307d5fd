// What the pointer does on the sheet.
import vectors { vec2 }
import extra/gestures
import extra/space { Quat }
import widgets/toasts
import ../geometry/shapes { Spot }
import ../minerals/crystal { Crystal }
import ../minerals/habit
import ../sketching/hardening { Luck }
import ../sketching/stroke
import ./choices
import ./cluster
import ./picture

// A square of this many units fits the middle of the sheet, whatever its shape.
pub const sheet_size = 800.0

type Gesture = idle | drawing(Luck)

var pointers = gestures.Pointers.new()
var gesture = Gesture.idle

// The stroke that's being drawn. It stays after the pen is lifted, to fade as its crystal grows.
pub var trail: List<Spot> = []

pub live is_drawing = @gesture is :drawing(_)

// The crystal that the stroke would become if the pen were lifted now.
pub live preview = if @gesture is :drawing(luck) { hardened(luck) } else { none }

fn hardened(luck: Luck) -> Crystal? {
  hardening.harden(try stroke.read(@trail), choices.mineral, luck, picture.seen, Quat.identity())
}

fn on_sheet(event: PointerEvent) -> Spot {
  from_middle = vec2(event.x - event.width / 2.0, event.y - event.height / 2.0)
  from_middle * (sheet_size / max(min(event.width, event.height), 1.0))
}

fn try_luck() -> Luck {
  Luck {
    slope: 0.2 + F64(Random.below(30)) / 100.0,
    twist: F64(Random.below(360)),
    variation: Random.below(habit.variations),
  }
}

pub fn press(event: PointerEvent) {
  @pointers.press(event)
  abandon()
  if @pointers.count() == 1 and event.button == 0 {
    @gesture = :drawing(try_luck())
    @trail = [on_sheet(event)]
  }
}

pub fn move(event: PointerEvent) {
  if @pointers.move(event) is none { return }
  if @is_drawing { @trail.push(on_sheet(event)) }
}

pub fn lift(event: PointerEvent) {
  if @pointers.lift(event) { return abandon() }
  if @is_drawing { finish_stroke() }
  @gesture = :idle
}

fn finish_stroke() {
  if @preview is some(newest) {
    cluster.add(newest)
  } else if stroke.read(@trail) is none {
    toasts.show("That stroke was too short to harden. Try a longer one.")
  } else {
    toasts.show("That's off the edge of the paper. Draw nearer the middle.")
  }
}

pub fn cancel(event: PointerEvent) {
  @pointers.cancel(event)
  abandon()
}

// Drops whatever the pointer is in the middle of.
pub fn abandon() {
  @gesture = :idle
  @trail = []
}
