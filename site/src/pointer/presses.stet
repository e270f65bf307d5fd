// The pointers that are down on the sheet: one stylus or mouse, or else any number of fingers.
import extra/gestures { Motion, Pointers }
import ./events

var pointers = Pointers.new()

// The event with which each of them came down.
var held: List<PointerEvent> = []

pub fn count() -> Size { @pointers.count() }

pub fn add(event: PointerEvent) {
  // Only fingers act together. A stylus or a mouse takes over from whatever was down, such as a
  // mouse whose release the page never heard, or the two would be taken for a pinch.
  if not event.touch {
    @pointers = Pointers.new()
    @held = []
  }

  @held.push(event)
  @pointers.press(event)
}

// It's none if the pointer isn't down, or if its press may still be a click.
pub fn follow(event: PointerEvent) -> Motion? { @pointers.move(event) }

// Follows a pointer through every place that it has passed, and returns an event for each.
pub fn trace(event: PointerEvent) -> List<PointerEvent> {
  press = @held.first_where(each => each.id == event.id) else return []
  moves = events.each_move(event, press)

  // Otherwise a stroke that came back to its start could be taken for a click.
  for passed in moves { _ = @pointers.move(passed) }
  moves
}

pub type Release = click | drag

// It's none if the pointer wasn't down on the sheet.
pub fn lift(event: PointerEvent) -> Release? {
  if not forget(event) { return none }
  if @pointers.lift(event) { Release.click } else { Release.drag }
}

// Returns false if the pointer wasn't down on the sheet.
pub fn cancel(event: PointerEvent) -> Bool {
  if not forget(event) { return false }
  @pointers.cancel(event)
  true
}

fn forget(event: PointerEvent) -> Bool {
  before = @held.size
  @held.retain(each => each.id != event.id)
  @held.size < before
}
