// Unpacks the browser's pointer events, whose places are in pixels, into places on the sheet.
import browser
import vectors { vec2 }
import extra/gestures { Motion }
import ../geometry/shapes { Spot }
import ../sketching/camera { sheet_size }
import ../state/viewpoint

fn units_a_pixel(event: PointerEvent) -> F64 {
  sheet_size / max(min(event.width, event.height), 1.0)
}

// In the sheet's units, from its middle.
pub fn on_sheet(x: F64, y: F64, event: PointerEvent) -> Spot {
  vec2(x - event.width / 2.0, y - event.height / 2.0) * units_a_pixel(event)
}

// The place in the drawing that's under the pointer, however the sheet is zoomed and slid.
pub fn in_drawing(event: PointerEvent) -> Spot {
  viewpoint.current.to_drawing(on_sheet(event.x, event.y, event))
}

// How far a motion went, in the sheet's units.
pub fn distance(motion: Motion, event: PointerEvent) -> Spot {
  vec2(motion.dx, motion.dy) * units_a_pixel(event)
}

// An event for each place that the pointer has passed since its last one. They're measured from its
// press, so that a page which scrolls meanwhile can't bend a stroke.
pub fn each_move(event: PointerEvent, press: PointerEvent) -> List<PointerEvent> {
  places_passed(event).map(((client_x, client_y)) => PointerEvent {
    ..press,
    x: press.x + client_x - press.client_x,
    y: press.y + client_y - press.client_y,
    client_x,
    client_y,
  })
}

// A busy page gets one event for several moves. Not every browser says what they were.
fn places_passed(event: PointerEvent) -> List<(F64, F64)> {
  whole = browser.event_of(event.handle)?.as<browser.PointerEvent>() else panic("it's a pointer's")
  moves = if whole.supports("getCoalescedEvents") { whole.get_coalesced_events() } else { [] }
  if moves.is_empty() { return [(event.client_x, event.client_y)] }
  moves.map(each => (each.client_x, each.client_y))
}
