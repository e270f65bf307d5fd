// Holds the page still while a stylus or a mouse is down, if a hand had begun to scroll it. By then
// the browser has taken the touch over, and only hiding the overflow stops it.
import browser
import ./resting_hand

// The page's width while a finger is scrolling it. Hiding the overflow takes the scroll bar away
// too, so the page is held at this.
var scrolling_width: Int? = none

live held_width = if resting_hand.is_stylus_or_mouse_down { @scrolling_width } else { none }

// resting_hand.stet calls these two, since it keeps some of their events from any other listener.
pub fn note_scrolling() {
  if document.scrolling_element is some(root) { @scrolling_width = root.client_width }
}

pub fn note_no_touches() { @scrolling_width = none }

pub view LockableMain(children: view(), ...main) {
  <main
    class.held-still={@held_width is not none}
    style.width={if @held_width is some(width) { "{width}px" } else { none }}
    ...
  >
    children()
  </main>
}
