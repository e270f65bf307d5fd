// A touch beside a stylus or a mouse is the hand that holds it. Its events are stopped at the
// window, so that no control has to know of this rule, and the browser doesn't act on them either.
import browser
import ../state/cluster
import ./scroll_lock

// The kinds of pointer that are down, other than fingers.
var kinds_down = Set<Text>()

pub live is_stylus_or_mouse_down = not @kinds_down.is_empty()

// The fingers that still count, by their pointers' ids, with the elements that each landed in.
var fingers = Map<Int, List<EventTarget>>()

// The browser works its sliders, taps and scrolling from touch events, which have other ids, and
// which some styluses send too. These are the ones that count.
var touches = Set<Int>()

// What came down last. The first touch event follows straight on, and so is known by this.
type Press = stylus_or_mouse | finger | palm
var newest = Press.finger

task listen {
  window.on_pointerdown(event => press(event), capture: true)
  window.on_pointermove(event => follow(event), capture: true)
  window.on_pointerup(event => lift(event), capture: true)
  window.on_pointercancel(event => cancel(event), capture: true)
  window.on_touchstart(event => start_touches(event), capture: true, passive: false)
  window.on_touchmove(event => screen_touches(event), capture: true, passive: false)
  window.on_touchend(event => end_touches(event), capture: true, passive: false)
  window.on_touchcancel(event => end_touches(event), capture: true)
  window.on_click(event => screen_tap(event), capture: true)
  window.on_contextmenu(event => screen_tap(event), capture: true)

  // The browser's menu keeps the release from the page.
  window.on_contextmenu(event => if not event.default_prevented { @kinds_down.clear() })
  await until false
}

// In some browsers, a click's or a menu's event doesn't say what made it.
fn is_touch(event: browser.PointerEvent) -> Bool {
  event.supports("pointerType") and event.pointer_type == "touch"
}

fn press(event: browser.PointerEvent) {
  @newest = if not is_touch(event) {
    :stylus_or_mouse
  } else if @is_stylus_or_mouse_down {
    :palm
  } else {
    :finger
  }

  match @newest {
    :stylus_or_mouse => {
      @kinds_down.add(event.pointer_type)
      rest_fingers()
    }
    :finger => @fingers[event.pointer_id] = event.composed_path()
    :palm => ignore(event)
  }
}

// What they have done by now stands, and whatever they were holding is told to let go.
fn rest_fingers() {
  if not @fingers.is_empty() { cluster.keep_adjustment() }
  for id, elements in @fingers {
    if elements.first_where(each => should_be_told(each)) is some(held) { call_off(id, held) }
  }

  @fingers.clear()
  @touches.clear()
}

// A line of the drawing may have gone since the finger landed on it. A slider is worked by touch
// events, so it stops by itself, and telling it would take back what the finger had done.
fn should_be_told(held: EventTarget) -> Bool {
  element = held.as<Element>() else return false
  element.is_connected and not element.matches("input[type=range]")
}

// An event is the only way to tell a ready-made part, such as the print's preview.
action call_off(id: Int, held: EventTarget) {
  overlap if running

  _ = await held.dispatch_event(
    browser.PointerEvent("pointercancel", pointer_id: id, pointer_type: "touch", bubbles: true)
  )
}

fn follow(event: browser.PointerEvent) {
  if is_touch(event) {
    if not @fingers.has(event.pointer_id) { ignore(event) }
  } else if event.buttons == 0 {
    // It may have been let go where the page couldn't hear.
    _ = @kinds_down.swap_remove(event.pointer_type)
  }
}

fn lift(event: browser.PointerEvent) {
  follow(event)
  _ = @fingers.swap_remove(event.pointer_id)
  _ = @kinds_down.swap_remove(event.pointer_type)
}

fn cancel(event: browser.PointerEvent) {
  // The page's own come from `call_off`, and have to get through.
  if not event.is_trusted { return }

  // The browser cancels a finger when it takes it over to scroll.
  if @fingers.has(event.pointer_id) { scroll_lock.note_scrolling() }
  lift(event)
}

fn start_touches(event: TouchEvent) {
  if @newest != :palm {
    for touch in event.changed_touches { @touches.add(touch.identifier) }
  }

  screen_touches(event)
}

fn screen_touches(event: TouchEvent) {
  if not event.changed_touches.any(touch => @touches.has(touch.identifier)) { ignore(event) }
}

fn end_touches(event: TouchEvent) {
  screen_touches(event)
  for touch in event.changed_touches { _ = @touches.swap_remove(touch.identifier) }
  if event.touches.is_empty() { scroll_lock.note_no_touches() }
}

// A tap comes after its touch has ended, and a long press may too.
fn screen_tap(event: browser.PointerEvent) {
  if is_touch(event) and @newest != :finger { ignore(event) }
}

fn ignore(event: Event) {
  event.stop_immediate_propagation()
  if event.cancelable { event.prevent_default() }
}
