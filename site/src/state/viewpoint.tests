import test_tabs { BrowserTab, css, wait }
import ../page_helpers {
  blank_tab, caption, desktop_tab, drag, extent, hold, in_window, ink, sheet, tab_with,
}

with test_tabs

const off_center = [(-100.0, 0.0), (300.0, 0.0)]

// How wide the drawing is on the screen, in pixels.
fn width(tab: BrowserTab) -> F64 { tab.bounding_box(css(".drawing .tints")).width }

fn middle(tab: BrowserTab) -> F64 {
  tab.bounding_box(css(".drawing .tints")).x + width(tab) / 2.0
}

test "a drag turns the cluster about its middle, with the Turn tool or with Shift" {
  tab = tab_with([off_center])
  before = middle(tab)
  if each(true, false) { tab.click("Turn") } else { tab.key_down("shift") }

  // The tip already leans toward the viewer, so a drag to the left swings it further that way.
  drag(tab, [(0.0, 200.0), (-150.0, 200.0)])
  expect extent(tab, 1).width() < 280.0 and middle(tab).is_near(before, 10.0)
  expect caption(tab) == "Quartz, 1 crystal"
}

test "the arrow keys turn it, the turn outlasts a reload, and it can be reset" {
  tab = tab_with([off_center])
  before = ink(tab, 1, "outline")
  tab.press(each("left", "right", "up", "down"))
  turned = ink(tab, 1, "outline")
  wait(1s)
  tab.reload()
  expect turned != before and ink(tab, 1, "outline") == turned
  tab.click("Reset the view")
  expect ink(tab, 1, "outline") == before
}

test "a crystal lands under its stroke on a sheet that's turned and zoomed" {
  tab = blank_tab()
  for key in ["left", "left", "left", "down", "-"] { tab.press(key) }
  hold(tab, off_center)
  promised = tab.attribute(css(".preview .outline"), "d")
  tab.pointer_up()
  wait(600ms)
  expect promised == ink(tab, 1, "outline")
  expect extent(tab, 1).left.is_near(-125.0, 3.0) and extent(tab, 1).right.is_near(375.0, 3.0)
}

test "a blank sheet starts with the first view" {
  tab = tab_with([off_center])
  tab.press("-")
  tab.click("Blank sheet")
  drag(tab, off_center)
  expect extent(tab, 1).width().is_near(400.0, 3.0)
}

test "the cluster spins until the pointer touches the sheet" {
  tab = tab_with([off_center])
  before = ink(tab, 1, "outline")
  tab.click("Spin")
  wait(1s)
  drag(tab, [(0.0, 300.0)])
  stopped = ink(tab, 1, "outline")
  wait(1s)
  expect stopped != before and ink(tab, 1, "outline") == stopped
}

test "the wheel zooms, and Fit fills the sheet" {
  tab = tab_with([off_center])
  before = width(tab)
  tab.scroll_by(sheet, 0.0, 200.0)
  expect width(tab) < before * 0.9
  tab.click("Fit to the sheet")
  expect (width(tab) / before).is_near(688.0 / 400.0, 0.03)
}

test "a second finger turns a stroke into a pinch" {
  tab = tab_with([off_center])
  before = width(tab)
  tab.finger_down(sheet, -150.0, 100.0)
  tab.finger_move(sheet, -50.0, 100.0)
  tab.finger_down(sheet, 50.0, 100.0, finger: 2)
  tab.finger_move(sheet, 150.0, 100.0, finger: 2)
  tab.finger_up(finger: 2)
  tab.finger_up()
  expect caption(tab) == "Quartz, 1 crystal" and (width(tab) / before).is_near(2.0, 0.05)
}

test "the first specimen spins" {
  tab = test_tabs.open_tab("/")
  before = ink(tab, 7, "outline")
  tab.click("Spin")
  wait(300ms)
  expect ink(tab, 7, "outline") != before
}

test "Move slides the drawing from bare paper, which is neither a step nor work" {
  tab = desktop_tab()
  tab.click("Move")
  before = tab.bounding_box(css(".drawing"))
  drag(tab, in_window(tab, [(300.0, 150.0), (400.0, 200.0)]))
  after = tab.bounding_box(css(".drawing"))
  expect (after.x - before.x).is_near(100.0, 0.1) and (after.y - before.y).is_near(50.0, 0.1)
  expect tab.is_disabled("Undo")
  tab.click("Blank sheet")
  expect tab.is_disabled("Earlier sheets")
}
