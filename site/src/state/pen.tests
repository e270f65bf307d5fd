import test_tabs { BrowserTab, css, wait }
import ../hands { blank_tab, caption, extent, hold, sheet }

with test_tabs

// A page test has no stylus, so the mouse stands in for one.
test "a palm that lands in the middle of a stroke doesn't spoil it" {
  tab = blank_tab()
  hold(tab, [(0.0, 0.0), (100.0, 0.0)])
  tab.finger_down(sheet, 200.0, 200.0)
  tab.point_at(sheet, 200.0, 0.0)
  tab.pointer_up()
  tab.finger_up()
  wait(600ms)
  expect caption(tab) == "Quartz, 1 crystal" and extent(tab, 1).right.is_near(200.0, 2.0)
}
