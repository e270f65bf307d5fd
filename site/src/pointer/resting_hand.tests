import test_tabs { BrowserTab, css, wait }
import ../page_helpers { blank_tab, caption, drag, extent, hold, sheet, tab_with }

with test_tabs

// A page test has no stylus, so the mouse stands in for one.
test "a palm that lands in the middle of a stroke doesn't spoil it" {
  tab = blank_tab()
  hold(tab, [(0.0, 0.0), (100.0, 0.0)])
  tab.finger_down(sheet, 200.0, 200.0)
  tab.point_at(sheet, 200.0, 0.0)
  tab.pointer_up()
  tab.finger_up()
  wait(600ms)
  expect caption(tab) == "Quartz, 1 crystal" and extent(tab, 1).right.is_near(200.0, 2.0)
}

// How a touch ends: while the stylus is still down, because the system sees that it's a palm, or
// after the stylus has been lifted.
type Ending = early | canceled | late

// What's on the sheet, how it's zoomed and slid, and how far right the newest crystal reaches.
fn outcome(tab: BrowserTab) -> (Text, Text?, F64) {
  last = tab.count(css(".drawing .inks g"))
  (caption(tab), tab.attribute(css(".lens"), "transform"), extent(tab, last).right)
}

test "with any tool, a drag does the same whenever and however a touch comes and goes" {
  set_time_limit(120s)
  (title, lands_first) = (each("Draw", "Turn", "Move"), each(true, false))
  ending = Ending.all[each(0..Ending.all.size)]
  tab = tab_with([[(-100.0, 0.0), (100.0, 0.0)]])
  tab.click(title)
  drag(tab, [(0.0, 0.0), (100.0, 0.0), (200.0, 0.0), (300.0, 0.0)])
  alone = outcome(tab)
  tab.click(if title == "Turn" { "Reset the view" } else { "Undo" })

  if lands_first { tab.finger_down(sheet, 200.0, 200.0) }
  hold(tab, [(0.0, 0.0), (100.0, 0.0)])
  if not lands_first { tab.finger_down(sheet, 200.0, 200.0) }
  tab.finger_move(sheet, 250.0, 250.0)
  tab.point_at(sheet, 200.0, 0.0)
  if ending == :early { tab.finger_up() }
  if ending == :canceled { tab.cancel_touch() }
  tab.point_at(sheet, 300.0, 0.0)
  tab.pointer_up()
  if ending == :late {
    tab.finger_move(sheet, 100.0, 250.0)
    tab.finger_up()
  }

  wait(600ms)
  found = outcome(tab)

  // A new crystal's lean and twist are left to chance, which moves its point a little.
  expect found.0 == alone.0 and found.1 == alone.1 and found.2.is_near(alone.2, 3.0)
}
