import test_tabs { css, open_tab, wait }
import ./page_helpers {
  blank_tab, caption, drag, extent, hold, ink, level, points_of, saved_as, sheet, tab_with, upright,
}

with test_tabs

test "the page opens on a specimen, and a blank sheet says what to do" {
  tab = open_tab("/")
  expect caption(tab) == "Quartz with pyrite on rock, 17 crystals"
  expect tab.count(css(".invitation")) == 0
  tab.click("Blank sheet")
  expect tab.count(css(".invitation")) == 1 and tab.count(css(".drawing path")) == 0
}

test "README.md's first drawing goes as it says" {
  tab = tab_with([upright])
  expect caption(tab) == "Quartz, 1 crystal"
  drag(tab, [(-100.0, 100.0), (100.0, -100.0)])
  tab.click("Beryl")
  drag(tab, level)
  expect caption(tab) == "Quartz with beryl, 3 crystals"
  before = ink(tab, 3, "outline")
  tab.press("left")
  file = saved_as(tab, :line_art)
  expect ink(tab, 3, "outline") != before and tab.downloads()[0].name == "crystal-cluster.svg"
  expect file.contains("<title>Quartz with beryl, 3 crystals</title>")
}

test "a stroke hardens into a crystal from its start to its end" {
  tab = blank_tab()
  drag(tab, [(100.0, 250.0), (100.0, -50.0)])
  drawn = extent(tab, 1)
  expect drawn.top.is_near(-50.0, 2.0) and drawn.bottom.is_near(250.0, 2.0)
  expect (drawn.left + drawn.right).is_near(200.0, 6.0) and 34.0 < drawn.width() < 50.0
  expect caption(tab) == "Quartz, 1 crystal"
}

test "a wobble of 60 makes a crystal about that much thicker" {
  tab = blank_tab()
  drag(tab, [(0.0, 150.0), (30.0, 50.0), (-30.0, -50.0), (0.0, -150.0)])
  expect 92.0 < extent(tab, 1).width() < 122.0
}

test "a ghost shows while the pointer is down, and then the crystal grows from its root" {
  tab = blank_tab()
  hold(tab, upright)
  expect tab.count(css(".preview")) == 1 and caption(tab) == "A blank sheet"
  tab.pointer_up()
  expect tab.count(css(".preview")) == 0 and extent(tab, 1).top > 0.0
  wait(600ms)
  expect extent(tab, 1).top.is_near(-150.0, 2.0)
}

test "crossed strokes grow through each other, and their seam is drawn where they meet" {
  tab = blank_tab()
  drag(tab, upright)
  tab.click("Beryl")
  drag(tab, level)
  expect caption(tab) == "Quartz with beryl, 2 crystals"
  seam = points_of(ink(tab, 2, "seams"))
  expect seam.size >= 4 and seam.all(((x, y)) => x.abs() < 26.0 and y.abs() < 26.0)
  drag(tab, [(200.0, 150.0), (200.0, -150.0)])
  expect ink(tab, 3, "seams") == "" and ink(tab, 3, "outline") != ""
}

test "a stroke across a slim crystal gets a seam, and is the crystal that its ghost showed" {
  tab = blank_tab()
  tab.click("Tourmaline")
  drag(tab, [(-188.0, 100.0), (-188.0, -100.0)])
  hold(tab, [(-300.0, 0.0), (300.0, 0.0)])
  ghost = points_of(tab.attribute(css(".preview .outline"), "d") else "")
  tab.pointer_up()
  wait(600ms)
  seam = points_of(ink(tab, 2, "seams"))
  expect seam.size >= 2 and seam.all(((x, y)) => x.is_near(-188.0, 10.0) and y.abs() < 26.0)
  outline = points_of(ink(tab, 2, "outline"))
  expect ghost.size >= 8 and ghost.all(corner => outline.has(corner))
}

test "a stroke that's too short is explained, and a click draws nothing" {
  tab = blank_tab()
  message = "That stroke was too short to harden. Try a longer one."
  drag(tab, [(0.0, 0.0)])
  expect not tab.is_visible(message)
  drag(tab, [(0.0, 0.0), (14.0, 0.0)])
  expect tab.is_visible(message) and caption(tab) == "A blank sheet"
}

test "Escape drops a stroke, even if the pointer goes on moving" {
  tab = blank_tab()
  hold(tab, upright)
  tab.press("escape")
  tab.point_at(sheet, 100.0, 100.0)
  tab.pointer_up()
  expect caption(tab) == "A blank sheet" and tab.count(css(".trail")) == 0
}

test "an interrupted touch draws nothing, and the next one draws" {
  tab = blank_tab()
  tab.finger_down(sheet, 0.0, 0.0)
  tab.finger_move(sheet, 0.0, -200.0)
  tab.cancel_touch()
  expect caption(tab) == "A blank sheet"
  tab.finger_down(sheet, 0.0, 0.0)
  tab.finger_move(sheet, 0.0, -200.0)
  tab.finger_up()
  expect caption(tab) == "Quartz, 1 crystal"
}

test "the keys are listed" {
  tab = open_tab("/")
  tab.click("Keys")
  expect tab.is_visible("Select the next crystal")
}

test "the page fits a phone, where a stroke still lands under the finger" {
  tab = blank_tab()
  tab.resize(360, 740)
  expect not tab.overflows_horizontally(css("html"))
  drag(tab, level)
  expect extent(tab, 1).left.is_near(-150.0, 4.0) and extent(tab, 1).right.is_near(150.0, 4.0)
}

test "no run of clicks breaks the page" {
  set_time_limit(120s)
  tab = open_tab("/")
  tab.set_frame_rate(2)
  tab.press("n")
  tab.run_random_steps(60)
}
