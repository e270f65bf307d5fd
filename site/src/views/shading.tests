import test_tabs { BrowserTab, css }
import ../page_helpers { ink, points_of, tab_with }

with test_tabs

const zigzag = [(0.0, 200.0), (50.0, 50.0), (-50.0, -50.0), (0.0, -200.0)]

// The x of the hatching's center of mass.
fn dark_side(tab: BrowserTab) -> F64 {
  var moment = 0.0, mass = 0.0
  for ends in points_of(ink(tab, 1, "hatching")).chunks(2) {
    length = (ends[1].0 - ends[0].0).hypot(ends[1].1 - ends[0].1)
    moment += length * (ends[0].0 + ends[1].0) / 2.0
    mass += length
  }

  moment / mass
}

test "the hatching gathers on the side that's away from the light" {
  tab = tab_with([zigzag])
  tab.type("Direction", "270")
  expect dark_side(tab) > 15.0
  tab.point_at(css(".ball"), 0.0, 0.0)
  tab.pointer_down()
  tab.point_at(css(".ball"), 300.0, 0.0)
  tab.pointer_up()
  tab.point_at(css(".ball"), -20.0, 0.0)
  expect tab.texts(css(".lamp output")) == ["90°", "0°"] and dark_side(tab) < -10.0
}

test "each style shades differently, and none changes the outline" {
  tab = tab_with([zigzag])
  (outline, feathered) = (ink(tab, 1, "outline"), ink(tab, 1, "hatching"))
  tab.click("Ruled")
  expect not ["", feathered].has(ink(tab, 1, "hatching"))
  tab.click("Stippled")
  expect ink(tab, 1, "hatching") == "" and ink(tab, 1, "stipple") != ""
  tab.click("Bare")
  expect ink(tab, 1, "hatching") + ink(tab, 1, "stipple") == ""
    and ink(tab, 1, "outline") == outline
}

test "the tint can be turned off, and stays off after a reload" {
  tab = tab_with([zigzag])
  expect tab.count(css(".drawing .tints")) == 1
  tab.click("Tint")
  tab.reload()
  expect tab.count(css(".drawing .tints")) == 0
}

test "an arrow key on a slider moves it, and doesn't turn the cluster" {
  tab = tab_with([zigzag])
  outline = ink(tab, 1, "outline")
  tab.press_in("Height", "right")
  expect tab.value("Height") == "39" and ink(tab, 1, "outline") == outline
}

test "rock is stippled while crystals are hatched" {
  tab = test_tabs.open_tab("/")
  expect ink(tab, 2, "stipple") != "" and ink(tab, 2, "hatching") == ""
  expect ink(tab, 7, "stipple") == "" and ink(tab, 7, "hatching") != ""
}

test "quartz is tinted violet" {
  tab = tab_with([zigzag])
  fill = tab.attribute(css(".drawing .tints path:first-child"), "fill") else ""
  [red, green, blue] = fill[4..fill.size - 1].split(',').list().filter_map(part => part.to_int())
    else panic("it isn't rgb(…)")
  expect green < red < blue
}

test "scrolling a phone's page from a slider leaves the light where it was" {
  tab = test_tabs.open_tab("/")
  tab.resize(390, 740)
  slider = each("Direction", "Height")
  tab.finger_down(slider, 20.0, 8.0)
  expect tab.texts(css(".lamp output")) != ["305°", "38°"]
  tab.finger_move(slider, 20.0, -150.0)
  tab.finger_up()
  expect tab.texts(css(".lamp output")) == ["305°", "38°"]
}

test "overshoot is set by the keyboard, and outlasts Blank sheet, Undo and a reload" {
  tab = test_tabs.open_tab("/")
  plain = ink(tab, 7, "outline")
  for _ in 0..5 { tab.press_in("Overshoot", "right") }
  longer = ink(tab, 7, "outline")
  expect tab.value("Overshoot") == "5" and longer != plain
  for button in ["Blank sheet", "Undo"] {
    tab.click(button)
    expect tab.value("Overshoot") == "5"
  }

  tab.reload()
  expect tab.value("Overshoot") == "5" and ink(tab, 7, "outline") == longer
  for _ in 0..9 { tab.press_in("Overshoot", "right") }
  expect tab.value("Overshoot") == "12"
  for _ in 0..14 { tab.press_in("Overshoot", "left") }
  expect tab.value("Overshoot") == "0" and ink(tab, 7, "outline") == plain
}

test "on a phone a tap sets the overshoot, and scrolling from its slider doesn't" {
  tab = test_tabs.open_tab("/")
  tab.resize(390, 740)
  tab.tap("Overshoot")
  box = tab.bounding_box("Overshoot")
  expect tab.value("Overshoot") == "6" and box.x >= 0.0 and box.x + box.width <= 390.0
  expect not tab.overflows_horizontally(css("html"))
  tab.finger_down("Overshoot", 20.0, 8.0)
  expect tab.value("Overshoot") != "6"
  tab.finger_move("Overshoot", 20.0, -150.0)
  tab.finger_up()
  expect tab.value("Overshoot") == "6"
}

test "choices that were kept before there was an overshoot still hold, with it at 0" {
  tab = test_tabs.open_blank_tab()
  tab.store(:local, "choices", `{"mineral":"beryl","style":"ruled","is_tinted":false}`)
  tab.visit("/")
  expect tab.value("Overshoot") == "0" and not tab.is_checked("Tint")
}
