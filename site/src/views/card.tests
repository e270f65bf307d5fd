import test_tabs { BrowserTab, css }
import ../page_helpers {
  blank_tab, caption, drag, extent, hold, ink, sheet, store_cluster, tab_with, topazes, upright,
}

with test_tabs

// An upright quartz on the left, and a level beryl on the right.
fn tab_with_pair() -> BrowserTab {
  tab = tab_with([[(-200.0, 150.0), (-200.0, -150.0)]])
  tab.click("Beryl")
  drag(tab, [(0.0, 0.0), (300.0, 0.0)])
  tab
}

fn click_quartz(tab: BrowserTab) { drag(tab, [(-200.0, 100.0)]) }

test "a click selects the crystal under it, and only a selected one is removed" {
  tab = tab_with_pair()
  click_quartz(tab)
  expect tab.attribute(css(".highlight .edge:last-child"), "d") == ink(tab, 1, "outline")
  drag(tab, [(0.0, 300.0)])
  tab.press("delete")
  expect caption(tab) == "Quartz with beryl, 2 crystals"
  click_quartz(tab)
  tab.click("Remove")
  tab.press("delete")
  expect caption(tab) == "Beryl, 1 crystal" and tab.count(css(".highlight")) == 0
}

test "the keyboard reaches each crystal in turn" {
  tab = tab_with_pair()
  for _ in 0..4 { tab.press("n") }
  tab.press("backspace")
  expect caption(tab) == "Quartz, 1 crystal"
}

test "a crystal is resized from its root, in one step" {
  tab = tab_with_pair()
  click_quartz(tab)
  (before, size) = (extent(tab, 1), tab.value("Size").to_int() else 0)
  tab.type("Size", "{2 * size}")
  after = extent(tab, 1)
  expect after.bottom.is_near(150.0, 3.0) and after.top.is_near(-450.0, 4.0)
  expect after.width().is_near(2.0 * before.width(), 0.5)
  tab.click("Undo")
  expect extent(tab, 1) == before and tab.value("Size") == "{size}"
}

test "thickness and twist change just the selected crystal, and are kept" {
  tab = tab_with_pair()
  beryl = ink(tab, 2, "outline")
  click_quartz(tab)
  before = extent(tab, 1)
  tab.type("Thickness", "36")
  expect extent(tab, 1).width().is_near(3.0 * before.width(), 3.0)
  thick = ink(tab, 1, "creases")
  tab.type("Twist", "7")
  twisted = ink(tab, 1, "creases")
  tab.reload()
  expect twisted != thick and ink(tab, 1, "creases") == twisted and ink(tab, 2, "outline") == beryl
}

test "a crystal that's moved into another gets a seam, and the move is one step" {
  tab = tab_with_pair()
  before = extent(tab, 1)
  tab.click("Move")
  drag(tab, [(-200.0, 100.0), (0.0, 0.0), (20.0, 240.0)])
  expect extent(tab, 1).left.is_near(before.left + 220.0, 2.0)
  expect extent(tab, 1).top.is_near(before.top + 140.0, 2.0)
  tab.click("Undo")
  expect extent(tab, 1) == before and ink(tab, 2, "seams") == ""
  drag(tab, [(-200.0, 100.0), (10.0, 100.0)])
  expect ink(tab, 2, "seams") != ""
}

test "a move is dropped at Escape" {
  tab = tab_with_pair()
  before = extent(tab, 1)
  tab.press("m")
  hold(tab, [(-200.0, 100.0), (0.0, 0.0)])
  tab.press("escape")
  tab.pointer_up()
  expect extent(tab, 1) == before
}

test "a move ends quietly if another tab clears the sheet" {
  tab = tab_with_pair()
  tab.press("m")
  hold(tab, [(150.0, 0.0), (0.0, 100.0)])
  store_cluster(tab, [])
  tab.point_at(sheet, 50.0, 50.0)
  tab.pointer_up()
  expect caption(tab) == "A blank sheet" and tab.is_disabled("Undo")
}

test "the card counts a crystal's parts, and its angles are the same at any size" {
  tab = tab_with_pair()
  click_quartz(tab)
  for size in ["16", "333", "1200"] {
    tab.type("Size", size)
    expect tab.texts(css(".angles td"))
      == ["m to m", "60° 00′", "m to r", "38° 13′", "r to z", "46° 16′"]

    // Three of its 18 faces meet at each corner, which makes 2 × 18 − 4 corners.
    expect tab.texts(css(".euler")) == ["32 corners − 48 edges + 18 faces = 2"]
  }
}

test "the sliders follow the selection from one mineral to another" {
  tab = tab_with_pair()
  tab.click("Pyrite")
  drag(tab, [(0.0, 200.0), (100.0, 200.0)])
  for thickness in ["12", "12", "70", "12"] {
    tab.press("n")
    expect tab.value("Thickness") == thickness
  }
}

test "choosing a mineral shows its card" {
  tab = test_tabs.open_tab("/")
  tab.press("n")
  expect tab.texts(css(".label-card h2")) == ["Rock"] and tab.count(css(".angles")) == 0
  tab.click("Pyrite")

  // It's a cube with its eight corners cut off.
  expect tab.texts(css(".euler")) == ["24 corners − 36 edges + 14 faces = 2"]
  expect tab.texts(css(".angles td")) == ["a to a", "90° 00′", "a to o", "54° 44′"]
}

test "a crystal follows the pointer on a sheet that's turned and zoomed" {
  tab = blank_tab()
  for key in ["left", "left", "left", "down", "-"] { tab.press(key) }
  drag(tab, upright)
  before = extent(tab, 1)
  tab.click("Move")
  drag(tab, [(0.0, 0.0), (160.0, -80.0)])
  expect extent(tab, 1).left.is_near(before.left + 200.0, 2.0)
  expect extent(tab, 1).top.is_near(before.top - 100.0, 2.0)
}

test "dragging a slider resizes the crystal as it goes, and is undone at once" {
  tab = tab_with_pair()
  click_quartz(tab)
  before = extent(tab, 1)
  tab.point_at("Size", 70.0, 8.0)
  tab.pointer_down()
  for x in [80.0, 100.0, 120.0] { tab.point_at("Size", x, 8.0) }
  expect extent(tab, 1).height() > 2.0 * before.height()
  tab.pointer_up()
  tab.click("Undo")
  expect extent(tab, 1) == before and caption(tab) == "Quartz with beryl, 2 crystals"
}

test "a touch on a slider that's interrupted leaves the crystal as it was" {
  tab = tab_with_pair()
  click_quartz(tab)
  before = extent(tab, 1)
  tab.finger_down("Size", 70.0, 8.0)
  tab.finger_move("Size", 120.0, 8.0)
  expect extent(tab, 1) != before
  tab.cancel_touch()
  expect extent(tab, 1) == before
}

test "scrolling a phone's page from a slider leaves the crystal as it was" {
  tab = tab_with_pair()
  click_quartz(tab)
  before = extent(tab, 1)
  tab.resize(390, 740)
  tab.finger_down("Size", 150.0, 8.0)
  tab.finger_move("Size", 150.0, -150.0)
  tab.finger_up()
  expect extent(tab, 1) == before
}

// The ways to work a slider.
type Handling = dragged | touched | interrupted | pressed | held

fn work(tab: BrowserTab, slider: Str, handling: Handling) {
  match handling {
    :dragged => {
      tab.point_at(slider, 70.0, 8.0)
      tab.pointer_down()
      tab.point_at(slider, 120.0, 8.0)
      tab.pointer_up()
    }
    :touched | :interrupted => {
      tab.finger_down(slider, 70.0, 8.0)
      tab.finger_move(slider, 120.0, 8.0)
      if handling == :touched { tab.finger_up() } else { tab.cancel_touch() }
    }
    :pressed => tab.press_in(slider, "right")
    :held => {
      tab.focus(slider)
      tab.key_down("right")
      for _ in 0..3 { tab.key_repeat("right") }
      tab.key_up("right")
    }
  }
}

test "however a slider is worked, what the sheet shows afterward is what's kept" {
  set_time_limit(120s)
  slider = each("Size", "Thickness", "Twist")
  tab = tab_with_pair()
  tab.press("n")
  for handling in Handling.all {
    tab.type(slider, "20")
    work(tab, slider, handling)
    shown = (ink(tab, 1, "outline"), tab.value(slider))
    tab.reload()
    tab.press("n")
    expect (ink(tab, 1, "outline"), tab.value(slider)) == shown
  }
}

test "holding an arrow key on a slider for seven seconds doesn't use up Undo" {
  set_time_limit(120s)
  tab = blank_tab()
  store_cluster(tab, topazes(2))
  for key in ["n", "delete", "n"] { tab.press(key) }
  tab.focus("Size")
  tab.key_down("right")
  for _ in 0..209 { tab.key_repeat("right") }
  tab.key_up("right")
  expect tab.value("Size") == "230"
  while not tab.is_disabled("Undo") { tab.click("Undo") }
  expect caption(tab) == "Topaz, 2 crystals"
}

test "each time that a slider is worked is one step to undo, whatever came before it" {
  set_time_limit(120s)
  slider = each("Size", "Thickness", "Twist")
  tab = tab_with_pair()
  tab.press("n")
  tab.type(slider, "20")
  var earlier = List<Text>()
  for handling in [Handling.held, :held, :pressed, :held, :dragged, :held, :interrupted, :touched] {
    if handling != :interrupted { earlier.push(ink(tab, 1, "creases")) }
    work(tab, slider, handling)
  }

  for creases in earlier.reversed() {
    tab.click("Undo")
    expect ink(tab, 1, "creases") == creases
  }
}
