// What the page tests do to the sheet, and how they read it back.
import json
import test_tabs { BrowserTab, css, open_tab, wait }
import ./sketching/camera { sheet_size }

pub const sheet = css("svg.paper")

// A stroke is the places that it passes, in the sheet's units from its middle.
pub const upright = [(0.0, 150.0), (0.0, -150.0)]
pub const level = [(-150.0, 0.0), (150.0, 0.0)]

pub fn blank_tab() -> BrowserTab {
  tab = open_tab("/")
  tab.set_frame_rate(10)
  tab.click("Blank sheet")
  tab
}

// Presses at the first point and drags through the rest, without letting go.
pub fn hold(tab: BrowserTab, points: [(F64, F64)]) {
  for index, (x, y) in points {
    tab.point_at(sheet, x, y)
    if index == 0 { tab.pointer_down() }
  }
}

pub fn drag(tab: BrowserTab, points: [(F64, F64)]) {
  hold(tab, points)
  tab.pointer_up()
  wait(600ms)
}

// A first visit in a window of a known size, for a test whose places are in pixels.
pub fn desktop_tab() -> BrowserTab {
  tab = open_tab("/")
  tab.set_frame_rate(2)
  tab.resize(1280, 900)
  tab
}

// Converts places from the window's pixels to the sheet's units.
pub fn in_window(tab: BrowserTab, places: [(F64, F64)]) -> List<(F64, F64)> {
  box = tab.bounding_box(sheet)
  units = sheet_size / min(box.width, box.height)
  (middle_x, middle_y) = (box.x + box.width / 2.0, box.y + box.height / 2.0)
  places.map(((x, y)) => ((x - middle_x) * units, (y - middle_y) * units))
}

// A blank sheet on which each of these strokes has been drawn.
pub fn tab_with(strokes: [List<(F64, F64)>]) -> BrowserTab {
  tab = blank_tab()
  for points in strokes { drag(tab, points) }
  tab
}

// Selects the next crystal, and sets its Size.
pub fn resize_next(tab: BrowserTab, size: Int) {
  tab.press("n")
  tab.type("Size", "{size}")
  tab.press("enter")
}

pub fn caption(tab: BrowserTab) -> Text { tab.texts(css("figcaption strong")).join("") }

pub fn earlier_captions(tab: BrowserTab) -> List<Text> {
  tab.click("Earlier sheets")
  captions = tab.texts(css("[role=menuitem]"))
  tab.press("escape")
  captions
}

// The items of the Save menu.
pub table SaveKind | label: Str {
  line_art         | "Line art (SVG)"
  tinted_plate     | "Tinted plate (SVG)"
  print            | "For print"
}

fn choose_to_save(tab: BrowserTab, kind: SaveKind) {
  tab.click("Save")
  tab.click(kind.label)
}

// Saves the drawing, and returns the file.
pub fn saved_as(tab: BrowserTab, kind: SaveKind) -> Text {
  if kind == :print {
    set_up_print(tab)
    return finish_print(tab)
  }

  count = tab.downloads().size
  choose_to_save(tab, kind)
  tab.downloads()[count].text()
}

// These are the two halves of saving a print, for a test that has work to do in its dialog.
pub fn set_up_print(tab: BrowserTab) {
  choose_to_save(tab, :print)
  wait(1s)
}

pub fn finish_print(tab: BrowserTab) -> Text {
  count = tab.downloads().size
  tab.click("Save print")
  wait(2s)
  tab.downloads()[count].text()
}

pub fn open_in(tab: BrowserTab, file: [u8]) {
  tab.add_file("drawing.svg", "image/svg+xml", file)
  tab.type(css("input[type=file]"), "drawing.svg")
  wait(1s)
}

// A crystal as the browser keeps it. It's written by hand, so it can break the page's limits.
pub fn stored_crystal(mineral: Str, thickness: Int, length: Int, x: Int, z: Int) -> Text {
  json.fill(
    `{"habit":{"mineral":?,"thickness":?},"length":?,"root":{"x":?,"y":0,"z":?},"bearing":0}`,
    mineral,
    thickness,
    length,
    x,
    z,
  )
}

pub fn topazes(count: Size, thickness: Int = 30, z: Int = 0) -> List<Text> {
  List.filled(count, stored_crystal("topaz", thickness, 20, 0, z))
}

// The page hears this as another tab's change.
pub fn store_cluster(tab: BrowserTab, crystals: [Text]) {
  tab.store(:local, "cluster", "\{\"crystals\":[{crystals.join(",")}]}")
}

// One of a crystal's paths, or nothing if it has none of that kind. Crystals count from 1.
pub fn ink(tab: BrowserTab, crystal: Int, nib: Str) -> Text {
  path = css(".drawing .inks g:nth-child({crystal}) .{nib}")
  if tab.count(path) == 0 { "" } else { tab.attribute(path, "d") else "" }
}

pub fn points_of(data: Str) -> List<(F64, F64)> {
  numbers =
    data.replace("M", " ").replace("L", " ").words().list().filter_map(word => word.to_float())
  List.filled_by(numbers.size / 2, index => (numbers[2 * index], numbers[2 * index + 1]))
}

pub data Extent { left: F64, top: F64, right: F64, bottom: F64 }

pub fn Extent.width(self) -> F64 { @right - @left }
pub fn Extent.height(self) -> F64 { @bottom - @top }

pub fn extent(tab: BrowserTab, crystal: Int, nib: Str = "outline") -> Extent {
  points = points_of(ink(tab, crystal, nib))
  (xs, ys) = (points.map(point => point.0).sorted(), points.map(point => point.1).sorted())
  Extent { left: xs[0], top: ys[0], right: xs[xs.size - 1], bottom: ys[ys.size - 1] }
}
