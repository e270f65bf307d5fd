import test_tabs { BrowserTab, css, open_tab, wait }
import ../page_helpers {
  blank_tab, drag, extent, hold, ink, level, points_of, resize_next, saved_as, tab_with, upright,
}
import ../printing/ruler { group }

with test_tabs

test "the line art has the very lines that the sheet shows, and nothing else" {
  tab = tab_with([upright, level])
  tab.press("left")
  tab.click("Ruled")
  tab.type("Direction", "80")
  file = saved_as(tab, :line_art)
  for nib in ["hatching", "creases", "seams", "outline"] {
    layer = (file.cut_text("<g id=\"{nib}\"").1 else "").cut_text("</g>").0
    shown = [ink(tab, 1, nib), ink(tab, 2, nib)].filter(data => data != "")
    expect shown.size > 0
      and layer.lines()[1..].join("") == shown.map(data => "<path d=\"{data}\"/>").join("")
  }

  expect file.split_text("<path").list().size - 1 == tab.count(css(".drawing .inks path"))
  expect file.contains("<title>Quartz, 2 crystals</title>") and not file.contains("rgb(")
}

test "the file is cropped to the full-grown drawing, wherever the sheet is zoomed" {
  tab = blank_tab()
  hold(tab, [(100.0, 300.0), (300.0, 0.0)])
  tab.pointer_up()
  tab.press("-")
  file = saved_as(tab, :line_art)
  wait(1s)
  drawn = extent(tab, 1)
  box = points_of((file.cut_text("viewBox=\"").1 else "").cut('"').0)
  expect box[0].0.is_near(drawn.left - 24.0, 1.0) and box[0].1.is_near(drawn.top - 24.0, 1.0)
  expect box[1].0.is_near(drawn.width() + 48.0, 1.0)
    and box[1].1.is_near(drawn.height() + 48.0, 1.0)
  expect file.contains(ink(tab, 1, "outline"))
}

test "the tinted plate has every tint too" {
  tab = open_tab("/")
  file = saved_as(tab, :tinted_plate)
  expect file.split_text("fill=\"rgb(").list().size - 1 == tab.count(css(".drawing .tints path"))
  expect tab.downloads().map(each => each.name) == ["crystal-cluster-tinted.svg"]
}

test "a blank sheet isn't saved" {
  tab = blank_tab()
  tab.press("ctrl+s")
  expect tab.is_disabled("Save") and tab.is_visible("There's nothing to save yet.")
  expect tab.downloads().is_empty()
}

test "choosing from the menu by the arrow keys doesn't turn what's saved" {
  tab = open_tab("/")
  outline = ink(tab, 7, "outline")
  tab.press_in("Save", "down")
  tab.press("down")
  tab.press("enter")
  expect tab.downloads().size == 1 and tab.downloads()[0].text().contains(outline) and outline != ""
}

const wide = [(-200.0, 0.0), (200.0, 0.0)]

test "in the line art each edge keeps its middle and its direction, however far it's turned" {
  set_time_limit(120s)
  tab = tab_with([wide])
  resize_next(tab, 400)
  tab.click("Bare")

  // It comes round until it points almost at the viewer.
  for turns in [0, 5, 2, 1] {
    for _ in 0..turns { tab.press("left") }
    tab.type("Overshoot", "0")
    plain = saved_as(tab, :line_art)
    tab.type("Overshoot", "8")
    longer = saved_as(tab, :line_art)
    for nib in ["creases", "outline"] {
      (before, after) = (group(plain, nib), group(longer, nib))
      expect after.width == before.width and after.lines().size == before.lines().size > 0
      for at, (from, to) in before.lines() {
        ((start, end), length) = (after.lines()[at], (to - from).length())
        expected = if length < 32.0 { 1.5 * length } else { length + 16.0 }
        expect (start.mix(end, 0.5) - from.mix(to, 0.5)).length() < 0.05
        expect ((end - start) - (to - from) * (expected / length)).length() < 0.05
      }
    }
  }
}

test "the longest overshoot is on the sheet as it's saved, and within the file's border" {
  tab = open_tab("/")
  tab.type("Overshoot", "12")
  file = saved_as(tab, :line_art)
  expect file.contains(ink(tab, 7, "outline")) and file.contains(ink(tab, 7, "creases"))
  [(left, top), (width, height)] =
    points_of((file.cut_text("viewBox=\"").1 else "").cut('"').0) else panic("it has a box")
  for nib in ["creases", "outline"] {
    expect group(file, nib).strokes.all(stroke => stroke.all(end => {
      left + 10.0 < end.x < left + width - 10.0 and top + 10.0 < end.y < top + height - 10.0
    }))
  }
}

fn small_pictures(tab: BrowserTab) -> List<Text?> {
  paths = [".diagram .far", ".diagram .far + path", ".tray button:first-child .outline"]
  paths.map(path => tab.attribute(css(path), "d"))
}

test "overshoot leaves the shading, the card and the palette alone, and can't be clicked" {
  set_time_limit(120s)
  tab = tab_with([wide])
  resize_next(tab, 400)
  tab.type("Overshoot", "0")
  plain = saved_as(tab, :tinted_plate)
  (pictures, card) = (small_pictures(tab), tab.texts(css(".label-card")))
  tab.type("Overshoot", "12")
  longer = saved_as(tab, :tinted_plate)
  for layer in ["hatching", "tints"] {
    expect group(longer, layer) == group(plain, layer) and group(plain, layer).strokes.size > 2
  }

  expect small_pictures(tab) == pictures and tab.texts(css(".label-card")) == card
  expect record.read(longer).crystals == record.read(plain).crystals
  ends = group(longer, "outline").strokes.flat_map(stroke => stroke)
  tip = ends.max_by(end => end.x) else panic("it has an outline")
  expect tab.count(css(".highlight")) == 1
  drag(tab, [(tip.x, tip.y)])
  expect tab.count(css(".highlight")) == 0
}

test "a stroke's preview has no overshoot, and its crystal grows where it would have anyway" {
  set_time_limit(120s)
  tab = tab_with([wide])
  resize_next(tab, 400)
  tab.type("Overshoot", "12")
  hold(tab, upright)
  ghost = points_of(tab.attribute(css(".preview .outline"), "d") else "")
  tab.pointer_up()
  wait(600ms)
  expect ghost.size >= 8 and not ghost.any(corner => points_of(ink(tab, 2, "outline")).has(corner))
  tab.type("Overshoot", "0")
  expect ghost.all(corner => points_of(ink(tab, 2, "outline")).has(corner))
}
