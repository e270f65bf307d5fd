import test_tabs { css, open_tab, wait }
import ../hands { blank_tab, drag, extent, hold, ink, points_of, saved_as }

with test_tabs

test "the line art has the very lines that the sheet shows, and nothing else" {
  tab = blank_tab()
  drag(tab, [(0.0, 150.0), (0.0, -150.0)])
  drag(tab, [(-150.0, 0.0), (150.0, 0.0)])
  tab.press("left")
  tab.click("Ruled")
  tab.type("Direction", "80")
  file = saved_as(tab, "Line art (SVG)")
  for nib in ["hatching", "creases", "seams", "outline"] {
    layer = (file.cut_text("<g id=\"{nib}\"").1 else "").cut_text("</g>").0
    shown = [ink(tab, 1, nib), ink(tab, 2, nib)].filter(data => data != "")
    expect shown.size > 0
      and layer.lines()[1..].join("") == shown.map(data => "<path d=\"{data}\"/>").join("")
  }

  expect file.split_text("<path").list().size - 1 == tab.count(css(".drawing .inks path"))
  expect file.contains("<title>Quartz, 2 crystals</title>") and not file.contains("rgb(")
}

test "the file is cropped to the full-grown drawing, wherever the sheet is zoomed" {
  tab = blank_tab()
  hold(tab, [(100.0, 300.0), (300.0, 0.0)])
  tab.pointer_up()
  tab.press("-")
  file = saved_as(tab, "Line art (SVG)")
  wait(1s)
  drawn = extent(tab, 1)
  box = points_of((file.cut_text("viewBox=\"").1 else "").cut('"').0)
  expect box[0].0.is_near(drawn.left - 24.0, 1.0) and box[0].1.is_near(drawn.top - 24.0, 1.0)
  expect box[1].0.is_near(drawn.width() + 48.0, 1.0)
    and box[1].1.is_near(drawn.height() + 48.0, 1.0)
  expect file.contains(ink(tab, 1, "outline"))
}

test "the tinted plate has every tint too" {
  tab = open_tab("/")
  file = saved_as(tab, "Tinted plate (SVG)")
  expect file.split_text("fill=\"rgb(").list().size - 1 == tab.count(css(".drawing .tints path"))
  expect tab.downloads().map(each => each.name) == ["crystal-cluster-tinted.svg"]
}

test "a blank sheet isn't saved" {
  tab = blank_tab()
  tab.press("ctrl+s")
  expect tab.is_disabled("Save") and tab.is_visible("There's nothing to save yet.")
  expect tab.downloads().is_empty()
}

test "choosing from the menu by the arrow keys doesn't turn what's saved" {
  tab = open_tab("/")
  outline = ink(tab, 7, "outline")
  tab.press_in("Save", "down")
  tab.press("down")
  tab.press("enter")
  expect tab.downloads().size == 1 and tab.downloads()[0].text().contains(outline) and outline != ""
}
