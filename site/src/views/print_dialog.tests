import test_tabs { BrowserTab, css, open_tab, role, wait }
import ../page_helpers { caption, finish_print, ink, saved_as, set_up_print }
import ../printing/ruler { group, nibs, paper_size }

with test_tabs

const fields = ["Width (mm)", "Height (mm)", "Margin (mm)", "Pen (mm)"]

fn printing_tab() -> BrowserTab {
  tab = open_tab("/")
  set_up_print(tab)
  tab
}

fn entered(tab: BrowserTab) -> List<Text> { fields.map(field => tab.value(field)) }

fn enter(tab: BrowserTab, lengths: [Str]) {
  for index, length in lengths { tab.type(fields[index], length) }
  tab.press("enter")
  wait(1s)
}

fn drawing_of(file: Str) -> Text { file.cut_text("</metadata>").1?.cut_text("<!--").0 else "" }

test "the first settings are A4 upright, and the preview is the file" {
  tab = open_tab("/")
  tab.click("Ruled")
  tab.type("Overshoot", each("0", "12"))
  set_up_print(tab)
  expect entered(tab) == ["210", "297", "15", "0.25"] and not tab.is_checked("Tints")
  expect tab.texts(css("dialog [aria-pressed=true]")) == ["A4", "Upright"]
  expect tab.attribute(css(".print"), "viewBox") == "0 0 210 297"
  paths = List.filled_by(tab.count(css(".print path")), index => {
    tab.attribute(css(".print path:nth-child({index + 1})"), "d") else ""
  })

  words =
    tab.texts(css("dialog footer p"))[0].replace(",", "").words().list().map(word => Text(word))
  file = finish_print(tab)
  expect tab.downloads()[0].name == "crystal-cluster-print.svg" and tab.count(css("dialog")) == 0
  expect paper_size(file) == "210mm, 297mm, 0 0 210 297"
  expect file.split_text("<path d=\"").list()[1..].map(rest => Text(rest.cut('"').0)) == paths
  expect words[0].to_int() == nibs.sum(nib => group(file, nib).strokes.size)
  expect (words[4].to_float() else 0.0).is_near(nibs.sum(nib => group(file, nib).ink()), 0.05)
}

test "a print follows the side, the light, the shading and the overshoot, and not the zoom or the slide" {
  set_time_limit(120s)
  tab = open_tab("/")
  first = drawing_of(saved_as(tab, :print))
  change = each("zoom", "turn", "light", "overshoot", "shading")
  match change {
    "zoom" => for key in ["=", "f", "="] { tab.press(key) }
    "turn" => tab.press("left")
    "light" => tab.type("Direction", "80")
    "overshoot" => tab.type("Overshoot", "4")
    else => tab.click("Ruled")
  }

  expect first != "" and (drawing_of(saved_as(tab, :print)) == first) == (change == "zoom")
}

test "a bad setting is refused with the reason, and the last good ones outlast a reload" {
  set_time_limit(120s)
  tab = printing_tab()
  enter(tab, ["40", "40", "10", "0.25"])
  expect paper_size(finish_print(tab)) == "40mm, 40mm, 0 0 40 40"
  for (field, typed, reason) in [
    ("Margin (mm)", "11", "The margins have to leave at least 20 mm each way."),
    ("Pen (mm)", "0.05", "The pen has to be from 0.1 to 1 mm."),
    ("Width (mm)", "421", "The width has to be from 30 to 420 mm."),
    ("Height (mm)", "tall", "The height has to be from 30 to 420 mm."),
    ("Margin (mm)", "", "The margin has to be from 0 to 50 mm."),
  ] {
    set_up_print(tab)

    // On the way to 11 and 421 come 1 and 42, which are good but weren't meant.
    for size in 0..=typed.size { tab.type(field, typed[..size]) }
    tab.press("enter")
    wait(1s)
    expect tab.texts(css("dialog .alert")) == [reason] and tab.is_disabled("Save print")
    expect tab.count(css(".print")) == 0
    tab.reload()
  }

  set_up_print(tab)
  expect entered(tab) == ["40", "40", "10", "0.25"]
}

test "US Letter sideways is remembered without being saved" {
  tab = printing_tab()
  for control in ["Sideways", "US Letter", "Tints"] { tab.click(control) }
  tab.reload()
  set_up_print(tab)
  expect tab.is_checked("Tints") and tab.count(css(".print path[fill]")) > 100
  expect paper_size(finish_print(tab)) == "279.4mm, 215.9mm, 0 0 279.4 215.9"
}

test "Save waits for the print of what has just been typed" {
  tab = printing_tab()
  tab.type("Pen (mm)", "0.5")
  expect group(finish_print(tab), "hatching").width == 0.5
}

test "a print that's too fine is refused, and a wider pen mends it" {
  set_time_limit(120s)
  tab = open_tab("/")
  tab.click("Stippled")
  set_up_print(tab)
  enter(tab, ["420", "420", "0", "0.1"])
  expect tab.is_visible("That's more than 200,000 strokes and dots. Use a wider pen.")
  expect tab.is_disabled("Save print")
  enter(tab, ["420", "420", "0", "1"])
  expect tab.count(css("dialog .alert")) == 0 and finish_print(tab) != ""
}

test "it all works by keyboard, whose keys don't reach the sheet" {
  set_time_limit(120s)
  tab = open_tab("/")
  outline = ink(tab, 7, "outline")
  tab.press_in("Save", "up")
  tab.press("enter")
  expect tab.is_focused("A5")
  for key in ["enter", "left", "n", "delete", "tab", "tab", "tab", "tab", "tab", "space"] {
    tab.press(key)
  }

  wait(1s)
  expect entered(tab) == ["210", "148", "15", "0.25"]
  for _ in 0..15 {
    if not tab.is_focused("Save print") { tab.press("tab") }
  }

  tab.press("enter")
  wait(1s)
  expect paper_size(tab.downloads()[0].text()) == "210mm, 148mm, 0 0 210 148"
  expect tab.is_focused("Save") and ink(tab, 7, "outline") == outline
  set_up_print(tab)
  tab.press("escape")
  expect tab.count(css("dialog")) == 0
}

test "a spinning cluster stops, so that it can be printed" {
  tab = open_tab("/")
  tab.set_frame_rate(10)
  tab.click("Spin")
  set_up_print(tab)
  expect tab.count(css(".print")) == 1
}

test "the preview follows what another tab does to the sheet" {
  tab = printing_tab()
  other = open_tab("/")
  other.click("Blank sheet")
  expect tab.is_visible("There's nothing to save yet.") and tab.is_disabled("Save print")
  for button in ["Garnet", "Surprise me"] { other.click(button) }
  expect finish_print(tab).contains("<title>{caption(other)}</title>")
}

test "on a phone that's held sideways, the fields don't run into the buttons" {
  set_time_limit(120s)
  tab = printing_tab()
  tab.resize(740, 300)
  expect not tab.bounding_box("Tints").overlaps(tab.bounding_box(css("dialog footer")))
  expect finish_print(tab) != ""
}

test "it fits a phone" {
  set_time_limit(120s)
  tab = printing_tab()
  tab.resize(360, 740)
  for target in [css("dialog"), css(".print"), "US Letter", "Pen (mm)", "Save print"] {
    box = tab.bounding_box(target)
    expect box.x >= 0.0 and box.x + box.width <= 360.0 and box.y + box.height <= 740.0
  }

  expect tab.bounding_box(css(".print")).height > 150.0
    and not tab.overflows_horizontally(css("dialog"))
}
