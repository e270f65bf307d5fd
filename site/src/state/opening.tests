// Opening a file that the page saved, and refusing any other.
import json
import test_tabs { BrowserTab, css, open_blank_tab, open_tab, role, wait }
import ../drawing/awkward
import ../page_helpers {
  SaveKind, caption, drag, earlier_captions, finish_print, ink, level, open_in, saved_as,
  set_up_print, store_cluster, tab_with, upright,
}
import ./record

with test_tabs

// Three crystals, turned, zoomed, lit from the right and stippled.
fn three_crystals() -> BrowserTab {
  tab = tab_with([upright, level, [(-100.0, 100.0), (100.0, -100.0)]])
  for key in ["left", "up", "-"] { tab.press(key) }
  tab.type("Direction", "80")
  tab.click("Stippled")
  tab
}

fn beryl_in_another_browser() -> BrowserTab {
  tab = open_tab("/", browser: "other")
  tab.set_frame_rate(10)
  for button in ["Blank sheet", "Beryl"] { tab.click(button) }
  drag(tab, upright)
  tab
}

fn all_shown(tab: BrowserTab) -> List<Text> {
  paths = ["outline", "stipple", "hatching"].flat_map(nib => [1, 2, 3].map(n => ink(tab, n, nib)))
  paths + [caption(tab), tab.value("Direction"), tab.attribute(css(".lens"), "transform") else ""]
}

test "a file opens in another browser as it was, and saves again to the same bytes" {
  set_time_limit(120s)
  kind = each(SaveKind.line_art, SaveKind.tinted_plate)
  tab = three_crystals()
  file = saved_as(tab, kind)
  other = beryl_in_another_browser()
  open_in(other, file)
  expect all_shown(other) == all_shown(tab) and saved_as(other, kind) == file
  expect earlier_captions(other) == ["Beryl, 1 crystal"]
  other.click("Undo")
  expect caption(other) == "Beryl, 1 crystal"
  other.click("Redo")
  other.reload()
  expect saved_as(other, kind) == file
}

test "a print brings back its settings too, and saves again to the same bytes" {
  set_time_limit(120s)
  tab = three_crystals()
  set_up_print(tab)
  for control in ["A5", "Tints"] { tab.click(control) }
  file = finish_print(tab)
  other = beryl_in_another_browser()
  open_in(other, file)
  expect all_shown(other) == all_shown(tab)

  // Line art has no settings, and leaves them as they are.
  open_in(other, saved_as(tab, :line_art))
  expect saved_as(other, :print) == file
    and file.contains(`width="148mm"`)
    and file.contains("rgb(")
  expect earlier_captions(other).last() == "Beryl, 1 crystal"
}

test "the first specimen's files are as they were before overshoot, and open with it at 0" {
  set_time_limit(120s)

  // These are the sizes and checksums of the files that the page saved before it had the slider.
  (kind, size, checksum) = each(
    (SaveKind.line_art, 160522, "91ab76a2"),
    (SaveKind.tinted_plate, 190374, "c1f61d00"),
    (SaveKind.print, 126074, "4cdfdbce"),
  )
  tab = open_tab("/")
  expect tab.value("Overshoot") == "0"
  file = saved_as(tab, kind)
  expect file.size == size and file.ends_with("<!-- crc32 {checksum} -->\n</svg>\n")
  tab.type("Overshoot", "7")
  expect saved_as(tab, kind).size != size
  open_in(tab, file)
  expect tab.value("Overshoot") == "0" and saved_as(tab, kind) == file
}

fn ruled_with_overshoot() -> BrowserTab {
  tab = open_tab("/")
  tab.click("Ruled")
  tab.type("Overshoot", "12")
  tab
}

test "the first specimen's files keep their bytes when it's ruled, with the longest overshoot" {
  set_time_limit(120s)
  (kind, size, checksum) = each(
    (SaveKind.line_art, 143404, "729ad16a"),
    (SaveKind.tinted_plate, 173256, "6a00f2fa"),
    (SaveKind.print, 112764, "1e5f3cd4"),
  )
  file = saved_as(ruled_with_overshoot(), kind)
  expect file.size == size and file.ends_with("<!-- crc32 {checksum} -->\n</svg>\n")
}

test "opening a tinted plate leaves the Tint switch and the chosen mineral as they were" {
  set_time_limit(120s)
  file = saved_as(ruled_with_overshoot(), :tinted_plate)
  other = open_tab("/", browser: "other")
  for control in ["Tint", "Garnet"] { other.click(control) }
  open_in(other, file)
  expect other.texts(css("[aria-pressed=true]")) == ["Garnet", "Draw", "Ruled"]
  expect other.value("Overshoot") == "12" and not other.is_checked("Tint")
}

test "a file brings back its overshoot, and one that's been changed to 13 is refused" {
  set_time_limit(120s)
  kind = SaveKind.all[each(0..SaveKind.all.size)]
  tab = tab_with([upright])
  tab.type("Overshoot", "8")
  file = saved_as(tab, kind)
  other = open_tab("/", browser: "other")
  other.type("Overshoot", "3")
  open_in(other, file.replace(`"overshoot":8`, `"overshoot":13`))
  reason = "Its overshoot isn't a whole number from 0 to 12."
  expect other.is_visible("drawing.svg wasn't opened. {reason}") and other.value("Overshoot") == "3"
  wait(11s)
  open_in(other, file)
  expect other.value("Overshoot") == "8" and saved_as(other, kind) == file
  other.click("Undo")
  expect other.value("Overshoot") == "8"
}

test "a full sheet opens, and saves again to the same bytes" {
  set_time_limit(120s)
  crystals = awkward.crowded(1).bodies.map(body => body.crystal)
  tab = open_blank_tab()
  store_cluster(tab, crystals.map(each => json.encode(each)))
  tab.visit("/")
  file = saved_as(tab, :line_art)
  other = open_tab("/", browser: "other")
  open_in(other, file)
  expect record.read(file).crystals.size == 80 and saved_as(other, :line_art) == file
}

test "an opened drawing can be edited, and counts as work even if it's an untouched specimen" {
  set_time_limit(120s)
  tab = open_tab("/")
  file = saved_as(tab, :line_art)
  tab.click("Surprise me")
  open_in(tab, file)
  expect tab.is_disabled("Earlier sheets")
  tab.click("Blank sheet")
  expect earlier_captions(tab) == ["Quartz with pyrite on rock, 17 crystals"]
  open_in(tab, file)
  for key in ["n", "delete"] { tab.press(key) }
  expect record.read(saved_as(tab, :line_art)).crystals == record.read(file).crystals[1..]
}

test "Undo takes no crystal away after opening the drawing that's already on the sheet" {
  tab = three_crystals()
  open_in(tab, saved_as(tab, :line_art))
  tab.click("Undo")
  expect caption(tab) == "Quartz, 3 crystals"
}

fn all_kept(tab: BrowserTab) -> List<(Text, Text?)> {
  tab.stored_keys(:local).sorted().map(name => (name, tab.stored(:local, name)))
}

test "any other file is refused with the reason, and nothing changes or runs" {
  set_time_limit(120s)
  saved = saved_as(three_crystals(), :line_art)
  one = record.read(saved).crystals[0]
  script = `<svg xmlns="http://www.w3.org/2000/svg" onload="localStorage.ran = 1">`
    + `<script>localStorage.ran = 1</script><image href="/fetched.png"/></svg>`
  limits = "It's beyond the sheet's limits on the number, size or place of crystals."
  files: List<(List<u8>, Str)> = [
    ([], "It's empty."),
    ([0xff, 0xd8, 0xff, 0xe0, 0, 16, 'J', 'F', 'I', 'F'], "It wasn't saved by this page."),
    (script.bytes, "It wasn't saved by this page."),
    (saved.replace(json.encode(one), List.filled(79, json.encode(one)).join(",")).bytes, limits),
    (saved.replace(`"length":` + json.encode(one.length), `"length":5000`).bytes, limits),
    (saved.replace(`"habit"`, `"hab`).bytes, "Its record of the crystals is damaged."),
    (
      saved.lines().filter(line => not line.starts_with("<metadata")).join("\n").bytes,
      "It's an older save, which has no record of its crystals.",
    ),
  ]

  tab = beryl_in_another_browser()
  before = (all_shown(tab), all_kept(tab))
  for (file, reason) in files {
    open_in(tab, file)
    expect tab.is_visible("drawing.svg wasn't opened. {reason}")
    expect (all_shown(tab), all_kept(tab)) == before
    wait(11s)
  }

  tab.click("Undo")
  expect caption(tab) == "A blank sheet" and tab.is_disabled("Earlier sheets")
}
