import json
import random
import test_tabs { BrowserTab, css, open_blank_tab, wait }
import ../page_helpers {
  blank_tab, caption, desktop_tab, drag, hold, in_window, ink, points_of, sheet, store_cluster,
  stored_crystal, topazes,
}

with test_tabs

const hidden_message =
  "That crystal is hidden by the others. It's selected, so you can resize or remove it."

// Whether a crystal is selected, and whether the page says that it's hidden.
fn notices(tab: BrowserTab) -> (Bool, Bool) {
  (tab.is_visible(css(".label-card.chosen")), tab.is_visible(hidden_message))
}

// This leaves the overshoot at 0, since overshoot doesn't count as showing.
fn newest_has_ink(tab: BrowserTab) -> Bool {
  tab.type("Overshoot", "0")
  tab.count(css(".drawing .inks g:last-child path")) > 0
}

test "a crystal that grows out of sight is selected and explained, and one step takes it away" {
  set_time_limit(120s)
  (overshoot, way_back) = each(("0", "Undo"), ("12", "Remove"))
  tab = desktop_tab()
  tab.click("Bare")
  var hidden_count = 0
  for _ in 0..4 {
    tab.type("Overshoot", overshoot)
    drag(tab, in_window(tab, [(475.0, 387.0), (552.0, 391.0)]))
    expect caption(tab) == "Quartz with pyrite on rock, 18 crystals"
    is_hidden = not newest_has_ink(tab)
    expect notices(tab) == (is_hidden, is_hidden)
    if is_hidden { hidden_count += 1 }
    tab.click(if is_hidden { way_back } else { "Undo" })
    expect caption(tab) == "Quartz with pyrite on rock, 17 crystals"
      and ink(tab, 23, "outline") != ""
    wait(6s)
  }

  drag(tab, in_window(tab, [(450.0, 150.0), (750.0, 150.0)]))
  expect notices(tab) == (false, false) and hidden_count > 0
}

// A stroke that starts on the far cube, and runs over the near one, grows behind that.
const far_and_near: List<Text> = [
  stored_crystal("pyrite", 100, 900, -450, -800),
  stored_crystal("pyrite", 100, 200, -100, 0),
]

test "from any side, a stroke's crystal either shows, or else is selected and explained" {
  set_time_limit(120s)
  (yaw, pitch) = each((0, 12), (15, -10), (-12, 15))
  var chance = random.new(yaw), outcomes = Set<Bool>()
  tab = open_blank_tab()
  store_cluster(tab, far_and_near)
  tab.store(:local, "camera", json.fill(`{"yaw":?,"pitch":?}`, yaw, pitch))
  tab.visit("/")
  tab.set_frame_rate(2)
  for button in ["Bare", "Tourmaline"] { tab.click(button) }
  for _ in 0..8 {
    // It starts a little outside the near cube's outline, and ends over it.
    rim = points_of(ink(tab, 2, "outline"))
    (x, y) = rim[chance.below(rim.size)]
    outward = 1.01 + 0.25 * chance.float().pow(2.0)
    tab.type("Overshoot", "{12 * chance.below(2)}")
    drag(tab, [(x * outward, y * outward), (x * -0.6, y * -0.6)])
    is_hidden = not newest_has_ink(tab)
    expect caption(tab) == "Pyrite with tourmaline, 3 crystals"
      and notices(tab) == (is_hidden, is_hidden)
    outcomes.add(is_hidden)
    tab.click("Undo")
    wait(6s)
  }

  expect outcomes.size == 2
}

test "a stroke that a full sheet refuses selects nothing, though its last crystal is hidden" {
  tab = blank_tab()
  store_cluster(tab, far_and_near + topazes(78, z: -700))
  drag(tab, [(-300.0, 200.0), (0.0, 200.0)])
  expect caption(tab) == "Topaz with pyrite, 80 crystals" and notices(tab) == (false, false)
}

test "a stroke that starts off the paper is explained, and changes nothing" {
  tab = desktop_tab()
  for _ in 0..11 { tab.press("-") }
  drag(tab, in_window(tab, [(600.0, 80.0), (600.0, 180.0)]))
  expect tab.is_visible("That's off the edge of the paper. Draw nearer the middle.")
  expect caption(tab) == "Quartz with pyrite on rock, 17 crystals" and tab.is_disabled("Undo")
}

test "an arrow key in the middle of a stroke turns the cluster, and drops the stroke quietly" {
  tab = desktop_tab()
  places = in_window(tab, [(450.0, 150.0), (600.0, 150.0), (750.0, 150.0)])
  hold(tab, places[..2])
  tab.press("right")
  tab.point_at(sheet, places[2].0, places[2].1)
  tab.pointer_up()
  wait(1s)
  expect json.parse(tab.stored(:local, "camera") else "").at("yaw").float() == 10.0
  expect caption(tab) == "Quartz with pyrite on rock, 17 crystals" and tab.is_disabled("Undo")
  for words in ["too short", "off the edge", "hidden by"] {
    expect not tab.screen().contains(words)
  }
}
