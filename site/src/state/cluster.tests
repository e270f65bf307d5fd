import json
import random
import test_tabs { BrowserTab, css, open_blank_tab, open_tab }
import ../page_helpers {
  blank_tab, caption, desktop_tab, drag, earlier_captions, extent, hold, in_window, ink, open_in,
  resize_next, saved_as, store_cluster, stored_crystal, tab_with, topazes, upright,
}

with test_tabs

const beside = [(200.0, 150.0), (200.0, 0.0)]

test "each stroke is one step to undo and redo" {
  tab = tab_with([upright, beside])
  drawn = ink(tab, 2, "outline")
  tab.press("ctrl+z")
  expect caption(tab) == "Quartz, 1 crystal"
  tab.click("Redo")
  expect ink(tab, 2, "outline") == drawn and tab.is_disabled("Redo")
}

test "undoing a crystal while it grows leaves the one before at its full size" {
  tab = tab_with([upright])
  hold(tab, beside)
  tab.pointer_up()
  tab.press("ctrl+z")
  expect extent(tab, 1).height().is_near(300.0, 3.0)
}

test "clearing twice is one step, and a surprise can be undone" {
  tab = blank_tab()
  tab.click("Blank sheet")
  tab.click("Garnet")
  tab.click("Surprise me")
  expect caption(tab) == "Garnet with quartz on rock, 17 crystals"
  tab.click("Undo")
  tab.click("Undo")
  expect caption(tab) == "Quartz with pyrite on rock, 17 crystals" and tab.is_disabled("Undo")
}

test "the drawing is the same after a reload" {
  tab = tab_with([upright])
  drawn = ink(tab, 1, "hatching")
  tab.reload()
  expect ink(tab, 1, "hatching") == drawn and drawn != ""
}

test "Undo can't erase what another tab has drawn" {
  tab = blank_tab()
  other = open_tab("/")
  other.click("Pyrite")
  other.click("Surprise me")
  expect caption(tab) == "Pyrite with quartz on rock, 17 crystals" and tab.is_disabled("Undo")
}

test "a saved cluster that breaks the limits gives way to the first specimen" {
  tab = open_blank_tab()
  match each("too slim", "too many", "unreadable") {
    "too slim" => store_cluster(tab, topazes(1, thickness: 5))
    "too many" => store_cluster(tab, topazes(81))
    else => tab.store(:local, "cluster", "nonsense")
  }

  tab.visit("/")
  expect caption(tab) == "Quartz with pyrite on rock, 17 crystals"
}

test "a full sheet says so" {
  tab = blank_tab()
  store_cluster(tab, topazes(79))
  drag(tab, upright)
  drag(tab, beside)
  expect caption(tab) == "Topaz with quartz, 80 crystals"
  expect tab.is_visible("A sheet holds 80 crystals and rocks. Remove one to draw another.")
}

test "drawing goes on when the browser has no room to keep it" {
  tab = blank_tab()
  tab.set_storage_full(true)
  drag(tab, upright)
  drag(tab, beside)
  expect caption(tab) == "Quartz, 2 crystals"
}

// Enough of the drawing to tell one sheet from another, or from itself seen from another side.
fn picture(tab: BrowserTab) -> Text {
  caption(tab) + List.filled_by(9, index => ink(tab, index + 1, "outline")).join("")
}

// Each sheet that's brought back goes to the top of the menu, so this comes to them all in turn.
fn bring_back_oldest(tab: BrowserTab) {
  tab.click("Earlier sheets")
  tab.click(css("[role=menuitem]:last-child"))
}

test "a drawing that was replaced can be brought back after a reload, seen from the same side" {
  tab = open_tab("/")
  resize_next(tab, 500)
  tab.press("left")
  drawn = picture(tab)
  tab.click(each("Blank sheet", "Surprise me"))
  tab.reload()
  expect picture(tab) != drawn
  bring_back_oldest(tab)
  expect picture(tab) == drawn
}

test "a drawing that another tab replaced can be brought back once that tab is closed" {
  tab = open_tab("/")
  resize_next(tab, 500)
  drawn = picture(tab)
  other = open_tab("/")
  other.click("Blank sheet")
  other.close()
  expect caption(tab) == "A blank sheet"
  bring_back_oldest(tab)
  expect picture(tab) == drawn
}

type Step =
  | stroke
  | resize(Int)
  | remove
  | turn
  | blank
  | surprise
  | open(file: Text)
  | bring_back
  | undo
  | redo
  | reload

fn carry_out(tab: BrowserTab, step: Step) {
  match step {
    :stroke => drag(tab, [(-200.0, -300.0), (150.0, -300.0)])
    :resize(size) => resize_next(tab, size)
    :remove => for key in ["n", "delete"] { tab.press(key) }
    :turn => tab.press("left")
    :blank => tab.click("Blank sheet")
    :surprise => tab.click("Surprise me")
    :open(file) => open_in(tab, file)
    :bring_back => bring_back_oldest(tab)
    :undo => tab.press("ctrl+z")
    :redo => tab.press("ctrl+y")
    :reload => tab.reload()
  }
}

test "whatever is done, each drawing that was worked on and then replaced can be brought back" {
  set_time_limit(120s)
  var chance = random.new(each(0..6))
  var tab = open_tab("/"), other = open_tab("/"), is_worked_on = false, replaced = List<Text>()
  tab.click("Bare")

  // It takes two steps to work on a sheet and replace it, so these can't overfill the menu.
  for number in 0..18 {
    steps = [Step.resize(400 + number), :remove, :turn, :blank, :surprise, :undo, :redo, :reload]

    // There's one more choice, which is to go to the other tab.
    step = steps.get(chance.below(steps.size + 1)) else {
      (tab, other) = (other, tab)
      continue
    }

    if step is :resize(_) and tab.is_disabled("Save") { continue }
    if step is :blank | :surprise and is_worked_on { replaced.push(picture(tab)) }
    carry_out(tab, step)
    if step is :blank | :surprise | :undo | :redo { is_worked_on = false }
    if step is :resize(_) | :remove { is_worked_on = not tab.is_disabled("Save") }
  }

  tab.reload()
  for _ in 0..=10 {
    if replaced.is_empty() { break }
    bring_back_oldest(tab)
    found = picture(tab)
    replaced.retain(drawn => drawn != found)
  }

  expect replaced.is_empty()
}

test "blank sheets and untouched specimens aren't set aside, and no drawing is listed twice" {
  tab = open_tab("/")
  tab.click("Surprise me")
  tab.click("Blank sheet")
  tab.click("Blank sheet")
  expect tab.is_disabled("Earlier sheets")
  store_cluster(tab, topazes(2))
  for button in ["Blank sheet", "Undo", "Surprise me", "Surprise me", "Blank sheet"] {
    tab.click(button)
  }

  expect earlier_captions(tab) == ["Topaz, 2 crystals"]
}

test "the last ten drawings are kept, and bringing back the oldest doesn't push it out" {
  set_time_limit(120s)
  tab = open_tab("/")
  store_cluster(tab, topazes(13))
  for _ in 0..11 {
    for step in ["Blank sheet", "Undo"] { tab.click(step) }
    for key in ["n", "delete"] { tab.press(key) }
  }

  expect earlier_captions(tab) == List.filled_by(10, index => "Topaz, {index + 3} crystals")
  bring_back_oldest(tab)
  expect caption(tab) == "Topaz, 12 crystals"
  expect earlier_captions(tab) == [2, 12, 3, 4, 5, 6, 7, 8, 9, 10].map(n => "Topaz, {n} crystals")
}

test "a long caption in the earlier sheets fits a phone" {
  set_time_limit(120s)
  tab = open_tab("/")
  for mineral in ["Beryl", "Tourmaline", "Calcite", "Gypsum"] {
    tab.click(mineral)
    drag(tab, beside)
  }

  tab.resize(360, 740)
  tab.click("Blank sheet")
  tab.click("Earlier sheets")
  item = tab.bounding_box(css("[role=menuitem]"))
  expect item.x >= 0.0 and item.x + item.width <= 360.0
}

test "a drawing that's brought back and turned is set aside from its new side" {
  tab = open_tab("/")
  resize_next(tab, 500)
  tab.click("Blank sheet")
  bring_back_oldest(tab)
  tab.press("left")
  turned = picture(tab)
  tab.click("Blank sheet")
  bring_back_oldest(tab)
  expect picture(tab) == turned
}

test "comparing specimens doesn't push a drawing out of the earlier sheets" {
  set_time_limit(120s)
  tab = tab_with([upright, beside])
  for button in ["Bare", "Surprise me"] { tab.click(button) }
  for _ in 0..10 {
    for button in ["Surprise me", "Undo", "Surprise me"] { tab.click(button) }
  }

  tab.reload()
  expect earlier_captions(tab) == ["Quartz, 2 crystals"]
}

test "a specimen that comes back by Undo or Redo is still untouched" {
  stories: List<List<Step>> = [
    [:blank, :undo, :blank],
    [:surprise, :undo, :redo, :surprise],
    [:surprise, :undo, :reload, :surprise],
    [:stroke, :undo, :surprise],
  ]
  tab = open_tab("/")
  tab.set_frame_rate(4)
  for step in stories[each(0..stories.size)] {
    before = picture(tab)
    carry_out(tab, step)
    expect (picture(tab) == before) == (step == :reload)
  }

  expect tab.is_disabled("Earlier sheets")
}

test "a drawing that comes back by Undo or Redo is still work, even if it was only opened" {
  set_time_limit(120s)
  tab = open_tab("/")
  tab.set_frame_rate(4)
  file = saved_as(tab, :line_art)
  (steps, count) = each(([Step.stroke, :undo, :redo], 18), ([Step.open(file), :stroke, :undo], 17))
  for step in steps {
    before = caption(tab)
    carry_out(tab, step)
    expect (caption(tab) == before) == (step is :open(_))
  }

  carry_out(tab, :surprise)
  expect earlier_captions(tab) == ["Quartz with pyrite on rock, {count} crystals"]
}

// A plain account of the sheet: every version that Undo and Redo can reach, and which are work.
data Told { crystals: List<Crystal>, is_work: Bool }
data Account { past: List<Told>, now: Told, future: List<Told>, kept: List<List<Crystal>> }

fn Account.go_on_to(edit self, crystals: [Crystal], is_work: Bool, is_step: Bool) {
  if is_step {
    @past.push(@now)
    @future = []
  }

  @now = Told { crystals, is_work }
}

fn Account.put_on_top(edit self, crystals: [Crystal]) {
  @kept.retain(other => other != crystals)
  @kept.insert(0, crystals)
  @kept.truncate(10)
}

// `shown` is what's on the sheet afterward.
fn Account.follow(edit self, step: Step, shown: [Crystal]) {
  before = copy @now
  if step == :bring_back { @put_on_top(shown) }
  if step is :blank | :surprise | :open(_) | :bring_back and before.is_work {
    if not before.crystals.is_empty() { @put_on_top(before.crystals) }
  }

  is_changed = shown != before.crystals
  match step {
    :stroke | :resize(_) | :remove => if is_changed { @go_on_to(shown, true, true) }
    :blank | :surprise => @go_on_to(shown, false, is_changed)
    :open(_) => @go_on_to(shown, true, true)
    :bring_back => @go_on_to(shown, true, is_changed)
    :undo => if @past.pop() is some(told) { @future.push(replace(edit @now, told)) }
    :redo => if @future.pop() is some(told) { @past.push(replace(edit @now, told)) }
    :turn => {}
    :reload => (@past, @future) = ([], [])
  }
}

// The account reads the browser's storage by types of its own.
data Stored is Json { crystals: List<Crystal>, earlier: List<StoredSheet> }
data StoredSheet is Json { crystals: List<Crystal> }

test "whatever is done, the earlier sheets are all the work that was replaced, and nothing else" {
  set_time_limit(120s)
  var chance = random.new(each(0..8))
  tab = open_tab("/")
  tab.click("Bare")
  file = saved_as(tab, :line_art)
  opening = Told { crystals: specimen.grow(:quartz, 1), is_work: false }
  var account = Account { past: [], now: opening, future: [], kept: [] }
  kinds: List<Step> = [:remove, :blank, :surprise, :open(file), :bring_back, :undo, :redo, :reload]
  steps = kinds + [:undo, :undo, :redo, :surprise]
  for _ in 0..30 {
    step = steps[chance.below(steps.size)]
    if step == :bring_back and account.kept.is_empty() { continue }
    carry_out(tab, step)
    stored = json.decode<Stored>(tab.stored(:local, "cluster") else continue)
    account.follow(step, stored.crystals)
    expect stored.crystals == account.now.crystals
    expect stored.earlier.map(each => each.crystals) == account.kept
  }
}

test "a drag that can't move its crystal leaves a specimen untouched" {
  tab = open_tab("/")
  for key in List.filled(11, "-") + ["m"] { tab.press(key) }

  // At this zoom, one move would take the root off the paper.
  drag(tab, [(0.0, 0.0), (450.0, 0.0)])
  expect tab.is_visible("Remove") and tab.is_disabled("Undo")
  tab.click("Blank sheet")
  expect tab.is_disabled("Earlier sheets")
}

test "Undo covers the last 200 steps, and keeps the selection" {
  set_time_limit(240s)
  tab = desktop_tab()
  tab.click("Blank sheet")
  drag(tab, in_window(tab, [(450.0, 450.0), (750.0, 450.0)]))
  tab.press("n")
  size = tab.value("Size").to_int() else panic("it's a number")
  for _ in 0..205 { tab.press_in("Size", "right") }
  expect tab.value("Size") == "{size + 205}"
  for _ in 0..200 { tab.click("Undo") }
  expect tab.is_disabled("Undo") and tab.value("Size") == "{size + 5}"
}

test "a kept sheet is work unless it's marked as untouched, and its earlier sheets stay" {
  quartz = stored_crystal("quartz", 30, 300, 0, 0)
  camera = `{"yaw":0,"pitch":12,"zoom":1,"shift":{"x":0,"y":0}}`
  earlier = "\{\"crystals\":[{topazes(2).join(",")}],\"camera\":{camera}}"
  (mark, is_work) =
    each((`"is_worked_on":true,`, true), ("", true), (`"is_worked_on":false,`, false))
  tab = open_blank_tab()
  tab.store(:local, "cluster", "\{\"crystals\":[{quartz}],{mark}\"earlier\":[{earlier}]}")
  tab.visit("/")
  expect caption(tab) == "Quartz, 1 crystal"
  tab.click("Blank sheet")
  set_aside_now = if is_work { "Quartz, 1 crystal; " } else { "" }
  expect earlier_captions(tab).join("; ") == "{set_aside_now}Topaz, 2 crystals"
}
