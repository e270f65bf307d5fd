// The crystals on the sheet, which the browser keeps from one visit to the next.
import format { Flat }
import json { Json }
import storage
import extra/undo
import ../minerals/crystal { Crystal, most_crystals }
import ../minerals/specimen
import ../sketching/camera { Camera }
import ./portfolio { EarlierSheet }

const growing_time = 380.0

// What's on the sheet, and what Undo and Redo bring back. A specimen isn't worth keeping until it's
// worked on, or a few surprises would push out every drawing.
data Version is Json { crystals: List<Crystal>, is_worked_on: Bool = true }
  where crystals.size <= most_crystals

fn work(take drawn: List<Crystal>) -> Version { Version { crystals: drawn, is_worked_on: true } }

fn untouched(take fresh: List<Crystal>) -> Version {
  Version { crystals: fresh, is_worked_on: false }
}

// The earlier sheets share a slot with this one, so that a browser which has no room to set a
// drawing aside doesn't overwrite it either.
data Saved is Json { version: Flat<Version>, earlier: List<EarlierSheet> = [] }

live saved = storage.slot(
  "cluster",
  Saved { version: Flat(untouched(specimen.grow(:quartz, 1))) },
  on.outside_change: follow_other_tab(),
)

var history = undo.History<Version>.new(200)
live version = @saved.value.version.value

pub live crystals = @version.crystals
pub live is_full = @crystals.size >= most_crystals
pub live earlier_sheets = @saved.value.earlier
pub live can_undo = @history.can_undo()
pub live can_redo = @history.can_redo()

pub var selection: Size? = none

// The selected crystal partway through a drag, which is saved as one step when the drag ends.
var draft: Crystal? = none

pub live selected: Crystal? = if @selection is some(index) { @shown.get(index) } else { none }

// How far the newest crystal has grown, from 0 to 1.
var growth = 1.0

// The crystals as they are just now, with whatever is still under way.
pub live shown = under_way(@crystals)

fn under_way(take all: List<Crystal>) -> List<Crystal> {
  if @selection is some(index) and @draft is some(adjusted) { all[index] = adjusted }
  if @growth < 1.0 and all.pop() is some(newest) {
    all.push(Crystal { ..newest, length: max(newest.length * @growth, crystal.shortest) })
  }

  all
}

// The caller checks `is_full` first.
pub fn add(newest: Crystal) {
  change_to(work(@crystals + [newest]), :editing)
  if not Window.matches_media("(prefers-reduced-motion: reduce)") { grow_newest() }
}

action grow_newest() {
  restart if running

  @growth = 0.0
  start = await Window.next_frame()
  while @growth < 1.0 {
    now = await Window.next_frame()
    left = max(1.0 - (now - start) / growing_time, 0.0)
    @growth = 1.0 - left * left * left
  }
}

pub fn select(index: Size?) {
  settle()
  @selection = index
}

pub fn select_next() {
  if not @crystals.is_empty() {
    select((@selection.map(index => index + 1) else 0) % @crystals.size)
  }
}

pub fn adjust(make_change: fn(edit Crystal)) {
  var adjusted = @selected else return
  make_change(edit adjusted)
  @draft = adjusted
}

pub fn keep_adjustment(is_repeat: Bool = false) {
  if @draft is none { return }

  // A drag that changed nothing isn't work.
  if @shown == @crystals { return drop_adjustment() }
  change_to(work(@shown), if is_repeat { :key_repeat } else { :editing })
}

pub fn drop_adjustment() { @draft = none }

pub fn remove_selected() {
  var others = @crystals
  _ = others.remove(@selection else return)
  change_to(work(others), :editing)
}

pub fn start_over(take fresh: List<Crystal>, left_at: Camera) {
  replace_all(untouched(fresh), :replacing, left_at)
}

// It moves up the earlier sheets first, so that the one it replaces can't push it out.
pub fn bring_back(sheet: EarlierSheet, left_at: Camera) {
  set_aside(sheet)
  replace_all(work(sheet.crystals), :replacing, left_at)
}

pub fn open(take opened: List<Crystal>, left_at: Camera) {
  replace_all(work(opened), :opening, left_at)
}

// Undo won't outlast this tab, so any work is set aside too.
fn replace_all(take fresh: Version, cause: Cause, left_at: Camera) {
  if @version.is_worked_on and not @crystals.is_empty() {
    set_aside(EarlierSheet { crystals: @crystals, camera: left_at })
  }

  select(none)
  change_to(fresh, cause)
}

fn set_aside(sheet: EarlierSheet) {
  @saved.set(Saved { ..@saved.value, earlier: portfolio.with_added(@earlier_sheets, sheet) })
}

type Cause = editing | key_repeat | replacing | opening

// Whether a change is a step to undo.
table is_step(cause: Cause, are_crystals_changed: Bool) -> Bool {
  // A held key's repeats join the step that its press began, or they would soon use up the history.
  :key_repeat            | _ => false

  // Otherwise, after opening the same crystals, the next Undo would take one of them away.
  :opening               | _ => true
  :editing or :replacing | _ => are_crystals_changed
}

fn change_to(take changed: Version, cause: Cause) {
  if is_step(cause, changed.crystals != @crystals) { @history.record(@version) }
  keep(changed)
}

pub fn step_back() {
  var earlier = @version
  if @history.undo(edit earlier) { keep(earlier) }
}

pub fn step_forward() {
  var later = @version
  if @history.redo(edit later) { keep(later) }
}

fn keep(take changed: Version) {
  select(if changed.crystals.size == @crystals.size { @selection } else { none })
  @saved.set(Saved { version: Flat(changed), earlier: @earlier_sheets })
}

// The history goes, or Undo would erase what the other tab has drawn.
fn follow_other_tab() {
  @history.clear()
  select(none)
}

fn settle() {
  grow_newest.stop()
  @growth = 1.0
  @draft = none
}
