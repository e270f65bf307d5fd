// What a saved file holds beside its drawing, so that it can be opened again. A file is only
// searched as bytes, and is never parsed as a document, so nothing in it can be run or fetched.
import crc
import json { Json }
import ../drawing/hatching { Style }
import ../drawing/light { Light }
import ../drawing/overshoot { Overshoot }
import ../drawing/recipe { Recipe }
import ../drawing/svg_file { before_title, svg_end, svg_start, title_end }
import ../minerals/crystal { Crystal, most_crystals }
import ../printing/paper { Settings }
import ../sketching/camera { Camera }

// Only a print has `paper`. An overshoot of 0 is left out, as it is in files from before there was
// any, so other modules read it through `recipe`.
pub type Record {
  pub readonly crystals: List<Crystal>,
  pub readonly camera: Camera,
  light: Light,
  style: Style,
  pub readonly paper: Settings? = none,
  overshoot: Overshoot? = none,
} where 1 <= crystals.size <= most_crystals and camera.shift.length().is_finite()

pub Record is Json { is_saved = true }

// It keeps the camera that the recipe's turn came from, and so the zoom and the slide too.
pub fn Record.new(recipe: Recipe, camera: Camera) -> Record {
  Recipe { crystals, light, style, overshoot, .. } = recipe
  Record {
    crystals,
    camera,
    light,
    style,
    overshoot: if overshoot == 0 { none } else { overshoot },
  }
}

pub fn Record.recipe(self) -> Recipe {
  Recipe {
    crystals: @crystals,
    turn: @camera.turn(),
    light: @light,
    style: @style,
    overshoot: @overshoot else 0,
  }
}

pub fn Record.on_paper(self, paper: Settings) -> Record { Record { ..self, paper } }

pub type Refusal =
  | empty
  | unreadable
  | foreign
  | older
  | damaged
  | beyond_limits
  | bad_overshoot
  | changed

pub table reason(refusal: Refusal) -> Str {
  :empty         => "It's empty."
  :unreadable    => "The browser couldn't read it."
  :foreign       => "It wasn't saved by this page."
  :older         => "It's an older save, which has no record of its crystals."
  :damaged       => "Its record of the crystals is damaged."
  :beyond_limits => "It's beyond the sheet's limits on the number, size or place of crystals."
  :bad_overshoot => "Its overshoot isn't a whole number from 0 to 12."
  :changed       => "It has been changed or damaged since it was saved."
}

const record_start = "<metadata id=\"crystal-cluster-pen\">"
const record_end = "</metadata>\n"

// A saved file's record starts within this many bytes.
pub const head_size = 1024

// Adds the record after a drawing's title, and a checksum of the whole file at its end. A record
// has only numbers and fixed names, so it needs no escaping.
pub fn attach(record: Record, svg: Str) -> Text {
  require svg.contains(title_end), svg.ends_with(svg_end)

  (head, some(rest)) = svg.cut_text(title_end) else panic("a drawing has a title")
  layers = rest.strip_suffix(svg_end) else panic("a drawing is closed")
  body = "{head}{title_end}{record_start}{json.encode(record)}{record_end}{layers}"
  body + ending(body)
}

fn ending(body: [u8]) -> Text { "<!-- crc32 {Int(crc.crc32(0, body)).hex(8)} -->\n{svg_end}" }

// Refuses most files by their first bytes, so that a large one needn't be read.
pub fn check_head(head: [u8]) {
  if head.is_empty() { fail Refusal.empty }
  if head.contains(record_start) { return }
  if head.starts_with(svg_start) and head.contains(before_title) { fail Refusal.older }
  fail Refusal.foreign
}

pub fn read(file: [u8]) -> Record {
  check_head(file[..min(file.size, head_size)])
  (_, some(rest)) = file.cut_bytes(record_start) else fail Refusal.damaged
  (text, some(_)) = rest.cut_bytes(record_end) else fail Refusal.damaged
  record = json.decode<Record>(text) catch error {
    if error.path == "overshoot" { fail Refusal.bad_overshoot }
    is_out_of_range =
      error.cause == :invalid and not (error.has_wrong_form() or text.contains("null"))
    fail if is_out_of_range { Refusal.beyond_limits } else { Refusal.damaged }
  }

  // A changed digit would still read, but not as the crystals that were saved.
  body = file[..file.size - ending("").size]
  if not file.ends_with(ending(body)) { fail Refusal.changed }
  record
}
