// The paper and the pen that a print is made for. Lengths are in millimeters.
import json { Json }

pub type Side = F64 where 30.0 <= it <= 420.0
pub type Margin = F64 where 0.0 <= it <= 50.0
pub type Pen = F64 where 0.1 <= it <= 1.0

pub table Format | title: Str  | short: Side | long: Side {
  a5             | "A5"        | 148.0       | 210.0
  a4             | "A4"        | 210.0       | 297.0
  a3             | "A3"        | 297.0       | 420.0
  letter         | "US Letter" | 215.9       | 279.4
}

pub data Settings is Json {
  width: Side = 210.0,
  height: Side = 297.0,
  margin: Margin = 15.0,
  pen: Pen = 0.25,
  is_tinted: Bool = false,
} where leaves_room(width, margin) and leaves_room(height, margin)

// Margins that leave exactly 20 mm may come to a hair less in binary.
fn leaves_room(side: F64, margin: F64) -> Bool { side - 2.0 * margin >= 20.0 - 1e-9 }

// The settings as they've been typed. A length is none if it's blank, or isn't a number.
pub data Entries { width: F64?, height: F64?, margin: F64?, pen: F64?, is_tinted: Bool }

pub type Mistake = width | height | margin | pen | no_room

pub table reason(mistake: Mistake) -> Str {
  :width   => "The width has to be from 30 to 420 mm."
  :height  => "The height has to be from 30 to 420 mm."
  :margin  => "The margin has to be from 0 to 50 mm."
  :pen     => "The pen has to be from 0.1 to 1 mm."
  :no_room => "The margins have to leave at least 20 mm each way."
}

pub fn Settings.entries(self) -> Entries {
  Entries { width: @width, height: @height, margin: @margin, pen: @pen, is_tinted: @is_tinted }
}

pub fn Entries.read(self) -> Settings {
  claim succeeds == is_allowed(self)
  claim if succeeds { result.entries() == self }

  width = Side.of(@width else fail Mistake.width) else fail Mistake.width
  height = Side.of(@height else fail Mistake.height) else fail Mistake.height
  margin = Margin.of(@margin else fail Mistake.margin) else fail Mistake.margin
  pen = Pen.of(@pen else fail Mistake.pen) else fail Mistake.pen
  if not (leaves_room(width, margin) and leaves_room(height, margin)) { fail Mistake.no_room }
  Settings { width, height, margin, pen, is_tinted: @is_tinted }
}

spec fn is_allowed(entries: Entries) -> Bool {
  width = entries.width else return false
  height = entries.height else return false
  margin = entries.margin else return false
  pen = entries.pen else return false
  0.0 <= margin <= 50.0 and 0.1 <= pen <= 1.0 and every side in [width, height] {
    30.0 <= side <= 420.0 and side - 2.0 * margin >= 20.0 - 1e-9
  }
}

pub fn Entries.is_sideways(self) -> Bool {
  @width is some(width) and @height is some(height) and width > height
}

pub fn Entries.has_format(self, format: Format) -> Bool { @with_format(format) == self }

// The paper stays the way round that it was.
pub fn Entries.with_format(self, format: Format) -> Entries {
  Entries { ..self, width: format.short, height: format.long }.turned(@is_sideways())
}

pub fn Entries.turned(self, is_sideways: Bool) -> Entries {
  if is_sideways == @is_sideways() { return self }
  Entries { ..self, width: @height, height: @width }
}
