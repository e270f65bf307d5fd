// Reads a print's file back, and measures it. It shares no code with what wrote the file.
import vectors { vec2 }
import ../geometry/shapes { Spot }

pub const nibs = ["hatching", "stipple", "creases", "seams", "outline"]

pub data Group { width: F64, strokes: List<List<Spot>> }

fn number(text: Str) -> F64 { text.to_float() else panic("it's a number") }
fn quoted_after(text: Str, name: Str) -> Str { (text.cut_text(" {name}=\"").1 else "").cut('"').0 }

pub fn paper_size(file: Str) -> Text {
  ["width", "height", "viewBox"].map(name => quoted_after(file, name)).join(", ")
}

pub fn group(file: Str, name: Str) -> Group {
  layer = (file.cut_text("<g id=\"{name}\"").1
    else return Group { width: 0.0, strokes: [] }).cut_text("</g>").0
  data = layer.lines().map(line => quoted_after(line, "d")).join("").replace("Z", "")
  Group {
    width: number(quoted_after(layer, "stroke-width")),
    strokes: data.split('M').list()[1..].map(stroke_of),
  }
}

fn stroke_of(data: Str) -> List<Spot> {
  (through, dash) = data.cut('h')
  var spots = through.split('L')
    .list()
    .map(pair => vec2(number(pair.cut(' ').0), number(pair.cut(' ').1 else "")))
  if dash is some(length) { spots.push(spots[0] + vec2(number(length), 0.0)) }
  spots
}

pub fn Group.lines(self) -> List<(Spot, Spot)> {
  @strokes.flat_map(stroke => List.filled_by(stroke.size - 1, at => (stroke[at], stroke[at + 1])))
}

pub fn Group.ink(self) -> F64 { @lines().sum(((from, to)) => (to - from).length()) }

// How far the lifted pen goes, from the paper's corner.
pub fn Group.travel(self) -> F64 {
  var pen = vec2(0.0, 0.0), total = 0.0
  for stroke in @strokes {
    total += (stroke[0] - pen).length()
    pen = stroke[stroke.size - 1]
  }

  total
}

// The top left and the bottom right of all the ink and tint, counting the width of the lines.
pub fn ink_box(file: Str) -> (Spot, Spot) {
  var low = vec2(1e9, 1e9), high = vec2(-1e9, -1e9)
  for name in nibs[..] + ["tints"] {
    drawn = group(file, name)
    reach = vec2(drawn.width, drawn.width) / 2.0
    for stroke in drawn.strokes {
      for spot in stroke {
        (low, high) = (low.min(spot - reach), high.max(spot + reach))
      }
    }
  }

  (low, high)
}
