// Writes the `d` attribute of an SVG path.
import vectors { vec3 }
import ../geometry/shapes { Line, Spot, Vec, on_paper }

// A piece that's shorter than this on paper would only be a blot.
const shortest = 0.02

// Adding zero turns a negative zero into a plain one.
fn hundredths(number: F64) -> F64 { (number * 100.0).round() / 100.0 + 0.0 }

fn pair(spot: Spot) -> Text { "{hundredths(spot.x)} {hundredths(spot.y)}" }

pub fn of_lines(lines: [Line]) -> Text {
  var data = ""
  for line in lines {
    (from, to) = (on_paper(line.from), on_paper(line.to))
    if (to - from).length() >= shortest { data.add("M{pair(from)}L{pair(to)}") }
  }

  data
}

// Each dot is a tiny dash, which a round pen draws as a dot, and so does a plotter.
pub fn of_dots(marks: [Line]) -> Text {
  var data = ""
  for mark in marks { data.add("M{pair(on_paper(mark.at(0.5)))}h.01") }
  data
}

pub fn through(spots: [Spot]) -> Text { "M{spots.map(pair).join("L")}" }

pub fn of_polygons(polygons: [List<Vec>]) -> Text {
  polygons.map(polygon => "{through(polygon.map(on_paper))}Z").join("")
}

test "lines are flipped to the paper's y, rounded, and dropped if they're seen end on" {
  from = vec3(1.234, 0.0, 9.0)
  lines = [Line { from, to: vec3(-3.0, 4.5, 0.0) }, Line { from, to: Vec { ..from, z: 0.0 } }]
  expect of_lines(lines) == "M1.23 0L-3 -4.5"
  expect of_dots(lines) == "M-0.88 -2.25h.01M1.23 0h.01"
}
