// Where a drawing goes on the paper.
import vectors { vec2 }
import ../geometry/shapes { Frame, Spot }
import ./paper { Settings }

// This many millimeters are kept clear inside each margin, for rounding and for a dot's dash.
const clearance = 0.002

// `scale` is in millimeters to a unit. The drawing's `middle` goes at the paper's `center`.
pub type Layout { pub readonly scale: F64, middle: Spot, center: Spot }

// Centers a frame, and makes it as large as it can be. The widest lines are two pens wide, so they
// reach a pen beyond it.
pub fn fit(frame: Frame, settings: Settings) -> Layout {
  require is_modest(frame.corner.x, frame.size.x), is_modest(frame.corner.y, frame.size.y)
  spec inset = settings.margin + settings.pen
  claim every spot: Spot {
    if is_in(frame, spot) {
      is_clear(result.place(spot).x, settings.width, inset)
        and is_clear(result.place(spot).y, settings.height, inset)
    }
  }

  border = settings.margin + settings.pen
  scale = min(
    filling(frame.size.x, settings.width, border),
    filling(frame.size.y, settings.height, border),
  )
  proof stays_clear(frame.corner.x, frame.size.x, settings.width, border, scale)
  proof stays_clear(frame.corner.y, frame.size.y, settings.height, border, scale)
  Layout {
    scale,
    middle: frame.corner + frame.size / 2.0,
    center: vec2(settings.width, settings.height) / 2.0,
  }
}

// In millimeters from the paper's top left corner.
pub fn Layout.place(self, spot: Spot) -> Spot { (spot - @middle) * @scale + @center }

// The scale at which a size reaches from one border of the paper to the other.
fn filling(size: F64, side: F64, border: F64) -> F64 { (side - 2.0 * (border + clearance)) / size }

// The proof follows rounding errors, so it needs limits. These are far beyond any cluster's.
fn is_modest(start: F64, size: F64) -> Bool { start.abs() <= 1e5 and 0.01 <= size <= 1e5 }

spec fn is_in(frame: Frame, spot: Spot) -> Bool {
  frame.corner.x <= spot.x <= frame.corner.x + frame.size.x
    and frame.corner.y <= spot.y <= frame.corner.y + frame.size.y
}

spec fn is_clear(placed: F64, side: F64, inset: F64) -> Bool {
  inset + 0.0015 <= placed <= side - inset - 0.0015
}

proof fn stays_clear(start: F64, size: F64, side: F64, border: F64, scale: F64) {
  require is_modest(start, size), 30.0 <= side <= 420.0, 0.0 <= border <= 52.0
  require side - 2.0 * border >= 17.0, 0.0 <= scale <= filling(size, side, border)
  claim every at: F64 {
    if start <= at <= start + size {
      is_clear((at - (start + size / 2.0)) * scale + side / 2.0, side, border)
    }
  }
}

test "a wide frame fills the width, less the margins and a pen, and is centered down the paper" {
  placed = fit(Frame { corner: vec2(-50.0, 7.0), size: vec2(359.0, 100.0) }, Settings {})
  expect placed.scale.round_to(3) == 0.5
  expect placed.place(vec2(-50.0, 7.0)).map(each => each.round_to(2)) == vec2(15.25, 123.5)
}
