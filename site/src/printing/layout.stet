// Where a drawing goes on the paper.
import vectors { vec2 }
import ../drawing/figure { Nib }
import ../geometry/shapes { Frame, Spot }
import ./paper { Settings }

part proofs/layout

// This many millimeters are kept clear inside each margin, for rounding and for a dot's dash.
const clearance = 0.002

// A crease is narrower than the outline, so its end can be this many pens nearer to the margin.
const crease_leeway = (Nib.outline.pens - Nib.creases.pens) / 2.0

// `scale` is in millimeters to a unit. The drawing's `middle` goes at `center` on the paper.
pub type Layout { pub readonly scale: F64, middle: Spot, center: Spot }

// Centers a drawing's ink, and makes it as large as it can be. `frame` is round the outline, whose
// lines are two pens wide, and so reach a pen beyond it. `whole` takes in the creases too, which
// can overshoot further.
pub fn fit(frame: Frame, whole: Frame, settings: Settings) -> Layout {
  require is_modest(frame.corner.x, frame.size.x), is_modest(frame.corner.y, frame.size.y)
  require is_modest(whole.corner.x, whole.size.x), is_modest(whole.corner.y, whole.size.y)
  spec inset = settings.margin + settings.pen
  claim every spot: Spot {
    if is_in(frame, spot) { is_inside(result.place(spot), settings, inset) }
  }

  spec crease_inset = settings.margin + 0.7 * settings.pen
  claim every spot: Spot {
    if is_in(whole, spot) { is_inside(result.place(spot), settings, crease_inset) }
  }

  (border, leeway) = (settings.margin + settings.pen, crease_leeway * settings.pen)
  across = extent(frame.corner.x, frame.size.x, whole.corner.x, whole.size.x)
  down = extent(frame.corner.y, frame.size.y, whole.corner.y, whole.size.y)
  scale = min(
    across.filling(settings.width, border, leeway),
    down.filling(settings.height, border, leeway),
  )
  placed = Layout {
    scale,
    middle: frame.corner + frame.size / 2.0,
    center: vec2(
      across.center(settings.width, scale, leeway),
      down.center(settings.height, scale, leeway),
    ),
  }

  proof is_measured(frame.corner.x, frame.size.x, whole.corner.x, whole.size.x)
  proof is_measured(frame.corner.y, frame.size.y, whole.corner.y, whole.size.y)
  proof can_fill(across, settings.width, border, leeway)
  proof can_fill(down, settings.height, border, leeway)
  prove every spot: Spot {
    (if is_in(frame, spot) { is_inside(placed.place(spot), settings, inset) })
      and (if is_in(whole, spot) { is_inside(placed.place(spot), settings, crease_inset) })
  } by {
    stays_clear(spot.x, frame.corner.x, across, settings.width, settings, scale)
    stays_clear(spot.y, frame.corner.y, down, settings.height, settings, scale)
  }

  placed
}

// In millimeters from the paper's top left corner.
pub fn Layout.place(self, spot: Spot) -> Spot { (spot - @middle) * @scale + @center }

// The outline's size along one side of the paper, and how far creases stick out at either end.
data Extent { size: F64, before: F64, after: F64 }

fn extent(start: F64, size: F64, whole_start: F64, whole_size: F64) -> Extent {
  Extent {
    size,
    before: max(start - whole_start, 0.0),
    after: max((whole_start + whole_size) - (start + size), 0.0),
  }
}

// The scale at which the ink reaches from one margin to the other. At each end, either the outline
// or a crease gets there first.
fn Extent.filling(self, side: F64, border: F64, leeway: F64) -> F64 {
  room = side - 2.0 * (border + clearance)
  min(
    min(room / @size, (room + 2.0 * leeway) / (@size + @before + @after)),
    min((room + leeway) / (@size + @before), (room + leeway) / (@size + @after)),
  )
}

// Where the outline's middle goes, for the ink to be as far from one margin as from the other.
fn Extent.center(self, side: F64, scale: F64, leeway: F64) -> F64 {
  (side + max(@before * scale - leeway, 0.0) - max(@after * scale - leeway, 0.0)) / 2.0
}

// The proof follows rounding errors, so it needs limits. These are far beyond any cluster's.
fn is_modest(start: F64, size: F64) -> Bool { start.abs() <= 1e5 and 0.01 <= size <= 1e5 }

spec fn is_in(frame: Frame, spot: Spot) -> Bool {
  frame.corner.x <= spot.x <= frame.corner.x + frame.size.x
    and frame.corner.y <= spot.y <= frame.corner.y + frame.size.y
}

spec fn is_inside(placed: Spot, settings: Settings, inset: F64) -> Bool {
  is_clear(placed.x, settings.width, inset) and is_clear(placed.y, settings.height, inset)
}

spec fn is_clear(placed: F64, side: F64, inset: F64) -> Bool {
  inset + 0.0015 <= placed <= side - inset - 0.0015
}

test "a wide frame fills the width, less the margins and a pen, and is centered down the paper" {
  frame = Frame { corner: vec2(-50.0, 7.0), size: vec2(359.0, 100.0) }
  placed = fit(frame, frame, Settings {})
  expect placed.scale.round_to(3) == 0.5
  expect placed.place(vec2(-50.0, 7.0)).map(each => each.round_to(2)) == vec2(15.25, 123.5)
}

test "a crease that sticks out comes as near to the margin as its own width allows" {
  frame = Frame { corner: vec2(0.0, 0.0), size: vec2(346.6, 100.0) }
  whole = Frame { corner: vec2(-10.0, 0.0), size: vec2(356.6, 100.0) }
  placed = fit(frame, whole, Settings { pen: 1.0 })
  expect placed.place(whole.corner).x.round_to(2) == 15.7
  expect placed.place(frame.size).x.round_to(2) == 194.0
}
