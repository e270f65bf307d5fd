// What a knife would find of a solid, if it went straight down through a line on the paper.
import ./shapes { Plane, Spot, under }
import ./solid { Solid }

pub data Interval { low: F64, high: F64 }

pub fn Interval.size(self) -> F64 { @high - @low }
pub fn Interval.middle(self) -> F64 { (@low + @high) / 2.0 }

// Its size is negative if the two are apart.
pub fn Interval.overlap(self, other: Interval) -> Interval {
  Interval { low: max(@low, other.low), high: min(@high, other.high) }
}

fn around(numbers: [F64]) -> Interval {
  require not numbers.is_empty()

  sorted = numbers.sorted()
  Interval { low: sorted[0], high: sorted[sorted.size - 1] }
}

// `along` is the distance on paper from the line's start.
data Corner { along: F64, depth: F64 }

// A convex polygon, whose corners are in no order. `stretch` is the part of the line that's over
// it.
pub type Section { corners: List<Corner>, pub readonly stretch: Interval }

// The line runs on past both of its ends. It's none if that misses the solid.
pub fn cut(solid: Solid, from: Spot, to: Spot) -> Section? {
  heading = try (to - from).normalize()
  sideways = heading.perpendicular()
  knife = Plane { normal: under(sideways, 0.0), offset: sideways.dot(from) }
  corners = solid.surface.edges.filter_map(edge => {
    point = try shapes.crossing(solid.line(edge), knife)
    Corner { along: heading.dot(shapes.on_paper(point) - from), depth: point.z }
  })

  if corners.is_empty() { return none }
  Section { corners, stretch: around(corners.map(corner => corner.along)) }
}

// From the solid's back to its front, at one place in the section's stretch.
pub fn Section.depths(self, along: F64) -> Interval {
  var found = List<F64>()
  for one in @corners {
    if one.along == along { found.push(one.depth) }
    for other in @corners {
      if one.along < along < other.along {
        share = (along - one.along) / (other.along - one.along)
        found.push(one.depth + (other.depth - one.depth) * share)
      }
    }
  }

  around(found)
}

// Given two sections that overlap on paper, the distances that this one could be lifted toward the
// viewer and be partly inside the other. At either extreme they would only touch.
pub fn Section.lifts_into(self, other: Section) -> Interval {
  both = @stretch.overlap(other.stretch)
  var lifts = List<F64>()

  // Their sides are straight, so the extremes are at corners.
  for corner in @corners + other.corners {
    if both.low <= corner.along <= both.high {
      (own, its) = (@depths(corner.along), other.depths(corner.along))
      lifts.extend([its.low - own.high, its.high - own.low])
    }
  }

  around(lifts)
}

// The lift at which their two fronts meet, halfway across where they overlap on paper.
pub fn Section.lift_flush_with(self, other: Section) -> F64 {
  halfway = @stretch.overlap(other.stretch).middle()
  other.depths(halfway).high - @depths(halfway).high
}
