// The lemmas behind layout.stet's claims, which take one side of the paper at a time.
part of layout

spec fn is_paper(side: F64, border: F64, leeway: F64) -> Bool {
  30.0 <= side <= 420.0
    and 0.0 <= border <= 52.0
    and side - 2.0 * border >= 17.0
    and 0.0 <= leeway <= 1.0
}

// Whether the outline, and the creases beyond it, have room. All of these are in millimeters.
spec fn fits(size: F64, before: F64, after: F64, side: F64, border: F64, leeway: F64) -> Bool {
  room = side - 2.0 * (border + clearance) + 1e-5
  0.0 <= size <= room
    and 0.0 <= before
    and 0.0 <= after
    and size + before <= room + leeway
    and size + after <= room + leeway
    and size + before + after <= room + 2.0 * leeway
}

proof fn stays_clear(
  at: F64,
  start: F64,
  along: Extent,
  side: F64,
  settings: Settings,
  scale: F64,
) {
  spec border = settings.margin + settings.pen
  spec leeway = crease_leeway * settings.pen

  require is_modest(start, along.size), 0.0 <= along.before <= 4e5, 0.0 <= along.after <= 4e5
  require is_paper(side, border, leeway), 0.0 <= scale <= along.filling(side, border, leeway)

  spec offset = (at - (start + along.size / 2.0)) * scale
  spec center = along.center(side, scale, leeway)
  claim if start <= at <= start + along.size { is_clear(offset + center, side, border) }
  claim if is_within(at, start, along.size, along.before, along.after) {
    is_clear(offset + center, side, settings.margin + 0.7 * settings.pen)
  }

  has_room(along, side, border, leeway, scale)
  keeps_within(at, start, along.size, along.before, along.after, scale)
  is_centered(
    offset,
    along.size * scale,
    along.before * scale,
    along.after * scale,
    side,
    settings,
    center,
  )
}

spec fn is_within(at: F64, start: F64, size: F64, before: F64, after: F64) -> Bool {
  start - before - 3e-10 <= at <= start + size + after + 3e-10
}

proof fn is_measured(start: F64, size: F64, whole_start: F64, whole_size: F64) {
  require is_modest(start, size), is_modest(whole_start, whole_size)

  spec along = extent(start, size, whole_start, whole_size)
  claim 0.0 <= along.before <= 4e5 and 0.0 <= along.after <= 4e5
  claim every at: F64 {
    if whole_start <= at <= whole_start + whole_size {
      is_within(at, start, size, along.before, along.after)
    }
  }
}

proof fn can_fill(along: Extent, side: F64, border: F64, leeway: F64) {
  require 0.01 <= along.size <= 1e5, 0.0 <= along.before <= 4e5, 0.0 <= along.after <= 4e5
  require is_paper(side, border, leeway)
  claim 0.0 <= along.filling(side, border, leeway)
}

proof fn has_room(along: Extent, side: F64, border: F64, leeway: F64, scale: F64) {
  require 0.01 <= along.size <= 1e5, 0.0 <= along.before <= 4e5, 0.0 <= along.after <= 4e5
  require is_paper(side, border, leeway), 0.0 <= scale <= along.filling(side, border, leeway)
  claim scale <= 5e4
  claim fits(along.size * scale, along.before * scale, along.after * scale, side, border, leeway)

  room = side - 2.0 * (border + clearance)
  undivide(along.size, room, scale)
  undivide(along.size + along.before, room + leeway, scale)
  undivide(along.size + along.after, room + leeway, scale)
  undivide(along.size + along.before + along.after, room + 2.0 * leeway, scale)
  distribute(along.size, along.before, scale)
  distribute(along.size, along.after, scale)
  distribute(along.size + along.before, along.after, scale)
}

proof fn undivide(size: F64, room: F64, scale: F64) {
  require 0.01 <= size <= 1e6, 1.0 <= room <= 430.0, 0.0 <= scale <= room / size
  claim scale <= 5e4 and size * scale <= room + 1e-7
}

proof fn distribute(one: F64, other: F64, scale: F64) {
  require 0.0 <= one <= 1e6, 0.0 <= other <= 1e6, 0.0 <= scale <= 5e4
  require (one + other) * scale <= 500.0
  claim 0.0 <= one * scale and 0.0 <= other * scale
  claim one * scale + other * scale <= (one + other) * scale + 1e-6
}

proof fn is_centered(
  offset: F64,
  size: F64,
  before: F64,
  after: F64,
  side: F64,
  settings: Settings,
  center: F64,
) {
  spec border = settings.margin + settings.pen
  spec leeway = crease_leeway * settings.pen

  require is_paper(side, border, leeway), fits(size, before, after, side, border, leeway)
  require center == (side + max(before - leeway, 0.0) - max(after - leeway, 0.0)) / 2.0

  claim if is_placed(offset, size, 0.0, 0.0) { is_clear(offset + center, side, border) }
  claim if is_placed(offset, size, before, after) {
    is_clear(offset + center, side, settings.margin + 0.7 * settings.pen)
  }
}

spec fn is_placed(offset: F64, size: F64, before: F64, after: F64) -> Bool {
  -size / 2.0 - before - 1e-4 <= offset <= size / 2.0 + after + 1e-4
}

proof fn keeps_within(at: F64, start: F64, size: F64, before: F64, after: F64, scale: F64) {
  require is_modest(start, size), 0.0 <= before <= 4e5, 0.0 <= after <= 4e5, 0.0 <= scale <= 5e4
  claim if start <= at <= start + size {
    is_placed((at - (start + size / 2.0)) * scale, size * scale, 0.0, 0.0)
  }

  claim if is_within(at, start, size, before, after) {
    is_placed((at - (start + size / 2.0)) * scale, size * scale, before * scale, after * scale)
  }
}
