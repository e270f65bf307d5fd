// The lemmas behind shadow.stet's claims. Each short one follows the rounding in one formula.
part of shadow

// A wall has the whole solid below it, and doesn't face away. So whatever is behind the solid is
// below it too.
spec fn is_wall(wall: Plane, planes: [Plane], toward: Vec) -> Bool {
  is_bounded(wall) and wall.normal.dot(toward) >= -1e-12 and every point: Vec {
    if is_inside(planes, point) { wall.height(point) <= -5e-5 }
  }
}

spec fn is_bounded(wall: Plane) -> Bool { is_within(wall.normal, 7.0) and wall.offset.abs() <= 4e5 }

proof fn sweep_is_wall(planes: [Plane], front: Int, back: Int, toward: Vec) {
  require 0 <= front < planes.size, 0 <= back < planes.size, is_within(toward, 1.0)
  require is_modest(planes[front]), is_modest(planes[back])
  claim if sweep(planes[front], planes[back], toward) is some(wall) {
    is_wall(wall, planes, toward)
  }

  (facing, averted) = (planes[front].normal.dot(toward), planes[back].normal.dot(toward))
  if facing <= 0.0 or averted > -edge_on { return }
  share = facing / (facing - averted)
  blend_is_edge_on(planes[front], planes[back], share, toward)
  prove every point: Vec {
    if is_inside(planes, point) {
      blend(planes[front], planes[back], share).height(point) <= -5e-5
    }
  } by {
    blend_is_above(planes[front], planes[back], share, point)
  }
}

proof fn blend_is_edge_on(one: Plane, other: Plane, share: F64, toward: Vec) {
  require is_modest(one), is_modest(other), 0.0 <= share <= 1.0 + 1e-14, is_within(toward, 1.0)
  require (
    one.normal.dot(toward) + (other.normal.dot(toward) - one.normal.dot(toward)) * share
  ).abs() <= 1e-13
  claim is_bounded(blend(one, other, share))
  claim blend(one, other, share).normal.dot(toward).abs() <= 1e-12
}

proof fn blend_is_above(one: Plane, other: Plane, share: F64, point: Vec) {
  require is_modest(one), is_modest(other), 0.0 <= share <= 1.0 + 1e-14, is_within(point, limit)
  require one.height(point) <= -margin, other.height(point) <= -margin
  claim blend(one, other, share).height(point) <= -5e-5
}

proof fn sweep_is_tight(front: Plane, back: Plane, toward: Vec) {
  require is_modest(front), is_modest(back), is_within(toward, 1.0)
  claim every point: Vec {
    if is_within(point, limit) and passes_over(front, back, toward, point) {
      sweep(front, back, toward) is some(wall) and wall.height(point) >= 1e-5
    }
  }

  (facing, averted) = (front.normal.dot(toward), back.normal.dot(toward))
  if facing <= 0.0 or averted > -edge_on { return }
  share = facing / (facing - averted)
  blend_is_edge_on(front, back, share, toward)
  prove every point: Vec {
    every distance: F64 {
      if is_within(point, limit)
          and distance.abs() <= limit
          and front.height(point + toward * distance) >= margin
          and back.height(point + toward * distance) >= margin {
        blend(front, back, share).height(point) >= 1e-5
      }
    }
  } by {
    // The wall is edge on, so a whole line of sight is at one height above it.
    sight_is_level(blend(front, back, share), point, toward, distance)
    blend_is_below(front, back, share, point + toward * distance)
  }
}

proof fn blend_is_below(one: Plane, other: Plane, share: F64, point: Vec) {
  require is_modest(one), is_modest(other), 0.0 <= share <= 1.0 + 1e-14, is_within(point, 4e5)
  require one.height(point) >= margin, other.height(point) >= margin
  claim blend(one, other, share).height(point) >= 5e-5
}

proof fn sight_is_level(wall: Plane, point: Vec, toward: Vec, distance: F64) {
  require is_bounded(wall), is_within(point, limit), is_within(toward, 1.0), distance.abs() <= limit
  require wall.normal.dot(toward).abs() <= 1e-12
  claim is_within(point + toward * distance, 4e5)
  claim if wall.height(point + toward * distance) >= 5e-5 { wall.height(point) >= 1e-5 }
}

proof fn below_is_right(shadow: Shadow, wall: Plane, line: Line) {
  require is_wall(wall, shadow.solid.planes, shadow.toward)
  require is_within(line.from, limit), is_within(line.to, limit)

  spec span = below(wall.height(line.from), wall.height(line.to))
  claim every at: Along {
    if shadow.hides(line.at(at)) { span.has(at) }
  }

  claim every at: Along {
    if wall.height(line.at(at)) >= 1e-5 { not span.has(at) }
  }

  prove every at: Along {
    is_within(line.at(at), 4e5)
      and (if wall.height(line.at(at)) <= -1e-5 { span.has(at) })
      and (if wall.height(line.at(at)) >= 1e-5 { not span.has(at) })
  } by {
    below_follows_height(wall, line, at)
  }

  prove every at: Along {
    every distance: F64 {
      if 0.0 <= distance <= limit
          and is_inside(shadow.solid.planes, line.at(at) + shadow.toward * distance) {
        wall.height(line.at(at)) <= -1e-5
      }
    }
  } by {
    behind_is_below(wall, line.at(at), shadow.toward, distance)
  }
}

proof fn hidden_is_below(shadow: Shadow) {
  claim every wall in shadow.walls {
    every point: Vec {
      if is_within(point, 4e5) and shadow.hides(point) { wall.height(point) <= -1e-5 }
    }
  }

  prove every wall in shadow.walls {
    every point: Vec {
      every distance: F64 {
        if is_within(point, 4e5)
            and 0.0 <= distance <= limit
            and is_inside(shadow.solid.planes, point + shadow.toward * distance) {
          wall.height(point) <= -1e-5
        }
      }
    }
  } by {
    behind_is_below(wall, point, shadow.toward, distance)
  }
}

pub proof fn line_is_among(corners: [Vec], line: Line) {
  require any corner in corners { identical(corner, line.from) }
  require any corner in corners { identical(corner, line.to) }
  require is_within(line.from, limit), is_within(line.to, limit)
  claim every at: Along { is_among(corners, line.at(at)) }

  prove every at: Along { is_within(line.at(at), 4e5) }
  prove every at: Along {
    every plane: Plane {
      if is_bounded(plane) { not parts(plane, corners, line.at(at)) }
    }
  } by {
    height_is_between(plane, line, at)
  }
}

pub proof fn among_some_is_among_all(few: [Vec], corners: [Vec]) {
  require every one in few {
    any corner in corners { identical(corner, one) }
  }

  claim every point: Vec {
    if is_among(few, point) { is_among(corners, point) }
  }
}

proof fn height_is_between(plane: Plane, line: Line, at: Along) {
  require is_bounded(plane), is_within(line.from, limit), is_within(line.to, limit)

  spec start = plane.height(line.from)
  spec end = plane.height(line.to)
  claim if start > 0.0 and end > 0.0 { plane.height(line.at(at)) >= -5e-6 }
  claim if start <= 0.0 and end <= 0.0 { plane.height(line.at(at)) <= 5e-6 }

  prove start.abs() <= 1e7 and end.abs() <= 1e7
  height_is_linear(plane, line, at)
  mix_is_between(start, end, at)
}

proof fn mix_is_between(start: F64, end: F64, at: Along) {
  require start.abs() <= 1e7, end.abs() <= 1e7
  claim if start > 0.0 and end > 0.0 { start + (end - start) * at >= -1e-6 }
  claim if start <= 0.0 and end <= 0.0 { start + (end - start) * at <= 1e-6 }
}

proof fn behind_is_below(wall: Plane, point: Vec, toward: Vec, distance: F64) {
  require is_bounded(wall), is_within(point, 4e5), is_within(toward, 1.0), 0.0 <= distance <= limit
  require wall.normal.dot(toward) >= -1e-12, wall.height(point + toward * distance) <= -5e-5
  claim wall.height(point) <= -1e-5
}

proof fn below_follows_height(wall: Plane, line: Line, at: Along) {
  require is_bounded(wall), is_within(line.from, limit), is_within(line.to, limit)

  spec span = below(wall.height(line.from), wall.height(line.to))
  claim is_within(line.at(at), 4e5)
  claim if wall.height(line.at(at)) <= -1e-5 { span.has(at) }
  claim if wall.height(line.at(at)) >= 1e-5 { not span.has(at) }

  (start, end) = (wall.height(line.from), wall.height(line.to))
  prove start.abs() <= 1e7 and end.abs() <= 1e7
  height_is_linear(wall, line, at)
  below_follows_ends(start, end, at)
}

proof fn height_is_linear(wall: Plane, line: Line, at: F64) {
  require is_bounded(wall), is_within(line.from, limit), is_within(line.to, limit), 0.0 <= at <= 1.0

  spec start = wall.height(line.from)
  spec end = wall.height(line.to)
  claim (wall.height(line.at(at)) - (start + (end - start) * at)).abs() <= 1e-6
}

proof fn below_follows_ends(start: F64, end: F64, at: Along) {
  require start.abs() <= 1e7, end.abs() <= 1e7
  claim if start + (end - start) * at <= -1e-6 { below(start, end).has(at) }
  claim if start + (end - start) * at >= 1e-6 { not below(start, end).has(at) }
}
