// A cluster as the viewer sees it: turned, and split into the faces that look toward them.
import vectors { vec3 }
import extra/space { Quat }
import ../geometry/shadow { Shadow, is_among }
import ../geometry/shapes { Line, Spot, Vec, under }
import ../geometry/solid { Solid }
import ../geometry/spans { Along, Span }
import ../minerals/crystal { Crystal }
import ./light { Light }

const viewer = vec3(0.0, 0.0, 1.0)

// `hidden` is all that the crystal keeps from the viewer, and `unlit` all that it keeps from the
// light.
pub type Body {
  pub readonly crystal: Crystal,
  pub readonly axis: Vec,
  pub readonly depth: F64,
  pub readonly hidden: Frozen<Shadow>,
  pub readonly unlit: Frozen<Shadow>,
}
  claim identical(@hidden.toward, viewer) and @hidden.is_tight()
  claim identical(@unlit.solid, @hidden.solid) and @unlit.is_tight()

// Each body swells by about a millionth more than the one before, so that where two faces lie in
// the same plane, one is in front and they aren't both shaded.
pub fn Body.new(index: Int, crystal: Crystal, solid: Solid, turn: Quat<F64>, light: Light) -> Body {
  claim identical(result.crystal, crystal) and identical(result.unlit.toward, light.toward())

  // By whole millionths, a crystal that's half as long and twice as late would swell just as far.
  swell = max(F64(index) - 0.3183098862, 0.0) * 1e-6

  // About its very center, an edge would stay in any neighbor's face that passes through there.
  pivot = crystal.center() + vec3(0.00707107, 0.01098612, 0.00523599) * crystal.length
  seen = Frozen.of(solid.placed(1.0 + swell, turn, turn.rotate(pivot) * -swell))
  Body {
    crystal,
    axis: turn.rotate(crystal.axis()),
    depth: turn.rotate(crystal.center()).z,
    hidden: Frozen.of(shadow.cast(seen, viewer)),
    unlit: Frozen.of(shadow.cast(seen, light.toward())),
  }
}

pub fn Body.solid(self) -> read Solid { @hidden.solid }
pub fn Body.shows(self, face: Int) -> Bool { @solid().planes[face].normal.z > 1e-9 }

// `covered_by` has the numbers of the other bodies that may hide some of the face.
pub data Face { number: Int, normal: Vec, polygon: List<Vec>, covered_by: List<Int> }

pub data Scene { bodies: List<Body>, light: Vec }

pub fn Scene.new(cluster: [Crystal], turn: Quat<F64>, light: Light = Light {}) -> Scene {
  claim result.bodies.size == cluster.size and identical(result.light, light.toward())
  claim every index, body in result.bodies {
    identical(body.crystal, cluster[index]) and identical(body.unlit.toward, result.light)
  }

  var bodies = List<Body>()
  for index, each in cluster { bodies.push(Body(index, each, each.solid(), turn, light)) }
  Scene { bodies, light: light.toward() }
}

// Whether a point is inside or behind any body but this one.
pub spec fn Scene.others_hide(self, index: Int, point: Vec) -> Bool {
  any other in 0..@bodies.size { other != index and @bodies[other].hidden.hides(point) }
}

// Whether a point is in view past every body but this one.
pub spec fn Scene.others_spare(self, index: Int, point: Vec) -> Bool {
  every other in 0..@bodies.size { other == index or @bodies[other].hidden.spares(point) }
}

// Whether the numbers are of other bodies, and include each that hides anything among the corners.
pub spec fn Scene.lists_hiders(self, numbers: [Int], index: Int, corners: [Vec]) -> Bool {
  (every other in numbers { 0 <= other < @bodies.size and other != index })
    and every other in 0..@bodies.size {
      every point: Vec {
        if other != index and is_among(corners, point) and @bodies[other].hidden.hides(point) {
          numbers.has(other)
        }
      }
    }
}

// Whether, among the corners, these shadows hide all that the other bodies do, and nothing that's
// in view.
pub spec fn Scene.is_matched_by(
  self,
  shadows: [Frozen<Shadow>],
  index: Int,
  corners: [Vec],
) -> Bool {
  every point: Vec {
    if is_among(corners, point) {
      (if @others_hide(index, point) {
        any each in shadows { each.hides(point) }
      })
        and (if @others_spare(index, point) {
          every each in shadows { each.misses(point) }
        })
    }
  }
}

// The numbers of the other bodies that may hide anything among these corners.
pub fn Scene.neighbors(self, index: Int, corners: [Vec]) -> List<Int> {
  claim @lists_hiders(result, index, corners)

  var found = List<Int>()
  for other, body in @bodies {
    if other != index and body.hidden.may_reach(corners) { found.push(other) }
  }

  // The nearest hide the most, and once something is wholly hidden the rest can be skipped.
  found.sort_by(other => -@bodies[other].depth)
  found
}

pub fn Scene.shadows(self, numbers: [Int]) -> List<Frozen<Shadow>> {
  numbers.map(number => @bodies[number].hidden)
}

// The shadows that other bodies may throw on this one.
pub fn Scene.shadows_on(self, index: Int) -> List<Frozen<Shadow>> {
  claim every other in 0..@bodies.size {
    every point: Vec {
      if other != index
          and is_among(@bodies[index].solid().corners, point)
          and @bodies[other].unlit.hides(point) {
        any thrown in result { thrown.hides(point) }
      }
    }
  }

  corners = @bodies[index].solid().corners
  var found = List<Frozen<Shadow>>()
  for other, body in @bodies {
    if other != index and body.unlit.may_reach(corners) { found.push(body.unlit) }
  }

  found
}

pub fn Scene.front_faces(self, index: Int) -> List<Face> {
  claim every face in result { @lists_hiders(face.covered_by, index, face.polygon) }

  (body, neighbors) = (@bodies[index], @neighbors(index, @bodies[index].solid().corners))
  var faces = List<Face>()
  for number, plane in body.solid().planes {
    if not body.shows(number) { continue }
    polygon = body.solid().face(number)
    proof shadow.among_some_is_among_all(polygon, body.solid().corners)
    covered_by = neighbors.filter(other => @bodies[other].hidden.may_reach(polygon))
    prove @lists_hiders(covered_by, index, polygon)
    faces.push(Face { number, normal: plane.normal, polygon, covered_by })
  }

  faces
}

pub fn Scene.corners(self) -> List<Vec> { @bodies.flat_map(body => body.solid().corners) }

pub fn Scene.center(self) -> Vec {
  if @bodies.is_empty() { Vec.zero() } else { shapes.middle(@corners()) }
}

// The depth at which a line of sight enters a body.
pub data Touch { body: Size, front: F64 }

// The nearest body at a spot on the paper.
pub fn Scene.touch(self, spot: Spot) -> Touch? {
  sight = Line { from: under(spot, 1e5), to: under(spot, -1e5) }
  var touches = List<Touch>()
  for index, body in @bodies {
    inside = sight.part_below(body.solid().planes) else continue
    touches.push(Touch { body: index, front: inside.from.z })
  }

  touches.max_by(touch => touch.front)
}

// Whether one of the pieces is a stretch of the line that has this point.
pub spec fn is_drawn(line: Line, at: Along, pieces: [Line]) -> Bool {
  any drawn in pieces {
    any span: Span { span.has(at) and identical(drawn, piece(line, span)) }
  }
}

// The pieces of a line that show.
pub fn visible(line: Line, shadows: [Frozen<Shadow>]) -> List<Line> {
  claim every drawn in result {
    any span: Span {
      identical(drawn, piece(line, span)) and every at: Along {
        if span.has(at) {
          every each in shadows { not each.hides(line.at(at)) }
        }
      }
    }
  }

  claim every at: Along {
    if (every each in shadows { each.misses(line.at(at)) }) { is_drawn(line, at, result) }
  }

  shadow.uncovered(line, shadows).map(span => piece(line, span))
}

pub fn piece(line: Line, span: Span) -> Line {
  // The claims about what's drawn go by this function too, so they couldn't see a slip in it.
  claim identical(result.from, line.at(span.from)) and identical(result.to, line.at(span.to))

  Line { from: line.at(span.from), to: line.at(span.to) }
}
