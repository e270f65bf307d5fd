// Clusters in the poses that loose tangles never take, where ties and rounding decide what shows.
import random { Rng }
import vectors { vec2, vec3 }
import extra/space { Quat }
import ../geometry/shapes { Spot, Vec }
import ../minerals/catalog { Mineral }
import ../minerals/crystal { Crystal }
import ../minerals/habit
import ../minerals/specimen
import ../sketching/camera { Camera }
import ./scene { Scene }

pub type Pose = parallel | edge_on | mismatched | distant

pub fn cluster(pose: Pose, seed: Int) -> (List<Crystal>, Quat<F64>) {
  var chance = random.new(seed)
  any_view = Camera { yaw: 360.0 * chance.float(), pitch: 180.0 * chance.float() - 90.0 }
  square_view = Camera { yaw: right_angle(edit chance), pitch: 90.0 * F64(chance.between(-1, 1)) }
  match pose {
    :parallel => (parallel(edit chance), any_view.turn())
    :edge_on => (square(edit chance), square_view.turn())
    :mismatched => (mismatched(edit chance), any_view.turn())
    :distant => {
      (near, turn) = cluster([Pose.parallel, :edge_on, :mismatched][chance.below(3)], seed)
      corner = vec3(either_way(edit chance), either_way(edit chance), either_way(edit chance))
      (pushed_to(corner, near), turn)
    }
  }
}

pub fn posed(pose: Pose, seed: Int) -> Scene {
  (crystals, turn) = cluster(pose, seed)
  Scene(crystals, turn)
}

// A specimen with twelve awkward clusters in it, cut down to the 80 that a sheet holds.
pub fn crowded(seed: Int) -> Scene {
  var chance = random.new(seed), crystals = specimen.grow(:quartz, seed)
  for _ in 0..6 { crystals += parallel(edit chance) + square(edit chance) }
  Scene(crystals[..80], Camera { yaw: right_angle(edit chance), pitch: 0.0 }.turn())
}

fn right_angle(edit chance: Rng) -> F64 { 90.0 * F64(chance.below(4)) }

fn either_way(edit chance: Rng) -> F64 {
  if chance.chance(0.5) { 1.0 } else { -1.0 }
}

fn any_crystal(length: crystal.Length, edit chance: Rng) -> Crystal {
  Crystal {
    habit: habit.nearest(
      Mineral.all[chance.below(Mineral.all.size)],
      chance.between(-20, 100),
      chance.below(habit.variations),
    ),
    length,
    root: Vec.zero(),
    bearing: 360.0 * chance.float(),
    lean: 360.0 * chance.float(),
    twist: 360.0 * chance.float(),
  }
}

// Copies of one crystal at round sizes. Each has the same root, or has slid along the axis or along
// an edge, so that many faces lie in the same planes.
fn parallel(edit chance: Rng) -> List<Crystal> {
  parent = any_crystal(120.0, edit chance)
  shape = parent.solid()
  List.filled_by(5, _ => {
    edge = shape.line(shape.surface.edges[chance.below(shape.surface.edges.size)])
    slide = if chance.chance(0.5) {
      parent.axis()
    } else {
      (edge.to - edge.from).normalize_or_zero()
    }

    Crystal {
      ..parent,
      length: [60.0, 120.0, 120.0, 240.0][chance.below(4)],
      root: slide * (30.0 * F64(chance.below(3))),
    }
  })
}

// Crystals that are square to one another and rooted on a grid.
fn square(edit chance: Rng) -> List<Crystal> {
  List.filled_by(5, _ => Crystal {
    ..any_crystal(60.0 * F64(chance.between(1, 4)), edit chance),
    root: Vec.zero().map(_ => 30.0 * F64(chance.below(2))),
    bearing: right_angle(edit chance),
    lean: right_angle(edit chance),
    twist: 30.0 * F64(chance.below(12)),
  })
}

// One of the longest crystals, with four of the shortest at its corners and on its edges.
fn mismatched(edit chance: Rng) -> List<Crystal> {
  giant = any_crystal(crystal.longest, edit chance)
  shape = giant.solid()
  var crystals = List.filled_by(4, _ => {
    edge = shape.line(shape.surface.edges[chance.below(shape.surface.edges.size)])
    speck = any_crystal(crystal.shortest, edit chance)
    Crystal { ..speck, root: edge.at(F64(chance.below(4)) / 4.0) - speck.center() }
  })

  crystals.insert(chance.below(5), giant)
  crystals
}

// Moves them all as far toward a corner of the paper as their roots may go.
fn pushed_to(corner: Vec, crystals: [Crystal]) -> List<Crystal> {
  spread = crystals.map(each => each.root.max_abs_component()).max() else 0.0
  crystals.map(each => Crystal {
    ..each,
    root: each.root + corner * (crystal.farthest - spread).floor(),
  })
}

// Spots that are scattered over each body and round its corners, as many for a speck as for a
// giant.
pub fn spots_on(seen: Scene, seed: Int, count: Size) -> List<Spot> {
  var chance = random.new(seed)
  List.filled_by(count, index => {
    body = seen.bodies[index % seen.bodies.size]
    corners = body.solid().corners
    (one, other) = (corners[chance.below(corners.size)], corners[chance.below(corners.size)])
    one.mix(other, chance.float().pow(3.0)).xy() + vec2(chance.normal(), chance.normal()) * 2.0
  })
}
