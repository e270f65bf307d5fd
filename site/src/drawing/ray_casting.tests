// A slow second opinion on what shows. It shoots a ray at every triangle, and so shares no planes,
// shadows or clipping with the code that it checks.
import random
import vectors { vec2, vec3 }
import extra/space { Quat }
import ../geometry/shapes { Spot, Vec }
import ../minerals/catalog { Mineral }
import ../minerals/crystal { Crystal }
import ../minerals/habit
import ../geometry/solid { Solid }
import ./light { Light }
import ./scene { Scene }

pub data Hit { body: Int, face: Int, depth: F64 }

// The nearest face at this x and y.
pub fn hit(seen: Scene, spot: Spot) -> Hit? {
  var nearest: Hit? = none
  for index, body in seen.bodies {
    corners = body.solid().corners
    for number, face in body.solid().surface.faces {
      for at in 2..face.size {
        depth =
          depth_in(corners[face[0]], corners[face[at - 1]], corners[face[at]], spot) else continue
        if depth > (nearest?.depth else -1e9) { nearest = Hit { body: index, face: number, depth } }
      }
    }
  }

  nearest
}

fn depth_in(a: Vec, b: Vec, c: Vec, spot: Spot) -> F64? {
  (to_a, to_b, to_c) = (a.xy() - spot, b.xy() - spot, c.xy() - spot)
  (u, v, w) = (to_b.cross(to_c), to_c.cross(to_a), to_a.cross(to_b))
  if u < 0.0 or v < 0.0 or w < 0.0 or u + v + w < 1e-9 { return none }
  (u * a.z + v * b.z + w * c.z) / (u + v + w)
}

pub fn face_at(seen: Scene, spot: Spot) -> (Int, Int)? {
  hit(seen, spot).map(found => (found.body, found.face))
}

pub fn is_in_view(seen: Scene, point: Vec) -> Bool {
  (hit(seen, point.xy())?.depth else point.z) < point.z + 1e-3
}

// Five crystals of any kind, which grow through one another near the origin.
pub fn tangle(seed: Int) -> Scene {
  var chance = random.new(seed)
  cluster = List.filled_by(5, _ => {
    crystal = Crystal {
      habit: habit.nearest(
        Mineral.all[chance.below(Mineral.all.size)],
        chance.below(70),
        chance.below(habit.variations),
      ),
      length: 80.0 + 120.0 * chance.float(),
      root: Vec.zero(),
      bearing: 360.0 * chance.float(),
      lean: 360.0 * chance.float(),
      twist: 360.0 * chance.float(),
    }

    center = vec3(chance.normal(), chance.normal(), chance.normal()) * 25.0
    Crystal { ..crystal, root: center - crystal.center() }
  })

  Scene(cluster, Quat.from_rotation_vector(vec3(chance.normal(), chance.normal(), 0.0)))
}

// Spots that are scattered over a tangle.
pub fn scatter(seed: Int, count: Size) -> List<Spot> {
  var chance = random.new(seed)
  List.filled_by(count, _ => vec2(chance.normal(), chance.normal()) * 45.0)
}

// A scene of plain solids, whose axes run to the right.
pub fn from_the_front(solids: [Solid], light: Light = Light {}) -> Scene {
  crystal = Crystal {
    habit: habit.nearest(:pyrite, 100),
    length: 20.0,
    root: Vec.zero(),
    bearing: 0.0,
  }

  bodies = List.filled_by(
    solids.size,
    index => scene.Body(index, crystal, solids[index], Quat.identity(), light),
  )
  Scene { bodies, light: light.toward() }
}
