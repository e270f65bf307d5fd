// Grows a whole cluster by chance, for the first screen and for anyone who'd rather not draw.
import random { Rng }
import vectors { vec3 }
import ../geometry/shapes { Vec }
import ./catalog { Mineral }
import ./crystal { Crystal }
import ./habit

// The crystals fan out from this point, inside the rock.
const hub = vec3(0.0, -205.0, 0.0)

// Turning by this many radians each time spreads things evenly round a circle.
const golden_angle = 2.39996

pub fn grow(mineral: Mineral, seed: Int) -> List<Crystal> {
  is_blocky = mineral.slimmest > 30
  var chance = random.new(seed), cluster = List<Crystal>()
  for rank in 0..6 { cluster.push(boulder(F64(rank), edit chance)) }
  start = between(0.0, 6.28, edit chance)
  for rank in 0..12 {
    (outward, around) = (F64(rank).sqrt(), start + F64(rank) * golden_angle)
    axis = direction(6.0 + 17.0 * outward, around + between(-0.4, 0.4, edit chance))
    if is_blocky {
      cluster.push(block(mineral, outward, axis, edit chance))
    } else {
      cluster.push(spire(mineral, outward, axis, edit chance))
    }
  }

  companion: Mineral = if is_blocky {
    :quartz
  } else if chance.chance(0.6) {
    :pyrite
  } else {
    :garnet
  }

  for rank in 0..5 { cluster.push(pebble(companion, F64(rank), edit chance)) }
  cluster
}

// The boulders lie like spokes, and together make a low mound.
fn boulder(rank: F64, edit chance: Rng) -> Crystal {
  axis = direction(between(88.0, 100.0, edit chance), rank * 1.05 + between(-0.2, 0.2, edit chance))
  length = 300.0 + 70.0 * axis.x.abs()
  sprout(:rock, chance.between(36, 40), hub - axis * 100.0, axis * length, edit chance)
}

// The further out a spire leans, the shorter it is.
fn spire(mineral: Mineral, outward: F64, axis: Vec, edit chance: Rng) -> Crystal {
  length = (560.0 - 70.0 * outward) * between(0.86, 1.0, edit chance)
  root = hub + vec3(axis.x, 0.0, axis.z) * 30.0
  sprout(mineral, chance.between(18, 26), root, axis * length, edit chance)
}

// Blocks are heaped up at all angles, round a large one in the middle.
fn block(mineral: Mineral, outward: F64, toward: Vec, edit chance: Rng) -> Crystal {
  // A cube's corners stand well out from its length, so it's made smaller.
  scale = if mineral == :pyrite { 0.75 } else { 1.1 }
  length = scale * (290.0 - 48.0 * outward) * between(0.9, 1.0, edit chance)
  center = hub + toward * (if outward == 0.0 { 170.0 } else { 370.0 - 55.0 * outward })
  axis = direction(between(10.0, 70.0, edit chance), between(0.0, 6.28, edit chance))
  sprout(mineral, 100, center - axis * (length / 2.0), axis * length, edit chance)
}

fn pebble(mineral: Mineral, rank: F64, edit chance: Rng) -> Crystal {
  around = 0.25 + rank * 0.66 + between(-0.2, 0.2, edit chance)
  root = hub + direction(82.0, around) * 165.0
  axis = direction(between(30.0, 65.0, edit chance), around)
  length = between(52.0, 74.0, edit chance) * 100.0 / F64(mineral.stoutest)
  sprout(mineral, 100, root, axis * length, edit chance)
}

fn sprout(mineral: Mineral, thickness: Int, root: Vec, growth: Vec, edit chance: Rng) -> Crystal {
  shape = habit.nearest(mineral, thickness, chance.below(habit.variations))
  crystal.spanning(shape, root, root + growth, F64(chance.below(360)))
    else panic("it's on the paper")
}

// A unit vector that's some degrees from upright, and some radians round from the right.
fn direction(from_upright: F64, around: F64) -> Vec {
  tilt = from_upright.to_radians()
  vec3(tilt.sin() * around.cos(), tilt.cos(), tilt.sin() * around.sin())
}

fn between(low: F64, high: F64, edit chance: Rng) -> F64 { low + (high - low) * chance.float() }

test "a specimen is mostly of the mineral that was asked for" (mineral: Mineral, seed: Int) {
  cluster = grow(mineral, seed)
  expect cluster.size == 23 and cluster.count(each => each.habit.mineral == mineral) >= 12
  expect cluster.all(each => shapes.is_within(each.tip(), 450.0))
}
