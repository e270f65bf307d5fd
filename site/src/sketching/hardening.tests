import vectors { vec2, vec3 }
import ../drawing/ray_casting { from_the_front, scatter, tangle }
import ../geometry/blocks { block }
import ../geometry/shapes { on_paper }

const luck = Luck { slope: 0.25, twist: 10.0, variation: 0 }

// A stroke to the right, over a cube that's 100 wide with its front at a depth of 350.
fn over_cube(from: F64, to: F64) -> Crystal {
  seen = from_the_front([block(vec3(0.0, 0.0, 300.0), 50.0)])
  drawn = Stroke { from: vec2(from, 0.0), to: vec2(to, 0.0), wobble: 0.0 }
  harden(drawn, :quartz, luck, seen, Quat.identity()) else panic("it's on the paper")
}

test "however the cluster is turned, the crystal lies along the stroke" (
  seed: u8,
  mineral: Mineral,
) {
  spots = scatter(seed, 2)
  drawn = Stroke { from: spots[0], to: spots[1] + vec2(400.0, 0.0), wobble: 20.0 }
  turn = Quat.from_rotation_vector(vec3(0.3, F64(seed), 0.0))
  grown = harden(drawn, mineral, luck, tangle(seed), turn) else panic("it's on the paper")
  expect (on_paper(turn.rotate(grown.root)) - drawn.from).length() < 1e-6
  expect (on_paper(turn.rotate(grown.tip())) - drawn.to).length() < 1e-6
}

test "wobble thickens a crystal, as far as its mineral allows" {
  (wobble, thickness) = each((0.0, 12), (20.0, 22), (60.0, 42), (500.0, 54))
  drawn = Stroke { from: vec2(0.0, 0.0), to: vec2(0.0, 200.0), wobble }
  grown = harden(drawn, :quartz, Luck { ..luck, slope: 0.0 }, from_the_front([]), Quat.identity())
  expect grown?.habit.thickness == thickness and grown?.length == 200.0
}

test "a stroke that starts on a crystal is rooted just inside it" {
  expect over_cube(0.0, 200.0).root.z.is_near(320.0, 1e-6)
}

test "a stroke that crosses a crystal grows through it" {
  crossing = over_cube(-120.0, 120.0).center()
  expect 250.0 < crossing.z < 350.0
}

test "a stroke that's wholly on a crystal comes out of it" {
  expect over_cube(-20.0, 20.0).tip().z.is_near(356.0, 1e-6)
}

test "a stroke on bare paper is level with the cluster" {
  expect over_cube(100.0, 200.0).root.z.is_near(300.0, 1e-6)
}
