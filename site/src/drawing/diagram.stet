// One crystal by itself as a handbook shows it, with its far edges dashed and its faces lettered.
import extra/space { Quat }
import ../geometry/shapes { Frame, Spot, Vec }
import ../minerals/catalog { Mineral }
import ../minerals/crystal { Crystal }
import ../minerals/habit
import ./path_data { of_lines }
import ./scene { Face, Scene }

pub data Letter { key text: Text, at: Spot }
pub data Diagram { frame: Frame, near: Text, far: Text, letters: List<Letter> }

pub fn of(mineral: Mineral) -> Diagram {
  shape = habit.nearest(mineral, mineral.slimmest + 26)
  seen = Scene(
    [
      Crystal {
        habit: shape,
        length: 220.0,
        root: Vec.zero(),
        bearing: 6.0,
        lean: 28.0,
        twist: 72.0,
      },
    ],
    Quat.identity(),
  )
  body = seen.bodies[0]
  edges = body.solid().surface.edges
  near = edges.filter(edge => body.shows(edge.left) or body.shows(edge.right))
  far = edges.filter(edge => not near.has(edge))
  Diagram {
    frame: shapes.frame(seen.corners()) else panic("a crystal has corners"),
    near: of_lines(near.map(edge => body.solid().line(edge))),
    far: of_lines(far.map(edge => body.solid().line(edge))),
    letters: letter(mineral, seen.front_faces(0)),
  }
}

// Each form's letter goes on whichever of its faces looks most nearly at the viewer.
fn letter(mineral: Mineral, faces: [Face]) -> List<Letter> {
  facets = habit.facets(mineral)
  mineral.letters().filter_map(text => {
    own = faces.filter(face => facets[face.number].letter == text)
    plainest = try own.max_by(face => face.normal.z)
    Letter { text, at: shapes.on_paper(shapes.middle(plainest.polygon)) }
  })
}

test "each of a mineral's letters is in its diagram" {
  for mineral in Mineral.all {
    expect of(mineral).letters.map(each => each.text) == mineral.letters()
  }
}

test "beryl's letters go from its side, over its bevel, to its end" {
  rightward = of(:beryl).letters.sorted_by(each => each.at.x).map(each => each.text)
  expect rightward.first() == "m" and rightward.last() == "c"
}
