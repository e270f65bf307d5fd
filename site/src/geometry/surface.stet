// How a solid's faces join up, apart from where its corners are. Only this file can make a Surface,
// so every solid on the page is closed.

// The face `left` runs along the edge from `from` to `to`, and the face `right` runs back.
pub data Edge { from: Int, to: Int, left: Int, right: Int }

// Each face lists its corners counterclockwise, as seen from outside.
pub type Surface {
  pub readonly corner_count: Size,
  pub readonly edges: List<Edge>,
  pub readonly faces: List<List<Int>>,
}
  claim @corner_count - @edges.size + @faces.size == 2
  claim counts_its_corners(@corner_count, @faces)
  claim has_every_side(@edges, @faces)
  claim every edge in @edges { is_shared(edge, @faces) }

fn Edge.is_side(self, face: Int, from: Int, to: Int) -> Bool {
  (@left == face and @from == from and @to == to)
    or (@right == face and @to == from and @from == to)
}

fn has_side(faces: [List<Int>], index: Int, from: Int, to: Int) -> Bool {
  face = faces.get(index) else return false
  at = face.find(from) else return false
  face[(at + 1) % face.size] == to
}

// Returns none unless the faces close up into a surface like a ball's.
pub fn join(corner_count: Size, take faces: List<List<Int>>) -> Surface? {
  claim if result is some(surface) {
    surface.corner_count == corner_count and surface.faces == old faces
  }

  edges = pair_sides(faces)
  if corner_count - edges.size + faces.size != 2 { return none }
  if not counts_its_corners(corner_count, faces) { return none }
  if not edges.all(edge => is_shared(edge, faces)) { return none }
  if not has_every_side(edges, faces) { return none }
  Surface { corner_count, edges, faces }
}

// Finds an edge wherever two faces run between the same corners in opposite directions.
fn pair_sides(faces: [List<Int>]) -> List<Edge> {
  var edges = List<Edge>()
  for left, face in faces {
    for at, from in face {
      to = face[(at + 1) % face.size]
      for right in 0..left {
        if has_side(faces, right, to, from) { edges.push(Edge { from, to, left, right }) }
      }
    }
  }

  edges
}

// Whether the corners that are counted are just those that the faces have.
fn counts_its_corners(corner_count: Size, faces: [List<Int>]) -> Bool {
  faces.all(face => face.all(corner => 0 <= corner < corner_count))
    and every corner in 0..corner_count { faces.any(face => face.has(corner)) }
}

// Whether the edge has a different face on either hand.
fn is_shared(edge: Edge, faces: [List<Int>]) -> Bool {
  edge.left != edge.right
    and has_side(faces, edge.left, edge.from, edge.to)
    and has_side(faces, edge.right, edge.to, edge.from)
}

// Whether each side of each face is exactly one of the edges, so that there's no hole.
fn has_every_side(edges: [Edge], faces: [List<Int>]) -> Bool {
  every index, face in faces {
    every at in 0..face.size {
      edges.count(edge => edge.is_side(index, face[at], face[(at + 1) % face.size])) == 1
    }
  }
}
