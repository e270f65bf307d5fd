const tetrahedron: List<List<Int>> = [[0, 1, 2], [0, 3, 1], [1, 3, 2], [2, 3, 0]]

test "a tetrahedron closes, with six edges" { expect join(4, tetrahedron)?.edges.size == 6 }

test "a surface with a face missing is refused" {
  expect join(4, [[0, 1, 2], [0, 3, 1], [1, 3, 2]]) is none
}

test "a surface with a face inside out is refused" {
  expect join(4, [[0, 2, 1], [0, 3, 1], [1, 3, 2], [2, 3, 0]]) is none
}

test "an open surface is refused even if its counts come to two" {
  expect join(2, [[0, 1, 2], [0, 3, 1], [1, 3, 2]]) is none
}

test "two closed surfaces aren't one solid" {
  expect join(8, tetrahedron + tetrahedron.map(face => face.map(corner => corner + 4))) is none
}

test "two closed surfaces are refused even if too few corners are counted, and that makes two" {
  expect join(6, tetrahedron + tetrahedron.map(face => face.map(corner => corner + 4))) is none
}

test "a ring is refused even if two corners that no face has make up its count" {
  ring: List<List<Int>> = List.filled_by(9, corner => {
    beside = corner / 3 * 3 + (corner + 1) % 3
    [corner, beside, (beside + 3) % 9, (corner + 3) % 9]
  })

  expect join(11, ring) is none
}
