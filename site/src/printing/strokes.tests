// There are few enough places that many ends meet.
type Place = Int where 0 <= it < 12

fn point(place: Int) -> Point { Point { x: place % 4 * 30_000, y: place / 4 * 70_000 } }

fn segments_of(pairs: [(Place, Place)]) -> List<Segment> {
  pairs
    .filter(((from, to)) => from != to)
    .map(((from, to)) => Segment { from: point(from), to: point(to) })
}

fn either_way(stroke: [Point]) -> List<(Int, Int)> {
  places = stroke.map(each => (each.x, each.y))
  min(places, places.reversed())
}

test "joining adds, drops and repeats no line" (pairs: List<(Place, Place)>) {
  segments = segments_of(pairs)
  drawn = joined(segments)
    .flat_map(stroke => List.filled_by(stroke.size - 1, at => either_way(stroke[at..at + 2])))
  expect drawn.sorted() == segments.map(each => either_way([each.from, each.to])).sorted()
}

test "no stroke ends where another does" (pairs: List<(Place, Place)>) {
  ends = joined(segments_of(pairs)).map(stroke => [stroke[0], stroke[stroke.size - 1]])
  for index, own in ends {
    expect ends[..index].all(other => not other.has(own[0]) and not other.has(own[1]))
  }
}

test "a ring is one stroke, which ends where it began" {
  expect joined(segments_of([(0, 1), (4, 5), (4, 0), (1, 5)])) == [[1, 5, 4, 0, 1].map(point)]
}

test "ends that are a step apart aren't joined" {
  beside = Point { ..point(1), x: point(1).x + 1 }
  expect joined([
    Segment { from: point(0), to: point(1) },
    Segment { from: beside, to: point(2) },
  ]).size == 2
}

test "ordering keeps each stroke and dot, and always goes on to the nearest end" (
  drawn: List<(Place, List<Place>)>,
) {
  strokes: List<Stroke> = drawn.map(((first, rest)) => [point(first)] + rest.map(point))
  route = ordered(strokes, each(0.4, 50.0))
  expect route.map(either_way).sorted() == strokes.map(either_way).sorted()
  var pen = point(0).spot()
  for index, stroke in route {
    for later in route[index..] {
      for end in [later[0], later[later.size - 1]] {
        expect (stroke[0].spot() - pen).length() <= (end.spot() - pen).length()
      }
    }

    pen = stroke[stroke.size - 1].spot()
  }
}
