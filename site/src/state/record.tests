import ../drawing/awkward { Pose }
import ../drawing/caption
import ../drawing/figure
import ../geometry/shapes
import ../minerals/habit
import ../minerals/catalog { Mineral }
import ../geometry/shapes { Vec }

fn line_art(record: Record) -> Text {
  recipe = Recipe { ..record.recipe(), style: :bare }
  frame = shapes.frame(recipe.scene().corners()) else panic("it has crystals")
  figures = figure.draw(recipe)
  svg_file.write(caption.of(record.crystals), figures, frame, false)
}

fn saved(record: Record) -> Text { attach(record, line_art(record)) }

fn record_of(minerals: [Mineral]) -> Record {
  crystals = minerals.map(mineral => Crystal {
    habit: habit.nearest(mineral, 30),
    length: 250.0,
    root: Vec.zero(),
    bearing: 0.0,
  })

  Record { crystals, camera: Camera {}, light: Light {}, style: :ruled }
}

test "a record reads back exactly, and leaves the drawing as it was" (
  pose: Pose,
  seed: Int,
  yaw: crystal.Degrees,
  zoom: camera.Zoom,
  light: Light,
  style: Style,
  overshoot: Overshoot?,
) {
  crystals = awkward.cluster(pose, seed).0
  place = Camera { yaw, zoom, shift: crystals[0].center().xy() }
  record = Record { crystals, camera: place, light, style, overshoot }
  file = saved(record)
  expect read(file) == record and saved(read(file)) == file
  drawing = file.lines().filter(line => not line.starts_with("<metadata") and not line.has('!'))
  expect drawing == line_art(record).lines()
}

test "the longest title leaves the record within the head" {
  record = record_of(Mineral.all)
  expect read(saved(record)) == record
}

test "other files are refused, each with its own reason" {
  expect read("") fails Refusal.empty
  expect read([0xff, 0xd8, 0xff, 0xe0, 0, 16]) fails Refusal.foreign
  expect read(`<svg xmlns="http://www.w3.org/2000/svg" width="9"></svg>`) fails Refusal.foreign
  expect read(line_art(record_of([:topaz]))) fails Refusal.older
}

test "a record that's been changed is refused" {
  one = json.encode(record_of([:topaz]).crystals[0])
  (from, to, refusal) = each(
    (one, List.filled(81, one).join(","), Refusal.beyond_limits),
    (`"length":250`, `"length":5000`, Refusal.beyond_limits),
    (`"length":250`, `"length":15`, Refusal.beyond_limits),
    (`"root":{"x":0`, `"root":{"x":4001`, Refusal.beyond_limits),
    (`"shift":{"x":0`, `"shift":{"x":"NaN"`, Refusal.beyond_limits),
    (`"length":250`, `"length":251`, Refusal.changed),
    (`"length":250`, `"length":`, Refusal.damaged),
    (`"length":250`, `"lengt":250`, Refusal.damaged),
    (`"length":250`, `"length":null`, Refusal.damaged),
    (`"topaz"`, `"jade"`, Refusal.damaged),
    ("</metadata>", "", Refusal.damaged),
    ("<g ", "<script>alert(1)</script><g ", Refusal.changed),
  )
  expect read(saved(record_of([:topaz])).replace(from, to)) fails refusal
}

test "an overshoot that the slider doesn't have is refused, even with the right checksum" {
  file = saved(Record { ..record_of([:topaz]), overshoot: 8 })
  changed = file.replace(`"overshoot":8`, `"overshoot":` + each("13", "-1", "7.5", `"8"`))
  body = changed[..changed.size - ending("").size]
  expect read(changed) fails Refusal.bad_overshoot
  expect read(body + ending(body)) fails Refusal.bad_overshoot
  expect read(file.replace(`"overshoot":8`, `"overshoot":9`)) fails Refusal.changed
}

test "a file that's cut short, or has any byte changed, is refused" {
  file = saved(record_of([:pyrite])).into_bytes()
  for at in 0..file.size {
    var damaged = copy file
    damaged[at] ^= 1
    expect read(damaged) fails _
    expect read(file[..at]) fails _
  }
}
