const first = Settings {}.entries()

expect first == Entries { width: 210.0, height: 297.0, margin: 15.0, pen: 0.25, is_tinted: false }

test "margins may leave 20 mm each way, and no less" {
  small = Entries { ..first, width: 40.0, height: 40.0 }
  expect Entries { ..small, margin: 10.0 }.read().margin == 10.0
  expect Entries { ..small, margin: 11.0 }.read() fails Mistake.no_room
  expect Entries { ..small, width: 420.0, margin: 10.01 }.read() fails Mistake.no_room
  expect Entries { ..small, height: 420.0, margin: 10.01 }.read() fails Mistake.no_room
  for tenths in 50..=500 {
    margin = F64(tenths) / 10.0
    expect Entries { ..first, width: F64(200 + 2 * tenths) / 10.0, margin }.read().margin == margin
  }
}

test "the length that's out of range is the one that's named" {
  expect Entries { ..first, width: 421.0 }.read() fails Mistake.width
  expect Entries { ..first, width: none }.read() fails Mistake.width
  expect Entries { ..first, height: 29.9 }.read() fails Mistake.height
  expect Entries { ..first, margin: -1.0 }.read() fails Mistake.margin
  expect Entries { ..first, pen: 0.05 }.read() fails Mistake.pen
  expect Entries { ..first, pen: F64.nan() }.read() fails Mistake.pen
}

test "each paper has its size, and stays sideways when another is chosen" {
  sideways = Format.all.map(format => first.turned(true).with_format(format).read())
  expect sideways.map(each => (each.width, each.height))
    == [(210.0, 148.0), (297.0, 210.0), (420.0, 297.0), (279.4, 215.9)]
  expect Format.all.filter(format => first.turned(true).has_format(format)) == [:a4]
  expect first.turned(true).turned(false) == first and first.turned(false) == first
}
