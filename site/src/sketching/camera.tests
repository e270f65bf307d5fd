fn is_at(spot: Spot, x: F64, y: F64) -> Bool { (spot - vec2(x, y)).length() < 1e-6 }

test "the near side goes right as the table turns, and down as it tips" {
  (yaw, pitch, x, y) = each((90.0, 0.0, 100.0, 0.0), (0.0, 500.0, 0.0, 100.0))
  var camera = Camera { pitch: 0.0 }
  camera.turn_by(yaw, pitch, Vec.zero())
  expect is_at(camera.to_sheet(vec3(0.0, 0.0, 100.0)), x, y)
}

test "turning and zooming leave their pivot in place" (yaw: i8, pitch: i8, tenths: u8) {
  pivot = vec3(100.0, 50.0, -30.0)
  var camera = Camera { pitch: 0.0 }
  camera.zoom_by(F64(tenths) / 10.0, vec2(100.0, -50.0))
  camera.turn_by(F64(yaw), F64(pitch), pivot)
  expect is_at(camera.to_sheet(pivot), 100.0, -50.0)
}

test "a fitted drawing is centered, with a margin" {
  corners = [vec3(1000.0, 0.0, 0.0), vec3(2376.0, 200.0, 9.0)]
  var camera = Camera { pitch: 0.0 }
  camera.fit(corners)
  expect is_at(camera.to_sheet(corners[0]), -344.0, 50.0)
  expect is_at(camera.to_sheet(corners[1]), 344.0, -50.0)
}
