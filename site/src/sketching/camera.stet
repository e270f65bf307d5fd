// How the cluster is turned, and where its drawing lies on the sheet. Zooming only magnifies the
// drawing, so it makes no difference to what's saved.
import json { Json }
import vectors { vec2, vec3 }
import extra/space { Quat }
import ../geometry/shapes { Spot, Vec, on_paper }
import ../minerals/crystal { Degrees }

// A square of this many units fits the middle of the sheet, whatever its shape.
pub const sheet_size = 800.0

const least_zoom = 0.1
const most_zoom = 8.0

pub type Pitch = F64 where -90.0 <= it <= 90.0
pub type Zoom = F64 where least_zoom <= it <= most_zoom

// The cluster stands on a turntable, which has gone round by `yaw` degrees, and is tipped toward
// the viewer by `pitch`.
pub data Camera is Json {
  yaw: Degrees = 0.0,
  pitch: Pitch = 12.0,
  zoom: Zoom = 1.0,
  shift: Spot = vec2(0.0, 0.0),
}

pub fn Camera.turn(self) -> Quat<F64> {
  tipped = Quat.from_rotation_vector(vec3(@pitch.to_radians(), 0.0, 0.0))
  tipped.times(Quat.from_rotation_vector(vec3(0.0, @yaw.to_radians(), 0.0)))
}

pub fn Camera.to_drawing(self, on_sheet: Spot) -> Spot { (on_sheet - @shift) / @zoom }

fn Camera.to_sheet(self, point: Vec) -> Spot { on_paper(@turn().rotate(point)) * @zoom + @shift }

// The pivot stays where it is on the sheet.
pub fn Camera.turn_by(edit self, yaw: F64, pitch: F64, pivot: Vec) {
  before = @to_sheet(pivot)
  @yaw = (@yaw + yaw).floor_mod(360.0)
  @pitch = (@pitch + pitch).clamp(-90.0, 90.0)
  @shift += before - @to_sheet(pivot)
}

pub fn Camera.zoom_by(edit self, factor: F64, about: Spot) {
  held = @to_drawing(about)
  @zoom = (@zoom * factor).clamp(least_zoom, most_zoom)
  @shift = about - held * @zoom
}

// Centers corners that have already been turned, and makes them fill the sheet.
pub fn Camera.fit(edit self, corners: [Vec]) {
  frame = shapes.frame(corners) else return
  @zoom = (0.86 * sheet_size / frame.size.max_abs_component()).clamp(least_zoom, 2.0)
  @shift = (frame.corner + frame.size / 2.0) * -@zoom
}
