// Where the cluster is seen from.
import storage
import ../geometry/shapes { Spot, Vec }
import ../sketching/camera { Camera }
import ./cluster

const degrees_a_second = 20.0

live saved = storage.slot("camera", Camera {})

pub var current = @saved.value
pub var is_spinning = false

// This is a value of its own so that panning and zooming don't redraw anything.
pub live turn = @current.turn()

live pivot = if cluster.crystals.is_empty() {
  Vec.zero()
} else {
  shapes.middle(cluster.crystals.map(each => each.center()))
}

pub fn turn_by(yaw: F64, pitch: F64) { @current.turn_by(yaw, pitch, @pivot) }
pub fn pan_by(distance: Spot) { @current.shift += distance }
pub fn zoom_by(factor: F64, about: Spot) { @current.zoom_by(factor, about) }
pub fn fit(corners: [Vec]) { @current.fit(corners) }
pub fn set_spinning(is_on: Bool) { @is_spinning = is_on }

pub fn reset() { go_to(Camera {}) }

pub fn go_to(place: Camera) {
  @current = place
  @is_spinning = false
}

task spin {
  run while @is_spinning

  var last_frame = await Window.next_frame()
  loop {
    now = await Window.next_frame()

    // A hidden tab gets no frames, so a long gap counts as a short one.
    turn_by(degrees_a_second * min(now - last_frame, 200.0) / 1000.0, 0.0)
    last_frame = now
  }
}

task save_once_still {
  restart on @current

  await sleep(300ms)
  if @current != @saved.value { @saved.set(@current) }
}
