// What a motion does when it isn't drawing.
import extra/gestures { Motion }
import ../geometry/shapes
import ../state/cluster
import ../state/viewpoint
import ./events

const degrees_a_pixel = 0.4

pub fn turn_cluster(motion: Motion) {
  viewpoint.turn_by(motion.dx * degrees_a_pixel, motion.dy * degrees_a_pixel)
}

// The selected crystal goes across the sheet, at the depth that it's at.
pub fn move_crystal(motion: Motion, event: PointerEvent) {
  in_drawing = events.distance(motion, event) / viewpoint.current.zoom
  in_space = viewpoint.turn.inverse().rotate(shapes.under(in_drawing, 0.0))
  cluster.adjust(held => held.move_by(in_space))
}

pub fn slide_and_zoom(motion: Motion, event: PointerEvent) {
  viewpoint.pan_by(events.distance(motion, event))
  viewpoint.zoom_by(motion.scale, events.on_sheet(motion.x, motion.y, event))
}
