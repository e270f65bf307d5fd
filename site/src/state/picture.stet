// The drawing, which follows the rest of the state.
import widgets/toasts
import ../drawing/caption
import ../drawing/figure
import ../drawing/scene { Scene }
import ../drawing/svg_file
import ../geometry/shapes
import ./choices
import ./cluster
import ./record { Record }
import ./viewpoint

// What the pointer can touch.
pub live seen = Scene(cluster.crystals, viewpoint.turn)

pub live figures = figure.draw(cluster.shown, viewpoint.turn, choices.lamp, choices.style)

// A crystal that's still growing is saved at its full size.
pub fn save(is_tinted: Bool) {
  frame = shapes.frame(@seen.corners()) else return toasts.show("There's nothing to save yet.")
  finished = figure.draw(cluster.crystals, viewpoint.turn, choices.lamp, choices.style)
  text = svg_file.write(caption.of(cluster.crystals), finished, frame, is_tinted)
  name = if is_tinted { "crystal-cluster-tinted.svg" } else { "crystal-cluster.svg" }
  download(name, text)
}

fn download(name: Str, svg: Str) {
  drawn = Record {
    crystals: cluster.crystals,
    camera: viewpoint.current,
    light: choices.lamp,
    style: choices.style,
  }

  Files.download(Files.from_bytes(name, "image/svg+xml", record.attach(drawn, svg)))
}
