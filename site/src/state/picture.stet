// The drawing, which follows the rest of the state.
import widgets/toasts
import ../drawing/caption
import ../drawing/figure
import ../drawing/scene { Scene }
import ../drawing/svg_file
import ../geometry/shapes
import ./choices
import ./cluster
import ./record { Record }
import ./viewpoint

pub const nothing_to_save = "There's nothing to save yet."

// What the pointer can touch.
pub live seen = Scene(cluster.crystals, viewpoint.turn)

pub live figures =
  figure.draw(cluster.shown, viewpoint.turn, choices.lamp, choices.style, choices.overshoot)

// A crystal that's still growing is saved at its full size.
pub fn save(is_tinted: Bool) {
  drawn = current_record() else return toasts.show(nothing_to_save)
  frame = shapes.frame(@seen.corners()) else panic("a crystal has corners")
  finished =
    figure.draw(cluster.crystals, viewpoint.turn, choices.lamp, choices.style, choices.overshoot)
  text = svg_file.write(caption.of(cluster.crystals), finished, frame, is_tinted)
  name = if is_tinted { "crystal-cluster-tinted.svg" } else { "crystal-cluster.svg" }
  download(name, text, drawn)
}

pub fn current_record() -> Record? {
  if cluster.crystals.is_empty() { return none }
  Record {
    crystals: cluster.crystals,
    camera: viewpoint.current,
    light: choices.lamp,
    style: choices.style,
    overshoot: if choices.overshoot == 0 { none } else { choices.overshoot },
  }
}

pub fn download(name: Str, svg: Str, drawn: Record) {
  Files.download(Files.from_bytes(name, "image/svg+xml", record.attach(drawn, svg)))
}
