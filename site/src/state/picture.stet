// The drawing, which follows the rest of the state.
import widgets/toasts
import ../drawing/caption
import ../drawing/figure
import ../drawing/recipe { Recipe }
import ../drawing/scene { Scene }
import ../drawing/svg_file
import ../geometry/shapes
import ../minerals/crystal { Crystal }
import ./choices
import ./cluster
import ./record { Record }
import ./viewpoint

pub const nothing_to_save = "There's nothing to save yet."

// What the pointer can touch.
pub live seen = Scene(cluster.crystals, viewpoint.turn)

// The recipe has only the camera's turn, so zooming and sliding don't draw these again.
pub live figures = figure.draw(recipe_for(cluster.shown))

fn recipe_for(take crystals: List<Crystal>) -> Recipe {
  Recipe {
    crystals,
    turn: viewpoint.turn,
    light: choices.lamp,
    style: choices.style,
    overshoot: choices.overshoot,
  }
}

// A crystal that's still growing is recorded, and so saved, at its full size.
pub fn current_record() -> Record? {
  if cluster.crystals.is_empty() { return none }
  Record(recipe_for(cluster.crystals), viewpoint.current)
}

pub fn save(is_tinted: Bool) {
  drawn = current_record() else return toasts.show(nothing_to_save)
  frame = shapes.frame(@seen.corners()) else panic("a crystal has corners")
  text = svg_file.write(caption.of(drawn.crystals), figure.draw(drawn.recipe()), frame, is_tinted)
  name = if is_tinted { "crystal-cluster-tinted.svg" } else { "crystal-cluster.svg" }
  download(name, text, drawn)
}

pub fn download(name: Str, svg: Str, drawn: Record) {
  Files.download(Files.from_bytes(name, "image/svg+xml", record.attach(drawn, svg)))
}
