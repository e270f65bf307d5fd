// All that a drawing is made from, whether it's for the sheet, a file or a print.
import extra/space { Quat }
import ../minerals/crystal { Crystal }
import ./hatching { Style }
import ./light { Light }
import ./overshoot { Overshoot }
import ./scene { Scene }

// No field has a default, so that none can be forgotten.
pub data Recipe {
  crystals: List<Crystal>,
  turn: Quat<F64>,
  light: Light,
  style: Style,
  overshoot: Overshoot,
}

// A drawing with no shading and no overshoot, such as a stroke's preview.
pub fn Recipe.plain(take crystals: List<Crystal>, turn: Quat<F64>, light: Light) -> Recipe {
  Recipe { crystals, turn, light, style: :bare, overshoot: 0 }
}

pub fn Recipe.scene(self) -> Scene { Scene(@crystals, @turn, @light) }
