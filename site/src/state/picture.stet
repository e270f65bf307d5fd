// The drawing, which follows the rest of the state.
import ../drawing/figure
import ../drawing/scene { Scene }
import ./choices
import ./cluster
import ./viewpoint

// What the pointer can touch.
pub live seen = Scene(cluster.crystals, viewpoint.turn)

pub live figures = figure.draw(cluster.shown, viewpoint.turn, choices.lamp, choices.style)
