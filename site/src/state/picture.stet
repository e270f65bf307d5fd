// The drawing, which follows the rest of the state.
import ../drawing/figure
import ../drawing/scene { Scene }
import ./cluster
import ./viewpoint

pub live seen = Scene(cluster.grown, viewpoint.turn)
pub live figures = figure.draw(@seen, :feathered)
