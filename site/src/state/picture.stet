// The drawing, which follows the rest of the state.
import extra/space { Quat }
import ../drawing/figure
import ../drawing/scene { Scene }
import ./cluster

pub live seen = Scene(cluster.grown, Quat.identity())
pub live figures = figure.draw(@seen, :feathered)
