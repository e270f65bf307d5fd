// The stroke that's being drawn, the crystal that it hardens into, and what's said if that fails.
import widgets/toasts
import ../drawing/hatching
import ../geometry/shapes { Spot }
import ../minerals/crystal { Crystal, most_crystals }
import ../minerals/habit
import ../sketching/hardening { Luck }
import ../sketching/stroke
import ../state/choices
import ../state/cluster
import ../state/picture
import ../state/viewpoint

// The places that the stroke has passed. They stay after it ends, to fade as its crystal grows.
pub var trail: List<Spot> = []

// It's picked as a stroke begins, so that the preview holds true. It's none between strokes.
var luck: Luck? = none

pub live is_drawing = @luck is not none

// The crystal that the stroke would become if it ended now.
pub live preview = if @luck is some(luck) { hardened(luck) } else { none }

fn hardened(luck: Luck) -> Crystal? {
  hardening.harden(try stroke.read(@trail), choices.mineral, luck, picture.seen, viewpoint.turn)
}

pub fn begin(start: Spot) {
  @trail = [start]
  @luck = Luck {
    slope: 0.2 + F64(Random.below(30)) / 100.0,
    twist: F64(Random.below(360)),
    variation: Random.below(habit.variations),
  }
}

pub fn extend(place: Spot) { @trail.push(place) }

pub fn finish() {
  match @preview {
    none if stroke.read(@trail) is none =>
      toasts.show("That stroke was too short to harden. Try a longer one.")
    none => toasts.show("That's off the edge of the paper. Draw nearer the middle.")
    some(_) if cluster.is_full =>
      toasts.show("A sheet holds {most_crystals} crystals and rocks. Remove one to draw another.")
    some(newest) => {
      cluster.add(newest)
      point_out_if_hidden(cluster.crystals.size - 1)
    }
  }

  @luck = none
}

// It can't be clicked, and its stroke would seem to have done nothing.
fn point_out_if_hidden(index: Size) {
  if not hatching.is_wholly_hidden(picture.seen, index) { return }
  cluster.select(index)
  toasts.show(
    "That crystal is hidden by the others. It's selected, so you can resize or remove it."
  )
}

pub fn abandon() {
  @luck = none
  @trail = []
}
