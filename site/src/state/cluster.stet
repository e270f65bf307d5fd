// The crystals on the sheet.
import widgets/toasts
import ../drawing/scene { Grown }
import ../minerals/crystal { Crystal }
import ../minerals/specimen

// With many more than this, the cluster would be slow to turn.
const most_crystals = 80
const growing_time = 380.0

pub var crystals = specimen.grow(:quartz, 1)

// How far the newest crystal has grown, from 0 to 1.
var growth = 1.0

// These are carved again only when the cluster changes, and not for each frame of an animation.
live settled = @crystals.map(scene.grow)
pub live grown = with_newest_at(@settled, @growth)

fn with_newest_at(take all: List<Grown>, fraction: F64) -> List<Grown> {
  if fraction < 1.0 and all.pop() is some(newest) {
    length = max(newest.crystal.length * fraction, crystal.shortest)
    all.push(scene.grow(Crystal { ..newest.crystal, length }))
  }

  all
}

pub fn add(newest: Crystal) {
  if @crystals.size >= most_crystals {
    toasts.show("A sheet holds {most_crystals} crystals. Remove one to draw another.")
    return
  }

  @crystals.push(newest)
  if not Window.matches_media("(prefers-reduced-motion: reduce)") { grow_newest() }
}

action grow_newest() {
  restart if running

  @growth = 0.0
  start = await Window.next_frame()
  while @growth < 1.0 {
    now = await Window.next_frame()
    left = max(1.0 - (now - start) / growing_time, 0.0)
    @growth = 1.0 - left * left * left
  }
}

pub fn clear() { @crystals.clear() }
