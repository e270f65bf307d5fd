// A tint under the lines, as on a hand-colored plate. Crystals that cut through one another can't
// be painted from back to front, so only the pieces of a face that show are tinted.
import ../minerals/catalog { Mineral }
import ./hatching { Patch }

// Red, green and blue, from 0 to 255.
pub type Color = (Int, Int, Int)

table pigment(mineral: Mineral) -> Color {
  :quartz     => (132, 88, 190)
  :beryl      => (42, 158, 165)
  :tourmaline => (212, 72, 124)
  :topaz      => (232, 136, 48)
  :zircon     => (168, 88, 48)
  :calcite    => (226, 180, 92)
  :gypsum     => (120, 160, 204)
  :pyrite     => (232, 178, 12)
  :garnet     => (176, 28, 48)
  :rock       => (140, 128, 112)
}

// The pigment goes on more thickly where the face is darker.
pub fn color(mineral: Mineral, patch: Patch) -> Color {
  strength = 0.16 + 0.66 * hatching.darkness(patch.face.normal, patch.light)
  (red, green, blue) = pigment(mineral)
  (thinned(red, strength), thinned(green, strength), thinned(blue, strength))
}

fn thinned(channel: Int, strength: F64) -> Int {
  (255.0 - F64(255 - channel) * strength).round().to_int_clamped(0, 255)
}
