// Writes a drawing as an SVG file, with a group for each kind of line. Hidden lines are left out
// and not painted over, so the line art has no fills or masks, and suits a plotter.
import markup
import ../geometry/shapes { Frame }
import ./figure { Figure, Ink, Nib, Tint }

const margin = 24.0

pub fn write(title: Str, figures: [Figure], frame: Frame, is_tinted: Bool) -> Text {
  corner = frame.corner.map(low => (low - margin).round())
  size = frame.size.map(side => (side + 2.0 * margin).round())
  var layers = List<Html>()
  if is_tinted {
    layers.push(tint_layer(figures.flat_map(drawn => drawn.tints), figure.tint_bleed))
  }

  inks = figures.flat_map(drawn => drawn.inks)
  layers.append(Nib.all.filter_map(nib => ink_layer(inks, nib, nib.width)))
  file: Html = """
    <svg xmlns="http://www.w3.org/2000/svg" width="{size.x}" height="{size.y}"
      viewBox="{corner.x} {corner.y} {size.x} {size.y}"
      fill="none" stroke="black" stroke-linecap="round">
    <title>{title}</title>
    {layers}</svg>

    """
  file.text()
}

pub fn tint_layer(tints: [Tint], bleed: F64) -> Html {
  var paths = List<Html>()
  for tint in tints {
    (red, green, blue) = tint.color
    color = "rgb({red},{green},{blue})"
    paths.push("<path fill=\"{color}\" stroke=\"{color}\" d=\"{tint.data}\"/>\n")
  }

  "<g id=\"tints\" stroke-width=\"{bleed}\" stroke-linejoin=\"round\">\n{paths}</g>\n"
}

pub fn ink_layer(inks: [Ink], nib: Nib, width: F64) -> Html? {
  var paths = List<Html>()
  for ink in inks {
    if ink.nib == nib { paths.push("<path d=\"{ink.data}\"/>\n") }
  }

  if paths.is_empty() { return none }
  "<g id=\"{nib.name}\" stroke-width=\"{width}\">\n{paths}</g>\n"
}
