// Writes a drawing as an SVG file, with a group for each kind of line. Hidden lines are left out
// and not painted over, so the line art has no fills or masks, and suits a plotter.
import markup
import ../geometry/shapes { Frame }
import ./figure { Figure, Nib }

const margin = 24.0

pub fn write(title: Str, figures: [Figure], frame: Frame, is_tinted: Bool) -> Text {
  corner = frame.corner.map(low => (low - margin).round())
  size = frame.size.map(side => (side + 2.0 * margin).round())
  var layers = List<Html>()
  if is_tinted { layers.push(tint_layer(figures)) }
  layers.append(Nib.all.filter_map(nib => ink_layer(figures, nib)))
  file: Html = """
    <svg xmlns="http://www.w3.org/2000/svg" width="{size.x}" height="{size.y}"
      viewBox="{corner.x} {corner.y} {size.x} {size.y}"
      fill="none" stroke="black" stroke-linecap="round">
    <title>{title}</title>
    {layers}</svg>

    """
  file.text()
}

fn tint_layer(figures: [Figure]) -> Html {
  var paths = List<Html>()
  for tint in figures.flat_map(drawn => drawn.tints) {
    (red, green, blue) = tint.color
    color = "rgb({red},{green},{blue})"
    paths.push("<path fill=\"{color}\" stroke=\"{color}\" d=\"{tint.data}\"/>\n")
  }

  "<g id=\"tints\" stroke-width=\"{figure.tint_bleed}\" stroke-linejoin=\"round\">\n{paths}</g>\n"
}

fn ink_layer(figures: [Figure], nib: Nib) -> Html? {
  var paths = List<Html>()
  for drawn in figures {
    if drawn.inks.first_where(ink => ink.nib == nib) is some(ink) {
      paths.push("<path d=\"{ink.data}\"/>\n")
    }
  }

  if paths.is_empty() { return none }
  "<g id=\"{nib.name}\" stroke-width=\"{nib.width}\">\n{paths}</g>\n"
}
