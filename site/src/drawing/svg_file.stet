// Writes a drawing as an SVG file, with a group for each kind of line. Hidden lines are left out
// and not painted over, so the line art has no fills or masks, and suits a plotter.
import markup
import ../geometry/shapes { Frame }
import ./figure { Figure, Ink, Nib, Tint }

const margin = 24.0

// record.stet finds its way about a file by these pieces of `document`'s text. Files that people
// have already saved have them too, so they can't change, even by a space.
pub const svg_start = "<svg xmlns=\"http://www.w3.org/2000/svg\" width=\""
pub const before_title = "stroke-linecap=\"round\">\n<title>"
pub const title_end = "</title>\n"
pub const svg_end = "</svg>\n"

// The sheet's drawing, cropped to a frame and a margin round it.
pub fn write(title: Str, figures: [Figure], frame: Frame, is_tinted: Bool) -> Text {
  box = Frame {
    corner: frame.corner.map(low => (low - margin).round()),
    size: frame.size.map(side => (side + 2.0 * margin).round()),
  }

  var layers = List<Html>()
  if is_tinted {
    layers.push(tint_layer(figures.flat_map(drawn => drawn.tints), figure.tint_bleed))
  }

  inks = figures.flat_map(drawn => drawn.inks)
  layers.append(Nib.all.filter_map(nib => ink_layer(inks, nib, nib.width)))
  document(title, box, :screen, layers)
}

pub type Medium = screen | paper

// Every kind of file is written here. Its text has to keep the four pieces above.
pub fn document(title: Str, box: Frame, medium: Medium, layers: [Html]) -> Text {
  Frame { corner, size } = box
  unit = if medium == :paper { "mm" } else { "" }

  // Round joins keep a stroke's corners within half its width of the line, and so off the margin.
  joins: Str? = if medium == :paper { "round" } else { none }
  file: Html = """
    <svg xmlns="http://www.w3.org/2000/svg" width="{size.x}{unit}" height="{size.y}{unit}"
      viewBox="{corner.x} {corner.y} {size.x} {size.y}"
      fill="none" stroke="black" stroke-linejoin="{joins}" stroke-linecap="round">
    <title>{title}</title>
    {layers}</svg>

    """
  file.text()
}

pub fn tint_layer(tints: [Tint], bleed: F64) -> Html {
  var paths = List<Html>()
  for tint in tints {
    (red, green, blue) = tint.color
    color = "rgb({red},{green},{blue})"
    paths.push("<path fill=\"{color}\" stroke=\"{color}\" d=\"{tint.data}\"/>\n")
  }

  "<g id=\"tints\" stroke-width=\"{bleed}\" stroke-linejoin=\"round\">\n{paths}</g>\n"
}

pub fn ink_layer(inks: [Ink], nib: Nib, width: F64) -> Html? {
  var paths = List<Html>()
  for ink in inks {
    if ink.nib == nib { paths.push("<path d=\"{ink.data}\"/>\n") }
  }

  if paths.is_empty() { return none }
  "<g id=\"{nib.name}\" stroke-width=\"{width}\">\n{paths}</g>\n"
}
