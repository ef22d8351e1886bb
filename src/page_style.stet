// What all pages share, loose or in a volume: their fonts, their ink and the SVG around them.
import markup
import ./layout { lawn_width }
import ./plane { Point, mm }

const plain_font = "Helvetica, Arial, sans-serif"
pub const title_font = "Georgia, serif"

pub const ink = "#26332a"

// The edge of a lawn, and the rules between the lines of the contents.
pub const sage_green = "#9db183"

// A whole SVG file, on white paper. The paper's top left corner is at 0, 0 unless `corner` is
// given.
pub fn document(width: Int, height: Int, body: Html, corner: Point? = none) -> Text {
  paper: Html = if corner is some(at) {
    "<rect x=\"{at.x}\" y=\"{at.y}\" width=\"{width}\" height=\"{height}\" fill=\"white\"/>"
  } else {
    "<rect width=\"{width}\" height=\"{height}\" fill=\"white\"/>"
  }

  svg: Html = """
    <svg xmlns="http://www.w3.org/2000/svg" width="{F64(width) / F64(mm)}mm" height="{F64(height) / F64(mm)}mm" viewBox="{corner?.x else 0} {corner?.y else 0} {width} {height}" font-family="{plain_font}" fill="{ink}">
    {paper}
    {body}
    </svg>

    """
  svg.xml()
}

// The line above a lawn.
pub fn heading(title: Str, label: Str) -> Html {
  """
    <text y="-500" font-family="{title_font}" font-size="700" font-weight="bold">{title}</text>
    <text x="{lawn_width}" y="-500" font-size="420" text-anchor="end">{label}</text>
    """
}
