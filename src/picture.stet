// Stacks the picture's parts into an SVG file.
import markup
import ./comparison { Comparison }
import ./drawing { Block, ink, paper }
import ./number_line

const margin = 32
const block_gap = 24

pub fn svg(comparison: Comparison, title: Str) -> Text {
  stack([heading(title, 22), number_line.draw(comparison)], title).xml()
}

fn heading(text: Str, size: Int) -> Block {
  Block {
    markup: "<text y='{size}' font-size='{size}' font-weight='bold'>{text}</text>\n",
    width: drawing.text_width(text, size),
    height: size,
  }
}

fn stack(blocks: [Block], title: Str) -> Html {
  var parts = List<Html>(), y = margin, width = 0
  for block in blocks {
    parts.push("<g transform='translate({margin} {y})'>\n{block.markup}</g>\n")
    y += block.height + block_gap
    width = max(width, block.width + 2 * margin)
  }

  height = y - block_gap + margin
  """
    <svg xmlns='http://www.w3.org/2000/svg' width='{width}' height='{height}' viewBox='0 0 {width} {height}' font-family='Helvetica, Arial, sans-serif' fill='{ink}'>
    <title>{title}</title>
    <rect width='{width}' height='{height}' fill='{paper}'/>
    {parts}</svg>

    """
}
