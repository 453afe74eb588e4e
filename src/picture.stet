// Stacks the picture's parts into an SVG file.
import markup
import unicode/wrapping
import ./captions { Scope }
import ./comparison { Comparison }
import ./drawing { Block, ink, muted, paper }
import ./grid
import ./number_line

const margin = 32
const section_gap = 24
const line_gap = 8
const text_size = 13
const line_pitch = 19
const warning_color = "#b42318"

pub fn svg(comparison: Comparison, title: Str) -> Text {
  diagram = number_line.draw(comparison)
  records = grid.draw(comparison)
  width = max(diagram.width, records.width)

  var introduction: List<Block> = [
    heading(title, 22),
    paragraph(captions.summary(comparison), muted, width),
  ]
  for warning in captions.warnings(comparison) {
    introduction.push(paragraph(warning, warning_color, width))
  }

  var sections: List<Block> = [stack(introduction, line_gap), centered(diagram, width)]
  sections.append(listings(comparison, :leading, width))

  key = paragraph(captions.grid_key, muted, width)
  sections.push(stack([heading("Wins, ties and losses", 15), key, records], line_gap))
  sections.push(paragraph(captions.procedure(comparison), muted, width))

  // These can be many, and say nothing of the leaders, so they go where they can be cropped off.
  sections.append(listings(comparison, :outside, width))
  page(stack(sections, section_gap), title).xml()
}

fn listings(comparison: Comparison, scope: Scope, width: Int) -> List<Block> {
  among = if scope is :outside { ", outside the top {comparison.drawn_count}" } else { "" }
  var found = List<Block>()
  ties = captions.hidden_ties(comparison, scope)
  if not ties.is_empty() {
    found.push(listing("Ties that the bars can't show{among}", "hidden-tie", ties, width))
  }

  reversals = captions.reversals(comparison, scope)
  if not reversals.is_empty() {
    title = "Tested as better on scores, though not ahead on average rank{among}"
    found.push(listing(title, "reversal", reversals, width))
  }

  found
}

fn heading(text: Str, size: Int) -> Block {
  Block {
    markup: "<text y='{size}' font-size='{size}' font-weight='bold'>{text}</text>\n",
    width: drawing.text_width(text, size),
    height: size,
  }
}

fn paragraph(text: Str, color: Str, width: Int) -> Block {
  var lines = List<Html>()
  for row, line in wrapping.at_spaces(
    text,
    F64(width),
    part => F64(drawing.text_width(part, text_size)),
  ) {
    lines.push("<text y='{row * line_pitch + text_size}' fill='{color}'>{line}</text>\n")
  }

  Block { markup: Html.join(lines), width, height: lines.size * line_pitch }
}

// Sets the items in as many columns as fit.
fn listing(title: Str, class: Str, items: [Text], width: Int) -> Block {
  column_width = drawing.widest(items, text_size) + section_gap
  columns = max(width / column_width, 1)
  var texts = List<Html>()
  for at, item in items {
    x = at % columns * column_width
    y = at / columns * line_pitch + text_size
    texts.push("<text class='{class}' x='{x}' y='{y}'>{item}</text>\n")
  }

  body = Block {
    markup: Html.join(texts),
    width: columns * column_width,
    height: items.size.ceil_div(columns) * line_pitch,
  }

  stack([heading(title, 15), body], line_gap)
}

fn centered(block: Block, width: Int) -> Block {
  Block {
    markup: "<g transform='translate({(width - block.width) / 2} 0)'>\n{block.markup}</g>\n",
    width,
    height: block.height,
  }
}

fn stack(blocks: [Block], gap: Int) -> Block {
  var parts = List<Html>(), y = 0, width = 0
  for block in blocks {
    parts.push("<g transform='translate(0 {y})'>\n{block.markup}</g>\n")
    y += block.height + gap
    width = max(width, block.width)
  }

  Block { markup: Html.join(parts), width, height: y - gap }
}

fn page(content: Block, title: Str) -> Html {
  width = content.width + 2 * margin
  height = content.height + 2 * margin
  """
    <svg xmlns='http://www.w3.org/2000/svg' width='{width}' height='{height}' viewBox='0 0 {width} {height}' font-family='Helvetica, Arial, sans-serif' font-size='{text_size}' fill='{ink}'>
    <title>{title}</title>
    <rect width='{width}' height='{height}' fill='{paper}'/>
    <g transform='translate({margin} {margin})'>
    {content.markup}</g>
    </svg>

    """
}
