// Draws the grid of wins, ties and losses, with the methods in the number line's order.
import decimal
import markup
import printf
import ./comparison { Alpha, Comparison, Matchup, Verdict }
import ./drawing { Block, muted }
import ./permutation { Fraction, Probability }
import ./ranks { Record }

const font_size = 13
const small_size = 11
const row_height = 38
const padding = 12
const least_cell_width = 84

// The arrows say what the colors do, for a reader who can't tell those apart.
table look(verdict: Verdict) -> (Str, Str) {
  :better              => ("#c5e0f7", "▲ ")
  :worse               => ("#fcdcc0", "▼ ")
  :not_shown_to_differ => ("#f1f0f5", "")
}

pub fn draw(comparison: Comparison) -> Block {
  count = comparison.drawn_count
  rows = comparison.grid[..count].map(row => row[..count])
  names = comparison.leaders().map(standing => standing.name)
  means = comparison.leaders().map(standing => mean_text(standing.mean_score))
  cell_texts = rows.flat_map(row => row.map(cell => record_text(cell.record)))
  p_texts = rows.flat_map(row => row.map(cell => p_text(cell, comparison.settings.alpha)))

  name_width = drawing.widest(names, font_size)
  means_right = name_width + padding + drawing.widest(means + ["Mean"], font_size)
  left = means_right + padding
  cell_width = max(
    max(drawing.widest(cell_texts, font_size), drawing.widest(p_texts, small_size)) + padding,
    least_cell_width,
  )

  // Names that are too wide for their columns slant up at 30 degrees.
  is_slanted = name_width + padding > cell_width
  top = font_size + padding + if is_slanted { name_width / 2 } else { 0 }
  overhang = if is_slanted { max(name_width - cell_width / 2, 0) } else { 0 }

  var parts: List<Html> = [
    "<text x='{means_right}' y='{top - 8}' text-anchor='end' fill='{muted}'>Mean</text>\n",
  ]

  for place, name in names {
    parts.push(
      column_heading(name, left + place * cell_width + cell_width / 2, top - 8, is_slanted)
    )
  }

  for place, row in rows {
    y = top + place * row_height
    var cells = List<Html>()
    for rival, matchup in row {
      if rival == place { continue }
      cells.push(
        draw_cell(matchup, comparison.settings.alpha, left + rival * cell_width, cell_width)
      )
    }

    parts.push("""
      <g class='row' transform='translate(0 {y})' text-anchor='middle'>
      <text x='{name_width}' y='23' text-anchor='end' font-weight='bold'>{names[place]}</text>
      <text x='{means_right}' y='23' text-anchor='end' fill='{muted}'>{means[place]}</text>
      {cells}</g>

      """)
  }

  Block {
    markup: "<g font-size='{font_size}'>\n{parts}</g>\n",
    width: left + names.size * cell_width + overhang,
    height: top + names.size * row_height,
  }
}

fn column_heading(name: Str, x: Int, y: Int, is_slanted: Bool) -> Html {
  (angle, anchor) = if is_slanted { (-30, "start") } else { (0, "middle") }
  "<text transform='translate({x} {y}) rotate({angle})' text-anchor='{anchor}' font-weight='bold'>{name}</text>\n"
}

fn draw_cell(matchup: Matchup, alpha: Alpha, x: Int, width: Int) -> Html {
  middle = x + width / 2
  """
    <g class='{matchup.verdict.name}'>
    <rect x='{x + 1}' y='1' width='{width - 2}' height='{row_height - 2}' rx='3' fill='{look(matchup.verdict).0}'/>
    <text x='{middle}' y='17'>{record_text(matchup.record)}</text>
    <text x='{middle}' y='31' font-size='{small_size}' fill='#414b57'>{p_text(matchup, alpha)}</text>
    </g>

    """
}

fn record_text(record: Record) -> Text { "{record.wins}–{record.ties}–{record.losses}" }

fn p_text(matchup: Matchup, alpha: Alpha) -> Text {
  "{look(matchup.verdict).1}p {rounded(matchup.p_value, alpha)}"
}

// Rounds up, to at least as many places as alpha has, so that what's shown is on the same side of
// alpha as `p` is.
fn rounded(p: Probability, alpha: Alpha) -> Text {
  places = max(alpha.text().without_trailing_zeros().size - "0.".size, 3)
  step = 10.pow(Fraction.places - places)
  if p.units < step { return "< {decimal.text(1, places)}" }
  "= {decimal.text(p.units.ceil_div(step), places)}"
}

fn mean_text(mean: F64) -> Text {
  is_ordinary = mean == 0.0 or 0.001 <= mean.abs() < 1e9
  if is_ordinary { mean.to_fixed(4) } else { printf.format_double(mean, 'e', 3) }
}

test "a p-value is shown on the right side of alpha" {
  expect rounded(0.05, 0.05) == "= 0.050"
  expect rounded(0.050001, 0.05) == "= 0.051"
  expect rounded(0.0121, 0.0125) == "= 0.0121"
  expect rounded(0.00099, 0.05) == "< 0.001"
  expect rounded(1, 0.05) == "= 1.000"
}

test "a tiny or huge mean keeps its digits" {
  expect mean_text(0.41237) == "0.4124"
  expect mean_text(0.0000123) == "1.230e-05"
  expect mean_text(-1e300) == "-1.000e+300"
}
