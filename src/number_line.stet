// Draws the number line, with the names led out to either side and the bars across their stems.
import markup
import ./bars { Bar }
import ./comparison { Comparison }
import ./drawing { Block, ink, muted, paper }
import ./stems { Stems }

const bar_color = "#6741d9"
const name_size = 15
const line_y = 46
const fan_end_y = line_y + 30
const bar_pitch = 15
const name_pitch = 26
const lead_length = 52  // This leaves room for the average rank above each lead.
const name_gap = 8

// The line runs between the whole ranks on either side of the methods, and starts at x = 0.
data Scale { low: Int, high: Int, rank_width: Int }

fn Scale.new(comparison: Comparison) -> Scale {
  totals = comparison.leaders().map(standing => standing.doubled_rank_total)
  per_rank = 2 * comparison.query_count
  below = totals[0] / per_rank
  above = totals[totals.size - 1].ceil_div(per_rank)

  // Methods that are all at one whole rank can't be at the first or the last, so both sides have
  // room.
  (low, high) = if below == above { (below - 1, above + 1) } else { (below, above) }
  Scale { low, high, rank_width: max(720 / (high - low), 32) }
}

fn Scale.width(self) -> Int { (@high - @low) * @rank_width }

fn Scale.x(self, rank: F64) -> Int {
  ((rank - F64(@low)) * F64(@rank_width)).round().to_int() else panic("a rank is finite")
}

pub fn draw(comparison: Comparison) -> Block {
  count = comparison.drawn_count
  scale = Scale.new(comparison)
  marks = List.filled_by(count, place => scale.x(comparison.average_rank(place)))
  hung = stems.spread(marks)

  // The better half goes left. On each side the outermost stem is shortest, so no leads cross.
  left_count = count.ceil_div(2)
  left_end = min(hung.xs[0], 0) - lead_length
  right_end = max(hung.xs[count - 1], scale.width()) + lead_length
  names_y = fan_end_y + comparison.bars.size * bar_pitch + name_pitch

  var parts: List<Html> = [draw_scale(scale)]
  for place in 0..count {
    is_left = place < left_count
    row = if is_left { place } else { count - 1 - place }
    lead = Lead {
      mark: marks[place],
      stem: hung.xs[place],
      end: if is_left { left_end } else { right_end },
      y: names_y + row * name_pitch,
    }

    parts.push(draw_method(comparison.standings[place].name, comparison.average_rank(place), lead))
  }

  for row, bar in comparison.bars {
    parts.push(draw_bar(bar, hung, fan_end_y + (row + 1) * bar_pitch))
  }

  names = comparison.leaders().map(standing => standing.name)
  left = left_end - name_gap - drawing.widest(names[..left_count], name_size)
  right = right_end + name_gap + drawing.widest(names[left_count..], name_size)
  Block {
    markup: "<g transform='translate({-left} 0)'>\n{parts}</g>\n",
    width: right - left,
    height: names_y + (left_count - 1) * name_pitch + name_size,
  }
}

fn draw_scale(scale: Scale) -> Html {
  var ticks = List<Html>()
  steps = if scale.rank_width >= 240 { 10 } else if scale.rank_width >= 48 { 2 } else { 1 }
  for step in scale.low * steps..=scale.high * steps {
    rank = F64(step) / F64(steps)
    x = scale.x(rank)
    length = if step % steps == 0 { 9 } else { 5 }
    ticks.push("<line x1='{x}' y1='{line_y - length}' x2='{x}' y2='{line_y}' stroke='{ink}'/>\n")
    if step % steps == 0 or (steps == 10 and step % 5 == 0) {
      ticks.push("<text class='tick' x='{x}' y='{line_y - 14}'>{rank}</text>\n")
    }
  }

  """
    <g font-size='13' text-anchor='middle'>
    <text x='{scale.width() / 2}' y='10' fill='{muted}'>Average rank (further left is better)</text>
    <line x1='0' y1='{line_y}' x2='{scale.width()}' y2='{line_y}' stroke='{ink}' stroke-width='1.5'/>
    {ticks}</g>

    """
}

// A lead starts at x = `mark` on the line, slants to `stem`, drops to `y` and runs out to `end`.
data Lead { mark: Int, stem: Int, end: Int, y: Int }

fn draw_method(name: Str, average_rank: F64, lead: Lead) -> Html {
  Lead { mark, stem, end, y } = lead
  (outward, name_anchor, rank_anchor) = if end < stem {
    (-1, "end", "start")
  } else {
    (1, "start", "end")
  }

  """
    <g class='method'>
    <polyline points='{mark},{line_y} {stem},{fan_end_y} {stem},{y} {end},{y}' fill='none' stroke='{muted}'/>
    <circle cx='{mark}' cy='{line_y}' r='3.5'/>
    <text x='{end + outward * name_gap}' y='{y + 5}' text-anchor='{name_anchor}' font-size='{name_size}' font-weight='bold'>{name}</text>
    <text x='{end - outward * 2}' y='{y - 4}' text-anchor='{rank_anchor}' font-size='12' fill='{muted}'>{average_rank.to_fixed(2)}</text>
    </g>

    """
}

fn draw_bar(bar: Bar, hung: Stems, y: Int) -> Html {
  (left, right) = hung.span(bar)
  var rivets = List<Html>()
  for x in hung.xs[bar.first..bar.last + 1] {
    rivets.push("<circle cx='{x}' cy='{y}' r='2' fill='{paper}'/>")
  }

  "<rect class='bar' x='{left}' y='{y - 4}' width='{right - left}' height='8' rx='4' fill='{bar_color}'/>{rivets}\n"
}
