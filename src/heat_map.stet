// Shades each cell by its failure rate.
import colors
import markup
import ./grid { Cell, Extent }
import ./layout { map }
import ./svg { Area, Point }
import ./weeks

// Even the palest is clearly tinted, so that "no failures" doesn't look like "not reached".
const ramp: List<Text> = ["#fdf0cf", "#f9c877", "#ee8a45", "#cd4540", "#85204f", "#2e1038"]

const legend_steps = 24

pub fn draw(cells: [Cell], extent: Extent, has_sales: Bool) -> Html {
  darkest = darkest_rate(cells)
  tiles = cells.map(cell => {
    area = layout.cell(extent, cell.batch, cell.age())
    svg.tile(area, shade(cell.rate() / darkest), describe(cell))
  })

  """
    <g id='cells' shape-rendering='crispEdges'>
    {tiles}</g>
    {axes(extent)}{legend(darkest, has_sales)}
    """
}

// The top 1% share the darkest shade, so that one wild cell can't wash out the rest.
fn darkest_rate(cells: [Cell]) -> F64 {
  rates = cells.filter(cell => cell.failures > 0).map(cell => cell.rate()).sorted_by(rate => rate)
  if rates.is_empty() { 1.0 } else { svg.round_up(rates[rates.size * 99 / 100]) }
}

// Takes a share of the darkest rate. The square root keeps low rates apart.
fn shade(share: F64) -> Text {
  position = min(share, 1.0).sqrt() * F64(ramp.size - 1)
  below = position.to_int_clamped(0, ramp.size - 2)
  (from, to) = (ramp_color(below), ramp_color(below + 1))
  part = position - F64(below)
  "{colors.oklab(mix(from.0, to.0, part), mix(from.1, to.1, part), mix(from.2, to.2, part))}"
}

fn ramp_color(at: Int) -> (F64, F64, F64) {
  (colors.parse(ramp[at]) else panic("the ramp holds colors")).to_oklab()
}

fn mix(from: F64, to: F64, part: F64) -> F64 { from + (to - from) * part }

fn describe(cell: Cell) -> Text {
  counts = "{cell.failures.with_commas()} of {cell.working.with_commas()}"
  "Made {weeks.name(cell.batch)}, age {cell.age()}: {counts} failed in {weeks.name(cell.week)}"
}

fn axes(extent: Extent) -> List<Html> {
  var parts = layout.week_labels(layout.batches(extent), map.bottom(), "Production week")
  ages = layout.ages(extent)
  for age in ages.ticks(36.0) {
    y = ages.middle(age)
    parts.push(svg.line("axis", Point { x: map.left - 4.0, y }, Point { x: map.left, y }))
    parts.push(svg.text("tick end", map.left - 8.0, y + 4.0, "{age}"))
  }

  parts.push(svg.text("note end", map.left - 8.0, map.top - 6.0, "Age in weeks"))
  parts
}

fn legend(darkest: F64, has_sales: Bool) -> List<Html> {
  bar = Area { left: layout.margin, top: 184.0, width: 168.0, height: 12.0 }
  step = bar.width / F64(legend_steps)
  tiles = List.filled_by(legend_steps, at => {
    share = (F64(at) / F64(legend_steps - 1)).powi(2)
    area = Area { ..bar, left: bar.left + step * F64(at), width: step }
    svg.tile(area, shade(share), svg.number(share * darkest))
  })

  (counted, blank) = if has_sales {
    ("per 1,000 units in service", "Blank: no units in service")
  } else {
    ("per 1,000 working units", "Blank: no units of that age")
  }

  below = bar.bottom() + 14.0
  [
    svg.text("label", bar.left, bar.top - 24.0, "Failures a week"),
    svg.text("note", bar.left, bar.top - 8.0, counted),
    "<g shape-rendering='crispEdges'>{tiles}</g>\n",
    svg.text("tick", bar.left, below, "0"),
    svg.text("tick middle", bar.left + bar.width / 2.0, below, svg.number(darkest / 4.0)),
    svg.text("tick end", bar.right(), below, "{svg.number(darkest)}+"),
    svg.text("note", bar.left, below + 20.0, blank),
    svg.text("note", bar.left, below + 36.0, "Thin lines: 95% ranges"),
  ]
}

expect [0.0, 1.0, 50.0].map(share => shade(share)) == ["#fdf0cf", "#2e1038", "#2e1038"]
