// Draws a bar chart of each effect along an edge of the heat map.
import markup
import ./analysis { Analysis }
import ./grid { Extent }
import ./layout { Axis, map }
import ./ranges { Estimate }
import ./svg { Point }
import ./weeks

pub fn draw(found: Analysis, extent: Extent, has_sales: Bool) -> List<Html> {
  batch_profile(found, extent) + age_profile(found, extent, has_sales) + week_profile(found, extent)
}

const plain_color = "#8e8a99"
const suspect_color = "#0b7a75"
const surge_color = "#2f6fde"

// Above the map, with each bar over its column.
fn batch_profile(found: Analysis, extent: Extent) -> List<Html> {
  panel = Panel(layout.batches(extent), :up, layout.batch_baseline, found.batches, 2.0)
  bars = found.batches.map(bar => {
    is_suspect = found.suspects.any(suspect => suspect.run.has(bar.at))
    tip = "Made {weeks.name(bar.at)}: {svg.number(bar.value)}× an ordinary batch"
    panel.bar(bar, if is_suspect { suspect_color } else { plain_color }, tip)
  })

  panel.ratio_frame("Batch effect (columns)", "× an ordinary batch") + bars
}

// Below the map. While production goes on, each diagonal comes down on its own week's bar.
fn week_profile(found: Analysis, extent: Extent) -> List<Html> {
  axis = layout.calendar(extent)
  panel = Panel(axis, :up, layout.week_baseline, found.weeks, 2.0)
  bars = found.weeks.map(bar => {
    is_surge = found.waves.any(wave => wave.first <= bar.at <= wave.last)
    tip = "Failed {weeks.name(bar.at)}: {svg.number(bar.value)}× a quiet week"
    panel.bar(bar, if is_surge { surge_color } else { plain_color }, tip)
  })

  panel.ratio_frame("News effect (diagonals)", "× a quiet week")
    + bars
    + layout.week_labels(axis, panel.baseline, "Week of failure")
}

// Left of the map, with each bar beside its row. With sales, the rows' numbers are its weeks in
// service.
fn age_profile(found: Analysis, extent: Extent, has_sales: Bool) -> List<Html> {
  panel = Panel(layout.ages(extent), :left, layout.age_baseline, found.ages, 0.0)
  var parts = List<Html>()
  for value in [0.0, panel.top / 2.0, panel.top] {
    foot = panel.point(map.bottom(), value)
    parts.push(svg.line("rule", foot, panel.point(map.top, value)))
    parts.push(svg.text("tick middle", foot.x, foot.y + 17.0, svg.number(value)))
  }

  left = panel.baseline - layout.age_depth
  heading = if has_sales { "Wear effect (weeks in service)" } else { "Wear effect (rows)" }
  parts.push(svg.text("label", left, map.bottom() + 38.0, heading))
  parts.push(svg.text("note", left, map.bottom() + 54.0, "failures a week per 1,000"))
  if found.ages.any(bar => bar.width > 1) {
    parts.push(svg.text("note", left, map.bottom() + 70.0, "Wide bars: weeks are grouped"))
  }

  parts + found.ages.map(bar => {
    span = if bar.width > 1 { "{bar.at} to {bar.at + bar.width - 1}" } else { "{bar.at}" }
    name = if has_sales { "Weeks in service" } else { "Age" }
    panel.bar(bar, plain_color, "{name} {span}: {svg.number(bar.value)} a week per 1,000")
  })
}

table Direction | depth: F64 {
  up            | layout.bar_height
  left          | layout.age_depth
}

// Bars stand along `axis`, and grow from `baseline`. A value of `top` fills the panel.
type Panel { axis: Axis, direction: Direction, baseline: F64, top: F64 }

fn Panel.new(
  axis: Axis,
  direction: Direction,
  baseline: F64,
  bars: [Estimate],
  least: F64,
) -> Panel {
  // A bar that rests on a few failures can be huge, and mustn't flatten the rest.
  var needed = least
  for bar in bars { needed = max(needed, min(bar.value, 2.0 * bar.low)) }
  if needed == 0.0 {
    needed = bars.map(bar => bar.value).max_by(value => value) else 0.0
  }

  Panel { axis, direction, baseline, top: if needed > 0.0 { svg.round_up(needed) } else { 1.0 } }
}

// A value beyond the panel is drawn at its edge.
fn Panel.point(self, along: F64, value: F64) -> Point {
  across = @baseline - @direction.depth * min(value / @top, 1.0)
  match @direction {
    :up => Point { x: along, y: across }
    :left => Point { x: across, y: along }
  }
}

fn Panel.bar(self, bar: Estimate, color: Str, tip: Str) -> Html {
  middle = (@axis.edge(bar.at) + @axis.edge(bar.at + bar.width)) / 2.0
  half = min(@axis.slot_size() * 0.42, 24.0) + @axis.slot_size() * F64(bar.width - 1) / 2.0
  area = svg.between(@point(middle - half, 0.0), @point(middle + half, bar.value))
  tile = svg.tile(area, color, "{tip} ({svg.number(bar.low)} to {svg.number(bar.high)})")

  // Whiskers on very thin bars would hide them.
  whisker: Html = if half > 2.0 {
    svg.line("whisker", @point(middle, bar.low), @point(middle, bar.high))
  } else {
    ""
  }

  // A white slash shows that a bar was cut off.
  slash: Html = if bar.value > @top {
    svg.line("cut", @point(middle - half, @top * 0.88), @point(middle + half, @top * 0.94))
  } else {
    ""
  }

  "{tile}{whisker}{slash}"
}

// The heading and the scale of a panel whose bars are ratios to 1.
fn Panel.ratio_frame(self, heading: Str, unit: Str) -> List<Html> {
  y = @baseline - @direction.depth - 10.0
  var parts: List<Html> = [
    "<text x='{map.left}' y='{y}'><tspan class='label'>{heading}</tspan><tspan class='note' dx='8'>{unit}</tspan></text>\n",
  ]

  for value in [0.0, 1.0, @top] {
    start = @point(map.left, value)
    parts.push(svg.line("rule", start, @point(map.right(), value)))
    if value > 0.0 {
      parts.push(svg.text("tick end", start.x - 8.0, start.y + 4.0, "{svg.number(value)}×"))
    }
  }

  parts
}
