// Where each week and each age is in the picture.
import markup
import ./grid { Extent }
import ./svg { Area, Point }
import ./weeks { Week }

pub const width = 1100.0
pub const height = 1080.0
pub const margin = 32.0

// Production weeks run to the right, and ages run upward.
pub const map = Area { left: 260.0, top: 290.0, width: 790.0, height: 560.0 }

// The profiles are above, below and to the left of it.
pub const bar_height = 100.0
pub const batch_baseline = map.top - 24.0
pub const week_baseline = map.bottom() + 70.0 + bar_height
pub const age_baseline = map.left - 40.0
pub const age_depth = age_baseline - margin

// Equal slots for the whole numbers from `first` to `last`.
pub data Axis { first: Int, last: Int, start: F64, length: F64 }

pub fn batches(extent: Extent) -> Axis {
  Axis { first: extent.first, last: extent.last, start: map.left, length: map.width }
}

pub fn calendar(extent: Extent) -> Axis { Axis { ..batches(extent), last: extent.now } }

pub fn ages(extent: Extent) -> Axis {
  Axis { first: 0, last: extent.oldest_age(), start: map.bottom(), length: -map.height }
}

pub fn Axis.slot_count(self) -> Int { @last - @first + 1 }

pub fn Axis.slot_size(self) -> F64 { @length.abs() / F64(@slot_count()) }

// Where a value's slot begins.
pub fn Axis.edge(self, value: Int) -> F64 {
  @start + @length * F64(value - @first) / F64(@slot_count())
}

pub fn Axis.middle(self, value: Int) -> F64 { (@edge(value) + @edge(value + 1)) / 2.0 }

// Returns evenly spaced values to label, at least `gap` apart in the picture.
pub fn Axis.ticks(self, gap: F64) -> List<Int> {
  step = svg.round_up(max(gap / @slot_size(), 1.0)).to_int() else panic("the step is finite")
  List.filled_by(@slot_count().ceil_div(step), at => @first + at * step)
}

pub fn cell(extent: Extent, batch: Week, age: Int) -> Area {
  (across, up) = (batches(extent), ages(extent))
  Area {
    left: across.edge(batch),
    top: up.edge(age + 1),
    width: across.slot_size(),
    height: up.slot_size(),
  }
}

// Labels a horizontal axis of weeks, below the line at `y`.
pub fn week_labels(axis: Axis, y: F64, name: Str) -> List<Html> {
  var labels: List<Html> = [svg.text("note end", map.right(), y + 35.0, name)]
  for week in axis.ticks(72.0) {
    x = axis.middle(week)
    labels.push(svg.line("axis", Point { x, y }, Point { x, y: y + 4.0 }))
    labels.push(svg.text("tick middle", x, y + 17.0, weeks.name(week)))
  }

  labels
}
