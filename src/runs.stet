// Proposes the runs of production weeks that look the worst. The module suspects judges them.
import parallel
import ./fit { Model, Tally }
import ./grid { Cell, Extent }
import ./patch { Patch }
import ./weeks { Week }

// Some production weeks. If they fail more at some ages than at others, `bands` has those ages, cut
// so that each band can have an effect of its own.
pub data Run { first: Week, last: Week, bands: List<Patch> = [] }

// The run of a patch's batches. `cells` says which ages the other batches have reached.
pub fn Run.of_patch(found: Patch, cells: [Cell], extent: Extent) -> Run {
  Run { first: found.first, last: found.last, bands: found.bands(cells, extent.service) }
}

pub fn Run.is_as_bad_at_every_age(self) -> Bool { @bands.is_empty() }

pub fn Run.has(self, batch: Week) -> Bool { @first <= batch <= @last }

pub fn Run.batches(self) -> List<Week> {
  List.filled_by(@last - @first + 1, at => Week(@first + at))
}

// More deviance than the run's bands are likely to gain by chance.
pub fn Run.cost_of_bands(self) -> F64 { 2.0 * F64(@bands.size) }

// Fits one effect for the run and one for all the other batches, and one for each of its bands.
pub fn Run.fit(self, cells: [Cell], extent: Extent) -> Model {
  groups = fit.grouped(extent, batch => if @has(batch) { 1 } else { 0 })
  Model(cells, extent, batches: groups, news: :any_week, @bands)
}

// With enough calls any difference is significant, so a run also has to be this much worse.
pub const min_ratio = 1.5

// A change in production starts and ends somewhere, while news acts smoothly from one age to the
// next. So the few batches inside each end of a run have to fail this much more than those outside.
const min_step = 1.25
const step_batches = 4

// Two runs can fit about as well, if the calendar weeks rise or fall to make up the difference. The
// one that needs less news is likelier, so a variance of 1 in the logarithms of the weeks' effects
// counts as this much deviance.
const news_cost = 40.0

// Returns a run that `has_room` allows.
pub fn propose(cells: [Cell], extent: Extent, has_room: pure fn(Run) -> Bool) -> Run? {
  // A fit with all batches alike would turn a long run into a slope, so start with each on its own.
  var model = Model(cells, extent, batches: :separate, news: :least)
  model.level_batches(cells, _ => true)

  // That fit can be tilted, as by a shutdown, so start from two others as well.
  var found = List<Run>()
  starts = [
    model,
    Model(cells, extent, batches: :alike, news: :any_week),
    Model(cells, extent, batches: :separate, news: :absent),
  ]
  for best in parallel.map(starts, start => search(start, cells, extent, has_room)) {
    if best is some(run) { found.push_unique(run) }
  }

  found.min_by(run => deviance_with_news_cost(run.fit(cells, extent), cells))
}

fn search(start: Model, cells: [Cell], extent: Extent, has_room: pure fn(Run) -> Bool) -> Run? {
  var run = try scan(Columns(cells, start), has_room)

  // Ages and weeks are measured better once the other batches are pooled, so look again.
  for _ in 0..3 {
    next = try scan(Columns(cells, run.fit(cells, extent)), has_room)
    if next == run { break }
    run = next
  }

  run
}

// The deviance that a fit leaves, and the cost of the news in it.
pub fn deviance_with_news_cost(model: Model, cells: [Cell]) -> F64 {
  model.deviance(cells) + news_cost * news_variance(model, cells)
}

// Each calendar week counts by its failures.
pub fn news_variance(model: Model, cells: [Cell]) -> F64 {
  effects = cells.map(cell => (model.expected(cell), model.week[cell.week - model.first].ln()))
  total = effects.sum(((count, _)) => count)
  mean = effects.sum(((count, effect)) => count * effect) / total
  effects.sum(((count, effect)) => count * (effect - mean).powi(2)) / total
}

// The batches in order, against what age and calendar week alone would lead to. `before[n]` is the
// total of the first n.
type Columns { batches: List<Week>, before: List<Tally> }

fn Columns.new(cells: [Cell], model: Model) -> Columns {
  var batches = List<Week>(), before: List<Tally> = [Tally {}]
  for column in cells.chunks_by(cell => cell.batch) {
    batches.push(column[0].batch)
    before.push(
      before[before.size - 1].plus(fit.total(column.map(cell => model.batch_tally(cell))))
    )
  }

  Columns { batches, before }
}

fn Columns.between(self, from: Int, to: Int) -> Tally { @before[to].minus(@before[from]) }

// Tries every run, for the one whose own rate would improve the likelihood the most.
fn scan(columns: Columns, has_room: pure fn(Run) -> Bool) -> Run? {
  count = columns.batches.size
  whole = columns.between(0, count)
  level = try whole.ratio()
  var best: Run? = none, best_score = 0.0
  for from in 0..count {
    for to in from + 1..=count {
      inside = columns.between(from, to)
      if inside.observed <= inside.expected * level or not columns.has_steps(from, to) { continue }

      outside = columns.between(0, from).plus(columns.between(to, count))
      score = inside.scaled(level).deviance() + outside.scaled(level).deviance()
      run = columns.run(ColumnRange { from, to })
      if score > best_score and has_room(run) {
        best = run
        best_score = score
      }
    }
  }

  best
}

fn Columns.has_steps(self, from: Int, to: Int) -> Bool {
  count = @batches.size
  inward = min(step_batches, to - from)
  starts = from == 0
    or is_step_up(@between(from, from + inward), @between(max(from - step_batches, 0), from))
  ends = to == count
    or is_step_up(@between(to - inward, to), @between(to, min(to + step_batches, count)))
  starts and ends
}

fn is_step_up(inside: Tally, outside: Tally, step: F64 = min_step) -> Bool {
  inside.ratio() is some(high) and high > step * (outside.ratio() else 0.0)
}

// The columns from `from` up to but not including `to`.
type ColumnRange { from: Int, to: Int }

// The run that stands out the most may have good batches in it, or be long and mild, and outweigh
// one that's worse, or be only a part of a longer one. Returns that longer run, its own parts that
// look bad enough, and then any other runs that do, as far as `has_room` allows. A difference
// between batches counts if it gains `needed` in deviance.
pub fn candidates(
  lead: Run,
  cells: [Cell],
  extent: Extent,
  has_room: pure fn(Run) -> Bool,
  needed: F64,
) -> List<Run> {
  rough = Columns(cells, lead.fit(cells, extent))
  from = rough.batches.count(batch => batch < lead.first)
  to = rough.batches.count(batch => batch <= lead.last)
  count = rough.batches.size
  inside = rough.even_ranges(from, to, needed)
  outside = rough.even_ranges(0, from, needed) + rough.even_ranges(to, count, needed)
  has_other_steps = (inside + outside).any(range => not [0, from, to].has(range.from))
  if not has_other_steps { return [lead] }

  // A step that a fit doesn't know of tilts it, so fit again with an effect for each range.
  starts = (inside + outside).map(range => rough.batches[range.from])
  groups = fit.grouped(extent, batch => starts.count(start => start <= batch))
  model = Model(cells, extent, batches: groups, news: :any_week)
  columns = Columns(cells, model)
  others = columns.between(0, from).plus(columns.between(to, count))
  level = others.ratio() else panic("some batches are outside the run")
  parts = columns.join_above(min_ratio * level, inside)
  elsewhere = columns.join_above(min_ratio * level, outside)
    .filter(range => columns.has_steps(range.from, range.to))

  var ranges = parts + elsewhere
  if columns.whole_run((inside + outside).sorted_by(range => range.from)) is some(whole) {
    if not ranges.has(whole) { ranges.insert(0, whole) }
  }

  ranges.map(range => columns.run(range)).filter(run => has_room(run))
}

// The few batches that are left may be lucky ones, so it takes more to be bad beside them.
const plain_ratio = 2.0

// A run that's worse in one part is hard to find in pieces. Its milder part may be most of what the
// worse one is compared with, and once that's taken out, a trend across the gap fits as well.
// Returns the run that's bad beside the better end of production, if it's plainly bad throughout.
fn Columns.whole_run(self, ranges: [ColumnRange]) -> ColumnRange? {
  ends = [ranges[0], ranges[ranges.size - 1]].filter_map(end => @between(end.from, end.to).ratio())
  [whole] = @join_above(min_ratio * (try ends.min_by(ratio => ratio)), ranges) else return none
  rest = try @between(0, whole.from).plus(@between(whole.to, @batches.size)).ratio()
  if @join_above(plain_ratio * rest, ranges) == [whole] { whole } else { none }
}

fn Columns.run(self, range: ColumnRange) -> Run {
  Run { first: @batches[range.from], last: @batches[range.to - 1] }
}

// Columns are only cut where they differ this much. It's less than `min_step`, since a fit turns
// most of a step that it doesn't know of into a slope.
const min_cut = 1.1

// Cuts some columns into ranges that have no clear step inside them.
fn Columns.even_ranges(self, from: Int, to: Int, needed: F64) -> List<ColumnRange> {
  if from == to { return [] }
  odd = @odd_range(from, to, needed) else return [ColumnRange { from, to }]
  @even_ranges(from, odd.from, needed)
    + @even_ranges(odd.from, odd.to, needed)
    + @even_ranges(odd.to, to, needed)
}

// Finds the part of some columns that's most clearly above or below the rest of them.
fn Columns.odd_range(self, first: Int, end: Int, needed: F64) -> ColumnRange? {
  level = try @between(first, end).ratio()
  var best: ColumnRange? = none, best_score = needed
  for from in first + 1..end {
    for to in from + 1..=end {
      (part, rest) = (@between(from, to), @between(first, from).plus(@between(to, end)))
      if not is_step_up(part, rest, min_cut) and not is_step_up(rest, part, min_cut) { continue }

      score = part.scaled(level).deviance() + rest.scaled(level).deviance()
      if score > best_score {
        best = ColumnRange { from, to }
        best_score = score
      }
    }
  }

  best
}

// Keeps the ranges whose ratio is above `level`, and joins those that touch.
fn Columns.join_above(self, level: F64, ranges: [ColumnRange]) -> List<ColumnRange> {
  var joined = List<ColumnRange>()
  for range in ranges {
    tally = @between(range.from, range.to)
    if tally.observed <= level * tally.expected { continue }
    if edit joined.last() is some(last) and last.to == range.from {
      last.to = range.to
    } else {
      joined.push(range)
    }
  }

  joined
}
