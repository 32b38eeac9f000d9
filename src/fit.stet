// Fits the three effects by maximum likelihood. A cell's failures are Poisson, with the mean
//
//     exposure × rate at its age × effect of its batch × effect of its calendar week
//
// A cell that's in one of the model's patches also has that patch's effect.
//
// Every fit is asked for with `Model.new`, by saying which batches and which weeks may differ.
part fit_with_stock

import ./grid { Cell, Extent }
import ./patch { Patch }
import ./service { Service }
import ./weeks { Week }

// `batch` and `week` are indexed from the week `first`. Where there were no cells to fit, an age's
// rate is 0 and the other effects are 1. If units have waited in stock, `age` is by weeks in
// service, and one that no unit had takes its rate from its neighbors.
pub data Model {
  first: Week,
  age: List<F64>,
  batch: List<F64>,
  week: List<F64>,
  in_service: InService? = none,
  patches: List<Patch> = [],
  boosts: List<F64> = [1.0],  // the patches' effects, by `patch.level_of`
}

// `means` has the mean of a model's `age` for each of the service's places.
pub data InService { service: Frozen<Service>, means: List<F64> }

// Which batches may differ in a fit.
pub type Batches =
  // No batch is bad. This is what a run is compared with.
  | alike
  // Each has an effect of its own. Ask for this while it isn't known which are bad.
  | separate
  // The batches of a group share an effect, as those of a run do. `fit.grouped` makes the list.
  | grouped(List<Int>)
  // Each bad batch is measured against the others, which are 1. This is for the profiles.
  | around_ordinary(bad: Set<Week>)

// Which calendar weeks may differ in a fit.
pub type News =
  // They're all alike, so that no steady trend can tilt the other effects.
  | absent
  // All but one are alike.
  | only_in(Week)
  // Each has an effect of its own, so that news is never evidence against a batch.
  | any_week
  // As `any_week`. But where sales come in step, wear and news can stand in for each other, and
  // this puts such a pattern down to wear. That takes a second fit, if units have waited in stock.
  | least

// Fits a model to the cells. Wear is always free, and each patch gets an effect of its own.
pub fn Model.new(
  cells: [Cell],
  extent: Extent,
  batches: Batches,
  news: News,
  patches: [Patch] = [],
) -> Model {
  match extent.service {
    some(service) => fit_with_stock(service, cells, extent, batches, news, patches)
    none => fit_without_stock(cells, extent, batches, news, patches)
  }
}

// Puts each batch in a group. The groups are numbered from 0.
pub fn grouped(extent: Extent, group_of: fn(Week) -> Int) -> Batches {
  :grouped(List.filled_by(extent.last - extent.first + 1, at => group_of(extent.first + at)))
}

// The group of each of `count` batches.
fn Batches.groups(self, count: Int) -> List<Int> {
  match self {
    :alike => List.filled(count, 0)
    :separate | :around_ordinary(_) => List.filled_by(count, at => at)
    :grouped(groups) => groups
  }
}

// The group of each of `count` calendar weeks, from the week `first`.
fn News.groups(self, first: Week, count: Int) -> List<Int> {
  match self {
    :absent => List.filled(count, 0)
    :only_in(week) => List.filled_by(count, at => Int(first + at == week))
    :any_week | :least => List.filled_by(count, at => at)
  }
}

// Failures that were seen, against those that a model expects.
pub data Tally { observed: F64 = 0.0, expected: F64 = 0.0 }

pub fn Tally.plus(self, other: Tally) -> Tally {
  Tally { observed: @observed + other.observed, expected: @expected + other.expected }
}

pub fn Tally.minus(self, other: Tally) -> Tally {
  Tally { observed: @observed - other.observed, expected: @expected - other.expected }
}

pub fn Tally.scaled(self, factor: F64) -> Tally { Tally { ..self, expected: @expected * factor } }

pub fn total(tallies: [Tally]) -> Tally {
  var sum = Tally {}
  for tally in tallies { sum = sum.plus(tally) }
  sum
}

pub fn Tally.ratio(self) -> F64? {
  if @expected > 0.0 { @observed / @expected } else { none }
}

// Twice the log-likelihood that's lost by expecting anything but what was seen.
pub fn Tally.deviance(self) -> F64 {
  if @observed == 0.0 { return 2.0 * @expected }
  2.0 * (@observed * (@observed / @expected).ln() - @observed + @expected)
}

pub fn Model.expected(self, cell: Cell) -> F64 {
  cell.exposure() * @wear(cell) * @quality(cell) * @week[cell.week - @first]
}

// The effect of the cell's batch, together with that of its patch.
fn Model.quality(self, cell: Cell) -> F64 {
  effect = @batch[cell.batch - @first]
  if @patches.is_empty() { effect } else { effect * @boost(cell) }
}

// It's 1 outside the patches.
pub fn Model.boost(self, cell: Cell) -> F64 {
  @boosts[patch.level_of(cell, @patches, @in_service?.service)]
}

fn Model.wear(self, cell: Cell) -> F64 {
  match @in_service {
    some(mixed) => mixed.means[mixed.service.place(cell)]
    none => @age[cell.age()]
  }
}

fn Model.scale_wear(edit self, factor: F64) {
  for edit rate in @age { rate *= factor }
  if edit @in_service is some(mixed) {
    for edit mean in mixed.means { mean *= factor }
  }
}

pub fn Model.deviance(self, cells: [Cell]) -> F64 {
  var deviance = 0.0
  for at, observed in smoothed_failures(cells) {
    deviance += Tally { observed, expected: @expected(cells[at]) }.deviance()
  }

  deviance
}

// The failures that are expected in some cells, over those that would be if they were as good as
// the batch `other`.
pub fn Model.ratio(self, cells: [Cell], other: Week) -> F64? {
  as_other = cells.sum(cell => @batch_tally(cell).expected) * @batch[other - @first]
  Tally { observed: cells.sum(cell => @expected(cell)), expected: as_other }.ratio()
}

pub fn Model.tally(self, cell: Cell) -> Tally {
  Tally { observed: F64(cell.failures), expected: @expected(cell) }
}

// These three leave one effect out of what's expected, so that their ratio measures it.
pub fn Model.batch_tally(self, cell: Cell) -> Tally { @tally(cell).scaled(1.0 / @quality(cell)) }

pub fn Model.age_tally(self, cell: Cell) -> Tally {
  expected = cell.exposure() * @quality(cell) * @week[cell.week - @first]
  Tally { observed: F64(cell.failures), expected }
}

pub fn Model.week_tally(self, cell: Cell) -> Tally {
  @tally(cell).scaled(1.0 / @week[cell.week - @first])
}

// The cells are given a few imaginary failures, spread evenly over their units. Without them, a
// sparse corner of the triangle can drive one effect to 0 and another to infinity, and a log in
// which only the first batch fails is fitted perfectly by an infinitely steep trend.
const imaginary_share = 0.001
const least_imaginary = 0.5

pub fn smoothed_failures(cells: [Cell]) -> List<F64> {
  imaginary = max(imaginary_share * F64(cells.sum(cell => cell.failures)), least_imaginary)
  floor = imaginary / cells.sum(cell => cell.exposure())
  cells.map(cell => F64(cell.failures) + floor * cell.exposure())
}

// Failures for each unit-week.
pub fn overall_rate(cells: [Cell]) -> F64 {
  F64(cells.sum(cell => cell.failures)) / cells.sum(cell => cell.exposure())
}

// The fit has settled when a round improves the deviance by about this much or less.
const tolerance = 0.0001

// A fit that's still moving by then is sliding along a direction that the data hardly decides.
const max_rounds = 2000

fn fit_without_stock(
  cells: [Cell],
  extent: Extent,
  batches: Batches,
  news: News,
  patches: [Patch],
) -> Model {
  size = extent.oldest_age() + 1
  week_groups = news.groups(extent.first, size)
  batch_groups = batches.groups(extent.last - extent.first + 1)
  failures = smoothed_failures(cells)
  var age = Factor(size, cells.map(cell => cell.age()), failures)
  var week = Factor(size + 1, cells.map(cell => week_groups[cell.week - extent.first]), failures)
  var group = Factor(size + 1, cells.map(cell => batch_groups[cell.batch - extent.first]), failures)
  var boost = patch_factor(patches, cells, none, failures)
  var fitted = cells.map(cell => cell.exposure())
  for _ in 0..max_rounds {
    var gain = age.adjust(edit fitted)
    if not patches.is_empty() { gain += boost.adjust(edit fitted) }
    if news is not :absent { gain += week.adjust(edit fitted) }
    gain += group.adjust(edit fitted)
    if gain < tolerance { break }
  }

  var model = flat_model(extent, rate: 0.0, patches)
  for at, edit rate in model.age {
    if age.observed[at] > 0.0 { rate = age.effects[at] }
  }

  model.week = week_groups.map(at => week.effects[at])
  model.batch = batch_groups.map(at => group.effects[at])
  model.scale_boosts(boost)
  if batches is :around_ordinary(bad) { model.level_batches(cells, batch => not bad.has(batch)) }
  model
}

// Every age has the same rate, and all the other effects are 1.
fn flat_model(extent: Extent, rate: F64, patches: [Patch]) -> Model {
  size = extent.oldest_age() + 1
  Model {
    first: extent.first,
    age: List.filled(size, rate),
    batch: List.filled(extent.last - extent.first + 1, 1.0),
    week: List.filled(size, 1.0),
    patches,
    boosts: List.filled(patches.size + 1, 1.0),
  }
}

// The effect of being in no patch goes to wear, so that it stays 1.
fn Model.scale_boosts(edit self, boost: Factor) {
  @scale_wear(boost.effects[0])
  for at, edit effect in @boosts {
    if boost.observed[at] > 0.0 { effect *= boost.effects[at] / boost.effects[0] }
  }
}

fn patch_factor(
  patches: [Patch],
  cells: [Cell],
  service: Frozen<Service>?,
  failures: [F64],
) -> Factor {
  Factor(patches.size + 1, cells.map(cell => patch.level_of(cell, patches, service)), failures)
}

// A set of effects during a fit, of which each cell has one. A level is whatever has an effect: an
// age, a calendar week, a group of batches, a patch, or in added_news a week's extra calls.
pub type Factor { level_of_cell: List<Int>, observed: List<F64>, effects: List<F64> }

pub fn Factor.new(size: Int, take level_of_cell: List<Int>, failures: [F64]) -> Factor {
  var factor = Factor { level_of_cell, observed: [], effects: List.filled(size, 1.0) }
  factor.observed = factor.sum_by_level(failures)
  factor
}

// Adjusts the factor to other failures than it had before.
pub fn Factor.refit(edit self, failures: [F64], edit fitted: [F64]) {
  @observed = @sum_by_level(failures)
  _ = @adjust(edit fitted)
}

// As `refit`, but no effect goes above `limit` or below its inverse.
pub fn Factor.refit_within(edit self, limit: F64, failures: [F64], edit fitted: [F64]) {
  var wanted = @sum_by_level(failures)
  for level, sum in @sum_by_level(fitted) {
    neutral = sum / @effects[level]
    wanted[level] = wanted[level].clamp(neutral / limit, neutral * limit)
  }

  @observed = wanted
  _ = @adjust(edit fitted)
}

fn Factor.sum_by_level(self, by_cell: [F64]) -> List<F64> {
  var sums = List.filled(@effects.size, 0.0)
  for at, level in @level_of_cell { sums[level] += by_cell[at] }
  sums
}

// Scales each level so that its fitted total is its observed one (iterative proportional fitting).
// Returns roughly how much the deviance improved.
fn Factor.adjust(edit self, edit fitted: [F64]) -> F64 {
  var scales = List.filled(@effects.size, 1.0), gain = 0.0
  for level, sum in @sum_by_level(fitted) {
    if sum == 0.0 { continue }
    scales[level] = @observed[level] / sum
    @effects[level] *= scales[level]
    gain += (@observed[level] - sum).powi(2) / sum
  }

  for at, level in @level_of_cell { fitted[at] *= scales[level] }
  gain
}

// Over the whole log. The slope between a few unlike batches, kept up for years, would overflow.
const max_trend = 1_000_000.0

// Age, batch and week determine each other, so no data can say which of them a steady trend belongs
// to: multiplying batches and ages by g^n, and dividing weeks by it, changes no expected count.
// This settles it by taking the ordinary batches to be alike, at 1. Weeks and ages get the trend.
pub fn Model.level_batches(edit self, cells: [Cell], is_ordinary: fn(Week) -> Bool) {
  var fitted = Map<Int, F64>(), with_failures = Set<Int>()
  for cell in cells {
    if not is_ordinary(cell.batch) { continue }
    fitted.get_or_insert(cell.batch - @first, 0.0) += @expected(cell)
    if cell.failures > 0 { with_failures.add(cell.batch - @first) }
  }

  if fitted.is_empty() { return }

  // Shrinking the batches hides a part of the slope, so it takes a few rounds to remove.
  steepest = max_trend.ln() / F64(@age.size)
  starts = @service_starts(cells)
  var moved = 0.0
  for _ in 0..8 {
    @center_batches(fitted)
    levels = fitted.map((at, count) => BatchLevel {
      start: starts[at],
      log_effect: @batch[at].ln(),
      shrunk: ((count + 1.0) / (count / @batch[at] + 1.0)).ln(),
      has_failures: with_failures.has(at),
    })

    wanted =
      (moved + median_slope(levels.sorted_by(level => level.start))).clamp(-steepest, steepest)
    @move_trend(wanted - moved, starts)
    moved = wanted
  }

  // Moving a trend is only exact for batches that were each sold in one week.
  if @in_service?.service is some(service) {
    @settle(service, cells, batches: :alike, news: :any_week)
  }

  @center_batches(fitted)
}

// When each batch's units went into service, on average, in weeks from `first`.
fn Model.service_starts(self, cells: [Cell]) -> List<F64> {
  var starts = List.filled_by(@batch.size, at => F64(at))
  service = @in_service?.service else return starts
  served = service.means(List.filled_by(@age.size, weeks => F64(weeks)))
  for column in cells.chunks_by(cell => cell.batch) {
    total =
      column.sum(cell => cell.exposure() * (F64(cell.week - @first) - served[service.place(cell)]))
    starts[column[0].batch - @first] = total / column.sum(cell => cell.exposure())
  }

  starts
}

// `fitted` has the failures of each ordinary batch.
fn Model.center_batches(edit self, fitted: Map<Int, F64>) {
  level = fitted.values().sum() / fitted.map((at, count) => count / @batch[at]).sum()
  for edit effect in @batch { effect /= level }
  @scale_wear(level)
}

// Scales the calendar weeks so that those of `cells` are 1 on average.
pub fn Model.center_weeks(edit self, cells: [Cell]) {
  level = total(cells.map(cell => @week_tally(cell))).ratio() else return
  if level == 0.0 { return }
  for edit effect in @week { effect /= level }
  @scale_wear(level)
}

fn Model.move_trend(edit self, slope: F64, starts: [F64]) {
  for at, start in starts { @batch[at] /= (slope * start).exp() }
  for at in 0..@age.size {
    @age[at] /= (slope * F64(at)).exp()
    @week[at] *= (slope * F64(at)).exp()
  }
}

// `shrunk` is pulled toward an effect of 1 by one failure, since thin batches are mostly noise.
type BatchLevel { start: F64, log_effect: F64, shrunk: F64, has_failures: Bool }

// The median slope between nearby batches. Few such pairs straddle the end of a bad run, so even a
// long run can't tilt it.
fn median_slope(levels: [BatchLevel]) -> F64 {
  reach = max(levels.size / 4, 2)
  var slopes = List<F64>()
  for index, later in levels {
    for earlier in levels[..index].last_items(reach) {
      // Batches that were sold together say nothing about a trend.
      if later.start - earlier.start < 0.5 { continue }

      // Two batches that never failed have no noise, and shrinking would make them look different.
      rise = if later.has_failures or earlier.has_failures {
        later.shrunk - earlier.shrunk
      } else {
        later.log_effect - earlier.log_effect
      }

      slopes.push(rise / (later.start - earlier.start))
    }
  }

  median(slopes) else 0.0
}

pub fn median(values: [F64]) -> F64? {
  sorted = values.sorted_by(value => value)
  upper = try sorted.get(sorted.size / 2)
  (sorted[(sorted.size - 1) / 2] + upper) / 2.0
}
