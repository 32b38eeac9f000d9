// Fits the effects where units have waited in stock. Wear then follows time in service, so a cell's
// rate is the mean of its units' rates.
part of fit

fn fit_with_stock(
  service: Frozen<Service>,
  cells: [Cell],
  extent: Extent,
  batches: Batches,
  news: News,
  patches: [Patch],
) -> Model {
  if batches is :around_ordinary(bad) {
    // A batch that has hardly been sold can't have an effect of its own, so the ordinary share one.
    pooled = grouped(extent, batch => if bad.has(batch) { batch - extent.first + 1 } else { 0 })
    var model = fit_with_stock(service, cells, extent, pooled, news, patches)
    if cells.first_where(cell => not bad.has(cell.batch)) is some(ordinary) {
      level = model.batch[ordinary.batch - model.first]
      for edit effect in model.batch { effect /= level }
      model.scale_wear(level)
    }

    return model
  }

  var model = flat_model(extent, starting_rate(cells), patches)
  if news is :least { model.settle(service, cells, batches, news: :absent) }
  model.settle(service, cells, batches, news)
  model
}

fn starting_rate(cells: [Cell]) -> F64 {
  if cells.is_empty() { return 0.0 }
  smoothed_failures(cells).sum() / cells.sum(cell => cell.exposure())
}

// The effect of wear during a fit.
pub type Wear {
  service: Frozen<Service>,
  places: List<Int>,   // by cell
  initial: List<F64>,  // by weeks in service
  rates: List<F64>,    // by weeks in service
  means: List<F64>,    // by cell
}

pub fn Wear.new(service: Frozen<Service>, cells: [Cell], initial: [F64]) -> Wear {
  places = cells.map(cell => service.place(cell))
  var wear = Wear { service, places, initial, rates: initial, means: [] }
  wear.update_means()
  wear
}

fn Wear.update_means(edit self) {
  by_place = @service.means(@rates)
  @means = @places.map(place => by_place[place])
}

fn Wear.share_out(self, by_cell: [F64]) -> List<F64> {
  @service.share_out(@places, by_cell, @rates.size)
}

// As `Factor.refit`.
pub fn Wear.refit(edit self, failures: [F64], edit fitted: [F64]) {
  _ = @adjust_rates(failures, fitted)
  before = replace(edit @means, [])
  @update_means()
  for at, mean in @means { fitted[at] *= mean / before[at] }
}

// Sales that are spread out blur the wear, and a free fit would zigzag to follow the noise. So each
// rate is drawn toward its neighbors, as far as they've moved from their initial values. A pull is
// never worth more than this many failures, so a real jump still stands.
const smoothing = 1.0

// One step of expectation-maximization: it shares each cell's failures among its units by their
// rates, and scales each rate to its share. Returns the failures at each time in service, and
// roughly how much the deviance improved. `means` is then out of date.
fn Wear.adjust_rates(edit self, failures: [F64], fitted: [F64]) -> (List<F64>, F64) {
  seen = @share_out(List.filled_by(failures.size, at => failures[at] / @means[at]))
  exposed = @share_out(List.filled_by(fitted.size, at => fitted[at] / @means[at]))
  moved = List.filled_by(@rates.size, served => @rates[served] / @initial[served])
  var observed = List<F64>(), gain = 0.0
  for served, edit rate in @rates {
    var count = rate * seen[served], expected = rate * exposed[served]
    for neighbor in [max(served - 1, 0), min(served + 1, moved.size - 1)] {
      count += smoothing
      expected += smoothing * 2.0 * moved[served] / (moved[served] + moved[neighbor])
    }

    rate *= count / expected
    gain += (count - expected).powi(2) / expected
    observed.push(count)
  }

  (observed, gain)
}

// Past this gain in a round, for each week of the log, a fit is only following the noise.
const tolerance_per_week = 0.00001

// Momentum can set the effects swinging ever wider against each other, until they overflow. So it's
// restarted after this many rounds, and sooner in a fit that should have settled by now.
fn longest_streak(round: Int) -> Int {
  if round <= 300 { 100 } else { 25 }
}

// Fits the effects from where they stand. The calendar weeks of one group only move together, and
// so do the batches of one.
fn Model.settle(edit self, service: Frozen<Service>, cells: [Cell], batches: Batches, news: News) {
  if cells.is_empty() { return }
  failures = smoothed_failures(cells)
  base = cells.map(cell => @age_tally(cell).expected)
  week_groups = news.groups(@first, @week.size)
  batch_groups = batches.groups(@batch.size)

  var wear = Wear(service, cells, @age)
  var week = Factor(@week.size + 1, cells.map(cell => week_groups[cell.week - @first]), failures)
  var group = Factor(@week.size + 1, cells.map(cell => batch_groups[cell.batch - @first]), failures)
  var boost = patch_factor(@patches, cells, service, failures)
  var wear_pace = Pace(wear.rates), week_pace = Pace(week.effects)
  var group_pace = Pace(group.effects), boost_pace = Pace(boost.effects)
  var fitted = copy base, streak = 0
  for round in 1..=max_rounds {
    for at, mean in wear.means {
      fitted[at] = base[at] * mean * week.effect_of(at) * group.effect_of(at)
    }

    var gain = 0.0
    if not @patches.is_empty() {
      for at, edit count in fitted { count *= boost.effect_of(at) }
      gain = boost.adjust(edit fitted)
    }

    gain += week.adjust(edit fitted) + group.adjust(edit fitted)
    (observed, wear_gain) = wear.adjust_rates(failures, fitted)
    if gain + wear_gain < tolerance_per_week * F64(@age.size) or round == max_rounds { break }

    progress = wear_pace.progress(wear.rates, observed)
      + week_pace.progress(week.effects, week.observed)
      + group_pace.progress(group.effects, group.observed)
      + boost_pace.progress(boost.effects, boost.observed)
    streak = if progress > 0.0 and streak < longest_streak(round) { streak + 1 } else { 0 }
    momentum = F64(streak) / F64(streak + 3)
    wear_pace.carry_on(edit wear.rates, momentum)
    week_pace.carry_on(edit week.effects, momentum)
    group_pace.carry_on(edit group.effects, momentum)
    boost_pace.carry_on(edit boost.effects, momentum)
    wear.update_means()
  }

  @age = wear.rates
  for at, edit effect in @week { effect *= week.effects[week_groups[at]] }
  for at, edit effect in @batch { effect *= group.effects[batch_groups[at]] }
  @in_service = InService { service, means: service.means(@age) }
  @scale_boosts(boost)
}

// As `age_tally`, but for each number of weeks in service, with each cell's failures shared among
// its units by their rates.
pub fn Model.wear_tallies(self, service: Frozen<Service>, cells: [Cell]) -> List<Tally> {
  wear = Wear(service, cells, @age)
  seen = wear.share_out(List.filled_by(cells.size, at => F64(cells[at].failures) / wear.means[at]))
  exposed = wear.share_out(cells.map(cell => @age_tally(cell).expected))
  List.filled_by(@age.size, served => {
    Tally { observed: @age[served] * seen[served], expected: exposed[served] }
  })
}

fn Factor.effect_of(self, cell: Int) -> F64 { @effects[@level_of_cell[cell]] }

// Plain steps would take thousands of rounds to settle, so each round carries on in the direction
// of the last one, for as long as the steps agree with that (Nesterov's momentum, with restarts).
// The effects were at `reached` after the last step, and the next one begins at `start`.
type Pace { reached: List<F64>, start: List<F64> }

fn Pace.new(effects: [F64]) -> Pace { Pace { reached: copy effects, start: copy effects } }

// This is positive if the step to `effects` went the same way as the whole round.
fn Pace.progress(self, effects: [F64], weights: [F64]) -> F64 {
  var sum = 0.0
  for at, effect in effects {
    sum += weights[at] * (effect / @start[at]).ln() * (effect / @reached[at]).ln()
  }

  sum
}

// Momentum moves no effect by more than this factor in a round.
const longest_stride = 2.0

fn Pace.carry_on(edit self, edit effects: [F64], momentum: F64) {
  for at, edit effect in effects {
    stride = (effect / @reached[at]).pow(momentum).clamp(1.0 / longest_stride, longest_stride)
    @reached[at] = effect
    effect *= stride
    @start[at] = effect
  }
}
