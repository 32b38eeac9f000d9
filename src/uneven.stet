// Runs whose weeks aren't equally bad, as when a defect grows or fades.
//
// A fit that gives such a run one effect turns its slope into a steady trend. That makes the sound
// batches on one side of it look bad, and gives a ratio that none of its weeks has.
//
// Each function here takes cells that have no other run in them.
import ./fit { Model, Tally }
import ./grid { Cell, Extent }
import ./runs { Run }

// A run is cut into this many parts, to see whether they differ.
const part_count = 4

// In deviance. Chance gives the parts this much in under 1% of even runs.
const least_gain = 12.0

pub fn is_uneven(run: Run, cells: [Cell], extent: Extent) -> Bool {
  run.is_as_bad_at_every_age()
    and run.first < run.last
    and is_better_in_parts(run, run, cells, extent)
}

// Whether an effect for each part of `parted` fits clearly better than one for all of `whole`.
fn is_better_in_parts(parted: Run, whole: Run, cells: [Cell], extent: Extent) -> Bool {
  length = parted.last - parted.first + 1
  groups = fit.grouped(extent, batch => {
    if parted.has(batch) {
      1 + (batch - parted.first) * min(part_count, length) / length
    } else {
      0
    }
  })

  in_parts = Model(cells, extent, batches: groups, news: :any_week)

  gain = runs.deviance_with_news_cost(whole.fit(cells, extent), cells)
    - runs.deviance_with_news_cost(in_parts, cells)
  gain >= least_gain * scatter(in_parts, cells)
}

// About the median of a squared normal deviate.
const median_by_chance = 0.5

// How many times as much the batches scatter as chance allows, and at least 1. It goes by how far
// each is from the mean of its two neighbors, so that a slope or a few steps don't count.
//
// `scoring.weigh` and `patch_search.gain` go by the deviance of single cells. That wouldn't do
// here, where the question is whether whole batches differ: a small difference between batches
// hardly shows in a cell, but adds up over a column.
fn scatter(model: Model, cells: [Cell]) -> F64 {
  padded = cells
    .chunks_by(cell => cell.batch)
    .map(column => { tally_of(column, model).plus(Tally { observed: 0.5 }) })

  logs = padded.map(tally => (tally.observed / tally.expected).ln())
  variances = padded.map(tally => 1.0 / tally.observed)
  bends = List.filled_by(max(padded.size - 2, 0), at => {
    bend = logs[at] - 2.0 * logs[at + 1] + logs[at + 2]
    bend.powi(2) / (variances[at] + 4.0 * variances[at + 1] + variances[at + 2])
  })

  max((fit.median(bends) else 0.0) / median_by_chance, 1.0)
}

fn tally_of(cells: [Cell], model: Model) -> Tally {
  fit.total(cells.map(cell => model.batch_tally(cell)))
}

// A batch is likelier to be this many times the others than to be ordinary from about 1.5 times.
const bad_size = 2.25

// The same from about 1.1 times. A defect may start or end that mildly.
const mild_size = 1.25

// Takes off the ends of a run that only looked bad for its slope.
pub fn trimmed(run: Run, cells: [Cell], extent: Extent) -> Run {
  if not run.is_as_bad_at_every_age() or run.first == run.last { return run }

  // The slope tilts neither of these. The second allows for news, but rests on the other batches.
  without_news = Model(cells, extent, batches: :separate, news: :absent)
  for model in [without_news, fit_each(run, cells, extent)] {
    bad = stretch_at(bad_size, run, model, cells) else continue
    mild = stretch_at(mild_size, run, model, cells) else continue
    if [bad, mild].any(core => has_sound_ends(run, core, cells, extent)) { return bad }
  }

  run
}

// Gives each of the run's batches an effect of its own.
fn fit_each(run: Run, cells: [Cell], extent: Extent) -> Model {
  groups = fit.grouped(extent, batch => if run.has(batch) { 1 + batch - run.first } else { 0 })
  Model(cells, extent, batches: groups, news: :any_week)
}

// The stretch of a run that's the likeliest to be `size` times the other batches, and not like
// them.
fn stretch_at(size: F64, run: Run, model: Model, cells: [Cell]) -> Run? {
  level = try tally_of(cells.filter(cell => not run.has(cell.batch)), model).ratio()
  var best: Run? = none, best_score = 0.0, score = 0.0, first = run.first
  for column in cells.filter(cell => run.has(cell.batch)).chunks_by(cell => cell.batch) {
    if score <= 0.0 {
      first = column[0].batch
      score = 0.0
    }

    tally = tally_of(column, model).scaled(level)
    score += tally.observed * size.ln() - tally.expected * (size - 1.0)
    if score > best_score {
      best = Run { first, last: column[0].batch }
      best_score = score
    }
  }

  best
}

// In deviance. A run's ends are sound unless an effect of their own gains more than this.
const most_gain_of_sound = 8.0

// The ends can often be leveled with the other batches by a trend in the news, so that counts for
// four times as much here as it does in the search.
const trend_cost = 160.0

// Whether all of `run` that's outside `core` is like the other batches, and `core` is uneven.
fn has_sound_ends(run: Run, core: Run, cells: [Cell], extent: Extent) -> Bool {
  if core == run or not is_better_in_parts(core, run, cells, extent) { return false }

  sound = fit_each(core, cells, extent)
  groups = fit.grouped(extent, batch => {
    if core.has(batch) { 2 + batch - core.first } else { Int(run.has(batch)) }
  })

  apart = Model(cells, extent, batches: groups, news: :any_week)

  gain = (sound.deviance(cells) - apart.deviance(cells)) / scatter(sound, cells)
  less_news = runs.news_variance(sound, cells) - runs.news_variance(apart, cells)
  gain + trend_cost * less_news <= most_gain_of_sound
}
