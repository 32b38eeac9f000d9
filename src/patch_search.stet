// Finds the patches in which failures rose by more than the three effects can show. Each is a run
// that fails at some ages, or news that reached the owners of some, whichever fits better.
import parallel
import ./fit { Model, Tally }
import ./grid { Cell, Extent }
import ./patch { Ages, Orientation, Patch }
import ./patch_scan
import ./runs { Run, min_ratio }

// `runs` lie along batches, and are yet to be judged. `news` lies along calendar weeks.
pub data Patches { runs: List<Patch>, news: List<Patch> }

// Each patch is found without the batches or the calendar weeks of those before it.
pub fn find(cells: [Cell], extent: Extent) -> Patches {
  var found = List<Patch>()
  while strongest(outside(found, cells), extent) is some(next) { found.push(next) }

  // The later ones were still bending the fit, so a run's ends may have been a little off.
  for at in 0..max(found.size - 1, 0) {
    if found[at].along == :weeks { continue }
    again = strongest(outside(found[..at] + found[at + 1..], cells), extent)
    if again is some(run) and run.along == :batches { found[at] = run }
  }

  // News may be for new owners or for old ones. Anything else is left to the other checks.
  news = found.filter(odd => odd.along == :weeks)
  Patches {
    runs: found.filter(odd => odd.along == :batches),
    news: news.filter(odd => odd.ages.youngest == 0 or odd.ages.oldest is none),
  }
}

// Leaves out the batches and the calendar weeks of some patches.
pub fn outside(patches: [Patch], cells: [Cell]) -> List<Cell> {
  cells.filter(cell => not patches.any(odd => odd.spans(cell)))
}

// Roughly the share of harmless logs in which some patch would be found by chance.
const false_alarms = 0.001

// A first guess at a patch is followed up if it's this near to enough, in deviance.
const near_enough = 8.0

fn strongest(cells: [Cell], extent: Extent) -> Patch? {
  if cells.is_empty() { return none }

  plain = Model(cells, extent, batches: :separate, news: :least)
  unpatched = plain.deviance(cells)
  needed = 2.0 * (F64(cells.size) / false_alarms).ln()
  guesses = first_guesses(plain, cells, extent)
  if not guesses.any(trial => gain(unpatched, trial.deviance, cells) >= needed - near_enough) {
    return none
  }

  // A large patch bends that fit to itself, so also start from one that has less to bend.
  by_age = Model(cells, extent, batches: :alike, news: :absent)
  by_wear = parallel.map(Orientation.all, along => guess_by_wear(along, by_age, cells, extent))
  trials = follow_up(guesses + by_wear.filter_map(guess => guess), cells, extent)
  raised = trials.filter(trial => is_raised(trial.patch, by_age, cells, extent))
  lead = try best_of(raised, cells, extent)
  if gain(unpatched, lead.cost, cells) < needed - effect_cost { return none }

  // The lead's closest rival is best seen against the lead's own fit.
  along = lead.trial.patch.along
  closest =
    first_guesses(lead.trial.model, cells, extent).filter(guess => guess.patch.along != along)
  rivals = raised.filter(trial => trial.patch.along != along) + follow_up(closest, cells, extent)
  rival = best_of(rivals, cells, extent) else return lead.trial.patch
  (run, news) = if along == :batches { (lead, rival) } else { (rival, lead) }
  edge = gain(news.cost, run.cost, cells)
  if is_run(run.trial.patch, news.trial.patch, edge, cells, extent) {
    run.trial.patch
  } else {
    news.trial.patch
  }
}

// Where the cells scatter more than chance allows, a gain in deviance counts for less. A patch may
// lie in any batches or weeks, so no cells are known to be ordinary, as they are in
// `scoring.weigh`. This goes by all of them instead, in the better of the two fits.
fn gain(before: F64, after: F64, cells: [Cell]) -> F64 {
  (before - after) / max(min(before, after) / F64(cells.size), 1.0)
}

// A fit with one patch, in which each batch has an effect of its own.
type Trial { patch: Patch, model: Model, deviance: F64 }

fn Trial.new(patch: Patch, cells: [Cell], extent: Extent) -> Trial {
  model = Model(cells, extent, batches: :separate, news: :least, [patch])
  Trial { patch, model, deviance: model.deviance(cells) }
}

// Tries the patch that stands out the most from a fit, in each orientation.
fn first_guesses(model: Model, cells: [Cell], extent: Extent) -> List<Trial> {
  guesses = parallel.map(Orientation.all, along => {
    patch_scan.best(along, model, cells, extent).map(found => Trial(found, cells, extent))
  })

  guesses.filter_map(guess => guess)
}

// A patch raises the wear at its own ages, which hides its milder parts. So this starts from the
// wear of the better half of the batches or the weeks, and then grows the patch in steps.
fn guess_by_wear(along: Orientation, by_age: Model, cells: [Cell], extent: Extent) -> Trial? {
  levels = cells.group_by(cell => along.of(cell)).map((place, own) => {
    (place, fit.total(own.map(cell => by_age.tally(cell))).ratio() else 0.0)
  })

  ranked = levels.sorted_by(level => level.1).map(level => level.0)
  better_half = Set.of(ranked.first_items(ranked.size.ceil_div(2)))
  better_cells = cells.filter(cell => better_half.has(along.of(cell)))
  usual = Model(better_cells, extent, batches: :alike, news: :absent)
  comparable = cells.filter(cell => usual.expected(cell) > 0.0)
  var found = try patch_scan.best(along, usual, comparable, extent)
  for _ in 0..4 {
    patched = Model(cells, extent, batches: :alike, news: :absent, [found])
    next = patch_scan.best(along, patched, cells, extent) else break
    if next == found { break }
    found = next
  }

  Trial(found, cells, extent)
}

fn follow_up(guesses: [Trial], cells: [Cell], extent: Extent) -> List<Trial> {
  parallel.map(guesses, guess => guess.refinements(cells, extent)).flat_map(trials => trials)
}

// The other effects are measured better once the patch has its own, so look again.
fn Trial.refinements(self, cells: [Cell], extent: Extent) -> List<Trial> {
  var trials: List<Trial> = [self]
  for at in 0..3 {
    next = patch_scan.best(@patch.along, trials[at].model, cells, extent) else break
    if trials.any(trial => trial.patch == next) { break }
    trials.push(Trial(next, cells, extent))
  }

  // Wear hides a patch at the ages that few other cells have reached.
  last = trials[trials.size - 1].patch
  if last.ages.youngest > 0 and last.ages.oldest is not none {
    trials.push(Trial(Patch { ..last, ages: Ages { ..last.ages, oldest: none } }, cells, extent))
  }

  trials
}

// In deviance, for each effect that a patch is given.
const effect_cost = 2.0

// `cost` is the deviance plus `effect_cost` for each effect. The patch is given one effect, or one
// for each band, whichever costs less.
type Graded { trial: Trial, cost: F64 }

fn best_of(trials: [Trial], cells: [Cell], extent: Extent) -> Graded? {
  var distinct = List<Trial>()
  for trial in trials {
    if not distinct.any(other => other.patch == trial.patch) { distinct.push(trial) }
  }

  graded = parallel.map(distinct, trial => {
    bands = trial.patch.bands(cells, extent.service)
    banded = Model(cells, extent, batches: :separate, news: :least, bands)
    in_bands = banded.deviance(cells) + effect_cost * F64(bands.size)
    Graded { trial, cost: min(trial.deviance + effect_cost, in_bands) }
  })

  graded.min_by(one => one.cost)
}

// If the first batches fail more when they're old, it fits just as well that the others are better
// batches that fail more when they're new. A real patch is worse than the other cells of its ages,
// from end to end.
fn is_raised(found: Patch, by_age: Model, cells: [Cell], extent: Extent) -> Bool {
  as_old = cells.filter(cell => found.ages.has(patch.age_of(cell, extent.service)))
  rest = fit.total(as_old.filter(cell => not found.spans(cell)).map(cell => by_age.tally(cell)))
  [found, Patch { ..found, last: found.first }, Patch { ..found, first: found.last }].all(part => {
    inside = fit.total(as_old.filter(cell => part.spans(cell)).map(cell => by_age.tally(cell)))
    inside.observed * rest.expected > min_ratio * rest.observed * inside.expected
  })
}

// In deviance.
const clearly_better = 10.0

// A run has to fit clearly better than news does, and in more than one calendar week. `edge` is
// how much better it fits.
fn is_run(run: Patch, news: Patch, edge: F64, cells: [Cell], extent: Extent) -> Bool {
  // At a single age, a run and news have the same cells. Only the other batches can tell.
  own = cells.filter(cell => run.has(cell, extent.service))
  is_same = own == cells.filter(cell => news.has(cell, extent.service))
  if is_same and edge.abs() < clearly_better {
    return run.first < run.last and not rose_elsewhere(run, news, cells, extent)
  }

  edge >= clearly_better and own.any(cell => cell.week != own[0].week)
}

// News comes first, so it only takes this much of a rise, or two standard deviations.
const least_rise = 1.1

// Whether there's any sign that the batches outside the run had more calls in the weeks of `news`.
fn rose_elsewhere(run: Patch, news: Patch, cells: [Cell], extent: Extent) -> Bool {
  usual = Model(outside([news], cells), extent, batches: :separate, news: :absent)
  others = outside([run], cells).filter(cell => news.spans(cell) and usual.expected(cell) > 0.0)
  Tally { observed, expected } = fit.total(others.map(cell => usual.tally(cell)))
  observed > min(least_rise * expected, expected + 2.0 * expected.sqrt())
}

// In deviance, for the ages that the news was free to choose.
const cost_of_news = 2.0

// Returns a patch of news that fits better than an even run does. Batches that have hardly been
// seen outside the news can each be fitted by an effect of their own, so `find` may miss it.
pub fn rival_news(run: Run, cells: [Cell], extent: Extent) -> Patch? {
  apart = run.fit(cells, extent)
  other = try cells.first_where(cell => not run.has(cell.batch))
  ordinary = apart.batch[other.batch - apart.first]
  alike = Model { ..apart, batch: List.filled(apart.batch.size, ordinary) }
  news = try patch_scan.best(:weeks, alike, cells, extent)
  rival = Model(cells, extent, batches: :alike, news: :any_week, [news])
  if gain(apart.deviance(cells), rival.deviance(cells), cells) < cost_of_news { return none }

  // It may only fit better because it takes in some other bad batches as well.
  plain = Model(cells, extent, batches: :separate, news: :least).deviance(cells)
  if gain(plain, Trial(news, cells, extent).deviance, cells) < 2.0 * cost_of_news {
    none
  } else {
    news
  }
}
