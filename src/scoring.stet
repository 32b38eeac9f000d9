// Scores the evidence that a run is worse than the other batches.
import ./fit { Model, Tally }
import ./grid { Cell, Extent }
import ./runs { Run, min_ratio }
import ./weeks { Week }

// Roughly the share of harmless logs in which some run would pass the test by chance.
const false_alarms = 0.01

// More batches give chance more runs to choose from.
pub fn score_needed(batches: Int) -> F64 { 2.0 * (F64(batches) / false_alarms).ln() }

pub data Evidence {
  ratio: F64,
  score: F64,
  strongest_week: Week,  // the calendar week that adds the most to the score
}

// Compares a fit in which all batches are alike with one in which the run differs, by their
// likelihood ratio. Both give every age and every calendar week an effect of its own, so neither
// wear nor news is evidence, and it doesn't matter which effect a steady trend is put down to.
// Returns none if the run isn't much worse than the other batches, or there are none.
pub fn weigh(run: Run, cells: [Cell], extent: Extent) -> Evidence? {
  other = try cells.first_where(cell => not run.has(cell.batch))
  apart = run.fit(cells, extent)
  ratio = try apart.ratio(cells.filter(cell => run.has(cell.batch)), other.batch)
  if ratio < min_ratio { return none }

  alike = Model(cells, extent, batches: :alike, news: :any_week)
  var gains = Map<Week, F64>(), others_deviances = List<F64>()
  for at, observed in fit.smoothed_failures(cells) {
    cell = cells[at]
    deviance = Tally { observed, expected: apart.expected(cell) }.deviance()
    gain = Tally { observed, expected: alike.expected(cell) }.deviance() - deviance
    gains.get_or_insert(cell.week, 0.0) += gain
    if not run.has(cell.batch) { others_deviances.push(deviance) }
  }

  // Where the other batches scatter more than chance allows, the evidence counts for less. The
  // run's own cells are left out of that, or a run whose weeks differ would weaken its own case.
  // `patch_search.gain` and `uneven.scatter` say why they have to measure it in other ways.
  scatter = max(others_deviances.sum() / F64(others_deviances.size), 1.0)
  strongest = gains.entry_list().max_by(entry => entry.value) else panic("there are cells")
  score = gains.values().sum() / scatter - run.cost_of_bands()
  Evidence { ratio, score, strongest_week: strongest.key }
}
