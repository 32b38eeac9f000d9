// A rival to the main fit, in which news may also add the same rate to units of every age:
//
//     exposure × (rate at its age × effect of its batch × effect of its week + that week's extra)
//
// Such news stands out most at the ages that seldom fail. If it lasts, the main fit can only put
// that down to the batches that were of those ages at the time.
//
// Or news may add as many calls to every batch, whatever its size, so that small ones look bad.
import ./fit { Factor, Tally }
import ./grid { Cell, Extent }
import ./runs { Run }

// All fits get as many rounds, from the same start, so what they have left to gain mostly cancels.
const rounds = 300

// The likelihood-ratio statistic for the run, under this model.
pub fn score(run: Run, cells: [Cell], extent: Extent) -> F64 {
  require cells.any(cell => cell.failures > 0)

  limit = week_limit(run, cells, extent)
  alike = least_misfit(cells, extent, limit, _ => 0)
  apart = least_misfit(cells, extent, limit, cell => if run.has(cell.batch) { 1 } else { 0 })
  alike - apart
}

// How a week's extra calls are shared among the batches.
type Spread = by_unit | by_batch

fn Spread.weight(self, cell: Cell) -> F64 {
  match self {
    :by_unit => cell.exposure()
    :by_batch => F64(cell.days)
  }
}

fn least_misfit(cells: [Cell], extent: Extent, limit: F64, group_of: fn(Cell) -> Int) -> F64 {
  min(
    misfit(cells, extent, limit, :by_unit, group_of),
    misfit(cells, extent, limit, :by_batch, group_of),
  )
}

// The calendar weeks may differ as much as they do in the main fit, and no more. If they were free,
// weeks that fall steeply and ages that rise as steeply could pick out any batch beside a shutdown,
// in a log that has no news at all. Returns the largest effect, whose inverse is the smallest.
fn week_limit(run: Run, cells: [Cell], extent: Extent) -> F64 {
  model = run.fit(cells, extent)
  effects = cells.map(cell => model.week[cell.week - extent.first])
  highest = effects.max_by(effect => effect) else panic("there are cells")
  lowest = effects.min_by(effect => effect) else panic("there are cells")
  (highest / lowest).sqrt()
}

// Fits by expectation-maximization, and returns the deviance. Each round shares a cell's failures
// between the two terms as they stand, and then fits each term to its share.
fn misfit(
  cells: [Cell],
  extent: Extent,
  limit: F64,
  spread: Spread,
  group_of: fn(Cell) -> Int,
) -> F64 {
  size = extent.oldest_age() + 1
  failures = fit.smoothed_failures(cells)
  var age = Factor(size, cells.map(cell => cell.age()), failures)
  var week = Factor(size, cells.map(cell => cell.week - extent.first), failures)
  var group = Factor(2, cells.map(cell => group_of(cell)), failures)
  var extra = copy week

  half_rate = fit.overall_rate(cells) / 2.0
  var product = cells.map(cell => half_rate * cell.exposure())
  scale = product.sum() / cells.sum(cell => spread.weight(cell))
  var added = cells.map(cell => scale * spread.weight(cell))
  for _ in 0..rounds {
    product_share = share(failures, product, added)
    added_share = share(failures, added, product)
    age.refit(product_share, edit product)
    week.refit_within(limit, product_share, edit product)
    group.refit(product_share, edit product)
    extra.refit(added_share, edit added)
  }

  var deviance = 0.0
  for at, observed in failures {
    deviance += Tally { observed, expected: product[at] + added[at] }.deviance()
  }

  deviance
}

fn share(failures: [F64], term: [F64], other: [F64]) -> List<F64> {
  List.filled_by(failures.size, at => failures[at] * term[at] / (term[at] + other[at]))
}
