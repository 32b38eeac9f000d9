// Measures the bars of a profile, and how far off each may be.
//
// A bar is its failures over what the other two effects lead to, and chance moves both. The first
// is a Poisson count. To see how far the second wanders, the log is drawn again from the fit, and
// refitted.
import random
import ./fit { Model, Tally }
import ./grid { Cell }

// One bar of a profile, for the week or the age `at`. Counting noise alone could put it anywhere
// from `low` to `high`, with about 95% confidence.
pub data Estimate { at: Int, value: F64, low: F64, high: F64 }

// A long log is slow to refit, and its effects hardly wander.
const most_refits = 32
const least_refits = 3
const cells_to_refit = 400_000

// Fits logs that could as well have come from `model`. The same log always gives the same fits.
pub fn refits(model: Model, cells: [Cell], fit_to: fn([Cell]) -> Model) -> List<Model> {
  var rng = random.new(0), models = List<Model>(), redrawn = copy cells
  for _ in 0..(cells_to_refit / max(cells.size, 1)).clamp(least_refits, most_refits) {
    for edit cell in redrawn { cell.failures = poisson(edit rng, model.expected(cell)) }
    models.push(fit_to(redrawn))
  }

  models
}

fn poisson(edit rng: random.Rng, mean: F64) -> Int {
  if mean > 30.0 {
    return max(mean + mean.sqrt() * rng.normal(), 0.0).round().to_int() else panic("it's finite")
  }

  // Goes through the counts until their chances add up to the share that was drawn.
  var count = 0, chance = (-mean).exp(), left = rng.float()
  while left > chance and chance > 0.0 {
    left -= chance
    count += 1
    chance *= mean / F64(count)
  }

  count
}

// Returns a bar for each place that has cells, in order.
pub fn profile(
  cells: [Cell],
  model: Model,
  refitted: [Model],
  place: fn(Cell) -> Int,
  tally_of: fn(Model, Cell) -> Tally,
) -> List<Estimate> {
  counted = cells.filter(cell => tally_of(model, cell).expected > 0.0)
  bars = counted.group_by(cell => place(cell)).map((at, own_cells) => {
    tally = fit.total(own_cells.map(cell => tally_of(model, cell)))
    variance = refitted.sum(other => {
      (own_cells.sum(cell => tally_of(other, cell).expected) / tally.expected).ln().powi(2)
    })

    estimate(at, tally, variance / F64(refitted.size))
  })

  bars.sorted_by(bar => bar.at)
}

// `variance` is that of the logarithm of what's expected. The square root of a Poisson count has a
// standard deviation of about a half. The two errors are combined as if they were independent.
fn estimate(at: Int, tally: Tally, variance: F64) -> Estimate {
  count_variance = 1.0 / (tally.observed + 1.0)
  stretch = (2.0 * ((count_variance + variance).sqrt() - count_variance.sqrt())).exp()
  Estimate {
    at,
    value: tally.observed / tally.expected,
    low: max(tally.observed.sqrt() - 1.0, 0.0).powi(2) / tally.expected / stretch,
    high: ((tally.observed + 1.0).sqrt() + 1.0).powi(2) / tally.expected * stretch,
  }
}
