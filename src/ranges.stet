// Measures the bars of a profile, and how far off each may be.
//
// A bar is its failures over what the other two effects lead to, and chance moves both. The first
// is a Poisson count. To see how far the second wanders, the log is drawn again from the fit, and
// refitted.
import random
import ./fit { Model, Tally }
import ./grid { Cell }
import ./service { Service }

// One bar of a profile, for `width` weeks or ages from `at`. Counting noise alone could put it
// anywhere from `low` to `high`, with about 95% confidence.
pub data Estimate { at: Int, value: F64, low: F64, high: F64, width: Int = 1 }

// A long log is slow to refit, and its effects hardly wander.
const most_refits = 32
const least_refits = 3
const cells_to_refit = 400_000

// Fits logs that could as well have come from `model`. The same log always gives the same fits.
pub fn refits(model: Model, cells: [Cell], fit_to: fn([Cell]) -> Model) -> List<Model> {
  var rng = random.new(0), models = List<Model>(), redrawn = copy cells
  for _ in 0..(cells_to_refit / max(cells.size, 1)).clamp(least_refits, most_refits) {
    for edit cell in redrawn { cell.failures = poisson(edit rng, model.expected(cell)) }
    models.push(fit_to(redrawn))
  }

  models
}

fn poisson(edit rng: random.Rng, mean: F64) -> Int {
  if mean > 30.0 {
    return max(mean + mean.sqrt() * rng.normal(), 0.0).round().to_int() else panic("it's finite")
  }

  // Goes through the counts until their chances add up to the share that was drawn.
  var count = 0, chance = (-mean).exp(), left = rng.float()
  while left > chance and chance > 0.0 {
    left -= chance
    count += 1
    chance *= mean / F64(count)
  }

  count
}

// Returns a bar for each place that has cells, in order.
pub fn profile(
  cells: [Cell],
  model: Model,
  refitted: [Model],
  place: fn(Cell) -> Int,
  tally_of: fn(Model, Cell) -> Tally,
) -> List<Estimate> {
  counted = cells.filter(cell => tally_of(model, cell).expected > 0.0)
  bars = counted.group_by(cell => place(cell)).map((at, own_cells) => {
    tally = fit.total(own_cells.map(cell => tally_of(model, cell)))
    variance = refitted.sum(other => {
      (own_cells.sum(cell => tally_of(other, cell).expected) / tally.expected).ln().powi(2)
    })

    estimate(at, tally, variance / F64(refitted.size))
  })

  bars.sorted_by(bar => bar.at)
}

// Returns bars of failures a week per 1,000 units, by weeks in service. Single weeks are hard to
// tell apart when sales are spread out, so all but the first few are grouped.
pub fn wear_profile(
  cells: [Cell],
  model: Model,
  refitted: [Model],
  service: Frozen<Service>,
) -> List<Estimate> {
  tallies = model.wear_tallies(service, cells)
  seen =
    List.filled_by(tallies.size, served => served).filter(served => tallies[served].expected > 0.0)
  seen.chunks_by(served => group_start(served)).map(group => {
    tally = fit.total(group.map(served => tallies[served])).scaled(0.001)
    fitted = group.sum(served => model.age[served] * tallies[served].expected)

    // The failures are only a share of those of the cells, so here the refits move them too.
    variance = refitted.sum(other => {
      (group.sum(served => other.age[served] * tallies[served].expected) / fitted).ln().powi(2)
    })

    beyond_count = max(variance / F64(refitted.size) - 1.0 / (fitted + 1.0), 0.0)
    Estimate {
      ..estimate(group[0], tally, beyond_count),
      width: group[group.size - 1] - group[0] + 1,
    }
  })
}

// Four weeks at a time for the first year, and then quarters.
fn group_start(served: Int) -> Int {
  width = if served < 4 { 1 } else if served < 52 { 4 } else { 13 }
  served / width * width
}

// `variance` is that of the logarithm of what's expected. The square root of a Poisson count has a
// standard deviation of about a half. The two errors are combined as if they were independent.
fn estimate(at: Int, tally: Tally, variance: F64) -> Estimate {
  count_variance = 1.0 / (tally.observed + 1.0)
  stretch = (2.0 * ((count_variance + variance).sqrt() - count_variance.sqrt())).exp()
  Estimate {
    at,
    value: tally.observed / tally.expected,
    low: max(tally.observed.sqrt() - 1.0, 0.0).powi(2) / tally.expected / stretch,
    high: ((tally.observed + 1.0).sqrt() + 1.0).powi(2) / tally.expected * stretch,
  }
}
