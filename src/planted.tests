// Makes up grids whose causes are known, for the tests to find.
import random
import ./grid { Cell, Extent }

// How the rate changes with age. Each is about 1 on average over a year.
pub type Wear = flat | rising | steep | early

pub fn Wear.at(self, age: Int) -> F64 {
  match self {
    :flat => 1.0
    :rising => 0.3 + F64(age) / 25.0
    :steep => 0.01 + (F64(age) / 25.0).powi(3)
    :early => 0.4 + 5.0 * (F64(-age) / 3.0).exp()
  }
}

// A surge may multiply the usual calls, add to every unit's rate, or add as many to every batch.
pub type Shape = multiplies | adds_to_rate | adds_to_batch

// Weeks from `first` to `last` whose failures are `size` times the usual.
pub data Bump { first: Int, last: Int, size: F64 }

fn size_at(bumps: [Bump], week: Int) -> F64 {
  bumps.first_where(bump => bump.first <= week <= bump.last)?.size else 1.0
}

pub data World {
  batches: Int = 40,
  weeks: Int = 40,
  usual: F64 = 5.0,  // failures in an ordinary cell
  wear: Wear = :rising,
  runs: List<Bump> = [],
  surges: List<Bump> = [],
  shape: Shape = :multiplies,
  seed: Int? = none,  // without one, each cell gets its mean
}

pub const units = 1_000_000

pub fn World.extent(self) -> Extent { Extent { first: 0, last: @batches - 1, now: @weeks - 1 } }

pub fn World.cells(self) -> List<Cell> {
  var rng = random.new(@seed else 0), cells = List<Cell>()
  for batch in 0..@batches {
    volume = [1.0, 1.5, 0.5, 1.25, 0.75][batch % 5]
    working = (F64(units) * volume).to_int() else panic("that's finite")
    for week in batch..@weeks {
      quiet = @usual * volume * @wear.at(week - batch) * size_at(@runs, batch)
      extra = (size_at(@surges, week) - 1.0) * match @shape {
        :multiplies => quiet
        :adds_to_rate => @usual * volume
        :adds_to_batch => @usual
      }

      drawn = if @seed is none { quiet + extra } else { poisson(edit rng, quiet + extra) }
      failures = drawn.round().to_int(0, working) else panic("a batch has enough units")
      cells.push(Cell { batch, week, failures, working, days: 7 })
    }
  }

  cells
}

fn poisson(edit rng: random.Rng, mean: F64) -> F64 {
  if mean > 100.0 { return max(mean + mean.sqrt() * rng.normal(), 0.0) }
  var count = 0.0, product = rng.float()
  while product > (-mean).exp() {
    count += 1.0
    product *= rng.float()
  }

  count
}
