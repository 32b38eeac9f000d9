// Makes up logs whose causes are known, for the tests to find.
import random
import time { Date }
import ./analysis { Analysis }
import ./calls { Call, Failure }
import ./grid { Cell, Extent, Units }
import ./report { Report }
import ./sales { Sale }
import ./weeks { Day, Week }

// How the rate changes with age. Each is about 1 on average over a year.
pub type Wear = flat | rising | steep | early

// Every kind but the steep one, under which the young cells have next to no failures.
pub const usual_wears: List<Wear> = [:flat, :rising, :early]

pub fn Wear.at(self, age: Int) -> F64 {
  match self {
    :flat => 1.0
    :rising => 0.3 + F64(age) / 25.0
    :steep => 0.01 + (F64(age) / 25.0).powi(3)
    :early => 0.4 + 5.0 * (F64(-age) / 3.0).exp()
  }
}

// A surge may multiply the usual calls, add to every unit's rate, add as many to every batch, or be
// half of each of the first two.
pub type Shape = multiplies | adds_to_rate | adds_to_batch | mixed

// Weeks from `first` to `last` whose failures are `size` times the usual, in the units that have
// been in service from `youngest` to `oldest` weeks.
pub data Bump { first: Int, last: Int, size: F64, youngest: Int = 0, oldest: Int = Int.max_value() }

// Of the bumps that overlap, the first one counts.
pub fn size_at(bumps: [Bump], week: Int, served: Int = 0) -> F64 {
  bumps.first_where(bump => {
    bump.first <= week <= bump.last and bump.youngest <= served <= bump.oldest
  })?.size else 1.0
}

pub fn one_week(week: Int, size: F64) -> List<Bump> { [Bump { first: week, last: week, size }] }

// The times in service at which a run fails more.
pub type Timing = on_arrival | when_new | less_and_less | for_a_while | when_old | more_and_more

pub fn Timing.bumps(self, first: Int, last: Int) -> List<Bump> {
  run = Bump { first, last, size: 60.0 }
  match self {
    :on_arrival => [Bump { ..run, size: 150.0, oldest: 0 }]
    :when_new => [Bump { ..run, oldest: 2 }]
    :less_and_less => List.filled_by(5, age => Bump { ..run, size: 0.4.powi(age - 5), oldest: age })
    :for_a_while => [Bump { ..run, youngest: 4, oldest: 6 }]
    :when_old => [Bump { ..run, size: 8.0, youngest: 8 }]
    :more_and_more =>
      List.filled_by(8, n => Bump { ..run, size: F64(18 - 2 * n), youngest: 14 - n })
  }
}

// Whose owners a wave of news mostly reaches. It raises all the others' calls a little.
pub type Audience = newest | new | less_and_less | old

pub fn Audience.bumps(self, first: Int, last: Int) -> List<Bump> {
  news = Bump { first, last, size: 15.0 }
  most: List<Bump> = match self {
    :newest => [Bump { ..news, oldest: 0 }]
    :new => [Bump { ..news, oldest: 2 }]
    :less_and_less =>
      List.filled_by(5, age => Bump { ..news, size: 0.5.powi(age - 5), oldest: age })
    :old => [Bump { ..news, youngest: first - 2 }]
  }

  most + [Bump { ..news, size: 1.4 }]
}

pub type Weekday = Int where 1 <= it <= 7

pub data World {
  batches: Int = 40,
  weeks: Int = 40,
  units: Int = 1_000_000,  // in a batch of the usual size
  usual: F64 = 5.0,  // failures in an ordinary cell, while all its units still work
  volumes: List<F64> = [1.0, 1.5, 0.5, 1.25, 0.75],  // the batches' sizes, over and over
  wear: Wear = :rising,
  runs: List<Bump> = [],
  surges: List<Bump> = [],
  shape: Shape = :multiplies,
  shutdown: List<Week> = [],  // weeks in which nothing was made
  last_days: Int = 7,         // how much of its last week the log covers
  seed: Int? = none,          // without one, each cell gets its mean
}

fn World.volume(self, batch: Week) -> F64 { @volumes[batch % @volumes.size] }

pub fn World.made(self, batch: Week) -> Units {
  if @shutdown.has(batch) { return 0 }
  (F64(@units) * @volume(batch)).to_int() else panic("that's finite")
}

pub fn World.extent(self) -> Extent {
  made_in = List.filled_by(@batches, batch => batch).filter(batch => @made(batch) > 0)
  Extent { first: made_in[0], last: made_in[made_in.size - 1], now: @weeks - 1 }
}

// The failures that the planted causes lead to in a cell, on average. Its units were in stock for
// `waited` weeks.
pub fn World.mean(self, cell: Cell, waited: Int = 0) -> F64 {
  ordinary = @usual * @volume(cell.batch)
  served = cell.age() - waited
  quiet = ordinary * @wear.at(served) * size_at(@runs, cell.batch, served)
  extra = (size_at(@surges, cell.week, served) - 1.0) * match @shape {
    :multiplies => quiet
    :adds_to_rate => ordinary
    :adds_to_batch => @usual
    :mixed => (quiet + ordinary) / 2.0
  }

  (quiet + extra) * (F64(cell.working) / F64(@made(cell.batch))) * (F64(cell.days) / 7.0)
}

pub fn World.cells(self) -> List<Cell> {
  var rng = random.new(@seed else 0), cells = List<Cell>()
  for batch in 0..@batches {
    var working: Int = @made(batch)
    for week in batch..@weeks {
      if working == 0 { break }
      days = if week == @weeks - 1 { @last_days } else { 7 }
      cell = Cell { batch, week, failures: 0, working, days }
      drawn = if @seed is none { @mean(cell) } else { poisson(edit rng, @mean(cell)) }
      failures = min(drawn.round().to_int() else panic("that's finite"), working)
      cells.push(Cell { ..cell, failures })
      working -= failures
    }
  }

  cells
}

// Goes straight from the cells, which is quicker than `report`.
pub fn World.analysis(self) -> Analysis { Analysis(@cells(), @extent()) }

// What the command makes of this world's production figures and calls.
pub fn World.report(self, sold: List<Sale>? = none) -> Report {
  var production = Map<Week, Units>()
  for batch in reverse 0..@batches { production[batch] = @made(batch) }
  today = day_of(@weeks - 1, @last_days)
  Report(production, @calls(), today, today, sold)
}

// The calls are spread over the days of each week. Every third owner calls again a week later.
fn World.calls(self) -> List<Call> {
  var first_calls = List<Call>(), repeats = List<Call>()
  for cell in @cells() {
    for _ in 0..cell.failures {
      serial = "S{first_calls.size}"
      weekday = first_calls.size % cell.days + 1
      failure = Failure { made_in: cell.batch, failed_on: day_of(cell.week, weekday) }
      first_calls.push(Call { serial, failure })
      if first_calls.size % 3 == 0 {
        failed_on = day_of(cell.week + 1, weekday)
        repeats.push(Call { serial, failure: Failure { ..failure, failed_on } })
      }
    }
  }

  repeats + first_calls
}

// Week 0 began on Monday 1969-12-29.
pub fn day_of(week: Int, weekday: Int) -> Day { Date.from_day_number(week * 7 + weekday - 4) }

pub fn poisson(edit rng: random.Rng, mean: F64) -> F64 {
  if mean > 100.0 { return max(mean + mean.sqrt() * rng.normal(), 0.0) }
  var count = 0.0, product = rng.float()
  while product > (-mean).exp() {
    count += 1.0
    product *= rng.float()
  }

  count
}
