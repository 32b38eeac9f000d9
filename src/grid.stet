// The triangle of failures, by production week and age.
//
// A unit's age is the week that it failed in minus the week that it was made in. So each cell lies
// in exactly one calendar week, and each calendar week is exactly one diagonal.
import ./calls { Failure }
import ./sales { Sale }
import ./service { Service }
import ./weeks { Day, Week }

pub type Units = Int where it >= 0

// One week's production. The lists have an item for each age that the batch has reached.
pub data Batch {
  week: Week,
  made: Units,
  sold: List<Int>,  // up to and including that age
  failures: List<Int>,
}

// The log ends with the day `as_of`.
pub type Grid { pub readonly as_of: Day, pub readonly batches: List<Batch> }
  // The batches are in order, one to a week.
  claim every later in 0..@batches.size {
    every earlier in 0..later { @batches[earlier].week < @batches[later].week }
  }

  // A batch has a cell for every age that it has reached, and for no other.
  claim every batch in @batches {
    batch.sold.size == batch.failures.size == max(weeks.of(@as_of) - batch.week + 1, 0)
  }

  // No batch has ever had more failures than sales, or more sales than units.
  claim every batch in @batches {
    every age in 0..batch.failures.size {
      batch.failures[..age + 1].sum() <= batch.sold[age] <= batch.made
    }
  }

  claim every batch in @batches {
    every count in batch.failures { count >= 0 }
  }

// The ways in which the files can contradict each other.
pub type Mismatch =
  | never_made(Failure)
  | failed_before_made(Failure)
  | too_many_failures(Week)
  | oversold(Week)
  | failed_unsold(batch: Week, week: Week)

// Counts the failures up to the day `as_of`. `production` has the number made in each week.
pub fn Grid.new(
  production: Map<Week, Units>,
  failures: [Failure],
  as_of: Day,
  sold: List<Sale>? = none,
) -> Grid {
  // A cell counts the failures of its own production week and age, and no others.
  claim if succeeds {
    every batch in result.batches {
      every age in 0..batch.failures.size {
        batch.failures[age] == count_in_cell(failures, as_of, batch.week, batch.week + age)
      }
    }
  }

  // Its working units are those that have been sold, less the failures in earlier weeks.
  claim if succeeds {
    every batch in result.batches {
      every age in 0..batch.sold.size {
        batch.sold[age] == sales.sold_by(sold, batch.week, batch.made, batch.week + age)
      }
    }
  }

  claim if succeeds {
    every batch in result.batches {
      every age in 0..=batch.failures.size {
        batch.failures[..age].sum() == count_before(failures, as_of, batch.week, batch.week + age)
      }
    }
  }

  // The batches are exactly the production figures.
  claim if succeeds {
    result.as_of == as_of
      and every batch in result.batches { production.get(batch.week) == batch.made }
      and every week, _ in production {
        any batch in result.batches { batch.week == week }
      }
  }

  // Only files that contradict each other are refused.
  claim succeeds == agrees(production, failures, as_of, sold)

  // Every failure belongs to a batch in the grid, and isn't older than it. So none is dropped.
  claim if succeeds {
    every failure in failures {
      weeks.of(failure.failed_on) >= failure.made_in
        and any batch in result.batches { batch.week == failure.made_in }
    }
  }

  for failure in failures {
    if not production.has(failure.made_in) { fail Mismatch.never_made(failure) }
    if weeks.of(failure.failed_on) < failure.made_in { fail Mismatch.failed_before_made(failure) }
  }

  if sold is some(rows) and sales.first_oversold(rows, production) is some(week) {
    fail Mismatch.oversold(week)
  }

  counts = count_by_cell(failures, as_of)
  var batches = List<Batch>()
  for week, made in production {
    ages = max(weeks.of(as_of) - week + 1, 0)
    by_age = List.filled_by(ages, age => counts.get((week, week + age)) else 0)
    proof sum_of_cells(failures, as_of, week, by_age, ages)
    if sold is none and by_age.sum() > made { fail Mismatch.too_many_failures(week) }
    totals = sales.running_totals(sold, week, made, ages)
    batches.push(Batch { week, made, sold: totals, failures: by_age })
  }

  batches.sort_by(batch => batch.week)
  prove every batch in batches {
    every age in 0..=batch.failures.size {
      batch.failures[..age].sum() == count_before(failures, as_of, batch.week, batch.week + age)
    }
  } by {
    sum_of_cells(failures, as_of, batch.week, batch.failures, age)
  }

  for batch in batches {
    if batch.first_shortfall() is some(age) {
      fail Mismatch.failed_unsold(batch.week, batch.week + age)
    }
  }

  Grid { as_of, batches }
}

// The first age by which more units had failed than were sold.
fn Batch.first_shortfall(self) -> Int? {
  proved require @sold.size == @failures.size
  claim if result is some(age) {
    0 <= age < @sold.size and @failures[..age + 1].sum() > @sold[age]
  }

  claim every age in 0..(result else @sold.size) { @failures[..age + 1].sum() <= @sold[age] }

  var failed = 0
  for age, count in @failures {
    failed += count
    if failed > @sold[age] { return age }
  }

  none
}

// Each failure is of a unit that had been made. No batch has more sales than units, or has had more
// failures than sales by any week of the log.
pub spec fn agrees(
  production: Map<Week, Units>,
  failures: [Failure],
  as_of: Day,
  sold: List<Sale>?,
) -> Bool {
  every failure in failures {
    production.has(failure.made_in) and weeks.of(failure.failed_on) >= failure.made_in
  }
    and every batch, made in production {
      not (sold is some(rows) and sales.is_oversold(rows, batch, made))
        and every week in batch..=weeks.of(as_of) {
          count_before(failures, as_of, batch, week + 1) <= sales.sold_by(sold, batch, made, week)
        }
    }
}

// The failures of one production week, in the calendar weeks before `week`.
pub spec fn count_before(failures: [Failure], as_of: Day, made_in: Int, week: Int) -> Int {
  failures.count(
    failure => failure.made_in == made_in
      and weeks.of(failure.failed_on) < week
      and failure.failed_on.day_number() <= as_of.day_number()
  )
}

// A batch still had a working unit in the week of each of its failures.
pub proof fn had_a_unit(failures: [Failure], as_of: Day, failure: Failure) {
  require failures.has(failure) and failure.failed_on.day_number() <= as_of.day_number()

  claim count_before(failures, as_of, failure.made_in, weeks.of(failure.failed_on))
    < count_before(failures, as_of, failure.made_in, weeks.of(failure.failed_on) + 1)
}

// A batch's first cells add up to its failures before that age.
proof fn sum_of_cells(failures: [Failure], as_of: Day, made_in: Int, by_age: [Int], ages: Int) {
  require 0 <= ages <= by_age.size
  require every failure in failures { weeks.of(failure.failed_on) >= failure.made_in }
  require every age in 0..by_age.size {
    by_age[age] == count_in_cell(failures, as_of, made_in, made_in + age)
  }

  claim by_age[..ages].sum() == count_before(failures, as_of, made_in, made_in + ages)

  if ages > 0 { sum_of_cells(failures, as_of, made_in, by_age, ages - 1) }
}

pub spec fn count_in_cell(failures: [Failure], as_of: Day, made_in: Int, failed_in: Int) -> Int {
  failures.count(
    failure => failure.made_in == made_in
      and weeks.of(failure.failed_on) == failed_in
      and failure.failed_on.day_number() <= as_of.day_number()
  )
}

// The keys are the production week and the week of failure.
fn count_by_cell(failures: [Failure], as_of: Day) -> Map<(Int, Int), Int> {
  claim every made_in: Int, failed_in: Int {
    (result.get((made_in, failed_in)) else 0) == count_in_cell(failures, as_of, made_in, failed_in)
  }

  var counts = Map<(Int, Int), Int>()
  for failure in failures {
    if failure.failed_on.day_number() <= as_of.day_number() {
      counts.increment((failure.made_in, weeks.of(failure.failed_on)))
    }
  }

  counts
}

// What one batch did in one calendar week.
pub data Cell {
  batch: Week,
  week: Week,
  failures: Int,
  working: Int,  // the units that are sold by this week, and hadn't failed before it
  days: Int,     // how much of the week the log covers
  in_stock: Int = 0,

  // The batch's ages at its first and latest sales, up to this week.
  first_sale: Int = 0,
  last_sale: Int = 0,
}

pub fn Cell.age(self) -> Int { @week - @batch }

// Whether the two have a number of weeks in service in common, between their newest and oldest
// sales. If all units were sold as they were made, that's whether they're of the same age.
pub fn Cell.is_as_worn_as(self, other: Cell) -> Bool {
  claim result == share_a_time_in_service(self, other)

  max(@age() - @last_sale, other.age() - other.last_sale)
    <= min(@age() - @first_sale, other.age() - other.first_sale)
}

pub spec fn share_a_time_in_service(a: Cell, b: Cell) -> Bool {
  max(a.week - a.batch - a.last_sale, b.week - b.batch - b.last_sale)
    <= min(a.week - a.batch - a.first_sale, b.week - b.batch - b.first_sale)
}

// The time in service, in unit-weeks. A unit can fail only once, so failed ones are left out.
pub fn Cell.exposure(self) -> F64 { F64(@working) * F64(@days) / 7.0 }

// Failures a week for each 1,000 working units.
pub fn Cell.rate(self) -> F64 { 1000.0 * F64(@failures) / @exposure() }

// Compares the rates exactly.
pub fn Cell.fails_more_than(self, other: Cell) -> Bool {
  i128(@failures) * other.working * other.days > i128(other.failures) * @working * @days
}

// Lists the cells that have a rate, by batch and then by age. All rates are worked out from these.
pub fn Grid.cells(self) -> List<Cell> {
  // No cell is in the future or is empty of units.
  claim every cell in result {
    cell.batch <= cell.week <= weeks.of(@as_of) and cell.working > 0
  }

  // Each cell has its own batch's numbers.
  claim every cell in result {
    any batch in @batches { is_cell_of(batch, @as_of, cell) }
  }

  // Each age that a batch has reached with working units has a cell, and only one.
  claim every batch in @batches {
    every age in 0..batch.failures.size {
      if batch.working_at(age) > 0 { has_cell(result, batch.week, batch.week + age) }
    }
  }

  claim is_in_order(result)

  var cells = List<Cell>()
  for at, batch in @batches {
    invariant every cell in cells {
      any done in @batches[..at] { is_cell_of(done, @as_of, cell) }
    }

    cells.append(batch.cells(@as_of))
  }

  cells
}

fn Batch.cells(self, as_of: Day) -> List<Cell> {
  proved require @sold.size == @failures.size == max(weeks.of(as_of) - @week + 1, 0)
  claim every cell in result { is_cell_of(self, as_of, cell) }
  claim every age in 0..@failures.size {
    if @working_at(age) > 0 { has_cell(result, @week, @week + age) }
  }

  claim is_in_order(result)

  now = weeks.of(as_of)
  var cells = List<Cell>(), failed = 0, first_sale = 0, last_sale = 0
  for age, failures in @failures {
    invariant failed == @failures[..age].sum()

    if age > 0 and @sold[age - 1] == 0 { first_sale = age }
    if age > 0 and @sold[age - 1] < @sold[age] { last_sale = age }
    week = @week + age
    working = @sold[age] - failed
    days = if week == now { as_of.weekday() } else { 7 }
    in_stock = @made - @sold[age]
    if working > 0 {
      cells.push(Cell {
        batch: @week,
        week,
        failures,
        working,
        days,
        in_stock,
        first_sale,
        last_sale,
      })
    }

    failed += failures
  }

  cells
}

pub spec fn Batch.working_at(self, age: Int) -> Int {
  (@sold.get(age) else 0) - @failures[..age.clamp(0, @failures.size)].sum()
}

// How many of a week's seven days are in the log. Week 0 starts on day -3.
pub spec fn days_covered(week: Int, as_of: Day) -> Int {
  min(as_of.day_number() - (7 * week - 3) + 1, 7)
}

pub spec fn is_cell_of(batch: Batch, as_of: Day, cell: Cell) -> Bool {
  age = cell.week - cell.batch
  cell.batch == batch.week
    and 0 <= age < batch.failures.size
    and cell.failures == batch.failures[age]
    and cell.working == batch.working_at(age)
    and cell.working > 0
    and cell.days == days_covered(cell.week, as_of)
}

pub spec fn has_cell(cells: [Cell], batch: Int, week: Int) -> Bool {
  any cell in cells { cell.batch == batch and cell.week == week }
}

// By batch and then by week, with no cell twice.
pub spec fn is_in_order(cells: [Cell]) -> Bool {
  every later in 0..cells.size {
    every earlier in 0..later {
      cells[earlier].batch < cells[later].batch
        or (cells[earlier].batch == cells[later].batch and cells[earlier].week < cells[later].week)
    }
  }
}

// The first and last batches that have cells, and the week in which the log ends.
// If any of them has had units in stock, `service` says how long each cell's have been in service.
pub data Extent { first: Week, last: Week, now: Week, service: Frozen<Service>? = none }

pub fn Extent.oldest_age(self) -> Int { @now - @first }

// Returns none if nothing had been sold by the end of the log.
pub fn Grid.extent(self) -> Extent? {
  claim (result is none) == every batch in @batches { not batch.has_sales() }
  claim if result is some(extent) {
    extent.now == weeks.of(@as_of)
      and every batch in @batches {
        if batch.has_sales() { extent.first <= batch.week <= extent.last }
      }
      and any batch in @batches { batch.has_sales() and batch.week == extent.first }
      and any batch in @batches { batch.has_sales() and batch.week == extent.last }
  }

  in_use = @batches.filter_map(batch => if batch.has_sales() { batch.week } else { none })
  Extent {
    first: try in_use.first(),
    last: try in_use.last(),
    now: weeks.of(@as_of),
    service: service.of(@batches).map(found => Frozen.of(found)),
  }
}

pub fn Batch.has_sales(self) -> Bool { @sold.any(total => total > 0) }

// Leaves out the cells of some calendar weeks.
pub fn without_weeks(cells: [Cell], set_aside: [Week]) -> List<Cell> {
  claim every cell in result { not set_aside.has(cell.week) and cells.has(cell) }
  claim every cell in cells { set_aside.has(cell.week) or result.has(cell) }

  cells.filter(cell => not set_aside.has(cell.week))
}
