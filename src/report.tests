// These tests go from production figures and calls to the findings, as the command does.
import ./markets
import ./planted { Bump, Wear, Weekday, World, one_week }

type Small = Int where 0 <= it <= 5

test "the calls lead back to the cells that they were made up from" (
  shut: Small,
  weeks_after: Small,
  last_days: Weekday,
  spare_units: u8,
  seed: u8,
) {
  world = World {
    batches: 6,
    weeks: 6 + weeks_after,
    units: 2 + Int(spare_units),
    runs: [Bump { first: 2, last: 3, size: 3.0 }],
    shutdown: [shut],
    last_days,
    seed,
  }

  report = world.report()
  expect report.cells == world.cells()
  expect report.extent == world.extent()
}

test "a week that's cut short is neither a surge nor a lull" {
  last_days = each(1..8)
  found = World { batches: 8, weeks: 8, usual: 200.0, wear: :flat, last_days }.report().analysis
  expect found.waves.is_empty()
  expect found.weeks.size == 8 and found.weeks.all(bar => bar.value.is_near(1.0, 0.03))
}

test "a surge in a week that's cut short is measured by the days that it has" {
  surges = one_week(11, 5.0)
  world = World { batches: 12, weeks: 12, usual: 100.0, wear: :flat, surges, last_days: each(1, 4) }
  [wave] = world.report().analysis.waves else panic("there's one wave")
  expect (wave.first, wave.last) == (11, 11) and wave.peak.is_near(5.0, 0.1)
}

// A failure of a unit from week 0, on any day of its week.
fn call_in(serial: Str, week: Int, weekday: Weekday) -> Call {
  Call { serial, failure: Failure { made_in: 0, failed_on: planted.day_of(week, weekday) } }
}

// Why a log is refused without --as-of, if it is.
fn refusal(log: [Call]) -> Text? {
  _ = Report(Map.of_pairs([(0, 1000)]), log, none, weeks.sunday(100)) catch e { return e.message }
  none
}

// Week 4 is the last before the silence, and each owner calls again much later.
test "just one to three failures are refused, after four silent weeks that follow a busy four" {
  (busy, first_busy, silent, late) = (each(39, 40), each(0, 1), each(3, 4, 9), each(0..=4))
  var log = [call_in("FIRST", first_busy, 7)] + List.filled_by(busy - 1, n => call_in("K{n}", 4, 1))
  log += List.filled_by(late, n => call_in("L{n}", 5 + silent + 5 * n, 1))
  log += log.map(call => call_in(call.serial, 60, 1))
  expect (refusal(log) is not none)
    == (busy == 40 and first_busy == 1 and silent >= 4 and 1 <= late <= 3)
}

test "the refusal names the earliest late failure, and of a tie the serial that sorts first" {
  busy = List.filled_by(40, n => call_in("A{n}", 0, 1))
  late = [call_in("B", 9, 3), call_in("D", 9, 2), call_in("A1", 9, 2), call_in("C", 9, 2)]
  message = refusal(busy + each(late, late.reversed())) else "none"
  expect message.starts_with("serial C failed on 1970-03-03, ")
}

test "if every unit is sold as it's made, the report is the same as without sales" (
  shut: Small,
  bad: Small,
  weeks_after: Small,
  last_days: Weekday,
  wear: Wear,
  seed: u8,
) {
  world = World {
    batches: 9,
    weeks: 9 + weeks_after,
    units: 100 + 10 * Int(seed),
    usual: 20.0,
    wear,
    runs: one_week(bad, 3.0),
    surges: one_week(7, 4.0),
    shutdown: [shut],
    last_days,
    seed,
  }

  sold = List.filled_by(9, week => Sale { made_in: week, sold_in: week, units: world.made(week) })
  (with_sales, plain) = (world.report(sold), world.report())
  expect with_sales.cells == plain.cells and with_sales.analysis == plain.analysis
}

test "a batch with nothing sold is treated like a shutdown" {
  unsold = each(0, 4, 11)
  world = World {
    batches: 12,
    weeks: 16,
    usual: 20.0,
    runs: [Bump { first: 3, last: 5, size: 3.0 }],
    shutdown: [unsold],
    seed: 1,
  }

  selling = each(markets.Selling.at_once, markets.Selling.steadily)
  (held, shut) = (markets.report(world, selling, never_sold: 5000), markets.report(world, selling))
  expect held.cells == shut.cells and held.analysis == shut.analysis
  expect (held.extent.first, held.extent.last) == (shut.extent.first, shut.extent.last)
  expect sentences.findings(held).last() == "Not sold yet: {weeks.name(unsold)} (5,000 in stock)."
}
