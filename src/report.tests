// These tests go from production figures and calls to the findings, as the command does.
import ./planted { Bump, World }

type Small = Int where 0 <= it <= 5
type Weekday = Int where 1 <= it <= 7

test "the calls lead back to the cells that they were made up from" (
  shut: Small,
  weeks_after: Small,
  last_days: Weekday,
  spare_units: u8,
  seed: u8,
) {
  world = World {
    batches: 6,
    weeks: 6 + weeks_after,
    units: 2 + Int(spare_units),
    runs: [Bump { first: 2, last: 3, size: 3.0 }],
    shutdown: [shut],
    last_days,
    seed,
  }

  report = world.report()
  expect report.cells == world.cells()
  expect report.extent == world.extent()
}
