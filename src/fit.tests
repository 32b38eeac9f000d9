import ./markets { Selling }
import ./patch { Ages, Orientation }
import ./planted { Bump, Wear, World, usual_wears }

fn is_close(found: F64, planted: F64) -> Bool { (found / planted - 1.0).abs() < 0.02 }

test "the fit separates a bad run, wear and a surge" {
  world = World {
    usual: 1000.0,
    wear: each(usual_wears),
    runs: [Bump { first: 25, last: 29, size: 3.0 }],
    surges: [Bump { first: each(12, 27, 38), last: 38, size: 4.0 }],
  }

  cells = world.cells()
  var model = Model(cells, world.extent(), batches: :separate, news: :least)
  model.level_batches(cells, batch => not (25 <= batch <= 29))
  for at in 0..40 {
    is_surge = world.surges[0].first <= at <= 38
    expect is_close(model.batch[at], if 25 <= at <= 29 { 3.0 } else { 1.0 })
    expect is_close(model.week[at] / model.week[5], if is_surge { 4.0 } else { 1.0 })
    expect is_close(model.age[at] * model.week[5], world.wear.at(at) / 1000.0)
  }
}

test "batches in one group share an effect" {
  world = World { usual: 1000.0, runs: [Bump { first: 10, last: 14, size: 3.0 }] }
  groups = grouped(world.extent(), batch => if 10 <= batch <= 14 { 1 } else { 0 })
  model = Model(world.cells(), world.extent(), batches: groups, news: :any_week)
  expect model.batch[10] == model.batch[14]
  expect is_close(model.batch[10] / model.batch[0], 3.0)
}

test "news in just one week is measured, with or without stock, and the other weeks stay alike" {
  world = World {
    batches: 12,
    weeks: 16,
    usual: 500.0,
    surges: [Bump { first: 13, last: 13, size: 4.0 }],
  }

  report = markets.report(world, each(Selling.at_once, Selling.steadily))
  model = Model(report.cells, report.extent, batches: :separate, news: :only_in(13))
  expect is_close(model.week[13] / model.week[0], 4.0)
  expect model.week.count(effect => effect == model.week[0]) == 15
}

test "even a steep drift in quality is moved out of the batches" {
  runs = List.filled_by(40, at => Bump { first: at, last: at, size: 1.15.powi(at) })
  world = World { usual: 1000.0, wear: :flat, runs, units: 1_000_000_000 }
  var model = Model(world.cells(), world.extent(), batches: :separate, news: :least)
  model.level_batches(world.cells(), _ => true)
  expect model.batch.all(effect => effect.is_near(1.0, 0.1))
}

test "leveling the batches changes no expected count, however sparse the log" (seed: u8) {
  world = World { batches: 8, weeks: 10, usual: each(0.0, 0.05, 5.0), seed }
  cells = world.cells()
  before = Model(cells, world.extent(), batches: :separate, news: :least)
  var after = copy before
  after.level_batches(cells, _ => true)
  for cell in cells {
    expect after.expected(cell).is_near(before.expected(cell), 1e-6)
  }
}

expect [median([]), median([3.0, 1.0, 2.0]), median([4.0, 1.0])] == [none, 2.0, 2.5]

test "the fit separates a bad run, wear and a surge where units wait in stock" {
  set_time_limit(120s)

  // After waits, all sales are in even weeks. No fit can then tell news in those from wear.
  selling = each(Selling.all)
  world = World {
    batches: 16,
    weeks: 24,
    usual: 500.0,
    wear: each(Wear.rising, Wear.early),
    runs: [Bump { first: 8, last: 11, size: 3.0 }],
    surges: [Bump { first: 20, last: 20, size: if selling == :after_waits { 1.0 } else { 4.0 } }],
  }

  report = markets.report(world, selling)
  var model = Model(report.cells, report.extent, batches: :separate, news: :least)
  model.level_batches(report.cells, batch => not (8 <= batch <= 11))
  for at, effect in model.batch {
    expect (effect / planted.size_at(world.runs, at)).is_near(1.0, 0.05)
  }

  for at in 13..24 {
    expect (model.week[at] / model.week[16] / planted.size_at(world.surges, at)).is_near(1.0, 0.05)
  }

  for served in 0..8 {
    expect (1e6 * model.age[served] * model.week[16] / 500.0 / world.wear.at(served)).is_near(
      1.0,
      0.1,
    )
  }
}

test "leveling the batches gives finite effects, however sparse the log and the sales" (seed: u8) {
  world = World { batches: 8, weeks: 14, units: each(30, 1000), usual: each(0.0, 0.05, 5.0), seed }
  report = markets.report(world, Selling.all[Int(seed) % Selling.all.size])
  var model = Model(report.cells, report.extent, batches: :separate, news: :least)
  model.level_batches(report.cells, _ => true)
  expect report.cells.all(cell => 0.0 < model.expected(cell) < 1000.0)
}

test "a patch gets an effect of its own, and leaves the others as they were" {
  set_time_limit(120s)
  along = each(Orientation.all)
  odd = [Bump { first: 6, last: 9, size: 20.0, oldest: 1 }]
  plain = World { batches: 16, weeks: 24, units: 1_000_000_000, usual: 300.0, wear: :flat }
  world = if along == :batches {
    World { ..plain, runs: odd }
  } else {
    World { ..plain, surges: odd }
  }

  // A unit's time in service is only known exactly if its batch is sold all at once.
  report = markets.report(world, each(Selling.at_once, Selling.after_waits))
  patches = [Patch { along, first: 6, last: 9, ages: Ages { youngest: 0, oldest: 1 } }]
  model = Model(report.cells, report.extent, batches: :alike, news: :any_week, patches)
  expect is_close(model.boosts[1], 20.0)
  expect report.cells.all(cell => is_close(model.expected(cell), F64(cell.failures)))
}

// With no limit to its momentum, this fit overflowed.
test "a fit that's slow to settle stays finite" {
  runs = [Bump { first: 4, last: 7, size: 60.0, oldest: 2 }]
  world = World { batches: 16, weeks: 30, usual: 20.0, wear: :flat, runs, seed: 1 }
  report = markets.report(world, :slow_run)
  bands = [(0, 2), (3, 4), (5, 5), (6, 6), (7, 8), (9, 12)].map(((youngest, oldest)) => {
    Patch { along: :batches, first: 4, last: 7, ages: Ages { youngest, oldest } }
  })

  groups = grouped(report.extent, batch => Int(4 <= batch <= 7))
  model = Model(report.cells, report.extent, batches: groups, news: :any_week, bands)
  expect model.deviance(report.cells) < 2.0 * F64(report.cells.size)
}
