import ./markets { Selling }
import ./planted { Bump, Shape, Wear, World, usual_wears }

fn found_in(world: World) -> List<Week> { find(world.cells(), world.extent()) }

test "a surge is found in the week that it happened" {
  week = each(15, 27, 39)
  surges = [Bump { first: week, last: week, size: 5.0 }]
  expect found_in(World { surges, wear: each(Wear.all), shape: each(Shape.all), seed: 1 }) == [week]
}

test "a wave that lasts several weeks is found whole" {
  first = each(20, 36)
  surges = [Bump { first, last: first + 3, size: 4.0 }]
  world = World { surges, wear: each(Wear.all), shape: each(Shape.all), seed: 2 }
  expect found_in(world) == [first, first + 1, first + 2, first + 3]
}

test "a wave of eight weeks is still a surge" {
  found = found_in(World { surges: [Bump { first: 20, last: 27, size: 3.0 }], usual: 100.0 })
  expect found == [20, 21, 22, 23, 24, 25, 26, 27]
}

test "wear and bad runs aren't surges" {
  first = each(0, 17, 35)
  runs = [Bump { first, last: first + 4, size: 6.0 }]
  expect found_in(World { runs, wear: each(Wear.all), usual: each(0.1, 5.0, 500.0), seed: 3 }) == []
}

test "a lasting rise is the new normal" {
  expect found_in(World { surges: [Bump { first: 20, last: 39, size: 3.0 }], usual: 100.0 }) == []
}

test "three batches with no news have no surge" {
  expect found_in(World { batches: 3, weeks: 30, usual: 50.0, wear: :flat, seed: 5 }) == []
}

test "however few the batches, a surge is seldom made up and seldom missed" {
  set_time_limit(120s)
  batches = each(3, 2, 4, 6, 12)
  var made_up = 0, missed = 0
  for seed in 0..100 {
    wear = usual_wears[seed % 3]
    quiet = World { batches, weeks: 30, usual: [20.0, 100.0][seed % 2], wear, seed }
    if not found_in(quiet).is_empty() { made_up += 1 }

    week = Week(10 + seed % 15)
    surges = [Bump { first: week, last: week, size: 6.0 }]
    if not found_in(World { ..quiet, surges }).has(week) { missed += 1 }
  }

  expect made_up <= 3

  // With two batches, a week's effect and an age's can each stand in for the other.
  expect missed <= if batches == 2 { 10 } else { 3 }
}

test "a bad run that follows a shutdown isn't a surge" {
  runs = [Bump { first: 9, last: 10, size: 3.0 }]
  world = World { batches: 16, weeks: 16, usual: 50.0, wear: :early, runs, seed: each(0..4) }
  expect found_in(World { ..world, shutdown: [1, 2, 3, 4, 5, 6, 7, 8] }) == []
}

test "no run is a surge, wherever it and a shutdown are" {
  set_time_limit(120s)
  (wear, closed) = (each(Wear.all), each(1..4))
  for opened in closed..10 {
    shutdown = List.filled_by(opened - closed, at => Week(closed + at))
    for first in 0..12 {
      for last in first..min(first + 3, 12) {
        runs = [Bump { first, last, size: 4.0 }]
        expect found_in(World { batches: 12, weeks: 12, usual: 200.0, wear, runs, shutdown }) == []
      }
    }
  }
}

fn found_with(selling: Selling, world: World) -> List<Week> {
  report = markets.report(world, selling)
  find(report.cells, report.extent)
}

test "no way of selling makes a surge out of wear or a bad run" {
  set_time_limit(120s)
  (selling, wear) = (each(Selling.all), each(Wear.all))
  for seed in 0..12 {
    world = World {
      batches: 14,
      weeks: [14, 16, 24][seed % 3],
      usual: [2.0, 50.0][seed % 2],
      wear,
      runs: [Bump { first: 8, last: 11, size: if seed < 6 { 1.0 } else { 4.0 } }],
      seed,
    }

    expect found_with(selling, world) == []
  }
}

test "a surge is found in its week, however the units were sold" {
  set_time_limit(120s)
  week = each(19, 25)
  world = World {
    batches: 20,
    weeks: 26,
    usual: 20.0,
    wear: each(usual_wears),
    surges: [Bump { first: week, last: week, size: 5.0 }],
    shape: each(Shape.multiplies, Shape.adds_to_rate),
    seed: 1,
  }

  expect found_with(each(Selling.all), world) == [week]
}
