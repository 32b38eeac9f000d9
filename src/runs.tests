import ./planted { Bump, Wear, World }

fn proposed(world: World) -> Run? {
  propose(world.cells(), world.extent(), run => run.last - run.first < 30)
}

test "the proposal has the run's exact ends, wherever it is" {
  (first, last) = each((0, 3), (17, 17), (10, 21), (35, 39), (15, 39))
  world = World { runs: [Bump { first, last, size: 2.0 }], wear: each(Wear.all), usual: 2000.0 }
  expect proposed(world) == Run { first, last }
}

test "nothing is proposed when the batches are alike" {
  expect proposed(World { wear: each(Wear.all), usual: each(0.0, 2000.0) }) is none
}

test "a gentle slope has no ends, so it isn't a run" {
  runs = List.filled_by(20, at => Bump { first: 20 + at, last: 20 + at, size: 1.03.powi(at) })
  expect proposed(World { runs, usual: 2000.0 }) is none
}
