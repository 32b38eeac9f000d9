import ./planted { Bump, Wear, World }

fn found_in(world: World) -> List<(Orientation, Int, Int)> {
  found = find(world.cells(), world.extent())
  expect found.runs.all(odd => odd.along == :batches) and found.news.all(odd => odd.along == :weeks)
  (found.runs + found.news).map(odd => (odd.along, odd.first, odd.last))
}

fn plain(seed: Int) -> World {
  World { batches: 20, weeks: 26, usual: 20.0, wear: Wear.all[seed % 2], seed }
}

test "wear, even runs and even news have no patch" {
  runs = [Bump { first: 6, last: 9, size: each(1.0, 8.0) }]
  surges = [Bump { first: 14, last: each(14, 25), size: each(1.0, 8.0) }]
  expect found_in(World { ..plain(each(0..4)), runs, surges }) == []
}

test "a run at some ages is told from news at the same ages" {
  odd = [Bump { first: 9, last: each(10, 14), size: 30.0, oldest: each(1, 3) }]
  world = plain(each(0..4))
  expect found_in(World { ..world, runs: odd }) == [(:batches, 9, odd[0].last)]
  expect found_in(World { ..world, surges: odd }) == [(:weeks, 9, odd[0].last)]
}

test "a rise at a single age is news if the other batches' calls rose too" {
  odd = Bump { first: 9, last: 12, size: 100.0, oldest: 0 }
  world = World { ..plain(0), seed: none }
  expect found_in(World { ..world, runs: [odd] }) == [(:batches, 9, 12)]

  surges = [odd, Bump { first: 9, last: 12, size: 1.2 }]
  expect found_in(World { ..world, surges }) == [(:weeks, 9, 12)]
}

test "two runs are each found with their own ends" {
  first = Bump { first: 2, last: 4, size: 300.0, oldest: 2 }
  runs = [first, Bump { ..first, first: 14, last: 16, oldest: 1 }]
  expect found_in(World { ..plain(each(0..4)), runs }).sorted_by(odd => odd.1)
    == [(:batches, 2, 4), (:batches, 14, 16)]
}

test "the sound batches aren't taken for a run when the first ones wear out" {
  runs = [Bump { first: 0, last: 7, size: 10.0, youngest: 8 }]
  expect found_in(World { ..plain(each(0..4)), runs }) == [(:batches, 0, 7)]
}
