import ./planted { Bump, Wear, World }

// Against the same world with nothing planted in it.
fn best_in(world: World, along: Orientation) -> Patch? {
  plain = World { ..world, runs: [], surges: [] }
  model = Model(plain.cells(), plain.extent(), batches: :separate, news: :least)
  best(along, model, world.cells(), world.extent())
}

test "the proposal has the patch's exact edges, in either orientation" {
  (youngest, oldest) = each((0, 0), (0, 2), (3, 5), (6, 99))
  odd = [Bump { first: 9, last: 12, size: 4.0, youngest, oldest }]
  world = World { batches: 20, weeks: 24, usual: 100.0, wear: each(Wear.flat, Wear.early), seed: 1 }
  ages = Ages { youngest, oldest: if oldest < 99 { oldest } else { none } }
  expected = Patch { along: :batches, first: 9, last: 12, ages }
  expect best_in(World { ..world, runs: odd }, :batches) == expected
  expect best_in(World { ..world, surges: odd }, :weeks) == Patch { ..expected, along: :weeks }
}

test "two patches aren't joined across the sound batches between them" {
  first = Bump { first: 2, last: 5, size: 200.0, oldest: 1 }
  world = World { batches: 20, weeks: 24, runs: [first, Bump { ..first, first: 8, last: 10 }] }
  found = best_in(world, :batches) else panic("there are two")
  expect (found.first, found.last) == (2, 5)
}
