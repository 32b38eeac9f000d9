import ./planted { World }

// Three batches of 100 units, whose failures are listed by batch and age.
fn cells_with(failures: [(Week, Int, Int)]) -> List<Cell> {
  World { batches: 3, weeks: 5 }.cells().map(cell => {
    count = failures.first_where(((batch, age, _)) => (batch, age) == (cell.batch, cell.age()))?.2
    Cell { ..cell, failures: count else 0, working: 100 }
  })
}

test "a run has to do worse than another batch of its age, in two calendar weeks" {
  run = Run { first: 0, last: 1 }
  expect outlasts_any_week(run, cells_with([(0, 0, 1), (0, 1, 1)]))

  // These are one calendar week, ages that batch 2 hasn't reached, and no worse than batch 2.
  expect not outlasts_any_week(run, cells_with([(0, 1, 90), (1, 0, 90)]))
  expect not outlasts_any_week(run, cells_with([(0, 3, 90), (0, 4, 90)]))
  expect not outlasts_any_week(run, cells_with([(0, 0, 5), (0, 1, 5), (2, 0, 5), (2, 1, 6)]))
}
