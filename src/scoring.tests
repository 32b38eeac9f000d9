import random
import ./plain_verdict
import ./planted { Bump, World }

// Each cell is 30% off its mean of about 100, which is three standard deviations.
test "evidence counts for less where the other batches scatter more than chance allows" {
  runs = [Bump { first: 6, last: 9, size: 2.0 }]
  world = World { batches: 16, weeks: 16, usual: 100.0, wear: :flat, runs }
  var cells = world.cells(), rng = random.new(1)
  for edit cell in cells {
    cell.failures = cell.failures * (if rng.chance(0.5) { 7 } else { 13 }) / 10
  }

  score = weigh(Run { first: 6, last: 9 }, cells, world.extent())?.score else 0.0
  expect 6.0 < plain_verdict.evidence(cells, 6, 9).score / score < 10.0
}
