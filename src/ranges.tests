import ./markets { Selling }
import ./planted { Bump, Wear, World, size_at }

// The kinds of bar. A run's and a surge's are counted apart, since they're the ones that people
// read, and their many failures make the rest of the fit matter most.
type Kind = ordinary_batch | bad_batch | age | quiet_week | surge_week

// For each kind, the share of its ranges that hold the planted value, in 200 logs.
fn coverage(base: World, selling: Selling? = none) -> Map<Kind, F64> {
  var hits = Map<Kind, List<Bool>>()
  for seed in 0..200 {
    world = World { ..base, seed }
    found = match selling {
      some(way) => markets.report(world, way).analysis
      none => world.analysis()
    }

    for bar in found.batches {
      size = size_at(world.runs, bar.at)
      kind: Kind = if size > 1.0 { :bad_batch } else { :ordinary_batch }
      hits.get_or_insert(kind, []).push(bar.low <= size <= bar.high)
    }

    for bar in found.ages {
      wear =
        List.filled_by(bar.width, later => world.wear.at(bar.at + later)).sum() / F64(bar.width)
      rate = 1000.0 * world.usual * wear / F64(world.units)
      hits.get_or_insert(:age, []).push(bar.low <= rate <= bar.high)
    }

    for bar in found.weeks {
      size = size_at(world.surges, bar.at)
      kind: Kind = if size > 1.0 { :surge_week } else { :quiet_week }
      hits.get_or_insert(kind, []).push(bar.low <= size <= bar.high)
    }
  }

  var shares = Map<Kind, F64>()
  for kind, all in hits {
    shares[kind] = F64(all.count(is_hit => is_hit)) / F64(all.size)
  }

  shares
}

// With 200 bars, a true 95% gives less than 91% once in 100 tries.
test "about 95% of the ranges hold the planted value, for each kind of bar" {
  set_time_limit(120s)
  (batches, weeks, usual, wear) = each(
    (8, 8, 200.0, Wear.early),
    (16, 16, 5.0, Wear.flat),
    (16, 16, 200.0, Wear.steep),
    (8, 24, 5.0, Wear.rising),
  )

  runs = [Bump { first: batches / 4, last: batches / 4 + 1, size: 3.0 }]
  surges = [Bump { first: weeks * 3 / 4, last: weeks * 3 / 4, size: 5.0 }]
  shares = coverage(World { batches, weeks, usual, wear, runs, surges, last_days: 4 })
  expect shares.size == Kind.all.size
  for _, share in shares { expect share >= 0.91 }
}

test "about 95% of the ranges hold the planted value where units wait in stock" {
  set_time_limit(120s)
  (selling, wear) = each((Selling.unevenly, Wear.early), (Selling.late_run, Wear.flat))
  runs = [Bump { first: 2, last: 3, size: 3.0 }]
  surges = [Bump { first: 11, last: 11, size: 5.0 }]
  shares = coverage(World { batches: 10, weeks: 14, usual: 30.0, wear, runs, surges }, selling)
  expect shares.size == Kind.all.size
  for _, share in shares { expect share >= 0.91 }
}

test "in a long log with many calls, the ranges are no wider than they have to be" {
  set_time_limit(120s)
  for _, share in coverage(World { batches: 30, weeks: 30, usual: 200.0, shutdown: [12, 13] }) {
    expect 0.94 <= share <= 0.98
  }
}

test "redrawn counts have the mean and the variance that was asked for" {
  mean = each(0.1, 4.0, 29.0, 500.0)
  var rng = random.new(1), sum = 0.0, squares = 0.0
  for _ in 0..20_000 {
    count = F64(poisson(edit rng, mean))
    sum += count
    squares += (count - mean).powi(2)
  }

  expect (sum / 20_000.0).is_near(mean, 0.03 * mean.sqrt())
  expect (squares / 20_000.0 / mean).is_near(1.0, 0.08)
}
