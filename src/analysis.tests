import ./calls { Failure }
import ./grid { Grid, Units }
import ./markets { Selling }
import ./planted { Audience, Bump, Shape, Timing, World, usual_wears }
import ./sentences

fn is_close(found: F64, planted: F64) -> Bool { (found / planted - 1.0).abs() < 0.03 }

test "each profile shows its own cause and no other" {
  wear = each(usual_wears)
  shape = each(Shape.all)
  runs = [Bump { first: 12, last: 15, size: 3.0 }]
  found = World {
    usual: 1000.0,
    wear,
    shape,
    runs,
    surges: [Bump { first: 30, last: 31, size: 5.0 }],
  }.analysis()

  expect [found.batches.size, found.ages.size, found.weeks.size] == [40, 40, 40]
  for bar in found.batches {
    expect is_close(bar.value, if 12 <= bar.at <= 15 { 3.0 } else { 1.0 })
  }

  for bar in found.ages { expect is_close(bar.value, wear.at(bar.at)) }
  for bar in found.weeks {
    if not (30 <= bar.at <= 31) { expect is_close(bar.value, 1.0) }
  }

  expect found.waves.map(wave => (wave.first, wave.last)) == [(30, 31)]
  if shape == :multiplies { expect is_close(found.waves[0].peak, 5.0) }
  expect found.suspects.map(suspect => sentences.describe_suspect(suspect))
    == ["Suspect run: units made in 1970-W13 to 1970-W16 fail at 3.0× the rate of the others."]
}

test "a batch that has only seen a surge has no bar" {
  found = World { usual: 100.0, surges: [Bump { first: 39, last: 39, size: 5.0 }] }.analysis()
  expect found.batches.last()?.at == 38
  expect found.weeks.last()?.at == 39
}

test "young batches aren't flattered by the ages that they haven't reached" {
  found = World { usual: 1000.0, wear: :rising, batches: 10, weeks: each(10, 60) }.analysis()
  expect found.batches.all(bar => is_close(bar.value, 1.0))
}

type Small = Int where 0 <= it <= 7

// `drawn` has a production week, an age and a number of failures. `spare` units never fail.
fn check_small_log(drawn: [(Small, Small, u8)], spare: [u16], now: Week) {
  var made = Map<Week, Units>(), failures = List<Failure>()
  for week, units in spare { made[week] = units }
  for (made_in, age, count) in drawn {
    failures.grow_by(count, Failure { made_in, failed_on: weeks.sunday(made_in + age) })
    made.get_or_insert(made_in, 0) += count
  }

  counted = Grid(made, failures, weeks.sunday(now))
  found = Analysis(counted.cells(), counted.extent() else return)
  for bar in found.batches + found.ages + found.weeks {
    expect 0.0 <= bar.low <= bar.value < bar.high and bar.high.is_finite()
  }

  expect found.suspects.all(suspect => suspect.ratio.is_finite() and suspect.ratio >= 1.5)
}

test "any small log gives finite profiles" (drawn: List<(Small, Small, u8)>, spare: [u16; 8]) {
  set_time_limit(120s)
  check_small_log(drawn, spare, each(3, 7, 12))
}

test "a suspect run is never reported as better than the others" {
  check_small_log([(3, 1, 13), (2, 3, 2), (4, 2, 8), (3, 0, 53), (0, 5, 29), (5, 2, 1)], [], 7)
  check_small_log(
    [(4, 1, 6), (3, 0, 94), (5, 1, 62), (0, 0, 1), (6, 0, 19), (1, 1, 4)],
    [0, 0, 68, 0, 6, 49],
    7,
  )
}

test "each profile shows its own cause where units wait in stock, too" {
  set_time_limit(120s)
  wear = each(usual_wears)
  runs = [Bump { first: 8, last: 11, size: 3.0 }]
  surges = [Bump { first: 23, last: 23, size: 5.0 }]
  world = World { batches: 16, weeks: 26, usual: 500.0, wear, runs, surges }
  found = markets.report(world, each(Selling.all)).analysis
  expect found.batches.size == 16
  for bar in found.batches { expect is_close(bar.value, planted.size_at(runs, bar.at)) }

  // The earlier weeks may have too few failures for whole numbers to be close.
  for bar in found.weeks.last_items(13) {
    expect is_close(bar.value, planted.size_at(surges, bar.at))
  }

  for bar in found.ages.filter(bar => bar.at < 12) {
    mean = List.filled_by(bar.width, later => wear.at(bar.at + later)).sum() / F64(bar.width)
    expect (2.0 * bar.value / mean).is_near(1.0, 0.1)
  }
}

test "a run that fails at some ages is measured over its whole life, and in no other profile" {
  runs = each(Timing.when_new, Timing.for_a_while, Timing.when_old).bumps(6, 9)
  world = World { batches: 16, weeks: 24, units: 1_000_000_000, usual: 1000.0, runs }
  found = world.analysis()
  sound = World { ..world, runs: [] }
  for bar in found.batches {
    own = world.cells().filter(cell => cell.batch == bar.at)
    expect is_close(
      bar.value,
      own.sum(cell => world.mean(cell)) / own.sum(cell => sound.mean(cell)),
    )
  }

  bad_bars = found.batches[6..10].map(bar => bar.value)
  expect bad_bars.any(bar => bar < found.suspects[0].ratio)
  expect bad_bars.any(bar => bar > found.suspects[0].ratio)
  for bar in found.weeks { expect is_close(bar.value, 1.0) }
  for bar in found.ages { expect is_close(1000.0 * bar.value, world.wear.at(bar.at)) }
}

test "a wave of news for some ages shows in its own profile, and in no other" {
  quiet = World { batches: 16, weeks: 24, usual: 1000.0, wear: :flat }
  world = World { ..quiet, surges: each(Audience.all).bumps(12, 13) }
  found = world.analysis()
  expect found.batches.all(bar => is_close(bar.value, 1.0))
  expect found.ages.all(bar => is_close(bar.value, 1.0))
  for bar in found.weeks {
    own = world.cells().filter(cell => cell.week == bar.at)
    expect is_close(
      bar.value,
      own.sum(cell => world.mean(cell)) / own.sum(cell => quiet.mean(cell)),
    )
  }
}
