// Which weeks are outlined, in made-up logs whose causes are known.
import random
import ./analysis { Analysis }
import ./markets { Selling }
import ./plain_verdict
import ./planted { Audience, Bump, Shape, Timing, Wear, Weekday, World, one_week, usual_wears }
import ./sentences

fn outlined(found: Analysis) -> List<Run> { found.suspects.map(suspect => suspect.run) }

// Drops the bands, for a test that doesn't say what they are.
fn weeks_of(found: [Run]) -> List<(Int, Int)> { found.map(run => (run.first, run.last)) }

// The first and last weeks of each surge.
fn marked(found: Analysis) -> List<(Int, Int)> { found.waves.map(wave => (wave.first, wave.last)) }

fn planted_runs(world: World) -> List<Run> {
  bad = world.runs.filter(bump => bump.size >= 1.5).sorted_by(bump => bump.first)
  bad.map(bump => Run { first: bump.first, last: bump.last })
}

fn weeks_from(first: Week, last: Week) -> List<Week> {
  List.filled_by(last - first + 1, at => Week(first + at))
}

// Gives 20 failures to the chosen cells, and none to the rest.
fn analyze_only(is_hit: fn(Cell) -> Bool) -> Analysis {
  world = World { batches: 20, weeks: 20 }
  cells = world.cells().map(cell => Cell { ..cell, failures: if is_hit(cell) { 20 } else { 0 } })
  Analysis(cells, world.extent())
}

// Twenty weeks of production, with one thing that's out of the ordinary around weeks 6 to 9.
type Oddity =
  | shutdown_before
  | shutdown_inside
  | shutdown_after
  | shutdown_around
  | ends_on_monday
  | ends_on_thursday
  | units_run_out
  | production_has_ended

fn odd_world(oddity: Oddity) -> World {
  world = World { batches: 20, weeks: 20, usual: 20.0, seed: 1 }
  match oddity {
    :shutdown_before => World { ..world, shutdown: [3, 4, 5] }
    :shutdown_inside => World { ..world, shutdown: [7, 8] }
    :shutdown_after => World { ..world, shutdown: [10, 11, 12] }
    :shutdown_around => World { ..world, shutdown: [4, 5, 10, 11] }
    :ends_on_monday => World { ..world, last_days: 1 }
    :ends_on_thursday => World { ..world, last_days: 4 }
    :units_run_out => World { ..world, units: 150, weeks: 30 }
    :production_has_ended => World { ..world, batches: 14, weeks: 26 }
  }
}

// ---- Plain runs ----

test "a bad run is outlined exactly, through wear and a surge" {
  set_time_limit(120s)
  (first, last) = each((0, 3), (17, 17), (10, 21), (34, 39), (15, 39))
  runs = [Bump { first, last, size: 3.0 }]
  news = [Bump { first: 30, last: 31, size: 6.0 }]
  world = World {
    runs,
    surges: news,
    shape: :adds_to_rate,
    wear: each(Wear.all),
    usual: 1000.0,
    seed: 1,
  }

  expect outlined(world.analysis()) == [Run { first, last }]
}

test "a plain run is outlined exactly, whatever its length and place, through wear and a surge" {
  set_time_limit(120s)
  (batches, sound) = each((4, 1), (8, 2), (9, 3), (13, 3), (20, 3))
  var wrong = List<Run>()
  for first in 0..batches {
    for last in first..min(first + batches - sound, batches) {
      world = World {
        batches,
        weeks: batches + 6,
        usual: 200.0,
        wear: usual_wears[last % 3],
        runs: [Bump { first, last, size: 3.0 }],
        surges: [Bump { first: batches + 2, last: batches + 2, size: 5.0 }],
        shape: Shape.all[first % 4],
        seed: first + last,
      }

      if outlined(world.analysis()) != [Run { first, last }] { wrong.push(Run { first, last }) }
    }
  }

  expect wrong == []
}

test "a plain run is outlined exactly through wear and a surge, in an odd log too" {
  set_time_limit(120s)
  world = odd_world(each(Oddity.all))
  runs = [Bump { first: 6, last: 9, size: 3.0 }]
  surges = one_week(each(13, world.weeks - 1), 5.0)
  wear = each(Wear.flat, Wear.rising)
  expect outlined(World { ..world, runs, surges, wear, shape: each(Shape.all) }.report().analysis)
    == [Run { first: 6, last: 9 }]
}

test "a bad run is found at one failure to a cell" {
  world = World { runs: [Bump { first: 12, last: 15, size: 3.0 }], usual: 1.0, seed: each(0..6) }
  expect outlined(world.analysis()) == [Run { first: 12, last: 15 }]
}

test "a fault that was never fixed isn't put down to news" {
  (first, last) = each((15, 39), (25, 39), (0, 19))
  found = World { usual: 1000.0, runs: [Bump { first, last, size: each(3.0, 10.0) }] }.analysis()
  expect outlined(found) == [Run { first, last }]
  expect found.waves.is_empty()
}

test "a log with nothing but a bad run has a suspect and no surge" {
  (first, last) = each((0, 0), (0, 2), (8, 8), (8, 11), (16, 19))
  found = analyze_only(cell => first <= cell.batch <= last)
  expect outlined(found) == [Run { first, last }]
  expect sentences.describe_suspect(found.suspects[0]).contains("over 100×")
  expect found.waves.is_empty()
}

test "a run whose units have all failed is still outlined" {
  runs = [Bump { first: 6, last: 9, size: 6.0 }]
  world = World { batches: 20, weeks: 30, units: 200, usual: 20.0, wear: :flat, runs, seed: 1 }
  expect not world.cells().any(cell => 6 <= cell.batch <= 9 and cell.week == 29)
  expect outlined(world.report().analysis) == [Run { first: 6, last: 9 }]
}

test "a run is outlined from 1.5 times the others" {
  (size, count) = each((1.47, 0), (1.53, 1))
  world = World { usual: 1000.0, runs: [Bump { first: 12, last: 15, size }], seed: 1 }
  expect outlined(world.analysis()).size == count
  expect measure([Run { first: 12, last: 15 }], world.cells(), world.extent()).size == count
}

test "the score and the ratio are those of a plain fit" {
  (first, last) = each((0, 2), (6, 6), (9, 13))
  world = World {
    batches: 16,
    weeks: 18,
    units: 100_000,
    usual: 500.0,
    wear: each(usual_wears),
    runs: [Bump { first, last, size: 2.0 }],
    surges: [Bump { first: 8, last: 17, size: 1.5 }],
    shutdown: [7, 10],
    last_days: 3,
  }

  (run, cells) = (Run { first, last }, world.cells())
  plain = plain_verdict.evidence(cells, first, last)
  expect ((weigh(run, cells, world.extent())?.score else 0.0) / plain.score).is_near(1.0, 0.01)
  expect measure([run], cells, world.extent())[0].ratio.is_near(plain.ratio, 0.01)
}

// ---- Logs in which nothing stands out ----

test "a run that's only slightly worse, or is better, isn't outlined" {
  runs = [Bump { first: each(0, 12), last: 15, size: each(1.4, 0.8) }]
  expect outlined(World { runs, usual: 1000.0, seed: 1 }.analysis()) == []
}

test "chance alone seldom outlines anything" {
  set_time_limit(120s)
  worlds = List.filled_by(200, seed => {
    World {
      batches: 16,
      weeks: 16,
      usual: [0.5, 5.0, 50.0][seed % 3],
      wear: Wear.all[seed % 4],
      seed,
    }
  })

  expect worlds.count(world => not outlined(world.analysis()).is_empty()) == 0
}

test "a log with nothing but wear has neither" {
  age = each(0, 6, 15)
  found = analyze_only(cell => cell.age() == age)
  expect found.suspects.is_empty() and found.waves.is_empty()
}

test "two batches are too few to judge, whatever their sizes and sales" {
  runs = [Bump { first: 1, last: 1, size: 20.0 }]
  world = World { batches: 2, weeks: 20, usual: 50.0, volumes: [1.0, each(1.0, 0.05)], runs }
  expect outlined(markets.report(world, each(Selling.all)).analysis) == []
}

test "the only batch to compare with may be in the week that's left out" {
  world = World {
    batches: 4,
    weeks: 4,
    usual: 1000.0,
    runs: [Bump { first: 3, last: 3, size: 0.0 }],
  }

  expect outlined(world.analysis()) == []
}

// ---- Several runs, and the batches between them ----

test "two bad runs are both outlined" {
  runs = [Bump { first: 5, last: 7, size: 2.0 }, Bump { first: 20, last: 21, size: 5.0 }]
  expect outlined(World { runs, seed: 1 }.analysis())
    == [Run { first: 5, last: 7 }, Run { first: 20, last: 21 }]
}

test "the good weeks between two bad runs aren't outlined" {
  runs = [Bump { first: 10, last: 13, size: 3.0 }, Bump { first: 16, last: 19, size: 3.0 }]
  expect outlined(World { runs, usual: 50.0, seed: 1 }.analysis())
    == [Run { first: 10, last: 13 }, Run { first: 16, last: 19 }]
}

// Each of 16 batches in the middle of the log is good, bad or worse.
type Quality = Int where 0 <= it <= 2

test "with plenty of calls, just the bad batches are outlined, in any pattern" (
  pattern: [Quality; 16],
) {
  set_time_limit(120s)
  runs = List.filled_by(16, at => Bump {
    first: 5 + at,
    last: 5 + at,
    size: [1.0, 2.5, 5.0][pattern[at]],
  })

  found = outlined(World { batches: 28, weeks: 28, usual: 200.0, runs }.analysis())
  for batch in 0..28 {
    expect found.any(run => run.has(batch)) == (planted.size_at(runs, batch) > 1.0)
  }
}

test "months of slightly worse production don't hide a bad week" {
  runs = [Bump { first: 5, last: 17, size: 1.35 }, Bump { first: 30, last: 30, size: 2.5 }]
  expect outlined(World { runs, usual: 50.0, seed: 1 }.analysis()) == [Run { first: 30, last: 30 }]
}

test "a bad week is outlined alone, whether it's before, in or after a mild change" {
  set_time_limit(120s)
  (first, last) = each((0, 11), (6, 17), (16, 27))
  mild = Bump { first, last, size: each(1.35, 0.75) }
  for bad in 0..24 {
    runs = [Bump { first: bad, last: bad, size: 2.5 }, mild]
    world = World { batches: 28, weeks: 28, usual: 200.0, runs, seed: bad }
    expect outlined(world.analysis()) == [Run { first: bad, last: bad }]
  }
}

test "one run leaves three batches, or a quarter if that's fewer, and separate runs a quarter" {
  set_time_limit(120s)
  (batches, most_in_one, most_in_several) = each((4, 3, 3), (8, 6, 6), (13, 10, 9), (20, 17, 15))
  later_size = each(5.0, 15.0)
  for first_good in 0..batches {
    for good in 1..=4 {
      runs = [
        Bump { first: 0, last: first_good - 1, size: 5.0 },
        Bump { first: first_good + good, last: batches - 1, size: later_size },
      ]

      found = outlined(World { batches, weeks: batches + 10, usual: 1000.0, runs }.analysis())
      most = if found.size == 1 { most_in_one } else { most_in_several }
      expect found.sum(run => run.last - run.first + 1) <= most
    }
  }
}

test "pieces that touch or overlap are one run" {
  pieces = [(4, 5), (9, 9), (2, 6), (0, 1)].map(((first, last)) => Run { first, last })
  expect join_neighbors(pieces) == [Run { first: 0, last: 6 }, Run { first: 9, last: 9 }]
}

// ---- Runs whose weeks differ ----

// How bad a run is from its first week to its last.
type Course = grows | fades | peaks | jumps | drops

// `along` goes from 0 to 1.
fn Course.size(self, along: F64) -> F64 {
  3.0
    + 6.0 * match self {
      :grows => along
      :fades => 1.0 - along
      :peaks => 1.0 - (2.0 * along - 1.0).abs()
      :jumps => along.round()
      :drops => 1.0 - along.round()
    }
}

test "a run whose weeks differ is outlined exactly, at a ratio between its mildest and worst" {
  set_time_limit(120s)
  course = each(Course.all)
  (first, last) = each((5, 14), (3, 10), (11, 20), (3, 20), (0, 9), (14, 23))
  runs = List.filled_by(last - first + 1, at => {
    Bump { first: first + at, last: first + at, size: course.size(F64(at) / F64(last - first)) }
  })

  for seed in 0..6 {
    wear = usual_wears[seed % 3]
    surges = [Bump { first: 17, last: 17, size: [1.0, 5.0][seed % 2] }]
    world = World { batches: 24, weeks: 30, usual: 30.0, wear, runs, surges, seed }
    found = world.analysis()
    expect weeks_of(outlined(found)) == [(first, last)]
    expect 3.0 < found.suspects[0].ratio < 9.0
  }
}

test "a long run that's worse in one part is outlined exactly, even with a shutdown in it" {
  set_time_limit(120s)
  (first, last) = each((3, 22), (2, 21), (0, 19))
  (worst_first, worst_last) = each((first, 9), (6, 9), (13, 15), (13, last))
  runs = [Bump { first: worst_first, last: worst_last, size: 9.0 }, Bump { first, last, size: 3.0 }]
  shutdown = each(List<Week>(), weeks_from(10, 12))
  expect outlined(
    World { batches: 23, weeks: 28, usual: 200.0, runs, shutdown, seed: 1 }.analysis()
  ) == [Run { first, last }]
}

// ---- Runs that fail at some ages ----

test "a bad run that only fails at certain ages is still a bad run" {
  found = analyze_only(cell => 5 <= cell.batch <= 8 and 3 <= cell.age() <= 4)
  expect outlined(found) == [Run { first: 5, last: 8 }]
}

test "a run is outlined exactly and isn't a surge, whatever the ages at which it fails" {
  set_time_limit(120s)
  (timing, (first, last)) = (each(Timing.all), each((0, 3), (3, 10), (8, 11), (12, 14)))
  for seed in 0..6 {
    wear = usual_wears[seed % 3]
    surges: List<Bump> = if seed < 3 { [] } else { [Bump { first: 21, last: 21, size: 6.0 }] }
    runs = timing.bumps(first, last)
    world = World { batches: 18, weeks: 28, usual: 20.0, wear, runs, surges, seed }
    found = world.analysis()
    expect weeks_of(outlined(found)) == [(first, last)]
    expect marked(found) == surges.map(news => (news.first, news.last))
  }
}

test "a long run that fails at some ages is outlined exactly, though its weeks differ" {
  set_time_limit(120s)
  (size, youngest, oldest) = each((5.0, 4, 99), (50.0, 0, 1))
  runs = List.filled_by(15, at => {
    Bump { first: 4 + at, last: 4 + at, size: size * F64(1 + at * 7 % 3), youngest, oldest }
  })

  world = World { batches: 33, weeks: 37, usual: 8.0, wear: :flat, runs, seed: each(0..4) }
  found = world.analysis()
  expect weeks_of(outlined(found)) == [(4, 18)] and marked(found) == []
}

test "a run that fails at some ages is outlined exactly where units wait in stock" {
  set_time_limit(120s)
  runs = each(Timing.when_new, Timing.when_old).bumps(4, 7)
  world = World { batches: 16, weeks: 30, usual: 20.0, wear: :flat, runs, seed: 1 }
  found = markets.report(world, each(Selling.all)).analysis
  expect weeks_of(outlined(found)) == [(4, 7)] and marked(found) == []
}

// ---- Runs beside a shutdown ----

// A search from the full fit alone ends at batch 27.
test "the good batches after a run aren't outlined with it, though a shutdown tilts the fit" {
  world = World {
    batches: 32,
    weeks: 32,
    usual: 50.0,
    wear: :steep,
    runs: [Bump { first: 9, last: 15, size: 3.0 }],
    surges: [Bump { first: 0, last: 0, size: 9.0 }],
    shape: :adds_to_rate,
    shutdown: weeks_from(2, 7),
    last_days: 1,
    seed: 514,
  }

  expect outlined(world.analysis()) == [Run { first: 9, last: 15 }]
}

// The rival fit could put these down to wear that rises steeply, in weeks that fall as steeply.
test "a run beside a shutdown isn't put down to news that never happened" {
  (batches, wear, first, last, shutdown) = each(
    (18, Wear.early, 0, 1, weeks_from(2, 7)),
    (15, Wear.flat, 0, 0, weeks_from(1, 5)),
    (16, Wear.flat, 10, 10, weeks_from(6, 9)),
  )

  runs = [Bump { first, last, size: 3.0 }]
  world = World { batches, weeks: batches, usual: 50.0, wear, runs, shutdown }
  expect outlined(world.analysis()) == [Run { first, last }]
}

test "a good first batch isn't outlined with a bad one across a shutdown" {
  runs = [Bump { first: 7, last: 7, size: 3.0 }]
  world = World { batches: 14, weeks: 14, usual: 50.0, wear: :flat, runs, seed: each(0..4) }
  expect outlined(World { ..world, shutdown: weeks_from(1, 6) }.analysis())
    == [Run { first: 7, last: 7 }]
}

// A threefold run among a few batches, or beside a shutdown. Either leaves the trend in doubt.
fn tiltable_world(seed: Int) -> World {
  var rng = random.new(seed)
  world = World { usual: 50.0, wear: usual_wears[rng.below(3)], seed }
  if seed % 4 == 0 {
    batches = 3 + rng.below(2)
    bad = rng.below(batches)
    runs = [Bump { first: bad, last: bad, size: 3.0 }]
    return World { ..world, batches, weeks: 10 + rng.below(10), runs }
  }

  (before, idle, length) = (1 + rng.below(3), 4 + rng.below(5), 1 + rng.below(2))
  (first, shut) = if rng.chance(0.5) { (before, before + length) } else { (before + idle, before) }
  batches = before + idle + length + 3 + rng.below(4)
  runs = [Bump { first, last: first + length - 1, size: 3.0 }]
  World { ..world, batches, weeks: batches, runs, shutdown: weeks_from(shut, shut + idle - 1) }
}

test "good batches aren't outlined for a bad one, though a steady trend would let them fit too" {
  set_time_limit(120s)
  var wrong = List<Int>(), missed = 0
  for seed in 0..600 {
    world = tiltable_world(seed)
    found = outlined(world.analysis())
    if found.is_empty() { missed += 1 } else if found != planted_runs(world) { wrong.push(seed) }
  }

  expect wrong == []

  // A few weeks after a shutdown, one week may decide a run, or news may explain it as well.
  expect missed <= 12
}

// ---- A surge or a spike in one week ----

test "a log with nothing but a surge has a surge and no suspect" {
  week = each(4, 12, 19)
  found = analyze_only(cell => cell.week == week)
  expect found.suspects.is_empty()
  expect marked(found) == [(week, week)]
}

type WeekOfSmallWorld = Int where 0 <= it < 16
type Strength = Int where 0 <= it <= 9

// Whether a plain fit finds enough against each outlined run, in the weeks but `week`.
fn is_outlined_without(week: Week, world: World) -> Bool {
  bad_runs = outlined(world.analysis())
  bad_runs.all(run => {
    cells = world.cells().filter(cell => {
      cell.week != week and (run.has(cell.batch) or not bad_runs.any(bad => bad.has(cell.batch)))
    })

    batches = Set.of(cells.map(cell => cell.batch)).size
    plain_verdict.evidence(cells, run.first, run.last).is_enough(batches)
  })
}

fn with_surge(world: World, week: Week, strength: Strength) -> World {
  size = 1.0 + 0.25 * 2.0.powi(strength)
  World { ..world, batches: 16, weeks: 16, surges: [Bump { first: week, last: week, size }] }
}

test "a surge in one week is never outlined" (
  week: WeekOfSmallWorld,
  strength: Strength,
  shape: Shape,
  wear: Wear,
  is_sparse: Bool,
  seed: u8,
) {
  set_time_limit(120s)
  usual = if is_sparse { 0.5 } else { 50.0 }

  // Some batches may be unlucky in the other weeks, but then the surge isn't what outlined them.
  expect is_outlined_without(week, with_surge(World { usual, shape, wear, seed }, week, strength))
}

test "a surge isn't outlined with a shutdown, a week that's cut short and units that run out" (
  week: WeekOfSmallWorld,
  strength: Strength,
  shape: Shape,
  wear: Wear,
  closed: (WeekOfSmallWorld, WeekOfSmallWorld),
  last_days: Weekday,
  weeks_of_life: u8,
  seed: u8,
) {
  set_time_limit(120s)
  shutdown = List.filled_by(max(closed.1 - closed.0, 0), at => Week(closed.0 + at))
  units = 50 * (1 + Int(weeks_of_life))
  world = World { units, usual: 50.0, shape, wear, shutdown, last_days, seed }
  expect is_outlined_without(week, with_surge(world, week, strength))
}

test "a surge is never outlined, in an odd log either" {
  set_time_limit(120s)
  world = odd_world(each(Oddity.all))
  surges = one_week(each(6, 13, world.weeks - 1), 12.0)
  wear = each(Wear.rising, Wear.early)
  expect outlined(World { ..world, surges, wear, shape: each(Shape.all) }.report().analysis) == []
}

test "a surge in the last week isn't outlined, though the newest batch has seen nothing else" {
  news = [Bump { first: 39, last: 39, size: each(1.3, 50.0) }]
  world = World {
    surges: news,
    shape: each(Shape.all),
    wear: each(Wear.all),
    usual: 200.0,
    seed: 1,
  }

  expect outlined(world.analysis()) == []
}

// Chance outlines too few of the logs above to show a slip in the scoring. These are close calls.
test "a surge never makes up the evidence that a doubtful run lacks" {
  set_time_limit(120s)
  runs = [Bump { first: 4, last: 7, size: 2.0 }]
  var found = 0
  for seed in 0..96 {
    week = Week(4 + seed % 12)
    quiet = World { usual: 1.5, runs, shape: Shape.all[seed / 24], wear: :flat, seed }
    world = with_surge(quiet, week, Strength(seed % 5))
    expect is_outlined_without(week, world)
    if not outlined(world.analysis()).is_empty() { found += 1 }
  }

  // If nearly all or none were outlined, they wouldn't be close calls.
  expect 24 <= found <= 72
}

test "a faint surge can't tip a close call, even if another week adds more to the score" {
  news = [Bump { first: 15, last: 15, size: 3.0 }]
  world = World {
    batches: 16,
    weeks: 16,
    usual: 0.5,
    surges: news,
    shape: :adds_to_rate,
    wear: :early,
    seed: 105,
  }

  expect outlined(world.analysis()) == []

  // The same goes for a log that's too long to try every week of a clear case.
  (cells, extent, needed) = (world.cells(), world.extent(), score_needed(16))
  run = runs.propose(cells, extent, run => run.last - run.first < 12) else panic("a run looks bad")
  strongest = weigh(run, cells, extent)?.strongest_week else panic("it's bad enough to weigh")
  expect strongest != 15 and deciding_week(run, cells, extent, strongest, needed, 0) is not none
}

// The surge takes most of the units, and goes unmarked. Another week adds more to the run's score.
test "a surge can't decide even what looks like a clear case" {
  world = World {
    batches: 15,
    weeks: 19,
    units: 55_000,
    usual: 1000.0,
    wear: :flat,
    surges: [Bump { first: 13, last: 13, size: 32.0 }],
    shape: :adds_to_batch,
    shutdown: weeks_from(1, 10),
    last_days: 5,
    seed: 78783,
  }

  expect outlined(world.analysis()) == []
}

test "a surge can't decide what looks like a clear case in a log of over two years" {
  world = World {
    batches: 106,
    weeks: 108,
    units: 100_000,
    usual: 1000.0,
    wear: :early,
    surges: [Bump { first: 103, last: 103, size: 32.0 }],
    shape: :adds_to_batch,
    shutdown: weeks_from(1, 101),
    seed: 4868,
  }

  expect outlined(world.analysis()) == []
}

test "a spike in one cell isn't outlined, and doesn't hide a real run" {
  world = World { runs: [Bump { first: 20, last: 23, size: 2.0 }], seed: 1 }
  var cells = world.cells()
  place = each((2, 23), (21, 30))
  spike = cells.find_where(cell => (cell.batch, cell.week) == place) else panic("it's there")
  cells[spike].failures = 5000
  expect outlined(Analysis(cells, world.extent())) == [Run { first: 20, last: 23 }]
  expect Analysis(cells, world.extent()).suspects[0].ratio.is_near(2.0, 0.2)
  expect Analysis(cells, world.extent()).waves == []
}

test "in a log that's too long to try every week, a spike in a few batches isn't outlined" {
  set_time_limit(120s)
  world = World { batches: 110, weeks: 110, wear: :flat, seed: 1 }
  var cells = world.cells()
  expect world.weeks > leave_out.short_log_weeks
  for edit cell in cells {
    if 50 <= cell.batch <= 53 and cell.week == 70 { cell.failures += 1000 }
  }

  expect weigh(Run { first: 50, last: 53 }, cells, world.extent())?.strongest_week == 70
  expect outlined(Analysis(cells, world.extent())) == []
}

// ---- News that lasts longer ----

// These logs have no noise, so any outline is the news's doing.
test "a wave of any length and shape isn't outlined, even if it fills most of the log" {
  set_time_limit(120s)
  (count, shape) = (each(6, 9, 12), each(Shape.all))
  var fooled = List<(Wear, Bump)>()
  for wear in Wear.all {
    for first in 0..count {
      for last in first + 1..count {
        news = Bump { first, last, size: [2.0, 6.0, 20.0][last % 3] }
        world = World { batches: count, weeks: count, usual: 200.0, wear, surges: [news], shape }
        if not outlined(world.analysis()).is_empty() { fooled.push((wear, news)) }
      }
    }
  }

  expect fooled == []
}

// Without the rival fit, about half of these are outlined.
test "news that adds calls at every age for months isn't outlined" {
  set_time_limit(120s)
  (wear, first, size, usual) = each((Wear.steep, 32, 1.2, 5.0), (Wear.early, 26, 3.0, 1.5))
  news = [Bump { first, last: 39, size }]
  expect outlined(
    World { surges: news, shape: :adds_to_rate, wear, usual, seed: each(0..8) }.analysis()
  ) == []
}

test "news that both multiplies and adds calls for months isn't outlined" {
  set_time_limit(120s)
  world = World {
    batches: 32,
    weeks: 32,
    usual: 50.0,
    wear: each(Wear.all),
    surges: [Bump { first: each(16, 22), last: 31, size: each(5.0, 17.0) }],
    shape: :mixed,
    shutdown: each(List<Week>(), weeks_from(14, 23)),
    seed: 1085,
  }

  expect outlined(world.analysis()) == []
}

// The hardest kind of log for rule 4 that's known: some 800 calls, and 14 weeks of news at its end.
fn thin_log_with_news(seed: Int) -> World {
  news = [Bump { first: 26, last: 39, size: 3.0 }]
  World { surges: news, shape: :adds_to_rate, wear: :early, usual: 0.5, seed }
}

test "months of news don't make up the evidence that chance leaves a run short of" {
  expect outlined(thin_log_with_news(9).analysis()) == []
}

test "months of news seldom get a run outlined, even with few calls" {
  set_time_limit(120s)
  worlds = List.filled_by(200, seed => thin_log_with_news(seed))
  expect worlds.count(world => not outlined(world.analysis()).is_empty()) <= 15
}

// The last of these waves is still going on when the log ends.
test "news is never outlined, whatever the ages that it reaches, and doesn't hide a run" {
  set_time_limit(120s)
  (audience, length, first) = (each(Audience.all), each(2, 3, 6), each(8, 14, 18))
  surges = audience.bumps(first, first + length - 1)
  for seed in 0..6 {
    runs: List<Bump> = if seed < 4 { [] } else { [Bump { first: 4, last: 6, size: 3.0 }] }
    wear = usual_wears[seed % 3]
    world = World { batches: 20, weeks: 20, usual: 8.0, wear, runs, surges, seed }
    expect weeks_of(outlined(world.analysis())) == runs.map(run => (run.first, run.last))
  }
}

// ---- Small batches ----

// Sixteen batches of one size, but for those of `odd`, which are `volume` times as large.
fn world_with_size(odd: Bump, volume: F64) -> World {
  volumes = List.filled_by(16, batch => if odd.first <= batch <= odd.last { volume } else { 1.0 })
  World { batches: 16, weeks: 24, usual: 40.0, volumes }
}

test "a plain run is outlined whatever the size of its batches, with or without stock" {
  set_time_limit(120s)
  (volume, size) = (each(0.1, 0.2, 0.5, 5.0), each(2.0, 5.0, 10.0))
  for seed in 0..12 {
    run = Bump { first: seed, last: seed + 1 + seed % 4, size }
    wear = [Wear.flat, Wear.flat, Wear.rising][seed % 3]
    usual = max(20.0 / volume, 20.0)
    world = World { ..world_with_size(run, volume), usual, runs: [run], wear, seed }
    found = if seed % 2 == 0 {
      outlined(world.analysis())
    } else {
      outlined(markets.report(world, :steadily).analysis)
    }

    expect found == planted_runs(world)
  }
}

// Batch 2 is half the usual size.
test "news that brings as many calls from every batch doesn't get the small one outlined" {
  news = [Bump { first: 1, last: 4, size: 6.0 }]
  world = World { batches: 6, weeks: 6, usual: 200.0, wear: :flat }
  expect outlined(World { ..world, surges: news, shape: :adds_to_batch }.analysis()) == []
}

test "news that brings as many calls from every batch doesn't get a run of small ones outlined" {
  set_time_limit(120s)
  (volume, length) = (each(0.1, 0.2, 0.5), each(1, 2, 6, 12))
  for seed in 0..12 {
    small = world_with_size(Bump { first: seed, last: seed + 3, size: 1.0 }, volume)
    surges = [Bump { first: 23 - seed - length, last: 22 - seed, size: 5.0 }]
    expect outlined(World { ..small, wear: :flat, surges, shape: :adds_to_batch, seed }.analysis())
      == []
  }
}

// ---- Units in stock ----

test "no way of selling gets a harmless batch outlined, even with a surge" {
  set_time_limit(120s)
  (selling, wear) = (each(Selling.all), each(Wear.all))
  for seed in 0..8 {
    week = 12 + seed
    surges = [Bump { first: week, last: week, size: if seed < 4 { 1.0 } else { 8.0 } }]
    usual = [2.0, 50.0][seed % 2]
    world = World { batches: 14, weeks: 22, usual, wear, surges, shape: Shape.all[seed % 4], seed }
    expect outlined(markets.report(world, selling).analysis) == []
  }
}

test "no way of selling hides a plain run" {
  set_time_limit(120s)
  (first, last) = each((8, 11), (2, 3))
  world = World {
    batches: 16,
    weeks: 28,
    usual: 50.0,
    wear: each(usual_wears),
    runs: [Bump { first, last, size: 3.0 }],
    surges: [Bump { first: 24, last: 24, size: 5.0 }],
    seed: 1,
  }

  expect outlined(markets.report(world, each(Selling.all)).analysis) == [Run { first, last }]
}

test "a run that was shipped late is outlined, though it's better than the others at every age" {
  runs = [Bump { first: 8, last: 11, size: 3.0 }]
  world = World { batches: 16, weeks: 26, usual: 1000.0, wear: :steep, runs }
  report = markets.report(world, :late_run)
  unaware = report.cells.map(cell => Cell { ..cell, first_sale: 0, last_sale: 0 })
  expect not outlasts_any_week(Run { first: 8, last: 11 }, unaware)
  expect outlined(report.analysis) == [Run { first: 8, last: 11 }]
}

test "months of news aren't outlined where batches sell at different speeds" {
  set_time_limit(120s)
  surges = [Bump { first: 10, last: 21, size: 4.0 }]
  world = World { batches: 14, weeks: 24, usual: 50.0, surges, shape: each(Shape.all), seed: 1 }
  expect outlined(
    markets.report(world, each(Selling.unevenly, Selling.in_season, Selling.slow_run)).analysis
  ) == []
}
