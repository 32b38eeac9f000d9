import time { Date }
import ./analysis { Analysis }
import ./calls { Call, Failure }
import ./grid { Units }
import ./planted { Bump, World }
import ./weeks { Day, Week }

fn picture_of(world: World) -> Text {
  (cells, extent) = (world.cells(), world.extent())
  as_of = weeks.sunday(extent.now)
  draw(Report { as_of, cells, extent, analysis: Analysis(cells, extent), caption: "" })
}

test "only the ages that a batch has reached are shaded" {
  failure = Failure { made_in: 0, failed_on: weeks.sunday(1) }
  drawn = draw(
    Report(Map.of_pairs([(0, 100), (1, 100), (2, 100)]), [Call { serial: "A", failure }], none)
  )
  expect drawn.lines().filter(line => line.contains(", age ")) == [
    "<rect x='260' y='570' width='395' height='280' fill='#fdf0cf'><title>Made 1970-W01, age 0: 0 of 100 failed in 1970-W01</title></rect>",
    "<rect x='260' y='290' width='395' height='280' fill='#2e1038'><title>Made 1970-W01, age 1: 1 of 100 failed in 1970-W02</title></rect>",
    "<rect x='655' y='570' width='395' height='280' fill='#fdf0cf'><title>Made 1970-W02, age 0: 0 of 100 failed in 1970-W02</title></rect>",
  ]
}

test "each effect has a profile, with the suspect run and the surge in their own colors" {
  drawn = picture_of(World {
    batches: 20,
    weeks: 25,
    usual: 1000.0,
    runs: [Bump { first: 5, last: 7, size: 3.0 }],
    surges: [Bump { first: 15, last: 16, size: 4.0 }],
  })

  expect ["× an ordinary batch (", "× a quiet week (", "<title>Age "].map(tip => drawn.count(tip))
    == [20, 25, 25]
  expect drawn.count("fill='#0b7a75'><title>Made") == 3
  expect drawn.count("fill='#2f6fde'><title>Failed") == 2
}

test "a tiny or empty log is still drawn with real numbers" {
  batches = each(1, 2, 5)
  drawn = picture_of(World {
    batches,
    weeks: batches + each(0, 3),
    usual: each(0.0, 0.2, 50.0),
    seed: each(0..3),
  })

  expect not drawn.lower_ascii().contains("nan") and not drawn.contains("inf")
}

// With 10 weeks, a cell is 79 wide and 56 high.
test "the outline goes around the run's cells and no others" {
  runs = [Bump { first: 2, last: 3, size: 3.0 }]
  drawn = picture_of(World { batches: 10, weeks: 10, usual: 1000.0, runs })
  expect drawn.lines().filter(line => line.contains("class='outline'")) == [
    "<path class='outline' stroke-width='3' d='M418 850V402H497V458H576V850Z'><title>Suspect run: 1970-W03 to 1970-W04</title></path>",
  ]
}

test "a surge gets a tab at each end, and no outline" {
  surges = [Bump { first: 7, last: 7, size: 9.0 }]
  (batches, far_end) = each((10, "M813 853L892 853"), (5, "M1053 682L1053 626"))
  drawn = picture_of(World { batches, weeks: 10, usual: 1000.0, surges })
  expect drawn.lines().filter(line => line.contains("class='tab'"))
    == ["<path class='tab' d='M257 458L257 402'/>", "<path class='tab' d='{far_end}'/>"]
  expect not drawn.contains("class='outline'")
  expect drawn.contains("No run of production weeks stands out.")
}

type Small = Int where 0 <= it <= 11

// `drawn` has a production week, an age and a number of failures. `spare` units never fail.
fn check_numbers(drawn: [(Small, Small, u8)], spare: [(Small, u32)], days: Int) {
  var made = Map<Week, Units>(), log = List<Call>()
  for (week, units) in spare { made[week] = units }
  for (made_in, age, count) in drawn {
    failure = Failure { made_in, failed_on: weeks.sunday(made_in + age) }
    for _ in 0..count { log.push(Call { serial: "S{log.size}", failure }) }
    made.get_or_insert(made_in, 0) += count
  }

  made.get_or_insert(0, 0) += 1
  picture = draw(Report(made, log, Day(Date.from_day_number(days))))
  expect not picture.lower_ascii().contains("nan") and not picture.contains("inf")
}

type DaysInFourYears = Int where 0 <= it <= 1461

test "any small log is drawn with real numbers" (
  drawn: List<(Small, Small, u8)>,
  spare: List<(Small, u32)>,
  days: DaysInFourYears,
) {
  set_time_limit(120s)
  check_numbers(drawn, spare, days)
}

test "the trend between a few unlike batches doesn't overflow in a long log" {
  check_numbers([(2, 0, 12), (3, 0, 45)], [(1, 1_667_759), (5, 151_071)], 228)
  check_numbers([(each(0, 1), 3, 250)], [(0, 10_000), (1, 10_000)], 1826)
}
