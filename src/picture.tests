import colors
import time { Date }
import ./analysis { Analysis }
import ./calls { Call, Failure }
import ./grid { Grid, Units }
import ./markets
import ./planted { Bump, World }
import ./ranges { Estimate }
import ./sales { Sale }
import ./weeks { Day, Week }

fn picture_of(world: World) -> Text {
  (cells, extent) = (world.cells(), world.extent())
  as_of = weeks.sunday(extent.now)
  counted = Grid(Map(), [], as_of)  // Only the table uses this.
  draw(Report { as_of, counted, cells, extent, analysis: Analysis(cells, extent), caption: "" })
}

test "only the ages that a batch has reached are shaded" {
  failure = Failure { made_in: 0, failed_on: weeks.sunday(1) }
  drawn = draw(
    Report(
      Map.of_pairs([(0, 100), (1, 100), (2, 100)]),
      [Call { serial: "A", failure }],
      none,
      weeks.sunday(9),
    )
  )
  expect drawn.lines().filter(line => line.contains(", age ")) == [
    "<rect x='260' y='570' width='395' height='280' fill='#fdf0cf'><title>Made 1970-W01, age 0: 0 of 100 failed in 1970-W01</title></rect>",
    "<rect x='260' y='290' width='395' height='280' fill='#2e1038'><title>Made 1970-W01, age 1: 1 of 100 failed in 1970-W02</title></rect>",
    "<rect x='655' y='570' width='395' height='280' fill='#fdf0cf'><title>Made 1970-W02, age 0: 0 of 100 failed in 1970-W02</title></rect>",
  ]
}

test "each effect has a profile, with the suspect run and the surge in their own colors" {
  drawn = picture_of(World {
    batches: 20,
    weeks: 25,
    usual: 1000.0,
    runs: [Bump { first: 5, last: 7, size: 3.0 }],
    surges: [Bump { first: 15, last: 16, size: 4.0 }],
  })

  expect ["× an ordinary batch (", "× a quiet week (", "<title>Age "].map(tip => drawn.count(tip))
    == [20, 25, 25]
  expect drawn.count("fill='#0b7a75'><title>Made") == 3
  expect drawn.count("fill='#2f6fde'><title>Failed") == 2
}

test "a tiny or empty log is still drawn with real numbers" {
  batches = each(1, 2, 5)
  drawn = picture_of(World {
    batches,
    weeks: batches + each(0, 3),
    usual: each(0.0, 0.2, 50.0),
    seed: each(0..3),
  })

  expect not drawn.lower_ascii().contains("nan") and not drawn.contains("inf")
}

// With 10 weeks, a cell is 79 wide and 56 high.
test "the outline goes around the run's cells and no others" {
  runs = [Bump { first: 2, last: 3, size: 3.0 }]
  drawn = picture_of(World { batches: 10, weeks: 10, usual: 1000.0, runs })
  expect drawn.lines().filter(line => line.contains("class='outline'")) == [
    "<path class='outline' stroke-width='3' d='M418 850V402H497V458H576V850Z'><title>Suspect run: 1970-W03 to 1970-W04</title></path>",
  ]
}

test "a surge gets a tab at each end, and no outline" {
  surges = [Bump { first: 7, last: 7, size: 9.0 }]
  (batches, far_end) = each((10, "M813 853L892 853"), (5, "M1053 682L1053 626"))
  drawn = picture_of(World { batches, weeks: 10, usual: 1000.0, surges })
  expect drawn.lines().filter(line => line.contains("class='tab'"))
    == ["<path class='tab' d='M257 458L257 402'/>", "<path class='tab' d='{far_end}'/>"]
  expect not drawn.contains("class='outline'")
  expect drawn.contains("No run of production weeks stands out.")
}

type Small = Int where 0 <= it <= 11

// `drawn` has a production week, an age and a number of failures. `spare` units never fail.
fn check_numbers(drawn: [(Small, Small, u8)], spare: [(Small, u32)], days: Int) {
  var made = Map<Week, Units>(), log = List<Call>()
  for (week, units) in spare { made[week] = units }
  for (made_in, age, count) in drawn {
    failure = Failure { made_in, failed_on: weeks.sunday(made_in + age) }
    for _ in 0..count { log.push(Call { serial: "S{log.size}", failure }) }
    made.get_or_insert(made_in, 0) += count
  }

  made.get_or_insert(0, 0) += 1
  today = Day(Date.from_day_number(days))
  picture = draw(Report(made, log, today, today))
  expect not picture.lower_ascii().contains("nan") and not picture.contains("inf")
}

type DaysInFourYears = Int where 0 <= it <= 1461

test "any small log is drawn with real numbers" (
  drawn: List<(Small, Small, u8)>,
  spare: List<(Small, u32)>,
  days: DaysInFourYears,
) {
  set_time_limit(120s)
  check_numbers(drawn, spare, days)
}

test "the trend between a few unlike batches doesn't overflow in a long log" {
  check_numbers([(2, 0, 12), (3, 0, 45)], [(1, 1_667_759), (5, 151_071)], 228)
  check_numbers([(each(0, 1), 3, 250)], [(0, 10_000), (1, 10_000)], 1826)
}

fn attribute(line: Str, name: Str) -> Text {
  rest = line.cut_text(" {name}='").1 else panic("the attribute is there")
  rest.cut('\'').0
}

fn number_in(line: Str, name: Str) -> F64 {
  attribute(line, name).to_float() else panic("that's a number")
}

fn lightness(tile: Str) -> F64 {
  (colors.parse(attribute(tile, "fill")) else panic("that's a color")).to_oklab().0
}

// With 10 weeks, a cell is 79 wide and 56 high.
test "each cell is one tile, in its own place, and a higher rate is darker" (seed: u8) {
  world = World {
    batches: 10,
    weeks: 10,
    units: 40,
    runs: [Bump { first: 1, last: 2, size: 4.0 }],
    shutdown: [5],
    last_days: 2,
    seed,
  }

  cells = world.cells()
  drawn = draw(world.report())
  tiles = drawn.lines().filter(line => line.contains(", age "))
  expect tiles.size == cells.size
  for at, cell in cells {
    age = cell.week - cell.batch
    expect number_in(tiles[at], "x") == F64(260 + 79 * cell.batch)
    expect number_in(tiles[at], "y") == F64(850 - 56 * (age + 1))
    expect tiles[at].contains("age {age}: {cell.failures} of {cell.working} failed")
  }

  by_rate = List
    .filled_by(cells.size, at => {
      (F64(cells[at].failures) / F64(cells[at].working * cells[at].days), lightness(tiles[at]))
    })
    .sorted_by(pair => pair.0)

  for at in 1..by_rate.size { expect by_rate[at].1 <= by_rate[at - 1].1 }
  expect by_rate[by_rate.size - 1].1 < by_rate[0].1
}

// The panel is 100 high, up from y = 266, and shows ratios up to 2.
test "a thin line goes from the low end of its bar's range to the high end" {
  report = World { batches: 10, weeks: 10, usual: 0.0 }.report()
  batches: List<Estimate> = [Estimate { at: 1, value: 1.0, low: 0.5, high: 1.5 }]
  drawn = draw(Report { ..report, analysis: Analysis { ..report.analysis, batches } })
  expect drawn.contains(
    "<rect x='354.5' y='216' width='48' height='50' fill='#8e8a99'><title>Made 1970-W02: 1× an ordinary batch (0.5 to 1.5)</title></rect>\n<path class='whisker' d='M378.5 241L378.5 191'/>"
  )
}

test "every run is outlined and every surge marked, and the heading names the worst" {
  drawn = picture_of(World {
    batches: 24,
    weeks: 24,
    usual: 1000.0,
    runs: [Bump { first: 2, last: 3, size: 2.0 }, Bump { first: 10, last: 13, size: 4.0 }],
    surges: [Bump { first: 16, last: 16, size: 6.0 }, Bump { first: 20, last: 20, size: 3.0 }],
    shutdown: [11, 12],
  })

  expect drawn.lines().filter_map(line => line.cut_text("<title>Suspect run: ").1)
    == ["1970-W03 to 1970-W04</title></path>", "1970-W11 to 1970-W14</title></path>"]
  expect drawn.count("class='tab'") == 4
  expect drawn.contains("1970-W14 fail at 4.0× the rate of the others. (1 more outlined)")
  expect drawn.contains("6.0× a quiet week&#39;s in 1970-W17. (1 more marked)")
}

// With 10 weeks, a row is 56 high, up from y = 850.
test "with sales, the legend and the wear profile say that they're of units in service" {
  drawn = draw(markets.report(World { batches: 10, weeks: 10, usual: 50.0 }, :steadily))
  expect drawn.contains(">per 1,000 units in service<")
  expect drawn.contains(">Wear effect (weeks in service)<") and drawn.contains("weeks are grouped")
  bars = drawn.lines().filter(line => line.contains("<title>Weeks in service "))
  expect bars.map(bar => Text(bar.cut_text("service ").1?.cut(':').0 else ""))
    == ["0", "1", "2", "3", "4 to 7", "8 to 9"]
  expect (number_in(bars[4], "y"), number_in(bars[4], "height")) == (406.48, 215.04)
}

// `drawn` has a production week, a wait in stock, a number of units, and how many of those fail
// after how long.
test "any small log with sales is drawn with real numbers" (
  drawn: List<(Small, Small, u32, u8, Small)>,
  now: Small,
) {
  set_time_limit(120s)
  var made = Map<Week, Units>(), sold = List<Sale>(), log = List<Call>()
  for (made_in, wait, spare, count, life) in drawn + [(0, 0, 1, 0, 0)] {
    units = Int(spare) + count
    made.get_or_insert(made_in, 0) += units
    sold.push(Sale { made_in, sold_in: made_in + wait, units })
    failure = Failure { made_in, failed_on: weeks.sunday(made_in + wait + life) }
    for _ in 0..count { log.push(Call { serial: "S{log.size}", failure }) }
  }

  today = weeks.sunday(3 * now)
  picture = draw(Report(made, log, today, today, sold))
  expect not picture.lower_ascii().contains("nan") and not picture.contains("inf")
}
