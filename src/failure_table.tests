import ./calls { Failure }
import ./grid { Units }
import ./planted { day_of }

fn figure(failed: Int, made: Int) -> Text? { Count { made, failed }.per_1000()?.text() }

test "a figure has two decimals, and an exact half is rounded up" {
  expect figure(12, 3470) == "3.46"
  expect figure(0, 2000) == "0.00"
  expect figure(1, 8000) == "0.13"
  expect figure(1, 8001) == "0.12"
  expect figure(201, 200_000) == "1.01"  // As a float, 1.005 is just under the half.
  expect figure(Int.max_value(), Int.max_value()) == "1000.00"
  expect figure(0, 0) is none
}

// Two batches of 1,000 from 1970-W01, which lose a unit every Monday.
fn lines_of_two(span: WeekCount, as_of: Day) -> List<Text> {
  failures = List.filled_by(9, week => Failure { made_in: 0, failed_on: day_of(week, 1) })
    + List.filled_by(9, age => Failure { made_in: 1, failed_on: day_of(1 + age, 1) })
  counted = Grid(Map.of_pairs([(1, 1000), (0, 1000)]), failures, as_of)
  csv(rows(counted, span)).lines()[1..].map(text => Text(text))
}

test "a week has no figure, and isn't in the total, until its last Sunday" {
  expect lines_of_two(3, day_of(2, 7))
    == ["1970-W01,1000,3,3.00", "1970-W02,1000,2,", "all,1000,3,3.00"]
  expect lines_of_two(3, day_of(3, each(1..=6)))
    == ["1970-W01,1000,3,3.00", "1970-W02,1000,3,", "all,1000,3,3.00"]
  expect lines_of_two(3, day_of(3, 7))
    == ["1970-W01,1000,3,3.00", "1970-W02,1000,3,3.00", "all,2000,6,3.00"]
}

test "if no week is old enough, the total has no figure either" {
  expect lines_of_two(each(2, Int.max_value()), day_of(0, 7))
    == ["1970-W01,1000,1,", "1970-W02,1000,0,", "all,0,0,"]
}

type Small = Int where 0 <= it <= 5
type Days = Int where 0 <= it < 70

fn plain_line(name: Str, made: Int, failed: Int, has_figure: Bool) -> Text {
  if made == 0 or not has_figure { return "{name},{made},{failed},\n" }
  hundredths = (200_000 * failed + made) / (2 * made)
  "{name},{made},{failed},{hundredths / 100}.{(hundredths % 100).zero_pad(2)}\n"
}

// Each failure has a batch and the days since its Monday. A week with no `spare` units and no
// failures isn't listed.
test "the table matches a count by days, and the map's cells" (
  drawn: List<(Small, Days)>,
  spare: [u16?; 6],
  extra_weeks: Small,
  last_day: Days,
) {
  span = 1 + extra_weeks
  var production = Map<Week, Units>()
  for batch, units in reverse spare {
    if units is some(made) { production[batch] = made }
  }

  for (batch, _) in drawn { production.get_or_insert(batch, 0) += 1 }
  failures =
    drawn.map(((made_in, days)) => Failure { made_in, failed_on: day_of(made_in, 1 + days) })
  counted = Grid(production, failures, day_of(0, 1 + last_day))

  var expected = "week,made,failed,per_1000\n", all_made = 0, all_failed = 0
  for batch in 0..6 {
    made = production.get(batch) else continue
    failed = drawn.count(
      ((made_in, days)) => made_in == batch and days < 7 * span and 7 * batch + days <= last_day
    )
    is_over = 7 * (batch + span) - 1 <= last_day
    expected += plain_line("1970-W0{batch + 1}", made, failed, is_over)
    if is_over {
      all_made += made
      all_failed += failed
    }
  }

  listed = rows(counted, span)
  expect csv(listed) == expected + plain_line("all", all_made, all_failed, true)
  for row in listed {
    early = counted.cells().filter(cell => cell.batch == row.week and cell.age() < span)
    expect row.count.failed == early.sum(cell => cell.failures)
  }
}
