// The table that --table prints: how many units in a thousand failed in their first weeks.
import ./calls { Failure }
import ./grid { Batch, Grid, Units }
import ./weeks { Day, Week }

// How many of a unit's first weeks are counted.
pub type WeekCount = Int where it >= 1, "must be 1 or more"

type Rate = Decimal(2)

pub data Count { made: Int, failed: Int }

// A row is complete once the log covers its whole span. Until then, it has the failures so far.
pub data Row { week: Week, count: Count, is_complete: Bool }

// Returns a row for each week that the production figures list, oldest first.
pub fn rows(counted: Grid, span: WeekCount) -> List<Row> {
  claim result.size == counted.batches.size
  claim every at, batch in counted.batches {
    result[at].week == batch.week
      and result[at].count.made == batch.made
      and result[at].count.failed == batch.failures[..min(span, batch.failures.size)].sum()
      and result[at].is_complete == (grid.days_covered(batch.week + span - 1, counted.as_of) == 7)
  }

  counted.batches.map(batch => Row {
    week: batch.week,
    count: Count { made: batch.made, failed: batch.failures.first_items(span).sum() },
    is_complete: whole_weeks(batch, counted.as_of) >= span,
  })
}

// Follows the rows back to the files. They count only failures up to `as_of`, and `Report.new`
// claims that each of those is in a cell of its own production week.
pub proof fn rows_are_true(
  production: Map<Week, Units>,
  failures: [Failure],
  as_of: Day,
  span: WeekCount,
) {
  // Each listed week has one row, and the oldest is first.
  claim if Grid(production, failures, as_of) returns counted {
    listed = rows(counted, span)
    (every at in 1..listed.size { listed[at - 1].week < listed[at].week })
      and every week, _ in production {
        any row in listed { row.week == week }
      }
  }

  // A row has the files' numbers.
  claim if Grid(production, failures, as_of) returns counted {
    every row in rows(counted, span) {
      production.get(row.week) == row.count.made
        and row.count.failed == grid.count_before(failures, as_of, row.week, row.week + span)
    }
  }

  // Where the log ends never flatters a week: a complete row lacks none of its early failures.
  claim if Grid(production, failures, as_of) returns counted {
    every row in rows(counted, span) {
      if row.is_complete {
        row.count.failed == failures.count(
          failure => failure.made_in == row.week and weeks.of(failure.failed_on) - row.week < span
        )
      }
    }
  }

  // A span may go on past a batch's last cell.
  prove every made_in: Int, week: Int {
    grid.count_before(failures, as_of, made_in, week)
      == grid.count_before(failures, as_of, made_in, min(week, weeks.of(as_of) + 1))
  } by {
    none_after_the_end(failures, as_of, made_in, week)
  }
}

proof fn none_after_the_end(failures: [Failure], as_of: Day, made_in: Int, week: Int) {
  claim grid.count_before(failures, as_of, made_in, week)
    == grid.count_before(failures, as_of, made_in, min(week, weeks.of(as_of) + 1))
}

// A last week that's cut short doesn't count.
fn whole_weeks(batch: Batch, as_of: Day) -> Int {
  weeks.of(as_of) - batch.week + if as_of.weekday() == 7 { 1 } else { 0 }
}

// The weeks that an incomplete row hasn't reached would count as free of failures, so it has no
// rate, and it's left out of the total.
fn Row.per_1000(self) -> Rate? {
  claim (result is none) == (not @is_complete or @count.made == 0)
  claim if result is some(rate) { @count.per_1000() == rate }

  if @is_complete { @count.per_1000() } else { none }
}

fn total(listed: [Row]) -> Count {
  claim result.made == listed.sum(row => if row.is_complete { row.count.made } else { 0 })
  claim result.failed == listed.sum(row => if row.is_complete { row.count.failed } else { 0 })

  complete = listed.filter(row => row.is_complete)
  Count { made: complete.sum(row => row.count.made), failed: complete.sum(row => row.count.failed) }
}

fn Count.per_1000(self) -> Rate? {
  claim (result is none) == (@made == 0)

  // It's the nearest hundredth, and the higher one of a tie.
  claim if result is some(rate) and 0 <= @failed <= @made {
    (2 * rate.units - 1) * @made <= 200_000 * @failed < (2 * rate.units + 1) * @made
  }

  if @made == 0 { return none }
  Rate.units(@failed.mul_div(100_000, @made, :half_up) else panic("no more failed than were made"))
}

pub fn csv(listed: [Row]) -> Text {
  var text = "week,made,failed,per_1000\n"
  for row in listed {
    text += line(weeks.name(row.week), row.count, row.per_1000())
  }

  sum = total(listed)
  text + line("all", sum, sum.per_1000())
}

fn line(name: Str, count: Count, per_1000: Rate?) -> Text {
  "{name},{count.made},{count.failed},{per_1000.map(rate => rate.text()) else ""}\n"
}
