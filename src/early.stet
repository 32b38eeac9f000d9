// The table of early failures: how many units in a thousand failed in their first weeks.
import ./grid { Batch, Grid }
import ./weeks { Day, Week }

// How many of a unit's first weeks are counted.
pub type Span = Int where it >= 1, "must be 1 or more"

type Rate = Decimal(2)

pub data Count { made: Int, failed: Int }

// A row is complete once the log covers its whole span. Until then, it has the failures so far.
pub data Row { week: Week, count: Count, is_complete: Bool }

// Returns a row for each week that the production figures list, oldest first.
pub fn rows(counted: Grid, span: Span) -> List<Row> {
  counted.batches.map(batch => Row {
    week: batch.week,
    count: Count { made: batch.made, failed: batch.failures.first_items(span).sum() },
    is_complete: whole_weeks(batch, counted.as_of) >= span,
  })
}

// A last week that's cut short doesn't count.
fn whole_weeks(batch: Batch, as_of: Day) -> Int {
  weeks.of(as_of) - batch.week + if as_of.weekday() == 7 { 1 } else { 0 }
}

// The weeks that an incomplete row hasn't reached would count as free of failures, so it has no
// rate, and it's left out of the total.
fn Row.per_1000(self) -> Rate? {
  if @is_complete { @count.per_1000() } else { none }
}

fn total(listed: [Row]) -> Count {
  complete = listed.filter(row => row.is_complete)
  Count { made: complete.sum(row => row.count.made), failed: complete.sum(row => row.count.failed) }
}

fn Count.per_1000(self) -> Rate? {
  if @made == 0 { return none }
  Rate.units(@failed.mul_div(100_000, @made, :half_up) else panic("no more failed than were made"))
}

pub fn csv(listed: [Row]) -> Text {
  var text = "week,made,failed,per_1000\n"
  for row in listed {
    text += line(weeks.name(row.week), row.count, row.per_1000())
  }

  sum = total(listed)
  text + line("all", sum, sum.per_1000())
}

fn line(name: Str, count: Count, per_1000: Rate?) -> Text {
  "{name},{count.made},{count.failed},{per_1000.map(rate => rate.text()) else ""}\n"
}
