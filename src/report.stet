// Works out all that the command has to say about a log.
import ./analysis { Analysis }
import ./calls { Call, Failure }
import ./csv_file { Invalid }
import ./grid { Cell, Extent, Grid, Mismatch, Units }
import ./sales { Sale }
import ./sentences
import ./silence
import ./stock { Account }
import ./weeks { Day, Week }

pub data Report {
  as_of: Day,  // the last day of the log
  counted: Grid,
  cells: List<Cell>,
  extent: Extent,
  analysis: Analysis,
  caption: Text,                    // what was counted
  accounts: List<Account>? = none,  // by batch, if there are sales figures
}

// Ten years without production or a failure.
const longest_likely_gap = 522

pub fn Report.new(
  production: Map<Week, Units>,
  log: [Call],
  given_end: Day?,
  today: Day,
  sold: List<Sale>? = none,
) -> Report {
  // The log ends on the day that was given, or else late enough that no failure is left out.
  claim if succeeds {
    match given_end {
      some(day) => result.as_of == day
      none => every failure in one_per_serial(log) { is_by(failure, result.as_of) }
    }
  }

  claim if succeeds and given_end is none {
    end_of_log(production, one_per_serial(log), today) returns day and result.as_of == day
  }

  // Unless it's asked to, the log doesn't go on into the future.
  claim if succeeds and given_end is none { has_come(result.as_of, one_per_serial(log), today) }

  // Each cell is of an age that was reached, and has the numbers that the files give it.
  claim if succeeds {
    every cell in result.cells {
      is_true(cell, production, one_per_serial(log), result.as_of, sold)
    }
  }

  // No age that was reached with working units is blank, and none has two cells.
  claim if succeeds {
    grid.is_in_order(result.cells) and every batch, made in production {
      every week in batch..=weeks.of(result.as_of) {
        if grid.count_before(one_per_serial(log), result.as_of, batch, week)
            < sales.sold_by(sold, batch, made, week) {
          grid.has_cell(result.cells, batch, week)
        }
      }
    }
  }

  // No failure up to the end is missing from the map.
  claim if succeeds {
    every failure in one_per_serial(log) {
      if is_by(failure, result.as_of) {
        grid.has_cell(result.cells, failure.made_in, weeks.of(failure.failed_on))
      }
    }
  }

  // Every cell is within the axes.
  claim if succeeds {
    result.extent.now == weeks.of(result.as_of)
      and every cell in result.cells { result.extent.first <= cell.batch <= result.extent.last }
  }

  // With sales, each batch that was made by the end has one account, with the files' numbers.
  claim if succeeds { (result.accounts is none) == (sold is none) }
  claim if succeeds and result.accounts is some(accounts) {
    stock.is_in_order(accounts)
      and (every account in accounts {
        is_true_account(account, production, one_per_serial(log), result.as_of, sold)
      })
      and every batch, made in production {
        if made > 0 and batch <= weeks.of(result.as_of) {
          any account in accounts { account.first == batch }
        }
      }
  }

  // The table is made from the same counts as those cells.
  claim if succeeds {
    Grid(production, one_per_serial(log), result.as_of, sold) returns counts
      and identical(result.counted, counts)
  }

  // The findings come from those cells.
  claim if succeeds {
    identical(result.analysis, Analysis(result.cells, result.extent))
  }

  // Unless the end is given, a few failures long after a busy log has gone silent aren't believed.
  claim if given_end is none and silence.has_lone_late(one_per_serial(log)) { fails }

  // Otherwise, once it's known when the log ends, only a contradiction or a lack of units is
  // refused.
  claim if given_end is some(day) {
    succeeds == can_be_drawn(production, one_per_serial(log), day, sold)
  }

  claim if given_end is none
      and not silence.has_lone_late(one_per_serial(log))
      and end_of_log(production, one_per_serial(log), today) returns day {
    succeeds == can_be_drawn(production, one_per_serial(log), day, sold)
  }

  failures = one_per_serial(log)
  if given_end is none and silence.last_week_before(failures) is some(week) {
    fail explain_lone_late(week, log)
  }

  as_of = given_end else end_of_log(production, failures, today)
  counted = Grid(production, failures, as_of, sold) catch mismatch { fail explain(mismatch, log) }
  verb = if sold is none { "made" } else { "sold" }
  extent = counted.extent() else fail Invalid { message: "no units had been {verb} by {as_of}" }
  prove every batch in counted.batches {
    every age in 0..batch.sold.size {
      batch.sold[age] <= sales.sold_by(sold, batch.week, batch.made, weeks.of(as_of))
    }
  }

  cells = counted.cells()
  prove every failure in failures {
    if is_by(failure, as_of) {
      grid.has_cell(cells, failure.made_in, weeks.of(failure.failed_on))
    }
  } by {
    grid.had_a_unit(failures, as_of, failure)
  }

  shown = cells.sum(cell => cell.failures)
  Report {
    as_of,
    counted,
    cells,
    extent,
    analysis: Analysis(cells, extent),
    caption: sentences.caption(calls: log.size, failures: failures.size, shown, as_of),
    accounts: if sold is none { none } else { stock.by_batch(counted) },
  }
}

fn one_per_serial(log: [Call]) -> List<Failure> {
  claim result == calls.failures_by_serial(log).values()

  calls.failures_by_serial(log).values()
}

spec fn is_by(failure: Failure, day: Day) -> Bool {
  failure.failed_on.day_number() <= day.day_number()
}

// `today` is in UTC, so a failure may show that it's already tomorrow at the hotline.
spec fn has_come(day: Day, failures: [Failure], today: Day) -> Bool {
  days_ahead = day.day_number() - today.day_number()
  days_ahead <= 0 or (days_ahead == 1 and any failure in failures { failure.failed_on == day })
}

spec fn is_true(
  cell: Cell,
  production: Map<Week, Units>,
  failures: [Failure],
  as_of: Day,
  sold: List<Sale>?,
) -> Bool {
  made = production.get(cell.batch) else return false
  cell.batch <= cell.week <= weeks.of(as_of)
    and cell.failures == grid.count_in_cell(failures, as_of, cell.batch, cell.week)
    and cell.working
      == sales.sold_by(sold, cell.batch, made, cell.week)
        - grid.count_before(failures, as_of, cell.batch, cell.week)
    and cell.working > 0
    and cell.days == grid.days_covered(cell.week, as_of)
}

spec fn is_true_account(
  account: Account,
  production: Map<Week, Units>,
  failures: [Failure],
  as_of: Day,
  sold: List<Sale>?,
) -> Bool {
  made = production.get(account.first) else return false
  account.made == made
    and account.failed == grid.count_before(failures, as_of, account.first, weeks.of(as_of) + 1)
    and account.in_stock == made - sales.sold_by(sold, account.first, made, weeks.of(as_of))
}

spec fn can_be_drawn(
  production: Map<Week, Units>,
  failures: [Failure],
  as_of: Day,
  sold: List<Sale>?,
) -> Bool {
  grid.agrees(production, failures, as_of, sold)
    and any week, made in production { sales.sold_by(sold, week, made, weeks.of(as_of)) > 0 }
}

// The log ends with its last week, or with today if that week isn't over.
fn end_of_log(production: Map<Week, Units>, failures: [Failure], today: Day) -> Day {
  claim if succeeds {
    has_come(result, failures, today) and every failure in failures { is_by(failure, result) }
  }

  // Today's date makes no difference to a log whose last week is over.
  claim if last_sunday(production, failures) returns sunday
      and sunday.day_number() <= today.day_number() {
    succeeds and result == sunday
  }

  // It's a reason to refuse a log only if a failure is later than tomorrow.
  claim if last_sunday(production, failures) returns _ {
    fails == any failure in failures { failure.failed_on.day_number() > today.day_number() + 1 }
  }

  sunday = last_sunday(production, failures)
  var local_today = today
  for failure in failures {
    days_ahead = failure.failed_on.day_number() - today.day_number()
    if days_ahead == 1 { local_today = failure.failed_on }
    if days_ahead > 1 {
      problem = "a failure on {failure.failed_on} is in the future"
      fail Invalid { message: "{problem}: correct the date, or give --as-of" }
    }
  }

  if sunday.day_number() <= local_today.day_number() { sunday } else { local_today }
}

// The end of the week of the latest failure, or of the last batch if nothing has failed.
fn last_sunday(production: Map<Week, Units>, failures: [Failure]) -> Day {
  claim if succeeds {
    result.weekday() == 7 and every failure in failures { is_by(failure, result) }
  }

  claim if succeeds and not failures.is_empty() {
    any failure in failures { weeks.of(failure.failed_on) == weeks.of(result) }
  }

  // It's refused only if ten years go by with no production and no failure.
  claim if fails {
    any quiet_after: Week {
      is_busy(quiet_after, production, failures)
        and (any later: Week { later > quiet_after and is_busy(later, production, failures) })
        and every week in quiet_after + 1..=quiet_after + 522 {
          not is_busy(week, production, failures)
        }
    }
  }

  failed_in = failures.map(failure => weeks.of(failure.failed_on))
  made_in = production.filter_map((week, made) => if made > 0 { week } else { none })
  last = failed_in.max() else made_in.max() else panic("some units were made")

  // One mistyped year would otherwise add decades of imaginary service to every batch.
  busy = (made_in + failed_in).filter(week => week <= last).sorted()
  for at in 1..busy.size {
    if busy[at] - busy[at - 1] > longest_likely_gap {
      prove is_busy(busy[at - 1], production, failures) and is_busy(busy[at], production, failures)
      prove every week in busy[at - 1] + 1..busy[at] { not busy.has(Week(week)) }
      prove every week in busy[at - 1] + 1..busy[at] { not is_busy(week, production, failures) }
      gap = weeks.span_name(busy[at - 1], busy[at])
      fail Invalid { message: "nothing happens from {gap}: correct the year, or give --as-of" }
    }
  }

  weeks.sunday(last)
}

spec fn is_busy(week: Int, production: Map<Week, Units>, failures: [Failure]) -> Bool {
  (any batch, made in production { batch == week and made > 0 })
    or any failure in failures { weeks.of(failure.failed_on) == week }
}

fn explain(mismatch: Mismatch, log: [Call]) -> Invalid {
  message = match mismatch {
    :never_made(failure) => "{unit(failure, log)}, which the production figures don't list"
    :failed_before_made(failure) => "{unit(failure, log)}, but failed on {failure.failed_on}"
    :too_many_failures(week) => "more units from {weeks.name(week)} failed than were made"
    :oversold(week) => "more units from {weeks.name(week)} were sold than were made"
    :failed_unsold(batch, week) =>
      "by {weeks.name(week)}, more units from {weeks.name(batch)} had failed than were sold"
  }

  Invalid { message }
}

// Names the earliest failure after the week `last`.
fn explain_lone_late(last: Week, log: [Call]) -> Invalid {
  late = calls.failures_by_serial(log).filter_map((serial, failure) => {
    if weeks.of(failure.failed_on) > last { (failure.failed_on, Text(serial)) } else { none }
  })

  (date, serial) = late.min() else panic("a failure follows the silence")
  problem = "serial {serial} failed on {date}, after four or more weeks with no failure"
  Invalid { message: "{problem}: correct the date, or give --as-of" }
}

fn unit(failure: Failure, log: [Call]) -> Text {
  call = log.first_where(call => call.failure == failure) else panic("a failure comes from a call")
  "serial {call.serial} was made in {weeks.name(failure.made_in)}"
}
