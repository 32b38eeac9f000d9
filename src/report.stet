// Works out all that the command has to say about a log.
import ./analysis { Analysis }
import ./calls { Call, Failure }
import ./grid { Cell, Extent, Grid, Units }
import ./log_end { end_of_log, has_come, has_lone_late, is_by }
import ./refusals
import ./sales { Sale }
import ./sentences
import ./stock { Account }
import ./weeks { Day, Week }

pub data Report {
  as_of: Day,  // the last day of the log
  counted: Grid,
  cells: List<Cell>,
  extent: Extent,
  analysis: Analysis,
  caption: Text,                    // what was counted
  accounts: List<Account>? = none,  // by batch, if there are sales figures
}

pub fn Report.new(
  production: Map<Week, Units>,
  log: [Call],
  given_end: Day?,
  today: Day,
  sold: List<Sale>? = none,
) -> Report {
  // The log ends on the day that was given, or else late enough that no failure is left out.
  claim if succeeds {
    match given_end {
      some(day) => result.as_of == day
      none => every failure in one_per_serial(log) { is_by(failure, result.as_of) }
    }
  }

  claim if succeeds and given_end is none {
    end_of_log(production, one_per_serial(log), today) returns day and result.as_of == day
  }

  // Unless it's asked to, the log doesn't go on into the future.
  claim if succeeds and given_end is none { has_come(result.as_of, one_per_serial(log), today) }

  // Each cell is of an age that was reached, and has the numbers that the files give it.
  claim if succeeds {
    every cell in result.cells {
      is_true(cell, production, one_per_serial(log), result.as_of, sold)
    }
  }

  // No age that was reached with working units is blank, and none has two cells.
  claim if succeeds {
    grid.is_in_order(result.cells) and every batch, made in production {
      every week in batch..=weeks.of(result.as_of) {
        if grid.count_before(one_per_serial(log), result.as_of, batch, week)
            < sales.sold_by(sold, batch, made, week) {
          grid.has_cell(result.cells, batch, week)
        }
      }
    }
  }

  // No failure up to the end is missing from the map.
  claim if succeeds {
    every failure in one_per_serial(log) {
      if is_by(failure, result.as_of) {
        grid.has_cell(result.cells, failure.made_in, weeks.of(failure.failed_on))
      }
    }
  }

  // Every cell is within the axes.
  claim if succeeds {
    result.extent.now == weeks.of(result.as_of)
      and every cell in result.cells { result.extent.first <= cell.batch <= result.extent.last }
  }

  // With sales, each batch that was made by the end has one account, with the files' numbers.
  claim if succeeds { (result.accounts is none) == (sold is none) }
  claim if succeeds and result.accounts is some(accounts) {
    stock.is_in_order(accounts)
      and (every account in accounts {
        is_true_account(account, production, one_per_serial(log), result.as_of, sold)
      })
      and every batch, made in production {
        if made > 0 and batch <= weeks.of(result.as_of) {
          any account in accounts { account.first == batch }
        }
      }
  }

  // The table is made from the same counts as those cells.
  claim if succeeds {
    Grid(production, one_per_serial(log), result.as_of, sold) returns counts
      and identical(result.counted, counts)
  }

  // The findings come from those cells.
  claim if succeeds {
    identical(result.analysis, Analysis(result.cells, result.extent))
  }

  // Unless the end is given, a few failures long after a busy log has gone silent aren't believed.
  claim if given_end is none and has_lone_late(one_per_serial(log)) { fails }

  // Otherwise, once it's known when the log ends, only a contradiction or a lack of units is
  // refused.
  claim if given_end is some(day) {
    succeeds == can_be_drawn(production, one_per_serial(log), day, sold)
  }

  claim if given_end is none
      and not has_lone_late(one_per_serial(log))
      and end_of_log(production, one_per_serial(log), today) returns day {
    succeeds == can_be_drawn(production, one_per_serial(log), day, sold)
  }

  failures = one_per_serial(log)
  as_of = match given_end {
    some(day) => day
    none => log_end.guess(production, failures, today) catch mistyped {
      fail refusals.of_mistyped(mistyped, log)
    }
  }

  counted = Grid(production, failures, as_of, sold) catch mismatch {
    fail refusals.of_mismatch(mismatch, log)
  }

  extent = counted.extent() else fail refusals.of_no_units(as_of, has_sales: sold is not none)
  prove every batch in counted.batches {
    every age in 0..batch.sold.size {
      batch.sold[age] <= sales.sold_by(sold, batch.week, batch.made, weeks.of(as_of))
    }
  }

  cells = counted.cells()
  prove every failure in failures {
    if is_by(failure, as_of) {
      grid.has_cell(cells, failure.made_in, weeks.of(failure.failed_on))
    }
  } by {
    grid.had_a_unit(failures, as_of, failure)
  }

  shown = cells.sum(cell => cell.failures)
  Report {
    as_of,
    counted,
    cells,
    extent,
    analysis: Analysis(cells, extent),
    caption: sentences.caption(calls: log.size, failures: failures.size, shown, as_of),
    accounts: if sold is none { none } else { stock.by_batch(counted) },
  }
}

fn one_per_serial(log: [Call]) -> List<Failure> {
  claim result == calls.failures_by_serial(log).values()

  calls.failures_by_serial(log).values()
}

spec fn is_true(
  cell: Cell,
  production: Map<Week, Units>,
  failures: [Failure],
  as_of: Day,
  sold: List<Sale>?,
) -> Bool {
  made = production.get(cell.batch) else return false
  cell.batch <= cell.week <= weeks.of(as_of)
    and cell.failures == grid.count_in_cell(failures, as_of, cell.batch, cell.week)
    and cell.working
      == sales.sold_by(sold, cell.batch, made, cell.week)
        - grid.count_before(failures, as_of, cell.batch, cell.week)
    and cell.working > 0
    and cell.days == grid.days_covered(cell.week, as_of)
}

spec fn is_true_account(
  account: Account,
  production: Map<Week, Units>,
  failures: [Failure],
  as_of: Day,
  sold: List<Sale>?,
) -> Bool {
  made = production.get(account.first) else return false
  account.made == made
    and account.failed == grid.count_before(failures, as_of, account.first, weeks.of(as_of) + 1)
    and account.in_stock == made - sales.sold_by(sold, account.first, made, weeks.of(as_of))
}

spec fn can_be_drawn(
  production: Map<Week, Units>,
  failures: [Failure],
  as_of: Day,
  sold: List<Sale>?,
) -> Bool {
  grid.agrees(production, failures, as_of, sold)
    and any week, made in production { sales.sold_by(sold, week, made, weeks.of(as_of)) > 0 }
}
