// Spots a few failures that come long after a busy log has gone silent. Their dates are probably
// mistyped, and believing them would add weeks of empty cells to every batch.
import ./calls { Failure }
import ./weeks { Week }

const silent_weeks = 4
const most_late = 3
const busy_weeks = 4
const least_busy = 40

// Returns the week of the last failure before such a silence.
pub fn last_week_before(failures: [Failure]) -> Week? {
  claim (result is not none) == has_lone_late(failures)
  claim if result is some(last) { is_before_lone_late(last, failures) }

  failed_in = Set.of(failures.map(failure => weeks.of(failure.failed_on))).keys().sorted()
  prove every week in failed_in {
    any failure in failures { weeks.of(failure.failed_on) == week }
  }

  prove every failure in failures { failed_in.has(weeks.of(failure.failed_on)) }
  for at, last in reverse failed_in {
    invariant every week in failed_in[at..] { not is_before_lone_late(week, failures) }

    late = later_than(last, failures)
    if late > most_late {
      prove every week in failed_in[..at] { count_after(week, failures) >= late }
      return none
    }

    is_silent = later_than(last + silent_weeks, failures) == late
    was_busy = later_than(last - busy_weeks, failures) - late >= least_busy
    if late > 0 and is_silent and was_busy { return last }
  }

  none
}

fn later_than(week: Int, failures: [Failure]) -> Int {
  failures.count(failure => weeks.of(failure.failed_on) > week)
}

pub spec fn has_lone_late(failures: [Failure]) -> Bool {
  any failure in failures { is_before_lone_late(weeks.of(failure.failed_on), failures) }
}

// The four weeks up to `last` have 40 failures or more, the next four have none, and one to three
// come later.
spec fn is_before_lone_late(last: Int, failures: [Failure]) -> Bool {
  count_after(last - 4, failures) - count_after(last, failures) >= 40
    and count_after(last, failures) == count_after(last + 4, failures)
    and 1 <= count_after(last + 4, failures) <= 3
}

spec fn count_after(week: Int, failures: [Failure]) -> Int {
  failures.count(failure => weeks.of(failure.failed_on) > week)
}
