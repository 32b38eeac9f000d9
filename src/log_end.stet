// Guesses which day the log ends with, when --as-of doesn't say. The guess follows the latest
// failure, so one mistyped date would add weeks of empty cells to every batch. The three rules that
// refuse such a date are all here.
import ./calls { Failure }
import ./grid { Units }
import ./weeks { Day, Week }

// The signs of a mistyped date, in the order that they're looked for.
pub type Mistyped =
  | lone_late(silent_after: Week)
  | idle_years(from: Week, to: Week)
  | in_future(Day)

pub fn guess(production: Map<Week, Units>, failures: [Failure], today: Day) -> Day {
  claim if has_lone_late(failures) { fails }
  claim if succeeds {
    end_of_log(production, failures, today) returns day and result == day
  }

  claim if not has_lone_late(failures) and end_of_log(production, failures, today) returns _ {
    succeeds
  }

  if week_before_silence(failures) is some(week) { fail Mistyped.lone_late(week) }
  end_of_log(production, failures, today)
}

// The log ends with its last week, or with today if that week isn't over.
pub fn end_of_log(production: Map<Week, Units>, failures: [Failure], today: Day) -> Day {
  claim if succeeds {
    has_come(result, failures, today) and every failure in failures { is_by(failure, result) }
  }

  // Today's date makes no difference to a log whose last week is over.
  claim if last_sunday(production, failures) returns sunday
      and sunday.day_number() <= today.day_number() {
    succeeds and result == sunday
  }

  // It's a reason to refuse a log only if a failure is later than tomorrow.
  claim if last_sunday(production, failures) returns _ {
    fails == any failure in failures { failure.failed_on.day_number() > today.day_number() + 1 }
  }

  sunday = last_sunday(production, failures)
  var local_today = today
  for failure in failures {
    days_ahead = failure.failed_on.day_number() - today.day_number()
    if days_ahead == 1 { local_today = failure.failed_on }
    if days_ahead > 1 { fail Mistyped.in_future(failure.failed_on) }
  }

  if sunday.day_number() <= local_today.day_number() { sunday } else { local_today }
}

pub spec fn is_by(failure: Failure, day: Day) -> Bool {
  failure.failed_on.day_number() <= day.day_number()
}

// `today` is in UTC, so a failure may show that it's already tomorrow at the hotline.
pub spec fn has_come(day: Day, failures: [Failure], today: Day) -> Bool {
  days_ahead = day.day_number() - today.day_number()
  days_ahead <= 0 or (days_ahead == 1 and any failure in failures { failure.failed_on == day })
}

// Ten years without production or a failure.
const longest_likely_gap = 522

// The end of the week of the latest failure, or of the last batch if nothing has failed.
fn last_sunday(production: Map<Week, Units>, failures: [Failure]) -> Day {
  claim if succeeds {
    result.weekday() == 7 and every failure in failures { is_by(failure, result) }
  }

  claim if succeeds and not failures.is_empty() {
    any failure in failures { weeks.of(failure.failed_on) == weeks.of(result) }
  }

  // It's refused only if ten years go by with no production and no failure.
  claim if fails {
    any quiet_after: Week {
      is_busy(quiet_after, production, failures)
        and (any later: Week { later > quiet_after and is_busy(later, production, failures) })
        and every week in quiet_after + 1..=quiet_after + 522 {
          not is_busy(week, production, failures)
        }
    }
  }

  failed_in = failures.map(failure => weeks.of(failure.failed_on))
  made_in = production.filter_map((week, made) => if made > 0 { week } else { none })
  last = failed_in.max() else made_in.max() else panic("some units were made")

  // One mistyped year would otherwise add decades of imaginary service to every batch.
  busy = (made_in + failed_in).filter(week => week <= last).sorted()
  for at in 1..busy.size {
    if busy[at] - busy[at - 1] > longest_likely_gap {
      prove is_busy(busy[at - 1], production, failures) and is_busy(busy[at], production, failures)
      prove every week in busy[at - 1] + 1..busy[at] { not busy.has(Week(week)) }
      prove every week in busy[at - 1] + 1..busy[at] { not is_busy(week, production, failures) }
      fail Mistyped.idle_years(busy[at - 1], busy[at])
    }
  }

  weeks.sunday(last)
}

spec fn is_busy(week: Int, production: Map<Week, Units>, failures: [Failure]) -> Bool {
  (any batch, made in production { batch == week and made > 0 })
    or any failure in failures { weeks.of(failure.failed_on) == week }
}

const silent_weeks = 4
const most_late = 3
const busy_weeks = 4
const least_busy = 40

// Spots a few failures that come long after a busy log has gone silent. Returns the week of the
// last failure before that silence.
fn week_before_silence(failures: [Failure]) -> Week? {
  claim (result is not none) == has_lone_late(failures)
  claim if result is some(last) { is_before_lone_late(last, failures) }

  failed_in = Set.of(failures.map(failure => weeks.of(failure.failed_on))).keys().sorted()
  prove every week in failed_in {
    any failure in failures { weeks.of(failure.failed_on) == week }
  }

  prove every failure in failures { failed_in.has(weeks.of(failure.failed_on)) }
  for at, last in reverse failed_in {
    invariant every week in failed_in[at..] { not is_before_lone_late(week, failures) }

    late = later_than(last, failures)
    if late > most_late {
      prove every week in failed_in[..at] { count_after(week, failures) >= late }
      return none
    }

    is_silent = later_than(last + silent_weeks, failures) == late
    was_busy = later_than(last - busy_weeks, failures) - late >= least_busy
    if late > 0 and is_silent and was_busy { return last }
  }

  none
}

fn later_than(week: Int, failures: [Failure]) -> Int {
  failures.count(failure => weeks.of(failure.failed_on) > week)
}

pub spec fn has_lone_late(failures: [Failure]) -> Bool {
  any failure in failures { is_before_lone_late(weeks.of(failure.failed_on), failures) }
}

// The four weeks up to `last` have 40 failures or more, the next four have none, and one to three
// come later.
spec fn is_before_lone_late(last: Int, failures: [Failure]) -> Bool {
  count_after(last - 4, failures) - count_after(last, failures) >= 40
    and count_after(last, failures) == count_after(last + 4, failures)
    and 1 <= count_after(last + 4, failures) <= 3
}

spec fn count_after(week: Int, failures: [Failure]) -> Int {
  failures.count(failure => weeks.of(failure.failed_on) > week)
}
