// Spots a few failures that come long after a busy log has gone silent. Their dates are probably
// mistyped, and believing them would add weeks of empty cells to every batch.
import ./calls { Failure }
import ./weeks { Week }

pub spec fn has_lone_late(failures: [Failure]) -> Bool {
  any failure in failures { is_before_lone_late(weeks.of(failure.failed_on), failures) }
}

// The four weeks up to `last` have 40 failures or more, the next four have none, and one to three
// come later.
spec fn is_before_lone_late(last: Int, failures: [Failure]) -> Bool {
  count_after(last - 4, failures) - count_after(last, failures) >= 40
    and count_after(last, failures) == count_after(last + 4, failures)
    and 1 <= count_after(last + 4, failures) <= 3
}

spec fn count_after(week: Int, failures: [Failure]) -> Int {
  failures.count(failure => weeks.of(failure.failed_on) > week)
}
