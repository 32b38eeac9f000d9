// The hotline's calls, and the failures that they're about.
import ./weeks { Day, Week }

pub data Failure { made_in: Week, failed_on: Day }

pub data Call { serial: Text, failure: Failure }

// Calls about one unit may disagree. Ranking them like this makes the log's order irrelevant.
fn Failure.is_before(self, other: Failure) -> Bool {
  (@failed_on.day_number(), @made_in) < (other.failed_on.day_number(), other.made_in)
}

// Returns one failure for each serial number.
pub fn failures_by_serial(calls: [Call]) -> Map<Text, Failure> {
  // No unit that was called about is lost, and its failure is the earliest that anyone reported.
  claim every call in calls {
    result.get(call.serial) is some(kept)
      and kept.failed_on.day_number() <= call.failure.failed_on.day_number()
  }

  // Of the calls that give that date, the earliest production week wins.
  claim every call in calls {
    if result.get(call.serial) is some(kept) and kept.failed_on == call.failure.failed_on {
      kept.made_in <= call.failure.made_in
    }
  }

  // No failure is made up.
  claim every serial, kept in result {
    any call in calls { call.serial == serial and call.failure == kept }
  }

  var failures = Map<Text, Failure>()
  for call in calls {
    if failures.get(call.serial) is some(kept) and not call.failure.is_before(kept) { continue }
    failures[call.serial] = call.failure
  }

  failures
}
