// Says why a log can't be drawn, though each of its rows could be read.
import ./calls { Call, Failure }
import ./grid { Mismatch }
import ./log_end { Mistyped }
import ./weeks { Day, Week }

pub data Refusal { message: Text }

pub fn of_mismatch(mismatch: Mismatch, log: [Call]) -> Refusal {
  message = match mismatch {
    :never_made(failure) => "{unit(failure, log)}, which the production figures don't list"
    :failed_before_made(failure) => "{unit(failure, log)}, but failed on {failure.failed_on}"
    :too_many_failures(week) => "more units from {weeks.name(week)} failed than were made"
    :oversold(week) => "more units from {weeks.name(week)} were sold than were made"
    :failed_unsold(batch, week) =>
      "by {weeks.name(week)}, more units from {weeks.name(batch)} had failed than were sold"
  }

  Refusal { message }
}

fn unit(failure: Failure, log: [Call]) -> Text {
  call = log.first_where(call => call.failure == failure) else panic("a failure comes from a call")
  "serial {call.serial} was made in {weeks.name(failure.made_in)}"
}

pub fn of_mistyped(mistyped: Mistyped, log: [Call]) -> Refusal {
  (problem, part) = match mistyped {
    :lone_late(silent_after) => (first_late(silent_after, log), "date")
    :idle_years(from, to) => ("nothing happens from {weeks.span_name(from, to)}", "year")
    :in_future(day) => ("a failure on {day} is in the future", "date")
  }

  Refusal { message: "{problem}: correct the {part}, or give --as-of" }
}

// Names the earliest failure after the week `last`.
fn first_late(last: Week, log: [Call]) -> Text {
  late = calls.failures_by_serial(log).filter_map((serial, failure) => {
    if weeks.of(failure.failed_on) > last { (failure.failed_on, Text(serial)) } else { none }
  })

  (date, serial) = late.min() else panic("a failure follows the silence")
  "serial {serial} failed on {date}, after four or more weeks with no failure"
}

pub fn of_no_units(as_of: Day, has_sales: Bool) -> Refusal {
  verb = if has_sales { "sold" } else { "made" }
  Refusal { message: "no units had been {verb} by {as_of}" }
}
