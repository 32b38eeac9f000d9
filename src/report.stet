// Works out all that the command has to say about a log.
import ./analysis { Analysis }
import ./calls { Call, Failure }
import ./grid { Cell, Extent, Grid, Mismatch, Units }
import ./input { Invalid }
import ./weeks { Day, Week }

pub data Report {
  cells: List<Cell>,
  extent: Extent,
  analysis: Analysis,
  caption: Text,  // what was counted
}

// Ten years without production or a failure.
const longest_likely_gap = 522

pub fn Report.new(production: Map<Week, Units>, log: [Call], given_end: Day?) -> Report {
  failures = calls.failures_by_serial(log).values()
  as_of = given_end else end_of_log(production, failures)
  counted = Grid(production, failures, as_of) catch mismatch { fail explain(mismatch, log) }
  extent = counted.extent() else fail Invalid { message: "no units had been made by {as_of}" }
  cells = counted.cells()

  shown = cells.sum(cell => cell.failures)
  var caption = "{shown.with_noun("failure", "failures")} up to {as_of}"
  caption += ", from {log.size.with_noun("call", "calls")}"
  caption += " ({(log.size - failures.size).with_noun("repeat", "repeats")}"
  if shown < failures.size {
    caption += ", {(failures.size - shown).with_commas()} failed later"
  }

  Report { cells, extent, analysis: Analysis(cells, extent), caption: caption + ")." }
}

// The log ends with the week of its latest failure, or of the last batch if nothing has failed.
fn end_of_log(production: Map<Week, Units>, failures: [Failure]) -> Day {
  failed_in = failures.map(failure => weeks.of(failure.failed_on))
  made_in = production.filter_map((week, made) => if made > 0 { week } else { none })
  last = failed_in.max() else made_in.max() else panic("some units were made")

  // One mistyped year would otherwise add decades of imaginary service to every batch.
  busy = (made_in + failed_in).filter(week => week <= last).sorted()
  for at in 1..busy.size {
    if busy[at] - busy[at - 1] > longest_likely_gap {
      gap = weeks.span_name(busy[at - 1], busy[at])
      fail Invalid { message: "nothing happens from {gap}: correct the year, or give --as-of" }
    }
  }

  weeks.sunday(last)
}

fn explain(mismatch: Mismatch, log: [Call]) -> Invalid {
  message = match mismatch {
    :never_made(failure) => "{unit(failure, log)}, which the production figures don't list"
    :failed_before_made(failure) => "{unit(failure, log)}, but failed on {failure.failed_on}"
    :too_many_failures(week) => "more units from {weeks.name(week)} failed than were made"
  }

  Invalid { message }
}

fn unit(failure: Failure, log: [Call]) -> Text {
  call = log.first_where(call => call.failure == failure) else panic("a failure comes from a call")
  "serial {call.serial} was made in {weeks.name(failure.made_in)}"
}

// What was found, a sentence to a line.
pub fn Report.findings(self) -> List<Text> {
  var lines = @analysis.suspects.map(suspect => analysis.describe_suspect(suspect))
  if lines.is_empty() { lines.push(analysis.no_suspect) }
  lines + @analysis.waves.map(wave => analysis.describe_wave(wave))
}
