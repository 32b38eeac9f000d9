// Puts the findings into words, for standard error and for the picture's heading.
import ./analysis { Wave }
import ./report { Report }
import ./runs { Run }
import ./stock { Account }
import ./suspects { Suspect }
import ./weeks { Day }

// Says what was counted. Of all the `failures` in the log, `shown` are by the day `as_of`.
pub fn caption(calls: Int, failures: Int, shown: Int, as_of: Day) -> Text {
  var text = "{shown.with_noun("failure", "failures")} up to {as_of}"
  text += ", from {calls.with_noun("call", "calls")}"
  text += " ({(calls - failures).with_noun("repeat", "repeats")}"
  if shown < failures { text += ", {(failures - shown).with_commas()} failed later" }
  text + ")."
}

// What was found, a sentence to a line.
pub fn findings(found: Report) -> List<Text> {
  var lines = List<Text>()
  for suspect in found.analysis.suspects {
    lines.push(describe_suspect(suspect))
    if found.accounts is some(batches) { lines.push(describe_run(suspect.run, batches)) }
  }

  if lines.is_empty() { lines.push(no_suspect) }
  lines += found.analysis.waves.map(wave => describe_wave(wave))
  if found.accounts is some(batches) {
    lines += stock.unsold(batches).map(stretch => describe_unsold(stretch))
  }

  lines
}

pub const no_suspect = "No run of production weeks stands out."

pub fn describe_suspect(suspect: Suspect) -> Text {
  span = weeks.span_name(suspect.run.first, suspect.run.last)
  "Suspect run: units made in {span} fail at {times(suspect.ratio)} the rate of the others."
}

pub fn describe_wave(wave: Wave) -> Text {
  span = weeks.span_name(wave.first, wave.last)
  "Surge: failures across the batches rose to {times(wave.peak)} a quiet week's in {span}."
}

// A ratio to almost no failures has no meaningful digits.
fn times(ratio: F64) -> Text {
  if ratio > 100.0 { "over 100×" } else { "{ratio.to_fixed(1)}×" }
}

pub fn describe_run(run: Run, batches: [Account]) -> Text {
  sum = stock.total(batches, run.first, run.last)
  sold = "{sum.failed.with_commas()} failed, {sum.in_service.with_commas()} in service"
  "In that run: {sum.made.with_commas()} made, {sold}, {sum.in_stock.with_commas()} in stock."
}

fn describe_unsold(stretch: Account) -> Text {
  span = weeks.span_name(stretch.first, stretch.last)
  "Not sold yet: {span} ({stretch.in_stock.with_commas()} in stock)."
}
