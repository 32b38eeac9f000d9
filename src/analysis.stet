// Tells bad batches, wear and news apart, and measures each.
import ./fit { Tally }
import ./grid { Cell, Extent }
import ./surges
import ./suspects { Suspect }
import ./weeks { Week }

// One bar of a profile, for the week or the age `at`. Counting noise alone could put it anywhere
// from `low` to `high`, with about 95% confidence.
pub data Estimate { at: Int, value: F64, low: F64, high: F64 }

// Surges in consecutive weeks. `peak` compares the highest with an average quiet week.
pub data Wave { first: Week, last: Week, peak: F64 }

// A profile has no bar where the log says nothing.
pub data Analysis {
  batches: List<Estimate>,  // times an ordinary batch
  ages: List<Estimate>,     // failures a week per 1,000 units of an ordinary batch, in a quiet week
  weeks: List<Estimate>,    // times an average quiet week
  suspects: List<Suspect>,
  waves: List<Wave>,
}

// A surge needn't keep to the usual pattern of ages, so its cells only count toward its own week.
pub fn Analysis.new(cells: [Cell], extent: Extent) -> Analysis {
  surge_weeks = surges.find(cells, extent)
  quiet = surges.without(cells, surge_weeks)
  bad_runs = suspects.find(quiet, extent)

  var model = fit.each_batch(quiet, extent)
  model.level_batches(quiet, batch => not bad_runs.any(suspect => suspect.run.has(batch)))
  model.center_weeks(quiet)

  by_week = profile(cells, cell => cell.week, cell => model.week_tally(cell))
  Analysis {
    batches: profile(quiet, cell => cell.batch, cell => model.batch_tally(cell)),
    ages: profile(quiet, cell => cell.age(), cell => model.age_tally(cell).scaled(0.001)),
    weeks: by_week,
    suspects: bad_runs,
    waves: join_into_waves(by_week.filter(week => surge_weeks.has(Week(week.at)))),
  }
}

fn profile(cells: [Cell], place: fn(Cell) -> Int, tally_of: fn(Cell) -> Tally) -> List<Estimate> {
  var totals = Map<Int, Tally>()
  for cell in cells {
    tally = tally_of(cell)
    if tally.expected > 0.0 {
      edit total = totals.get_or_insert(place(cell), Tally {})
      total = total.plus(tally)
    }
  }

  totals.map((at, total) => estimate(at, total)).sorted_by(bar => bar.at)
}

// The square root of a Poisson count has a standard deviation of about a half.
fn estimate(at: Int, tally: Tally) -> Estimate {
  Estimate {
    at,
    value: tally.observed / tally.expected,
    low: max(tally.observed.sqrt() - 1.0, 0.0).powi(2) / tally.expected,
    high: ((tally.observed + 1.0).sqrt() + 1.0).powi(2) / tally.expected,
  }
}

fn join_into_waves(surge_weeks: [Estimate]) -> List<Wave> {
  var waves = List<Wave>()
  for week in surge_weeks {
    if edit waves.last() is some(wave) and wave.last + 1 == week.at {
      wave = Wave { ..wave, last: week.at, peak: max(wave.peak, week.value) }
    } else {
      waves.push(Wave { first: week.at, last: week.at, peak: week.value })
    }
  }

  waves
}

pub const no_suspect = "No run of production weeks stands out."

pub fn describe_suspect(suspect: Suspect) -> Text {
  span = weeks.span_name(suspect.run.first, suspect.run.last)
  "Suspect run: units made in {span} fail at {times(suspect.ratio)} the rate of the others."
}

pub fn describe_wave(wave: Wave) -> Text {
  span = weeks.span_name(wave.first, wave.last)
  "Surge: failures across the batches rose to {times(wave.peak)} a quiet week's in {span}."
}

// A ratio to almost no failures has no meaningful digits.
fn times(ratio: F64) -> Text {
  if ratio > 100.0 { "over 100×" } else { "{ratio.to_fixed(1)}×" }
}
