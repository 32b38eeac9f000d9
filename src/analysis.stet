// Tells bad batches, wear and news apart, and measures each.
import ./exact_check
import ./fit { Model, Tally }
import ./grid { Cell, Extent }
import ./patch_search
import ./ranges { Estimate, profile }
import ./surges
import ./suspects { Survey, Suspect }
import ./weeks { Week }

// Surges in consecutive weeks. `peak` compares the highest with an average quiet week.
pub data Wave { first: Week, last: Week, peak: F64 }

// A profile has no bar where the log says nothing.
pub data Analysis {
  batches: List<Estimate>,  // times an ordinary batch
  ages: List<Estimate>,     // failures a week per 1,000 units of an ordinary batch, in a quiet week
  weeks: List<Estimate>,    // times an average quiet week
  suspects: List<Suspect>,
  waves: List<Wave>,
}

// A surge needn't keep to the usual pattern of ages, so its cells only count toward its own week.
pub fn Analysis.new(cells: [Cell], extent: Extent) -> Analysis {
  // The runs are judged without the weeks that are marked as surges. The patches that they're given
  // were found before that, and may have used those weeks.
  claim identical(
    result.suspects,
    suspects.find(
      grid.without_weeks(cells, Survey(cells, extent).surges),
      Survey(cells, extent).patches,
      extent,
    ),
  )

  claim every wave in result.waves {
    every week in wave.first..=wave.last { Survey(cells, extent).surges.has(Week(week)) }
  }

  // No outline rests on those weeks and one more.
  claim every suspect in result.suspects {
    exact_check.is_worse_without_any_week(
      suspect.run,
      grid.without_weeks(cells, Survey(cells, extent).surges),
    )
  }

  // With nothing but wear and one odd week, nothing is outlined, whatever happened in that week.
  claim every surge: Week {
    if are_alike_outside(surge, cells) { result.suspects.is_empty() }
  }

  survey = Survey(cells, extent)
  quiet = grid.without_weeks(cells, survey.surges)
  bad_runs = suspects.find(quiet, survey.patches, extent)
  prove every surge: Week {
    if are_alike_outside(surge, cells) { bad_runs.is_empty() }
  } by {
    // A run would be worse than some batch outside that week, where they are all alike.
    prove bad_runs.is_empty() or exact_check.is_worse_without(surge, bad_runs[0].run, quiet)
  }

  // News for the owners of some ages may not be marked as a surge, but would bend the profiles as
  // much.
  brief_news = survey.patches.news.filter(news => news.weeks().size <= surges.longest)
  calm = patch_search.outside(brief_news, quiet)
  model = fit_effects(calm, extent, bad_runs)
  refitted = ranges.refits(model, calm, redrawn => fit_effects(redrawn, extent, bad_runs))
  by_batch = profile(calm, model, refitted, cell => cell.batch, Model.batch_tally)
  by_age = match extent.service {
    some(service) => ranges.wear_profile(calm, model, refitted, service)
    none => profile(calm, model, refitted, Cell.age, age_tally_per_1000)
  }

  by_week = profile(cells, model, refitted, cell => cell.week, Model.week_tally)
  Analysis {
    batches: by_batch,
    ages: by_age,
    weeks: by_week,
    suspects: bad_runs,
    waves: join_into_waves(by_week.filter(week => survey.surges.has(Week(week.at)))),
  }
}

// Outside one calendar week, cells that have a time in service in common fail at the same rate.
spec fn are_alike_outside(week: Week, cells: [Cell]) -> Bool {
  every a in cells {
    every b in cells {
      if a.week != week and b.week != week and grid.share_a_time_in_service(a, b) {
        a.failures * (b.working * b.days) == b.failures * (a.working * a.days)
      }
    }
  }
}

// An ordinary batch and an average quiet week have effects of 1.
fn fit_effects(quiet: [Cell], extent: Extent, bad_runs: [Suspect]) -> Model {
  bad = Set.of(bad_runs.flat_map(suspect => suspect.run.batches()))
  bands = bad_runs.flat_map(suspect => suspect.run.bands)
  var model = Model(quiet, extent, batches: :around_ordinary(bad), news: :least, bands)
  model.center_weeks(quiet)
  model
}

fn age_tally_per_1000(model: Model, cell: Cell) -> Tally { model.age_tally(cell).scaled(0.001) }

fn join_into_waves(surge_weeks: [Estimate]) -> List<Wave> {
  claim every wave in result {
    every week in wave.first..=wave.last {
      any bar in surge_weeks { bar.at == week }
    }
  }

  var waves = List<Wave>()
  for week in surge_weeks {
    if edit waves.last() is some(wave) and wave.last + 1 == week.at {
      wave = Wave { ..wave, last: week.at, peak: max(wave.peak, week.value) }
    } else {
      waves.push(Wave { first: week.at, last: week.at, peak: week.value })
    }
  }

  waves
}
