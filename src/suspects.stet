// Decides which runs of production weeks are outlined.
import parallel
import ./added_news
import ./fit { Model, Tally }
import ./grid { Cell, Extent }
import ./patch { Patch }
import ./patch_search
import ./runs { Run, min_ratio }
import ./surges
import ./uneven
import ./weeks { Week }

// `ratio` compares the run with the ordinary batches, at the same ages and in the same weeks.
pub data Suspect { run: Run, ratio: F64 }

// Roughly the share of harmless logs in which some run would pass the test by chance.
const false_alarms = 0.01

// One calendar week is a spike, and is set aside, if it makes a run look this many times as bad.
const spike_ratio = 2.0

// One unbroken run may leave just this many batches, where separate runs have to leave a quarter.
const least_sound = 3

// Any two batches are a steady trend, which may as well come from the calendar and wear.
const least_batches = 3

const short_log_weeks = 104

// Fewer weeks than this are tried one by one.
const shortest_span = 8

// Returns the runs in order. `quiet` has the cells of the weeks that had no surge, and `patches`
// has the runs and the news that only showed at some ages.
pub fn find(quiet: [Cell], patches: [Patch], extent: Extent) -> List<Suspect> {
  claim every suspect in result { is_worse_without_any_week(suspect.run, quiet) }

  batches = batches_in(quiet).size
  if batches < least_batches { return [] }

  quarter = batches.ceil_div(4)
  needed = score_needed(batches, false_alarms)

  var found = List<Run>()
  var set_aside = patches.filter(odd => odd.along == :weeks).flat_map(news => news.weeks())
  var cells = grid.without_weeks(quiet, set_aside)

  // These are judged first, since they would tilt the search for the others.
  var aged = patches.filter(odd => odd.along == :batches).map(odd => {
    Run { first: odd.first, last: odd.last, bands: odd.bands(cells, extent.service) }
  })

  loop {
    others = batches_in(cells)
    candidates = if aged.is_empty() {
      lead = runs.propose(cells, extent, run => has_room(run, found, others, quarter)) else break
      runs.candidates(lead, cells, extent, run => has_room(run, found, others, quarter), needed)
    } else {
      aged.filter(run => has_room(run, found, others, quarter))
    }

    match judge_all(candidates, cells, extent, batches) {
      :cleared if aged.is_empty() => break
      :cleared => {
        aged.clear()
        cells.retain(cell => not patches.any(odd => odd.has(cell, extent.service)))
      }

      // Search again without those weeks, since they may be hiding a real run.
      :rests_on(weeks) => {
        set_aside.extend(weeks)
        cells = grid.without_weeks(cells, weeks)
      }
      :bad(run) => {
        found.push(run)
        aged.retain(other => other != run)
        cells.retain(cell => not run.has(cell.batch))
      }
    }
  }

  // Pieces that leave less than a quarter are one run, even if a shutdown lies between them.
  sound = batches_in(quiet).count(batch => not found.any(run => run.has(batch)))
  joined = if sound < quarter { [spanning(found)] } else { join_neighbors(found) }
  kept = grid.without_weeks(quiet, set_aside)
  measure(
    joined.map(run => uneven.trimmed(run, apart_from(joined, run, kept), extent)),
    kept,
    extent,
  )
}

// Leaves out the batches of `all`, but for those of `run`.
fn apart_from(all: [Run], run: Run, cells: [Cell]) -> List<Cell> {
  cells.filter(cell => run.has(cell.batch) or not all.any(other => other.has(cell.batch)))
}

// Whether enough batches would be left to say what's ordinary, if `run` were outlined as well as
// `found`. `others` has the batches that aren't in `found`.
fn has_room(run: Run, found: [Run], others: [Week], quarter: Int) -> Bool {
  left = others.count(batch => not run.has(batch))
  if left >= quarter { return true }

  whole = spanning(found + [run])
  left >= least_sound and others.all(batch => run.has(batch) or not whole.has(batch))
}

// The shortest run that has all of these in it.
fn spanning(pieces: [Run]) -> Run {
  Run {
    first: pieces.map(piece => piece.first).min() else panic("there's a piece"),
    last: pieces.map(piece => piece.last).max() else panic("there's a piece"),
    bands: pieces.flat_map(piece => piece.bands),
  }
}

type Verdict = cleared | rests_on(List<Week>) | bad(Run)

// Judges each candidate by the batches that aren't in any, and stops at one that isn't cleared.
fn judge_all(candidates: [Run], cells: [Cell], extent: Extent, batches: Int) -> Verdict {
  for run in candidates {
    verdict = judge(run, apart_from(candidates, run, cells), extent, batches)
    if verdict is not :cleared { return verdict }
  }

  :cleared
}

fn judge(run: Run, cells: [Cell], extent: Extent, batches: Int) -> Verdict {
  // A run is only found bad once it has been tried without each calendar week.
  claim if result is :bad(bad) {
    bad == run and every cell in cells {
      can_do_without(cell.week, run, cells, extent, score_needed(batches, false_alarms))
    }
  }

  needed = score_needed(batches, false_alarms)
  evidence = weigh(run, cells, extent) else return :cleared
  if evidence.score < needed { return :cleared }

  strongest = evidence.strongest_week
  other_weeks = grid.without_weeks(cells, [strongest])
  if weigh(run, other_weeks, extent) is some(rest) and evidence.ratio > spike_ratio * rest.ratio {
    return :rests_on([strongest])
  }

  // No one calendar week may decide it, in case that was a surge that went unnoticed.
  if deciding_week(run, cells, extent, strongest, needed) is some(week) { return :rests_on([week]) }

  // Nor may news that mostly reached the owners of some ages fit better.
  if run.bands.is_empty() and patch_search.rival_news(run, cells, extent) is some(news) {
    return :rests_on(news.weeks())
  }

  if added_news.leaves_standing(run, other_weeks, extent, needed) { :bad(run) } else { :cleared }
}

// Whichever calendar week is left out, the run has a higher rate than another batch that's as
// worn. That's the least that a bad run shows, and more than wear and a one-week surge can.
pub spec fn is_worse_without_any_week(run: Run, cells: [Cell]) -> Bool {
  every left_out: Week { is_worse_without(left_out, run, cells) }
}

pub spec fn is_worse_without(left_out: Week?, run: Run, cells: [Cell]) -> Bool {
  any ours in cells {
    any theirs in cells {
      ours.week != left_out and theirs.week != left_out and counts_against(run, ours, theirs)
    }
  }
}

pub spec fn counts_against(run: Run, ours: Cell, theirs: Cell) -> Bool {
  run.first <= ours.batch <= run.last
    and not (run.first <= theirs.batch <= run.last)
    and grid.share_a_time_in_service(ours, theirs)
    and ours.failures > 0
    and ours.failures * (theirs.working * theirs.days)
      > theirs.failures * (ours.working * ours.days)
}

// This check is exact, so it holds whatever the fits get wrong.
fn outlasts_any_week(run: Run, cells: [Cell]) -> Bool {
  claim result == is_worse_without_any_week(run, cells)

  // One pair of cells will do for every week but its own two.
  prove if is_worse_without_any_week(run, cells) { is_worse_without(Week(0), run, cells) }
  (ours, theirs) = worse_pair(run, cells, none) else return false
  worse_pair(run, cells, ours.week) is not none and worse_pair(run, cells, theirs.week) is not none
}

// Finds a cell of the run, and another batch's cell that's as worn with a lower rate.
fn worse_pair(run: Run, cells: [Cell], left_out: Week?) -> (Cell, Cell)? {
  claim (result is not none) == is_worse_without(left_out, run, cells)
  claim if result is some((ours, theirs)) {
    cells.has(ours) and cells.has(theirs) and counts_against(run, ours, theirs)
  }

  for ours in cells {
    if not run.has(ours.batch) or ours.week == left_out or ours.failures <= 0 { continue }
    for theirs in cells {
      if run.has(theirs.batch) or theirs.week == left_out { continue }
      if ours.is_as_worn_as(theirs) and ours.fails_more_than(theirs) { return (ours, theirs) }
    }
  }

  none
}

// Compares all the runs at once with the batches that are left, and drops any that's no longer bad
// enough. Each was judged alone, against batches that may since have turned out to be bad too.
fn measure(bad_runs: [Run], cells: [Cell], extent: Extent) -> List<Suspect> {
  claim every suspect in result { is_worse_without_any_week(suspect.run, cells) }

  if bad_runs.is_empty() { return [] }
  ordinary = cells.first_where(cell => not bad_runs.any(run => run.has(cell.batch))) else return []

  // The batches of an even run share an effect, and those of an uneven one each have their own.
  uneven_runs =
    bad_runs.filter(run => uneven.is_uneven(run, apart_from(bad_runs, run, cells), extent))
  groups = fit.grouped(extent, batch => {
    run = bad_runs.first_where(run => run.has(batch)) else return 0
    1 + (if uneven_runs.has(run) { batch } else { run.first }) - extent.first
  })

  bands = bad_runs.flat_map(run => run.bands)
  model = Model(cells, extent, batches: groups, news: :any_week, bands)

  measured = bad_runs.filter_map(run => {
    own = cells.filter(cell => run.has(cell.batch))
    Suspect { run, ratio: try model.ratio(own, ordinary.batch) }
  })

  still_bad =
    measured.filter(suspect => suspect.ratio >= min_ratio and outlasts_any_week(suspect.run, cells))
  if still_bad.size == bad_runs.size { return still_bad }
  measure(still_bad.map(suspect => copy suspect.run), cells, extent)
}

// A long run may be found in pieces, its worst part first.
fn join_neighbors(pieces: [Run]) -> List<Run> {
  var joined = List<Run>()
  for piece in pieces.sorted_by(piece => piece.first) {
    if edit joined.last() is some(run) and piece.first <= run.last + 1 {
      run.last = max(run.last, piece.last)
      run.bands += piece.bands
    } else {
      joined.push(piece)
    }
  }

  joined
}

// More batches give chance more runs to choose from.
fn score_needed(batches: Int, chance: F64) -> F64 { 2.0 * (F64(batches) / chance).ln() }

fn batches_in(cells: [Cell]) -> List<Week> {
  cells.chunks_by(cell => cell.batch).map(column => column[0].batch)
}

// Returns a calendar week without which the run wouldn't pass.
fn deciding_week(
  run: Run,
  cells: [Cell],
  extent: Extent,
  strongest: Week,
  needed: F64,
  short_log: Int = short_log_weeks,
) -> Week? {
  claim if result is none {
    every cell in cells { can_do_without(cell.week, run, cells, extent, needed) }
  }

  if not passes_without(strongest, strongest, run, cells, extent, needed) { return strongest }

  // A week also acts through the fitted ages, so a weaker one may be what decides. Trying them all
  // takes two fits each, so in a long log a clear case may do without many weeks at once.
  calendar = Set.of(cells.map(cell => cell.week)).keys()
  spared = if extent.oldest_age() >= short_log {
    needless_spans(extent.first, extent.now, run, cells, extent, 2.0 * needed)
  } else {
    []
  }

  deciding = try parallel.find_where(calendar, week => {
    not spared.any(span => span.0 <= week <= span.1)
      and not passes_without(week, week, run, cells, extent, needed)
  })

  calendar[deciding]
}

// Halves the weeks from `first` to `last` until the run passes without them, and returns those
// spans.
fn needless_spans(
  first: Week,
  last: Week,
  run: Run,
  cells: [Cell],
  extent: Extent,
  needed: F64,
) -> List<(Week, Week)> {
  claim every span in result { passes_without(span.0, span.1, run, cells, extent, needed) }

  if last - first + 1 < shortest_span { return [] }
  if passes_without(first, last, run, cells, extent, needed) { return [(first, last)] }

  middle = first + (last - first) / 2
  (earlier, later) = parallel.both_complete(
    () => needless_spans(first, middle, run, cells, extent, needed),
    () => needless_spans(middle + 1, last, run, cells, extent, needed),
  )

  earlier + later
}

// The run passes without this week, or passes twice over without some weeks that include it.
spec fn can_do_without(week: Week, run: Run, cells: [Cell], extent: Extent, needed: F64) -> Bool {
  passes_without(week, week, run, cells, extent, needed) or any first: Week, last: Week {
    first <= week <= last and passes_without(first, last, run, cells, extent, 2.0 * needed)
  }
}

// Leaves out the calendar weeks from `first` to `last`.
fn passes_without(
  first: Week,
  last: Week,
  run: Run,
  cells: [Cell],
  extent: Extent,
  needed: F64,
) -> Bool {
  rest = cells.filter(cell => not (first <= cell.week <= last))
  weigh(run, rest, extent) is some(evidence) and evidence.score >= needed
}

type Evidence {
  ratio: F64,
  score: F64,
  strongest_week: Week,  // the calendar week that adds the most to the score
}

// Compares a fit in which all batches are alike with one in which the run differs, by their
// likelihood ratio. Both give every age and every calendar week an effect of its own, so neither
// wear nor news is evidence, and it doesn't matter which effect a steady trend is put down to.
// Returns none if the run isn't much worse than the other batches, or there are none.
fn weigh(run: Run, cells: [Cell], extent: Extent) -> Evidence? {
  other = try cells.first_where(cell => not run.has(cell.batch))
  apart = run.fit(cells, extent)
  ratio = try apart.ratio(cells.filter(cell => run.has(cell.batch)), other.batch)
  if ratio < min_ratio { return none }

  alike = Model(cells, extent, batches: :alike, news: :any_week)
  var gains = Map<Week, F64>(), others_deviances = List<F64>()
  for at, observed in fit.smoothed_failures(cells) {
    cell = cells[at]
    deviance = Tally { observed, expected: apart.expected(cell) }.deviance()
    gain = Tally { observed, expected: alike.expected(cell) }.deviance() - deviance
    gains.get_or_insert(cell.week, 0.0) += gain
    if not run.has(cell.batch) { others_deviances.push(deviance) }
  }

  // Where the other batches scatter more than chance allows, the evidence counts for less. The
  // run's own cells are left out of that, or a run whose weeks differ would weaken its own case.
  // `patch_search.gain` and `uneven.scatter` say why they have to measure it in other ways.
  scatter = max(others_deviances.sum() / F64(others_deviances.size), 1.0)
  strongest = gains.entry_list().max_by(entry => entry.value) else panic("there are cells")
  score = gains.values().sum() / scatter - run.cost_of_bands()
  Evidence { ratio, score, strongest_week: strongest.key }
}
