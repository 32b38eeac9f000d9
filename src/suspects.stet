// Decides which runs of production weeks are outlined.
import ./added_news
import ./exact_check { is_worse_without_any_week, outlasts_any_week }
import ./fit { Model }
import ./grid { Cell, Extent }
import ./leave_out { can_do_without, deciding_week }
import ./patch_search { Patches }
import ./runs { Run, min_ratio }
import ./scoring { score_needed, weigh }
import ./uneven
import ./weeks { Week }

// `ratio` compares the run with the ordinary batches, at the same ages and in the same weeks.
pub data Suspect { run: Run, ratio: F64 }

// One calendar week is a spike, and is set aside, if it makes a run look this many times as bad.
const spike_ratio = 2.0

// One unbroken run may leave just this many batches, where separate runs have to leave a quarter.
const least_sound = 3

// Any two batches are a steady trend, which may as well come from the calendar and wear.
const least_batches = 3

// Returns the runs in order. `quiet` has the cells of the weeks that had no surge, and `patches`
// has the runs and the news that only showed at some ages.
pub fn find(quiet: [Cell], patches: Patches, extent: Extent) -> List<Suspect> {
  claim every suspect in result { is_worse_without_any_week(suspect.run, quiet) }

  batches = batches_in(quiet).size
  if batches < least_batches { return [] }

  quarter = batches.ceil_div(4)
  needed = score_needed(batches)

  var found = List<Run>()
  var set_aside = patches.news.flat_map(news => news.weeks())
  var cells = grid.without_weeks(quiet, set_aside)

  // These are judged first, since they would tilt the search for the others.
  var aged = patches.runs.map(odd => Run.of_patch(odd, cells, extent))

  loop {
    others = batches_in(cells)
    candidates = if aged.is_empty() {
      lead = runs.propose(cells, extent, run => has_room(run, found, others, quarter)) else break
      runs.candidates(lead, cells, extent, run => has_room(run, found, others, quarter), needed)
    } else {
      aged.filter(run => has_room(run, found, others, quarter))
    }

    match judge_all(candidates, cells, extent, batches) {
      :cleared if aged.is_empty() => break
      :cleared => {
        aged.clear()
        cells.retain(cell => not patches.runs.any(odd => odd.has(cell, extent.service)))
      }

      // Search again without those weeks, since they may be hiding a real run.
      :rests_on(weeks) => {
        set_aside.extend(weeks)
        cells = grid.without_weeks(cells, weeks)
      }
      :bad(run) => {
        found.push(run)
        aged.retain(other => other != run)
        cells.retain(cell => not run.has(cell.batch))
      }
    }
  }

  // Pieces that leave less than a quarter are one run, even if a shutdown lies between them.
  sound = batches_in(quiet).count(batch => not found.any(run => run.has(batch)))
  joined = if sound < quarter { [spanning(found)] } else { join_neighbors(found) }
  kept = grid.without_weeks(quiet, set_aside)
  measure(
    joined.map(run => uneven.trimmed(run, apart_from(joined, run, kept), extent)),
    kept,
    extent,
  )
}

// Leaves out the batches of `all`, but for those of `run`.
fn apart_from(all: [Run], run: Run, cells: [Cell]) -> List<Cell> {
  cells.filter(cell => run.has(cell.batch) or not all.any(other => other.has(cell.batch)))
}

// Whether enough batches would be left to say what's ordinary, if `run` were outlined as well as
// `found`. `others` has the batches that aren't in `found`.
fn has_room(run: Run, found: [Run], others: [Week], quarter: Int) -> Bool {
  left = others.count(batch => not run.has(batch))
  if left >= quarter { return true }

  whole = spanning(found + [run])
  left >= least_sound and others.all(batch => run.has(batch) or not whole.has(batch))
}

// The shortest run that has all of these in it.
fn spanning(pieces: [Run]) -> Run {
  Run {
    first: pieces.map(piece => piece.first).min() else panic("there's a piece"),
    last: pieces.map(piece => piece.last).max() else panic("there's a piece"),
    bands: pieces.flat_map(piece => piece.bands),
  }
}

type Verdict = cleared | rests_on(List<Week>) | bad(Run)

// Judges each candidate by the batches that aren't in any, and stops at one that isn't cleared.
fn judge_all(candidates: [Run], cells: [Cell], extent: Extent, batches: Int) -> Verdict {
  for run in candidates {
    verdict = judge(run, apart_from(candidates, run, cells), extent, batches)
    if verdict is not :cleared { return verdict }
  }

  :cleared
}

fn judge(run: Run, cells: [Cell], extent: Extent, batches: Int) -> Verdict {
  // A run is only found bad once it has been tried without each calendar week.
  claim if result is :bad(bad) {
    bad == run and every cell in cells {
      can_do_without(cell.week, run, cells, extent, score_needed(batches))
    }
  }

  needed = score_needed(batches)
  evidence = weigh(run, cells, extent) else return :cleared
  if evidence.score < needed { return :cleared }

  strongest = evidence.strongest_week
  other_weeks = grid.without_weeks(cells, [strongest])
  if weigh(run, other_weeks, extent) is some(rest) and evidence.ratio > spike_ratio * rest.ratio {
    return :rests_on([strongest])
  }

  // No one calendar week may decide it, in case that was a surge that went unnoticed.
  if deciding_week(run, cells, extent, strongest, needed) is some(week) { return :rests_on([week]) }

  // Nor may news that mostly reached the owners of some ages fit better.
  if run.is_as_bad_at_every_age() and patch_search.rival_news(run, cells, extent) is some(news) {
    return :rests_on(news.weeks())
  }

  if added_news.leaves_standing(run, other_weeks, extent, needed) { :bad(run) } else { :cleared }
}

// Compares all the runs at once with the batches that are left, and drops any that's no longer bad
// enough. Each was judged alone, against batches that may since have turned out to be bad too.
fn measure(bad_runs: [Run], cells: [Cell], extent: Extent) -> List<Suspect> {
  claim every suspect in result { is_worse_without_any_week(suspect.run, cells) }

  if bad_runs.is_empty() { return [] }
  ordinary = cells.first_where(cell => not bad_runs.any(run => run.has(cell.batch))) else return []

  // The batches of an even run share an effect, and those of an uneven one each have their own.
  uneven_runs =
    bad_runs.filter(run => uneven.is_uneven(run, apart_from(bad_runs, run, cells), extent))
  groups = fit.grouped(extent, batch => {
    run = bad_runs.first_where(run => run.has(batch)) else return 0
    1 + (if uneven_runs.has(run) { batch } else { run.first }) - extent.first
  })

  bands = bad_runs.flat_map(run => run.bands)
  model = Model(cells, extent, batches: groups, news: :any_week, bands)

  measured = bad_runs.filter_map(run => {
    own = cells.filter(cell => run.has(cell.batch))
    Suspect { run, ratio: try model.ratio(own, ordinary.batch) }
  })

  still_bad =
    measured.filter(suspect => suspect.ratio >= min_ratio and outlasts_any_week(suspect.run, cells))
  if still_bad.size == bad_runs.size { return still_bad }
  measure(still_bad.map(suspect => copy suspect.run), cells, extent)
}

// A long run may be found in pieces, its worst part first.
fn join_neighbors(pieces: [Run]) -> List<Run> {
  var joined = List<Run>()
  for piece in pieces.sorted_by(piece => piece.first) {
    if edit joined.last() is some(run) and piece.first <= run.last + 1 {
      run.last = max(run.last, piece.last)
      run.bands += piece.bands
    } else {
      joined.push(piece)
    }
  }

  joined
}

fn batches_in(cells: [Cell]) -> List<Week> {
  cells.chunks_by(cell => cell.batch).map(column => column[0].batch)
}
