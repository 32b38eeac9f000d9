// Decides which runs of production weeks are outlined. The verdict has eight steps, which are
// numbered in `Survey.new` and `find`. The rest of the file follows in the same order.
import ./added_news
import ./exact_check { is_worse_without_any_week, outlasts_any_week }
import ./fit { Model }
import ./grid { Cell, Extent }
import ./leave_out { can_do_without, deciding_week }
import ./patch { Patch }
import ./patch_search { Patches }
import ./runs { Run, min_ratio }
import ./scoring { score_needed, weigh }
import ./surges
import ./uneven
import ./weeks { Week }

// `ratio` compares the run with the ordinary batches, at the same ages and in the same weeks.
pub data Suspect { run: Run, ratio: F64 }

// What has to be known before the runs can be judged.
pub data Survey { surges: List<Week>, patches: Patches }

pub fn Survey.new(cells: [Cell], extent: Extent) -> Survey {
  // 1. Find the weeks in which calls rose across the batches.
  raised = surges.find(cells, extent)

  // 2. Find the runs and the news that only show at some ages. Each broad surge could be a patch
  // too, and finding those would only take time.
  broad = surges.broad(raised, cells, extent)
  patches = patch_search.find(grid.without_weeks(cells, broad), extent)
  if patches.runs.is_empty() { return Survey { surges: raised, patches } }

  // 3. Such a run crosses a few weeks as a surge does, so look for the surges again without it.
  Survey { surges: surges.find(patch_search.outside(patches.runs, cells), extent), patches }
}

// Any two batches are a steady trend, which may as well come from the calendar and wear.
const least_batches = 3

// Returns the runs in order. `quiet` has the cells of the weeks that the survey found no surge in.
pub fn find(quiet: [Cell], patches: Patches, extent: Extent) -> List<Suspect> {
  claim every suspect in result { is_worse_without_any_week(suspect.run, quiet) }

  batches = batches_in(quiet)
  if batches.size < least_batches { return [] }

  // 4. Leave out the weeks of news that only reached the owners of some ages.
  news_weeks = patches.news.flat_map(news => news.weeks())
  var search = Search {
    extent,
    batch_count: batches.size,
    cells: grid.without_weeks(quiet, news_weeks),
    set_aside: news_weeks,
  }

  // 5. Judge the runs that fail at some ages, which would tilt the search for the others.
  search.judge_patches(patches.runs)

  // 6. Propose the run that looks the worst, and judge it, until no more are bad.
  search.judge_proposals()

  // 7. Join the pieces of each run, and take off the ends that only its slope made look bad.
  kept = grid.without_weeks(quiet, search.set_aside)
  joined = search.joined_runs(batches)
  trimmed = joined.map(run => uneven.trimmed(run, apart_from(joined, run, kept), extent))

  // 8. Measure the runs together, and drop any that's then too mild, or fails the exact check.
  measure(trimmed, kept, extent)
}

// How far the search for bad runs has got.
type Search {
  extent: Extent,
  batch_count: Int,       // at the start
  cells: List<Cell>,      // those that are still to be explained
  set_aside: List<Week>,  // calendar weeks that are no evidence against any batch
  bad: List<Run> = [],
}

fn Search.judge_patches(edit self, patches: [Patch]) {
  candidates = patches.map(odd => Run.of_patch(odd, @cells, @extent))
  loop {
    room = @room()
    if not @advance(candidates.filter(run => not @bad.has(run) and room.allows(run))) { break }
  }

  // The patches that were cleared would still tilt the search.
  service = @extent.service
  @cells.retain(cell => not patches.any(odd => odd.has(cell, service)))
}

fn Search.judge_proposals(edit self) {
  needed = score_needed(@batch_count)
  loop {
    room = @room()
    lead = runs.propose(@cells, @extent, run => room.allows(run)) else break
    candidates = runs.candidates(lead, @cells, @extent, run => room.allows(run), needed)
    if not @advance(candidates) { break }
  }
}

// Judges each candidate by the batches that aren't in any, and acts on the first that isn't
// cleared. Returns false if there's none.
fn Search.advance(edit self, candidates: [Run]) -> Bool {
  for run in candidates {
    match judge(run, apart_from(candidates, run, @cells), @extent, @batch_count) {
      :cleared => continue

      // The search goes on without those weeks, since they may be hiding a real run.
      :rests_on(weeks) => {
        @set_aside.extend(weeks)
        @cells = grid.without_weeks(@cells, weeks)
      }
      :bad(bad) => {
        @cells.retain(cell => not bad.has(cell.batch))
        @bad.push(bad)
      }
    }

    return true
  }

  false
}

// Some batches have to be left to say what's ordinary. `others` has those that aren't in `bad`.
type Room { bad: List<Run>, others: List<Week>, quarter: Int }

fn Search.room(self) -> Room {
  Room { bad: @bad, others: batches_in(@cells), quarter: @quarter() }
}

fn Search.quarter(self) -> Int { @batch_count.ceil_div(4) }

// One unbroken run may leave just this many batches, where separate runs have to leave a quarter.
const least_sound = 3

// Whether enough batches would be left, if `run` were outlined too.
fn Room.allows(self, run: Run) -> Bool {
  left = @others.count(batch => not run.has(batch))
  if left >= @quarter { return true }

  whole = spanning(@bad + [run])
  left >= least_sound and @others.all(batch => run.has(batch) or not whole.has(batch))
}

type Verdict = cleared | rests_on(List<Week>) | bad(Run)

// One calendar week is a spike, and is set aside, if it makes a run look this many times as bad.
const spike_ratio = 2.0

fn judge(run: Run, cells: [Cell], extent: Extent, batches: Int) -> Verdict {
  // A run is only found bad once it has been tried without each calendar week.
  claim if result is :bad(bad) {
    bad == run and every cell in cells {
      can_do_without(cell.week, run, cells, extent, score_needed(batches))
    }
  }

  needed = score_needed(batches)
  evidence = weigh(run, cells, extent) else return :cleared
  if evidence.score < needed { return :cleared }

  strongest = evidence.strongest_week
  other_weeks = grid.without_weeks(cells, [strongest])
  if weigh(run, other_weeks, extent) is some(rest) and evidence.ratio > spike_ratio * rest.ratio {
    return :rests_on([strongest])
  }

  // No one calendar week may decide it, in case that was a surge that went unnoticed.
  if deciding_week(run, cells, extent, strongest, needed) is some(week) { return :rests_on([week]) }

  // Nor may news that mostly reached the owners of some ages fit better.
  if run.is_as_bad_at_every_age() and patch_search.rival_news(run, cells, extent) is some(news) {
    return :rests_on(news.weeks())
  }

  if added_news.leaves_standing(run, other_weeks, extent, needed) { :bad(run) } else { :cleared }
}

fn Search.joined_runs(self, batches: [Week]) -> List<Run> {
  // Pieces that leave less than a quarter are one run, even if a shutdown lies between them.
  sound = batches.count(batch => not @bad.any(run => run.has(batch)))
  if sound < @quarter() { [spanning(@bad)] } else { join_neighbors(@bad) }
}

// The shortest run that has all of these in it.
fn spanning(pieces: [Run]) -> Run {
  Run {
    first: pieces.map(piece => piece.first).min() else panic("there's a piece"),
    last: pieces.map(piece => piece.last).max() else panic("there's a piece"),
    bands: pieces.flat_map(piece => piece.bands),
  }
}

// A long run may be found in pieces, its worst part first.
fn join_neighbors(pieces: [Run]) -> List<Run> {
  var joined = List<Run>()
  for piece in pieces.sorted_by(piece => piece.first) {
    if edit joined.last() is some(run) and piece.first <= run.last + 1 {
      run.last = max(run.last, piece.last)
      run.bands += piece.bands
    } else {
      joined.push(piece)
    }
  }

  joined
}

// Compares all the runs at once with the batches that are left, and drops any that's no longer bad
// enough. Each was judged alone, against batches that may since have turned out to be bad too.
fn measure(bad_runs: [Run], cells: [Cell], extent: Extent) -> List<Suspect> {
  claim every suspect in result { is_worse_without_any_week(suspect.run, cells) }

  if bad_runs.is_empty() { return [] }
  ordinary = cells.first_where(cell => not bad_runs.any(run => run.has(cell.batch))) else return []

  // The batches of an even run share an effect, and those of an uneven one each have their own.
  uneven_runs =
    bad_runs.filter(run => uneven.is_uneven(run, apart_from(bad_runs, run, cells), extent))
  groups = fit.grouped(extent, batch => {
    run = bad_runs.first_where(run => run.has(batch)) else return 0
    1 + (if uneven_runs.has(run) { batch } else { run.first }) - extent.first
  })

  bands = bad_runs.flat_map(run => run.bands)
  model = Model(cells, extent, batches: groups, news: :any_week, bands)

  measured = bad_runs.filter_map(run => {
    own = cells.filter(cell => run.has(cell.batch))
    Suspect { run, ratio: try model.ratio(own, ordinary.batch) }
  })

  still_bad =
    measured.filter(suspect => suspect.ratio >= min_ratio and outlasts_any_week(suspect.run, cells))
  if still_bad.size == bad_runs.size { return still_bad }
  measure(still_bad.map(suspect => copy suspect.run), cells, extent)
}

// Leaves out the batches of `all`, but for those of `run`.
fn apart_from(all: [Run], run: Run, cells: [Cell]) -> List<Cell> {
  cells.filter(cell => run.has(cell.batch) or not all.any(other => other.has(cell.batch)))
}

fn batches_in(cells: [Cell]) -> List<Week> {
  cells.chunks_by(cell => cell.batch).map(column => column[0].batch)
}
