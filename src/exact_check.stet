// The last check on an outline. It compares the counts of single cells, and uses no fit.
import ./grid { Cell }
import ./runs { Run }
import ./weeks { Week }

// Whichever calendar week is left out, the run has a higher rate than another batch that's as
// worn. That's the least that a bad run shows, and more than wear and a one-week surge can.
pub spec fn is_worse_without_any_week(run: Run, cells: [Cell]) -> Bool {
  every left_out: Week { is_worse_without(left_out, run, cells) }
}

pub spec fn is_worse_without(left_out: Week?, run: Run, cells: [Cell]) -> Bool {
  any ours in cells {
    any theirs in cells {
      ours.week != left_out and theirs.week != left_out and counts_against(run, ours, theirs)
    }
  }
}

pub spec fn counts_against(run: Run, ours: Cell, theirs: Cell) -> Bool {
  run.first <= ours.batch <= run.last
    and not (run.first <= theirs.batch <= run.last)
    and grid.share_a_time_in_service(ours, theirs)
    and ours.failures > 0
    and ours.failures * (theirs.working * theirs.days)
      > theirs.failures * (ours.working * ours.days)
}

// This check is exact, so it holds whatever the fits get wrong.
pub fn outlasts_any_week(run: Run, cells: [Cell]) -> Bool {
  claim result == is_worse_without_any_week(run, cells)

  // One pair of cells will do for every week but its own two.
  prove if is_worse_without_any_week(run, cells) { is_worse_without(Week(0), run, cells) }
  (ours, theirs) = worse_pair(run, cells, none) else return false
  worse_pair(run, cells, ours.week) is not none and worse_pair(run, cells, theirs.week) is not none
}

// Finds a cell of the run, and another batch's cell that's as worn with a lower rate.
fn worse_pair(run: Run, cells: [Cell], left_out: Week?) -> (Cell, Cell)? {
  claim (result is not none) == is_worse_without(left_out, run, cells)
  claim if result is some((ours, theirs)) {
    cells.has(ours) and cells.has(theirs) and counts_against(run, ours, theirs)
  }

  for ours in cells {
    if not run.has(ours.batch) or ours.week == left_out or ours.failures <= 0 { continue }
    for theirs in cells {
      if run.has(theirs.batch) or theirs.week == left_out { continue }
      if ours.is_as_worn_as(theirs) and ours.fails_more_than(theirs) { return (ours, theirs) }
    }
  }

  none
}
