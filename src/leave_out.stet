// Tries a run without each calendar week. No one week may decide it, in case that was a surge that
// went unnoticed.
import parallel
import ./grid { Cell, Extent }
import ./runs { Run }
import ./scoring { weigh }
import ./weeks { Week }

// A log of this many weeks or fewer has each of them tried by itself.
pub const short_log_weeks = 104

// Fewer weeks than this are tried one by one.
const shortest_span = 8

// Returns a calendar week without which the run wouldn't pass.
pub fn deciding_week(
  run: Run,
  cells: [Cell],
  extent: Extent,
  strongest: Week,
  needed: F64,
  short_log: Int = short_log_weeks,
) -> Week? {
  claim if result is none {
    every cell in cells { can_do_without(cell.week, run, cells, extent, needed) }
  }

  if not passes_without(strongest, strongest, run, cells, extent, needed) { return strongest }

  // A week also acts through the fitted ages, so a weaker one may be what decides. Trying them all
  // takes two fits each, so in a long log a clear case may do without many weeks at once.
  calendar = Set.of(cells.map(cell => cell.week)).keys()
  spared = if extent.oldest_age() >= short_log {
    needless_spans(extent.first, extent.now, run, cells, extent, 2.0 * needed)
  } else {
    []
  }

  deciding = try parallel.find_where(calendar, week => {
    not spared.any(span => span.0 <= week <= span.1)
      and not passes_without(week, week, run, cells, extent, needed)
  })

  calendar[deciding]
}

// Halves the weeks from `first` to `last` until the run passes without them, and returns those
// spans.
fn needless_spans(
  first: Week,
  last: Week,
  run: Run,
  cells: [Cell],
  extent: Extent,
  needed: F64,
) -> List<(Week, Week)> {
  claim every span in result { passes_without(span.0, span.1, run, cells, extent, needed) }

  if last - first + 1 < shortest_span { return [] }
  if passes_without(first, last, run, cells, extent, needed) { return [(first, last)] }

  middle = first + (last - first) / 2
  (earlier, later) = parallel.both_complete(
    () => needless_spans(first, middle, run, cells, extent, needed),
    () => needless_spans(middle + 1, last, run, cells, extent, needed),
  )

  earlier + later
}

// The run passes without this week, or passes twice over without some weeks that include it.
pub spec fn can_do_without(
  week: Week,
  run: Run,
  cells: [Cell],
  extent: Extent,
  needed: F64,
) -> Bool {
  passes_without(week, week, run, cells, extent, needed) or any first: Week, last: Week {
    first <= week <= last and passes_without(first, last, run, cells, extent, 2.0 * needed)
  }
}

// Leaves out the calendar weeks from `first` to `last`.
fn passes_without(
  first: Week,
  last: Week,
  run: Run,
  cells: [Cell],
  extent: Extent,
  needed: F64,
) -> Bool {
  rest = cells.filter(cell => not (first <= cell.week <= last))
  weigh(run, rest, extent) is some(evidence) and evidence.score >= needed
}
