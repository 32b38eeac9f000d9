// Finds the calendar weeks in which calls rose across the batches, as they do after news.
import ./fit { Model, Tally }
import ./grid { Cell, Extent }
import ./weeks { Week }

// A week's usual level is the median of this many weeks around it. So a wave of up to half as many
// is a surge, and a rise that lasts longer is the new normal.
const window = 17
pub const longest = window / 2

// A diagonal is cut into this many stretches of batches. A bad run crosses only one or two of them.
const stretch_count = 4

// Calls wander by about this share from week to week without any news.
const wobble = 0.15

// In standard deviations.
const threshold = 3.0

// Returns the weeks in order.
pub fn find(cells: [Cell], extent: Extent) -> List<Week> {
  // A surge distorts the fit that it's measured against, so look again without those found so far.
  var found = List<Week>()
  for _ in 0..3 {
    quiet = grid.without_weeks(cells, found)
    var model = Model(quiet, extent, batches: :separate, news: :least)
    model.level_batches(quiet, _ => true)
    raised = find_against(model, cells)
    confirmed = find_without_news(raised, cells, extent)
    next = raised.filter(week => confirmed.has(week))
    if next == found { break }
    found = next
  }

  if extent.service is none { return found }
  found.filter(
    week => needs_news(
      week,
      grid.without_weeks(cells, found.filter(other => other != week)),
      extent,
    )
  )
}

// In deviance. Chance gives this much in about one week of 16,000.
const least_gain = 16.0

// After weeks of slow sales, a rush may be nearly all there is to show how new units fail, or how
// good a batch is. So a surge also has to be more than wear and the batches can be bent to explain.
fn needs_news(week: Week, cells: [Cell], extent: Extent) -> Bool {
  with_news = Model(cells, extent, batches: :separate, news: :only_in(week))
  without_news = Model(cells, extent, batches: :separate, news: :absent)
  without_news.deviance(cells) - with_news.deviance(cells) >= least_gain
}

// Weeks with next to nothing in service would make the usual level 0. So in a fit without news,
// each week counts as if it also had this many failures, just as they were expected.
const stock_padding = 5.0

// With few batches, noise or a bad run can raise some weeks in the full fit, and lower their ages
// to match. So a surge also has to stand out from a fit of the other weeks in which none has an
// effect.
fn find_without_news(raised: [Week], cells: [Cell], extent: Extent) -> List<Week> {
  quiet = grid.without_weeks(cells, raised)

  // A batch that has only been seen in the raised weeks may simply be bad.
  known = Set.of(quiet.map(cell => cell.batch))
  padding = if extent.service is none { 0.0 } else { stock_padding }
  find_against(
    Model(quiet, extent, batches: :separate, news: :absent),
    cells.filter(cell => known.has(cell.batch)),
    padding,
  )
}

// Fewer batches than this may well all be in one run, unless they're all there are.
const least_broad = 12

// Those of the `raised` weeks in which most of many batches had half as many calls again as usual.
pub fn broad(raised: [Week], cells: [Cell], extent: Extent) -> List<Week> {
  if raised.is_empty() { return [] }

  batches = cells.chunks_by(cell => cell.batch).size
  usual = Model(grid.without_weeks(cells, raised), extent, batches: :alike, news: :absent)
  raised.filter(week => {
    diagonal = cells.filter(cell => cell.week == week)
    up = diagonal.count(cell => F64(cell.failures) > 1.5 * usual.expected(cell))
    diagonal.size >= min(least_broad, batches) and 2 * up > diagonal.size
  })
}

// One calendar week's cells, by batch, against what their ages and batches alone would lead to.
type Diagonal { week: Week, tallies: List<Tally>, level: F64 }

fn find_against(model: Model, cells: [Cell], padding: F64 = 0.0) -> List<Week> {
  var by_week = Map<Week, List<Tally>>()
  for cell in cells {
    tally = model.week_tally(cell)
    if tally.expected > 0.0 { by_week.get_or_insert(cell.week, []).push(tally) }
  }

  var diagonals = by_week.map((week, tallies) => {
    total = fit.total(tallies).plus(Tally { observed: padding, expected: padding })
    Diagonal { week, tallies, level: total.ratio() else panic("some were expected") }
  })

  diagonals.sort_by(diagonal => diagonal.week)
  var found = List<Week>()
  for at, diagonal in diagonals {
    start = (at - window / 2).clamp(0, max(diagonals.size - window, 0))
    nearby = diagonals[start..].first_items(window).map(other => other.level)
    usual = fit.median(nearby) else panic("a week is near itself")
    if is_up_across_batches(diagonal.tallies, usual) { found.push(diagonal.week) }
  }

  found
}

// The stretch that's up the most doesn't count, since that alone may be a bad run.
fn is_up_across_batches(tallies: [Tally], usual: F64) -> Bool {
  stretches = min(stretch_count, tallies.size)
  if stretches < 2 { return false }

  var scores = List.filled_by(stretches, at => {
    stretch = fit.total(tallies[tallies.size * at / stretches..tallies.size * (at + 1) / stretches])
    expected = stretch.expected * usual
    (stretch.observed - expected) / (1.0 + expected + (wobble * expected).powi(2)).sqrt()
  })

  scores.sort_by(score => score)
  scores[..stretches - 1].sum() / F64(stretches - 1).sqrt() >= threshold
}
