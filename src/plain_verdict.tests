// A slow, plain version of the evidence for a run, to judge the program's outlines by. It shares no
// code or constant with the fit and the scoring, and has to stay that way.
import ./grid { Cell }

// `score` is twice the log-likelihood that's gained by giving the run a rate of its own.
pub data Evidence { ratio: F64, score: F64 }

pub fn evidence(cells: [Cell], first: Int, last: Int) -> Evidence {
  alike = fitted(cells, cells.map(_ => 0))
  apart = fitted(cells, cells.map(cell => if first <= cell.batch <= last { 1 } else { 0 }))
  var score = 0.0
  for at, cell in cells {
    if cell.failures > 0 {
      score += 2.0 * F64(cell.failures) * (apart.means[at] / alike.means[at]).ln()
    }
  }

  Evidence { ratio: apart.group_effects[1] / apart.group_effects[0], score }
}

// The README's rule: 1.5 times the rest, and by more than chance would give in 1 of 100 logs, where
// each batch is a chance. The program's smoothing moves a ratio a little.
pub fn Evidence.is_enough(self, batches: Int) -> Bool {
  @ratio >= 1.45 and F64(batches) * (-@score / 2.0).exp() <= 0.01
}

type Fitted { means: List<F64>, group_effects: [F64; 2] }

// Makes the means add up to the failures for each age, each week and each group, again and again.
fn fitted(cells: [Cell], groups: [Int]) -> Fitted {
  ages = cells.map(cell => cell.week - cell.batch)
  calendar = cells.map(cell => Int(cell.week))
  var means = cells.map(cell => F64(cell.working * cell.days)), group_effects = [1.0, 1.0]
  for _ in 0..100 {
    _ = match_totals(edit means, cells, ages)
    _ = match_totals(edit means, cells, calendar)
    for group, scale in match_totals(edit means, cells, groups) { group_effects[group] *= scale }
  }

  Fitted { means, group_effects }
}

// Returns what each key's means were multiplied by.
fn match_totals(edit means: [F64], cells: [Cell], keys: [Int]) -> List<F64> {
  var seen = List.filled((keys.max() else 0) + 1, 0.0)
  var totals = copy seen
  for at, key in keys {
    seen[key] += F64(cells[at].failures)
    totals[key] += means[at]
  }

  scales =
    List.filled_by(seen.size, key => if seen[key] > 0.0 { seen[key] / totals[key] } else { 0.0 })
  for at, key in keys { means[at] *= scales[key] }
  scales
}
