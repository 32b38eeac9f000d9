// How long the working units of each cell have been in service.
//
// Nobody knows when a failed unit was sold. So each week's failures are taken from a batch's sales
// in proportion to the units that each sale still has working.
import ./grid { Batch, Cell }
import ./weeks { Week }

// A list "by place" has an item for each age of each batch, at `place(cell)`.
pub type Service {
  starts: Map<Week, Int>,  // the place of each batch's age 0
  cohorts: List<Cohort>,
  totals: List<F64>,           // by place, the weights of the cohorts that are there
  mean_times: List<Int> = [],  // by place, in whole weeks
}

// The units of one batch that were sold in one week. They're in the places `from..to`, and have
// been in service for `served` weeks in the first. Failures thin all of a batch's cohorts alike, so
// one weight does for all those places.
type Cohort { from: Int, to: Int, served: Int, weight: F64 }

// Returns none if no unit of a batch that has sales was ever in stock.
pub fn of(batches: [Batch]) -> Service? {
  in_use = batches.filter(batch => batch.has_sales())
  if in_use.all(batch => batch.sold[0] == batch.made) { return none }

  var service = Service { starts: Map(), cohorts: [], totals: [] }
  for batch in in_use { service.add(batch) }
  times = List.filled_by(in_use.map(batch => batch.sold.size).max() else 0, weeks => F64(weeks))
  service.mean_times =
    service.means(times).map(mean => mean.round().to_int() else panic("it's finite"))
  service
}

// The weights grow as a batch's units fail, and are scaled back before they can overflow.
const heaviest = 1e100

fn Service.add(edit self, batch: Batch) {
  @starts[batch.week] = @totals.size
  end = @totals.size + batch.sold.size
  var live = List<Cohort>(), weight = 0.0, working = 0, sold = 0
  for age, failures in batch.failures {
    here = @totals.size
    if working == 0 or weight > heaviest {
      @cohorts.append(live.map(cohort => Cohort { ..cohort, to: here }))
      if working == 0 { live.clear() }
      for edit cohort in live {
        cohort.served += here - cohort.from
        cohort.from = here
        cohort.weight *= F64(working) / weight
      }

      weight = F64(working)
    }

    units = batch.sold[age] - sold
    if units > 0 {
      added = if working == 0 { F64(units) } else { F64(units) * weight / F64(working) }
      live.push(Cohort { from: here, to: end, served: 0, weight: added })
      weight += added
    }

    @totals.push(weight)
    sold += units
    working += units - failures
  }

  @cohorts.append(live)
}

pub fn Service.place(self, cell: Cell) -> Int {
  (@starts.get(cell.batch) else panic("a batch with cells has sales")) + cell.age()
}

// How many weeks the cell's working units have been in service, on average.
pub fn Service.mean_time(self, cell: Cell) -> Int { @mean_times[@place(cell)] }

// Takes a value for each number of weeks in service. Returns, by place, its mean over the working
// units, or 0 if there are none.
pub fn Service.means(self, values: [F64]) -> List<F64> {
  var sums = List.filled(@totals.size, 0.0)
  for cohort in @cohorts {
    add_scaled(edit sums[cohort.from..cohort.to], values[cohort.served..], cohort.weight)
  }

  for place, total in @totals {
    if total > 0.0 { sums[place] /= total }
  }

  sums
}

// Shares each amount evenly among the working units of the place that goes with it, and adds them
// up for each number of weeks in service below `size`.
pub fn Service.share_out(self, places: [Int], amounts: [F64], size: Int) -> List<F64> {
  var per_weight = List.filled(@totals.size, 0.0), sums = List.filled(size, 0.0)
  for at, place in places { per_weight[place] = amounts[at] / @totals[place] }
  for cohort in @cohorts {
    served = cohort.served
    add_scaled(
      edit sums[served..served + cohort.to - cohort.from],
      per_weight[cohort.from..],
      cohort.weight,
    )
  }

  sums
}

// A long log with sales spends most of its time here.
simd fn add_scaled(edit sums: [F64], values: [F64], scale: F64) {
  require sums.size <= values.size

  for at in 0..sums.size { sums[at] += scale * values[at] }
}
