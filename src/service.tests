import ./grid { Units }

// `weekly` has the units that are sold at each age, and the most that fail at it.
fn batch_of(week: Week, weekly: [(Units, Units)]) -> Batch {
  var sold = List<Int>(), failures = List<Int>()
  for (units, most_failed) in weekly {
    total = (sold.last() else 0) + units
    sold.push(total)
    failures.push(min(most_failed, total - failures.sum()))
  }

  Batch { week, made: (sold.last() else 0) + 1, sold, failures }
}

// A slow, plain model. For each age, it has the share of the working units at each time in service.
fn plain_shares(batch: Batch) -> List<List<F64>> {
  var units = List<F64>(), shares = List<List<F64>>()
  for age, failures in batch.failures {
    units.insert(0, F64(batch.sold[age] - (batch.sold.get(age - 1) else 0)))
    working = F64(batch.sold[age] - batch.failures[..age].sum())
    share = units.map(count => if working > 0.0 { count / working } else { 0.0 })
    units = share.map(part => part * (working - F64(failures)))
    shares.push(share)
  }

  shares
}

fn check_shares(batches: [Batch], size: Int) {
  service = of(batches) else return
  values = List.filled_by(size, served => F64(served * served + 1))
  means = service.means(values)
  for batch in batches.filter(batch => batch.has_sales()) {
    for age, shares in plain_shares(batch) {
      cell = Cell { batch: batch.week, week: batch.week + age, failures: 0, working: 1, days: 7 }
      place = service.place(cell)
      mean = List.filled_by(age + 1, served => shares[served] * values[served]).sum()
      expect (means[place] - mean).abs() < 1e-6
      if mean == 0.0 { continue }
      for served, amount in service.share_out([place], [2.0], size) {
        expect (amount - 2.0 * (shares.get(served) else 0.0)).abs() < 1e-9
      }
    }
  }
}

test "failures are taken from each week's sales by the units that it still has working" {
  service = of([batch_of(0, [(100, 50), (150, 100), (100, 0)])]) else panic("units waited")

  // Of the 200 units in the last week, 100 are new, 75 have served a week and 25 have served two.
  expect service.share_out([2], [200.0], 3) == [100.0, 75.0, 25.0]
}

type Few = Int where 0 <= it <= 4

test "the times in service are those of a plain model" (drawn: [[(Few, Few); 8]; 3]) {
  batches = List.filled_by(3, at => {
    batch_of(at, drawn[at][at..].map(((units, failed)) => (Units(units), Units(failed))))
  })

  check_shares(batches, 8)
}

test "the times in service are a plain model's if nearly every unit fails, week after week" {
  check_shares([batch_of(0, [(1001, 1000)] + List.filled(149, (1000, 1000)))], 150)
}

test "nothing is kept if every batch was sold whole in its own week, or not at all" {
  batches = [
    Batch { week: 0, made: 5, sold: [5, 5], failures: [1, 0] },
    Batch { week: 1, made: 5, sold: [0], failures: [0] },
  ]

  expect of(batches) is none
}
