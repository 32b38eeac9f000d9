const old_cell: List<Cell> = [Cell { batch: 4, week: 604, failures: 0, working: 1, days: 7 }]

fn bands_of(youngest: Int, oldest: Int?) -> List<(Int, Int?)> {
  whole = Patch { along: :batches, first: 0, last: 3, ages: Ages { youngest, oldest } }
  whole.bands(old_cell, none).map(band => (band.ages.youngest, band.ages.oldest))
}

expect bands_of(0, 0) == [(0, 0), (1, 1), (2, 3), (4, 7)]
expect bands_of(10, none) == [(3, 6), (7, 8), (9, 9), (10, 10), (11, 12), (13, 16), (17, none)]

test "each age of a patch is in one band, and no band straddles its edge" (from: u8, more: u8?) {
  ages = Ages { youngest: from, oldest: more.map(count => Int(from) + Int(count)) }
  bands = Patch { along: :weeks, first: 0, last: 3, ages }.bands(old_cell, none)
  for age in 0..600 {
    own = bands.filter(band => band.ages.has(age))
    expect own.size == 1 or (own.is_empty() and not ages.has(age))
    expect own.all(band => ages.has(band.ages.youngest) == ages.has(age))
  }
}
