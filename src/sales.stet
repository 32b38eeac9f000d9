// When each batch's units were sold. Those without a row are in stock.
import ./grid { Units }
import ./weeks { Week }

pub data Sale { made_in: Week, sold_in: Week, units: Units } where made_in <= sold_in

// The units of one production week that were sold up to and including the week `until`. Without
// sales figures, each unit is sold in the week that it's made.
pub spec fn sold_by(sold: List<Sale>?, made_in: Int, made: Int, until: Int) -> Int {
  rows = sold else return if made_in <= until { made } else { 0 }
  rows.sum(row => if row.made_in == made_in and row.sold_in <= until { row.units } else { 0 })
}

// Returns `sold_by` for each of a batch's first ages.
pub fn running_totals(sold: List<Sale>?, made_in: Week, made: Units, ages: Size) -> List<Int> {
  claim result.size == ages
  claim every age, total in result { total == sold_by(sold, made_in, made, made_in + age) }

  rows = sold else return List.filled(ages, made)
  own = rows.filter(row => row.made_in == made_in)
  List.filled_by(ages, age => own.sum(row => if row.sold_in <= made_in + age {
    row.units
  } else {
    0
  }))
}

// It makes no difference when they were sold.
pub spec fn is_oversold(rows: [Sale], made_in: Int, made: Int) -> Bool {
  rows.sum(row => if row.made_in == made_in { row.units } else { 0 }) > made
}

// Returns the oldest batch that has more sold than made.
pub fn first_oversold(rows: [Sale], production: Map<Week, Units>) -> Week? {
  claim every week, made in production {
    if is_oversold(rows, week, made) { result is some(first) and first <= week }
  }

  claim if result is some(week) {
    production.get(week) is some(made) and is_oversold(rows, week, made)
  }

  var first: Week? = none
  for week, made in production {
    total = rows.sum(row => if row.made_in == week { i128(row.units) } else { 0 })
    if total > made { first = min(first else week, week) }
  }

  first
}
