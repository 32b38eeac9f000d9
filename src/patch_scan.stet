// Proposes the patch whose failures stand out the most from a fit. The module patch_search judges
// it.
import ./fit { Model, Tally }
import ./grid { Cell, Extent }
import ./patch { Ages, Orientation, Patch }

// `place` is a cell's batch or calendar week, counted from the first.
type Spot { place: Int, age: Int, tally: Tally }

// The places or the ages from `first` to `last`, both included. `score` is the deviance of their
// tally.
type Stretch { first: Int, last: Int, score: F64 = 0.0 }

fn Stretch.has(self, at: Int) -> Bool { @first <= at <= @last }

// Any patches that the model has are left out of what's expected.
pub fn best(along: Orientation, model: Model, cells: [Cell], extent: Extent) -> Patch? {
  size = extent.oldest_age() + 1
  spots = cells.map(cell => Spot {
    place: along.of(cell) - extent.first,
    age: patch.age_of(cell, extent.service),
    tally: model.tally(cell).scaled(1.0 / model.boost(cell)),
  })

  // There are too many patches to try them all. So start with the ages below or above a power of
  // two, and then pick the best ages for the places, and the best places for the ages, in turn.
  var starts = List<Stretch>(), cut = 1
  while cut < size {
    starts.extend([Stretch { first: 0, last: cut - 1 }, Stretch { first: cut, last: size }])
    cut *= 2
  }

  var places =
    try starts.filter_map(ages => best_places(spots, ages, size)).max_by(stretch => stretch.score)
  var ages = try best_ages(spots, places, size)
  for _ in 0..2 {
    places = try best_places(spots, ages, size)
    ages = try best_ages(spots, places, size)
  }

  own = spots.filter(spot => places.has(spot.place))
  Patch {
    along,
    first: extent.first + places.first,
    last: extent.first + places.last,
    ages: Ages {
      youngest: if own.any(spot => spot.age < ages.first) { ages.first } else { 0 },
      oldest: if own.any(spot => spot.age > ages.last) { ages.last } else { none },
    },
  }
}

fn best_ages(spots: [Spot], places: Stretch, size: Int) -> Stretch? {
  var sums = List.filled(size, Tally {})
  for spot in spots {
    if places.has(spot.place) { sums[spot.age] = sums[spot.age].plus(spot.tally) }
  }

  best_stretch(sums, _ => false)
}

// A place is plainly outside a patch if that gains this much deviance.
const plainly_outside = 10.0

fn best_places(spots: [Spot], ages: Stretch, size: Int) -> Stretch? {
  var sums = List.filled(size, Tally {})
  for spot in spots {
    if ages.has(spot.age) { sums[spot.place] = sums[spot.place].plus(spot.tally) }
  }

  // Two patches can stand out more together than either does, even with sound places between them.
  whole = try best_stretch(sums, _ => false)
  level = try fit.total(sums[whole.first..whole.last + 1]).ratio()
  best_stretch(
    sums,
    tally => tally.observed < level.sqrt() * tally.expected
      and tally.scaled(level).deviance() - tally.deviance() > plainly_outside,
  )
}

// The stretch without a gap whose failures are the most clearly above what's expected.
fn best_stretch(tallies: [Tally], is_gap: fn(Tally) -> Bool) -> Stretch? {
  gaps = tallies.map(tally => is_gap(tally))
  var best: Stretch? = none, best_score = 0.0
  for first in 0..tallies.size {
    var sum = Tally {}
    for last in first..tallies.size {
      sum = sum.plus(tallies[last])
      excess = sum.observed - sum.expected
      if excess <= 0.0 or gaps[last] { break }

      // The square is quicker to work out than the deviance, and is never less.
      if excess * excess > best_score * sum.expected and sum.deviance() > best_score {
        best_score = sum.deviance()
        best = Stretch { first, last, score: best_score }
      }
    }
  }

  best
}
