fn failure(made_in: Week, failed_in: Week) -> Failure {
  Failure { made_in, failed_on: weeks.sunday(failed_in) }
}

fn production() -> Map<Week, Units> { Map.of_pairs([(2, 500), (0, 1000), (3, 0), (9, 100)]) }

fn day(text: Str) -> Day { weeks.parse_day(text) else panic("that's a date") }

test "a batch has only the ages that it has reached" {
  grid = Grid(production(), [failure(0, 1), failure(2, 3), failure(0, 1)], weeks.sunday(3))
  expect grid.batches.map(batch => batch.week) == [0, 2, 3, 9]
  expect grid.batches.map(batch => batch.failures) == [[0, 2, 0, 0], [0, 1], [0], []]
  expect grid.cells().map(cell => (cell.batch, cell.age()))
    == [(0, 0), (0, 1), (0, 2), (0, 3), (2, 0), (2, 1)]
}

test "a rate is of the units that still work" {
  failures = List.filled(200, failure(0, 0)) + List.filled(200, failure(0, 1))
  cells = Grid(production(), failures, weeks.sunday(1)).cells()
  expect cells.map(cell => cell.rate()) == [200.0, 250.0]
}

test "a batch that has failed entirely has no later rates" {
  cells = Grid(production(), List.filled(1000, failure(0, 0)), weeks.sunday(1)).cells()
  expect cells.map(cell => cell.rate()) == [1000.0]
}

test "a log that ends on a Tuesday covers two days of that week" {
  failures = ["1969-12-30", "1969-12-31"].map(date => Failure { made_in: 0, failed_on: day(date) })
  [cell] = Grid(production(), failures, day("1969-12-30")).cells() else panic("there's one cell")
  expect cell.failures == 1
  expect cell.rate().is_near(3.5, 1e-9)
}

test "calls that contradict the production figures are refused" {
  as_of = weeks.sunday(5)
  expect Grid(production(), [failure(1, 4)], as_of) fails :never_made(_)
  expect Grid(production(), [failure(2, 1)], as_of) fails :failed_before_made(_)
  expect Grid(production(), [failure(3, 4)], as_of) fails :too_many_failures(3)
}

type Small = Int where 0 <= it <= 5

test "the cells hold every failure up to the end" (drawn: List<(Small, Small)>, now: Small) {
  failures = drawn.map(((made_in, age)) => failure(made_in, made_in + age))
  var made = Map<Week, Units>()
  for each_failure in failures { made.get_or_insert(each_failure.made_in, 0) += 1 }

  cells = Grid(made, failures, weeks.sunday(now)).cells()
  expect cells.sum(cell => cell.failures) == drawn.count(((made_in, age)) => made_in + age <= now)
  for cell in cells {
    expect cell.failures == drawn.count(pair => pair == (cell.batch, cell.age()))
  }
}

fn sale(made_in: Week, sold_in: Week, units: Units) -> Sale { Sale { made_in, sold_in, units } }

test "a column is blank while it has no units in service, and resumes when more are sold" {
  sold = [sale(0, 4, 30), sale(0, 1, 1), sale(0, 1, 1), sale(0, 6, 900), sale(2, 6, 500)]
  grid = Grid(production(), [failure(0, 1), failure(0, 2), failure(0, 4)], weeks.sunday(5), sold)
  expect grid.cells().map(cell => (cell.batch, cell.week, cell.failures, cell.working))
    == [(0, 1, 1, 2), (0, 2, 1, 1), (0, 4, 1, 30), (0, 5, 0, 29)]
  expect grid.extent()?.last == 0
}

// Follows each unit by itself. It has a batch, a wait in stock and perhaps a time to failure.
test "a cell's working units are those that are sold and haven't failed yet" (
  units: List<(Small, Small, Small?)>,
  now: Small,
) {
  var made = Map<Week, Units>(), sold = List<Sale>(), failures = List<Failure>()
  for (batch, wait, life) in units {
    made.get_or_insert(batch, 0) += 1
    sold.push(sale(batch, batch + wait, 1))
    if life is some(served) { failures.push(failure(batch, batch + wait + served)) }
  }

  var expected = List<(Int, Int, Int, Int, Int, Int)>()
  for batch in 0..=5 {
    for week in 0..=now + 4 {
      working = units.count(((made_in, wait, life)) => {
        made_in == batch and batch + wait <= week <= batch + wait + (life else 99)
      })

      if working == 0 { continue }
      waits = units.filter(unit => unit.0 == batch).map(unit => unit.1).sorted()
      over = waits.filter(wait => batch + wait <= week)
      expected.push((batch, week, working, waits.size - over.size, over[0], over[over.size - 1]))
    }
  }

  cells = Grid(made, failures, weeks.sunday(now + 4), sold).cells()
  expect cells.map(
    cell => (
      Int(cell.batch),
      Int(cell.week),
      cell.working,
      cell.in_stock,
      cell.first_sale,
      cell.last_sale,
    )
  ) == expected
}

test "the oldest batch with more sold than made is refused, whenever they were sold" {
  huge = Int.max_value()
  sold = [sale(2, 2, 501), sale(0, 0, each(1000, huge)), sale(0, 99, each(1, huge))]
  expect Grid(production(), [], weeks.sunday(5), sold) fails :oversold(0)
}

test "the oldest batch with more failures than sales is refused, in its first such week" {
  failures = [failure(3, 3), failure(2, 2), failure(0, 5), failure(0, 4), failure(0, 3)]
  sold = [sale(0, 1, 1), sale(0, 6, 999)]
  expect Grid(production(), failures, weeks.sunday(9), sold) fails :failed_unsold(0, 4)
  expect Grid(production(), failures, weeks.sunday(1), sold).cells().size == 1
}
