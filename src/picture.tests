import ./calls { Failure }
import ./grid { Grid, Units }
import ./weeks { Week }

fn picture_of(production: Map<Week, Units>, failures: [Failure], now: Week) -> Text {
  counted = Grid(production, failures, weeks.sunday(now))
  draw(counted.cells(), counted.extent() else panic("something was made"), "")
}

test "only the ages that a batch has reached are shaded" {
  failure = Failure { made_in: 0, failed_on: weeks.sunday(1) }
  drawn = picture_of(Map.of_pairs([(0, 100), (1, 100), (2, 100)]), [failure], 1)
  expect drawn.lines().filter(line => line.contains("<title>Made ")) == [
    "<rect x='260' y='570' width='395' height='280' fill='#fdf0cf'><title>Made 1970-W01, age 0: 0 of 100 failed in 1970-W01</title></rect>",
    "<rect x='260' y='290' width='395' height='280' fill='#2e1038'><title>Made 1970-W01, age 1: 1 of 100 failed in 1970-W02</title></rect>",
    "<rect x='655' y='570' width='395' height='280' fill='#fdf0cf'><title>Made 1970-W02, age 0: 0 of 100 failed in 1970-W02</title></rect>",
  ]
}
