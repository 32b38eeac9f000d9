fn name_of(text: Str) -> Text? { parse(text).map(week => name(week)) }

test "a date is in its ISO week, even across New Year" {
  expect name_of("2026-02-09") == "2026-W07"
  expect name_of("2026-02-15") == "2026-W07"
  expect name_of("2026-02-16") == "2026-W08"
  expect name_of("2025-12-29") == "2026-W01"
  expect name_of("2027-01-03") == "2026-W53"
  expect name_of("1969-12-28") == "1969-W52"
}

test "the calendar's first and last weeks can be read" {
  expect name_of("0001-01-01") == "0001-W01"
  expect name_of("9999-12-26") == "9999-W51"
  expect name_of("2026-w07") == "2026-W07"
}

test "a week that doesn't exist is refused" {
  expect parse(each("", "7", "2026-W7", "2026-W00", "2025-W53", "2026-W+1", "26-W07")) is none
  expect parse(each("2026-02-30", "0000-12-31", "9999-12-27", "9999-W52")) is none
}

test "a week reads back from its name and from its Sunday" (week: Week) {
  expect parse(name(week)) == week
  expect of(sunday(week)) == week
  expect sunday(week).weekday() == 7
}
