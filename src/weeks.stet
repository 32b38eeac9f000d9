// ISO 8601 weeks, which run from Monday to Sunday. They're numbered without a break at New Year, so
// the difference between two of them is an age in weeks.
import time { Date }

// From 0001-W01 to 9999-W51, so that every day of a week is a Date. Week 0 is 1970-W01.
pub type Week = Int where -102_737 <= it <= 418_984

// A date whose whole week is in the calendar.
pub type Day = Date where -719_162 <= it.day_number() <= 2_932_891

// Day 0 is a Thursday.
const days_before_thursday = 3

pub fn of(day: Day) -> Week {
  // A day's week is the one that starts on its Monday. Week 0 starts on day -3, which is
  // 1969-12-29.
  claim result * 7 - 3 == day.day_number() - (day.weekday() - 1)

  (day.day_number() + days_before_thursday).floor_div(7)
}

pub fn sunday(week: Week) -> Day {
  claim of(result) == week and result.weekday() == 7

  Date.from_day_number(week * 7 + days_before_thursday)
}

// Reads a date such as 2026-02-10.
pub fn parse_day(text: Str) -> Day? { Day.of(try Date.parse(text)) }

// Reads a week such as 2026-W07, or any date in it.
pub fn parse(text: Str) -> Week? {
  if parse_day(text) is some(day) { return of(day) }

  (year, some(number)) = text.upper_ascii().cut_text("-W") else return none
  if number.size != 2 { return none }

  // Week 1 is the one with January 4 in it. Only some years have a week 53.
  first = of(try parse_day("{year}-01-04"))
  week = try Week.of(first + (try number.parse_digits(10)) - 1)
  if name(week).equals_no_case_ascii(text) { week } else { none }
}

pub fn name(week: Week) -> Text {
  (year, number) = sunday(week).iso_week()
  "{year.zero_pad(4)}-W{number.zero_pad(2)}"
}

// Names the weeks from `first` to `last`, which may be the same.
pub fn span_name(first: Week, last: Week) -> Text {
  if first == last { name(first) } else { "{name(first)} to {name(last)}" }
}
