// Reads the production figures, the hotline's log and the sales.
import ./calls { Call, Failure }
import ./csv_file { Column, Invalid, for_each_row, invalid }
import ./grid { Units }
import ./sales { Sale }
import ./weeks { Week }

// Returns the number made in each week.
pub fn read_production(text: Str) -> Map<Week, Units> {
  var production = Map<Week, Units>(), total = 0
  columns = [Column("week", is_week), Column("made", is_units)]

  // A row that's lost in a note can't take a call or a sale with it, since those are refused if
  // their week is unlisted.
  for_each_row(text, columns, lost_rows: :unchecked, (line, cells) => {
    week = read_week(line, cells[0])
    made = read_units(line, cells[1])
    total = total.checked_add(made) else fail invalid(line, "too many units to add up")

    // Adding the two up would hide a row that was pasted twice, which halves that week's rates.
    if production.has(week) { fail invalid(line, "{weeks.name(week)} is listed twice") }
    production[week] = made
  })

  if total == 0 { fail Invalid { message: "no units were made" } }
  production
}

pub fn read_calls(text: Str) -> List<Call> {
  var log = List<Call>()
  columns = [Column("serial", is_text), Column("week", is_week), Column("failed", is_date)]
  for_each_row(text, columns, lost_rows: :refused("call"), (line, cells) => {
    if cells[0].is_empty() { fail invalid(line, "the serial number is blank") }
    made_in = read_week(line, cells[1])
    failed_on =
      weeks.parse_day(cells[2]) else fail unexpected(line, "a date such as 2026-02-10", cells[2])
    log.push(Call { serial: cells[0].upper_ascii(), failure: Failure { made_in, failed_on } })
  })

  log
}

pub fn read_sales(text: Str, production: Map<Week, Units>) -> List<Sale> {
  var rows = List<Sale>()
  columns = [Column("week", is_week), Column("sold", is_week), Column("units", is_units)]
  for_each_row(text, columns, lost_rows: :refused("row of sales"), (line, cells) => {
    (made_in, sold_in) = (read_week(line, cells[0]), read_week(line, cells[1]))
    units = read_units(line, cells[2])
    if not production.has(made_in) {
      fail invalid(line, "the production figures don't list {weeks.name(made_in)}")
    }

    if sold_in < made_in {
      fail invalid(line, "units made in {weeks.name(made_in)} were sold in {weeks.name(sold_in)}")
    }

    rows.push(Sale { made_in, sold_in, units })
  })

  rows
}

fn is_text(_cell: Str) -> Bool { true }

fn is_week(cell: Str) -> Bool { weeks.parse(cell) is not none }

fn is_date(cell: Str) -> Bool { weeks.parse_day(cell) is not none }

fn is_units(cell: Str) -> Bool { cell.parse_digits(10) is not none }

fn read_week(line: Int, cell: Str) -> Week {
  weeks.parse(cell) else fail unexpected(line, "a week such as 2026-W07", cell)
}

fn read_units(line: Int, cell: Str) -> Units {
  cell.parse_digits(10) else fail unexpected(line, "a number of units", cell)
}

fn unexpected(line: Int, expected: Str, found: Str) -> Invalid {
  invalid(line, "expected {expected}, but found \"{found}\"")
}
