// Reads the production figures and the hotline's log, which are CSV with a header row.
import csv
import unicode
import ./calls { Call, Failure }
import ./grid { Units }
import ./weeks { Week }

// A mistake in a file. The message says where it is.
pub data Invalid { message: Text }

// Returns the number made in each week.
pub fn read_production(text: Str) -> Map<Week, Units> {
  var production = Map<Week, Units>(), total = 0
  for_each_row(text, ["week", "made"], (line, cells) => {
    week = read_week(line, cells[0])
    made = cells[1].parse_digits(10) else fail unexpected(line, "a number of units", cells[1])
    total = total.checked_add(made) else fail invalid(line, "too many units to add up")

    // Adding the two up would hide a row that was pasted twice, which halves that week's rates.
    if production.has(week) { fail invalid(line, "{weeks.name(week)} is listed twice") }
    production[week] = made
  })

  if total == 0 { fail Invalid { message: "no units were made" } }
  production
}

pub fn read_calls(text: Str) -> List<Call> {
  var log = List<Call>()
  for_each_row(text, ["serial", "week", "failed"], (line, cells) => {
    if cells[0].is_empty() { fail invalid(line, "the serial number is blank") }
    made_in = read_week(line, cells[1])
    failed_on =
      weeks.parse_day(cells[2]) else fail unexpected(line, "a date such as 2026-02-10", cells[2])
    log.push(Call { serial: cells[0].upper_ascii(), failure: Failure { made_in, failed_on } })
  })

  log
}

// Passes each row's line number to `handle`, with its trimmed cells in the order of `columns`.
fn for_each_row(text: Str, columns: [Str], handle: fn(Int, [Text]) fails Invalid) {
  {
    var reader = csv.named_reader(text, csv.guess_separator(text))
    reader.rename_columns(name => unicode.trim(name).lower_ascii())
    positions = columns.map(
      column => reader.names.find_where(name => name == column)
        else fail Invalid { message: "the header has no column named {column}" }
    )

    while reader.next() {
      // A spreadsheet saves an empty row as a line of separators.
      if reader.row.all(cell => unicode.trim(cell).is_empty()) { continue }
      handle(reader.line, positions.map(at => Text(unicode.trim(reader.row[at]))))
    }
  } catch csv.ParseError(e) {
    fail invalid(e.line, "{e.kind.message()}")
  }
}

fn read_week(line: Int, cell: Str) -> Week {
  weeks.parse(cell) else fail unexpected(line, "a week such as 2026-W07", cell)
}

fn invalid(line: Int, problem: Str) -> Invalid { Invalid { message: "line {line}: {problem}" } }

fn unexpected(line: Int, expected: Str, found: Str) -> Invalid {
  invalid(line, "expected {expected}, but found \"{found}\"")
}
