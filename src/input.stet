// Reads the production figures, the hotline's log and the sales, which are CSV with a header row.
import csv
import unicode
import ./calls { Call, Failure }
import ./grid { Units }
import ./sales { Sale }
import ./weeks { Week }

// A mistake in a file. The message says where it is.
pub data Invalid { message: Text }

// A file that isn't UTF-8 is Latin-1. It may have been UTF-8 until someone added a note, so its
// byte-order mark and its spaces keep their meaning, or a repeat call would be a second failure.
pub fn decode(bytes: [u8]) -> Text {
  if bytes.utf8() is some(text) { return text }

  var text = Text.from_latin1(bytes.strip_prefix("\u{feff}") else bytes)
  for space in wide_spaces.chars { text = text.replace(Text.from_latin1("{space}"), " ") }

  text
}

// The white space in Unicode that takes more than one byte in UTF-8.
const wide_spaces = "\u{85}\u{a0}\u{1680}\u{2000}\u{2001}\u{2002}\u{2003}\u{2004}\u{2005}\u{2006}"
  + "\u{2007}\u{2008}\u{2009}\u{200a}\u{2028}\u{2029}\u{202f}\u{205f}\u{3000}"

// Returns the number made in each week.
pub fn read_production(text: Str) -> Map<Week, Units> {
  var production = Map<Week, Units>(), total = 0

  // A row that's lost in a note can't take a call or a sale with it, since those are refused if
  // their week is unlisted.
  for_each_row(text, ["week", "made"], none, (line, cells) => {
    week = read_week(line, cells[0])
    made = read_units(line, cells[1])
    total = total.checked_add(made) else fail invalid(line, "too many units to add up")

    // Adding the two up would hide a row that was pasted twice, which halves that week's rates.
    if production.has(week) { fail invalid(line, "{weeks.name(week)} is listed twice") }
    production[week] = made
  })

  if total == 0 { fail Invalid { message: "no units were made" } }
  production
}

pub fn read_calls(text: Str) -> List<Call> {
  var log = List<Call>()
  for_each_row(text, ["serial", "week", "failed"], "call", (line, cells) => {
    if cells[0].is_empty() { fail invalid(line, "the serial number is blank") }
    made_in = read_week(line, cells[1])
    failed_on =
      weeks.parse_day(cells[2]) else fail unexpected(line, "a date such as 2026-02-10", cells[2])
    log.push(Call { serial: cells[0].upper_ascii(), failure: Failure { made_in, failed_on } })
  })

  log
}

pub fn read_sales(text: Str, production: Map<Week, Units>) -> List<Sale> {
  var rows = List<Sale>()
  for_each_row(text, ["week", "sold", "units"], "row of sales", (line, cells) => {
    (made_in, sold_in) = (read_week(line, cells[0]), read_week(line, cells[1]))
    units = read_units(line, cells[2])
    if not production.has(made_in) {
      fail invalid(line, "the production figures don't list {weeks.name(made_in)}")
    }

    if sold_in < made_in {
      fail invalid(line, "units made in {weeks.name(made_in)} were sold in {weeks.name(sold_in)}")
    }

    rows.push(Sale { made_in, sold_in, units })
  })

  rows
}

// Passes each row's line number to `handle`, with its trimmed cells in the order of `columns`. If
// there's a `row_name`, a quote that runs on over another row is refused by that name.
fn for_each_row(text: Str, columns: [Str], row_name: Str?, handle: fn(Int, [Text]) fails Invalid) {
  {
    separator = find_separator(text, columns)
    repaired = csv.repair(text, separator, csv.Leniency { quotes: :allow_bare })
    lines = if text.has('"') { text.lines() } else { [] }
    var reader = csv.reader(repaired, separator)
    if reader.next() { check_quotes(reader, lines) }
    names = reader.row.map(name => unicode.trim(name).lower_ascii())
    positions = columns.map(column => find_column(reader.line, names, column))
    used = names.map(name => if columns.has(name) { Text(name) } else { "" })
    if row_name is some(name) { check_for_lost_rows(reader, used, separator, name) }
    while reader.next() {
      check_quotes(reader, lines)
      if reader.row.size != names.size { fail malformed(reader.line, :wrong_cell_count) }
      if row_name is some(name) { check_for_lost_rows(reader, used, separator, name) }

      // A spreadsheet saves an empty row as a line of separators.
      if reader.row.all(cell => unicode.trim(cell).is_empty()) { continue }
      handle(reader.line, positions.map(at => Text(unicode.trim(reader.row[at]))))
    }
  } catch csv.ParseError(e) {
    fail malformed(e.line, e.kind)
  }
}

// Notes can mislead the guess, so a separator that gives the header its columns comes first.
fn find_separator(text: Str, columns: [Str]) -> csv.Separator {
  guess = csv.guess_separator(text)
  header = text.trim_prefix("\u{feff}").trim_start().cut('\n').0.lower_ascii()
  separators: List<csv.Separator> = [guess, ',', ';', '\t', '|']
  separators.first_where(separator => {
    names = split_plainly(header, separator)
    columns.all(column => names.has(column))
  }) else guess
}

// Splits a line at every separator, and drops the quote marks and the spaces around each piece.
fn split_plainly(line: Str, separator: csv.Separator) -> List<Text> {
  line.replace(`"`, "").split(separator).map(piece => Text(unicode.trim(piece)))
}

fn find_column(line: Int, names: [Text], column: Str) -> Int {
  if names.count(name => name == column) > 1 {
    fail invalid(line, "two columns have the same name, {column}")
  }

  names.find_where(name => name == column)
    else fail Invalid { message: "the header has no column named {column}" }
}

// A quote mark that has only spaces before it isn't plain text, though the repair takes some for
// that. So such a cell has to be in quotes of its own in `lines`, which is the file as it was.
fn check_quotes(reader: csv.Reader, lines: [Str]) {
  if lines.is_empty() { return }
  var line = reader.line
  for cell in reader.row {
    if unicode.trim(cell).starts_with(`"`) and not cell.has('\n') {
      quoted = `"` + cell.replace(`"`, `""`) + `"`
      if not lines[line - 1].contains(quoted) { fail malformed(line, :bare_quote) }
    }

    line += cell.count("\n")
  }
}

// A quote that's left open in one note is closed by a later one such as `2"`, which is well-formed
// CSV. The cell between them has a line that ends as a row does, and one that starts as one does.
// `names` is blank for a column that isn't used.
fn check_for_lost_rows(reader: csv.Reader, names: [Text], separator: csv.Separator, row_name: Str) {
  for at, cell in reader.row {
    if not cell.has('\n') { continue }
    (earlier, later) = (names[..at], names[at + 1..])
    lines = cell.split('\n').map(line => split_plainly(line, separator))
    has_end = lines[..lines.size - 1].any(
      pieces => pieces.size > later.size and could_be_of_row(later, pieces.last_items(later.size))
    )
    has_start = lines[1..].any(
      pieces => pieces.size > earlier.size and could_be_of_row(earlier, pieces[..earlier.size])
    )
    if has_end and has_start {
      advice = "close it, or put the note on one line"
      fail invalid(reader.line, "a quote runs on into another {row_name}: {advice}")
    }
  }
}

fn could_be_of_row(names: [Text], cells: [Text]) -> Bool {
  for at, name in names {
    if name is "week" | "sold" and weeks.parse(cells[at]) is none { return false }
    if name == "units" and cells[at].parse_digits(10) is none { return false }
    if name == "failed" and weeks.parse_day(cells[at]) is none { return false }
  }

  true
}

fn malformed(line: Int, kind: csv.ErrorKind) -> Invalid { invalid(line, "{kind.message()}") }

fn read_week(line: Int, cell: Str) -> Week {
  weeks.parse(cell) else fail unexpected(line, "a week such as 2026-W07", cell)
}

fn read_units(line: Int, cell: Str) -> Units {
  cell.parse_digits(10) else fail unexpected(line, "a number of units", cell)
}

fn invalid(line: Int, problem: Str) -> Invalid { Invalid { message: "line {line}: {problem}" } }

fn unexpected(line: Int, expected: Str, found: Str) -> Invalid {
  invalid(line, "expected {expected}, but found \"{found}\"")
}
