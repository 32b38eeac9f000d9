// Reads CSV with a header row, as people and spreadsheets write it. The module input says which
// columns each file has.
import csv
import unicode

// A mistake in a file. The message says where it is.
pub data Invalid { message: Text }

// A column that a file has to have. `could_hold` says whether some text looks like one of its
// cells.
pub data Column { name: Text, could_hold: fn(Str) -> Bool }

pub fn Column.new(name: Str, take could_hold: fn(Str) -> Bool) -> Column {
  Column { name, could_hold }
}

// Stray quotes in the notes of two rows make one row of them, and of all that lies between.
pub type LostRows =
  | unchecked
  | refused(row_name: Text)  // what the message calls a row of this file

// A file that isn't UTF-8 is Latin-1. It may have been UTF-8 until someone added a note, so its
// byte-order mark and its spaces keep their meaning, or a repeat call would be a second failure.
pub fn decode(bytes: [u8]) -> Text {
  if bytes.utf8() is some(text) { return text }

  var text = Text.from_latin1(bytes.strip_prefix("\u{feff}") else bytes)
  for space in wide_spaces.chars { text = text.replace(Text.from_latin1("{space}"), " ") }

  text
}

// The white space in Unicode that takes more than one byte in UTF-8.
const wide_spaces = "\u{85}\u{a0}\u{1680}\u{2000}\u{2001}\u{2002}\u{2003}\u{2004}\u{2005}\u{2006}"
  + "\u{2007}\u{2008}\u{2009}\u{200a}\u{2028}\u{2029}\u{202f}\u{205f}\u{3000}"

// Passes each row's line number to `handle`, with its trimmed cells in the order of `columns`.
pub fn for_each_row(
  text: Str,
  columns: [Column],
  lost_rows: LostRows,
  handle: fn(Int, [Text]) fails Invalid,
) {
  {
    separator = find_separator(text, columns)
    repaired = csv.repair(text, separator, csv.Leniency { quotes: :allow_bare })
    lines = if text.has('"') { text.lines() } else { [] }
    var reader = csv.reader(repaired, separator)
    if reader.next() { check_quotes(reader, lines) }
    names = reader.row.map(name => unicode.trim(name).lower_ascii())
    positions = columns.map(column => find_column(reader.line, names, column.name))
    used = names.map(name => columns.first_where(column => column.name == name))
    if lost_rows is :refused(name) { check_for_lost_rows(reader, used, separator, name) }
    while reader.next() {
      check_quotes(reader, lines)
      if reader.row.size != names.size { fail malformed(reader.line, :wrong_cell_count) }
      if lost_rows is :refused(name) { check_for_lost_rows(reader, used, separator, name) }

      // A spreadsheet saves an empty row as a line of separators.
      if reader.row.all(cell => unicode.trim(cell).is_empty()) { continue }
      handle(reader.line, positions.map(at => Text(unicode.trim(reader.row[at]))))
    }
  } catch csv.ParseError(e) {
    fail malformed(e.line, e.kind)
  }
}

// Notes can mislead the guess, so a separator that gives the header its columns comes first.
fn find_separator(text: Str, columns: [Column]) -> csv.Separator {
  guess = csv.guess_separator(text)
  header = text.trim_prefix("\u{feff}").trim_start().cut('\n').0.lower_ascii()
  separators: List<csv.Separator> = [guess, ',', ';', '\t', '|']
  separators.first_where(separator => {
    names = split_plainly(header, separator)
    columns.all(column => names.has(column.name))
  }) else guess
}

// Splits a line at every separator, and drops the quote marks and the spaces around each piece.
fn split_plainly(line: Str, separator: csv.Separator) -> List<Text> {
  line.replace(`"`, "").split(separator).map(piece => Text(unicode.trim(piece)))
}

fn find_column(line: Int, names: [Text], column: Str) -> Int {
  if names.count(name => name == column) > 1 {
    fail invalid(line, "two columns have the same name, {column}")
  }

  names.find_where(name => name == column)
    else fail Invalid { message: "the header has no column named {column}" }
}

// A quote mark that has only spaces before it isn't plain text, though the repair takes some for
// that. So such a cell has to be in quotes of its own in `lines`, which is the file as it was.
fn check_quotes(reader: csv.Reader, lines: [Str]) {
  if lines.is_empty() { return }
  var line = reader.line
  for cell in reader.row {
    if unicode.trim(cell).starts_with(`"`) and not cell.has('\n') {
      quoted = `"` + cell.replace(`"`, `""`) + `"`
      if not lines[line - 1].contains(quoted) { fail malformed(line, :bare_quote) }
    }

    line += cell.count("\n")
  }
}

// A quote that's left open in one note is closed by a later one such as `2"`, which is well-formed
// CSV. The cell between them has a line that ends as a row does, and one that starts as one does.
// `columns` has an item for each cell, which is none if its column isn't used.
fn check_for_lost_rows(
  reader: csv.Reader,
  columns: [Column?],
  separator: csv.Separator,
  row_name: Str,
) {
  for at, cell in reader.row {
    if not cell.has('\n') { continue }
    (earlier, later) = (columns[..at], columns[at + 1..])
    lines = cell.split('\n').map(line => split_plainly(line, separator))
    has_end = lines[..lines.size - 1].any(
      pieces => pieces.size > later.size and could_be_of_row(later, pieces.last_items(later.size))
    )
    has_start = lines[1..].any(
      pieces => pieces.size > earlier.size and could_be_of_row(earlier, pieces[..earlier.size])
    )
    if has_end and has_start {
      advice = "close it, or put the note on one line"
      fail invalid(reader.line, "a quote runs on into another {row_name}: {advice}")
    }
  }
}

fn could_be_of_row(columns: [Column?], cells: [Text]) -> Bool {
  for at, column in columns {
    if column is some(used) and not used.could_hold(cells[at]) { return false }
  }

  true
}

fn malformed(line: Int, kind: csv.ErrorKind) -> Invalid { invalid(line, "{kind.message()}") }

pub fn invalid(line: Int, problem: Str) -> Invalid { Invalid { message: "line {line}: {problem}" } }
