import unicode

fn production_problem(rows: Str) -> Text {
  _ = read_production("week,made\n{rows}") catch e { return e.message }
  ""
}

fn calls_problem(rows: Str) -> Text {
  _ = read_calls("serial,week,failed\n{rows}") catch e { return e.message }
  ""
}

test "columns are found by name, as a spreadsheet saves them" {
  text = "\u{feff}Plant; Made ;WEEK\r\nA; 40 ;1970-W02\r\n;;\r\nB;0;1970-01-14\r\n"
  expect read_production(text) == Map.of_pairs([(1, 40), (2, 0)])
}

test "a serial number's case and surrounding spaces don't matter" {
  log = read_calls("serial,week,failed\n ab1 ,1970-W01,1970-01-04\nAB1,1970-W01,1970-01-04\n")
  call = Call { serial: "AB1", failure: Failure { made_in: 0, failed_on: weeks.sunday(0) } }
  expect log == [call, call]
}

test "the spaces that come with a pasted serial number don't matter" {
  space = each("\u{a0}", "\u{2009}", "\u{202f}", "\u{3000}")
  log = read_calls("serial,week,failed\n{space}AB1{space},1970-W01,1970-01-04\n")
  expect log.map(call => call.serial) == ["AB1"]
  expect calls_problem("{space},2026-W07,2026-03-01") == "line 2: the serial number is blank"
}

test "a serial number's spaces still don't matter once a Latin-1 note is added to the file" {
  for code in u32(0x80)..=0xFFFF {
    space = Char.of(code) else continue
    if not space.is_space() { continue }
    row = "{space}AB1{space},1970-W01,1970-01-04,caf"
    log = read_calls(csv_file.decode(concat(["serial,week,failed,note\n", row, [0xE9]])))
    expect log.map(call => call.serial) == ["AB1"]
  }
}

test "a mistake in the production figures is refused" {
  expect production_problem("7,1") == `line 2: expected a week such as 2026-W07, but found "7"`
  expect production_problem("2026-W07,-1") == `line 2: expected a number of units, but found "-1"`
  expect production_problem("2026-W07,1\n2026-02-10,1") == "line 3: 2026-W07 is listed twice"
  expect production_problem(each("", "2026-W07,0")) == "no units were made"
  expect production_problem("2026-W07,9223372036854775807\n2026-W08,1")
    == "line 3: too many units to add up"
}

test "a mistake in the calls is refused" {
  expect calls_problem(" ,2026-W07,2026-03-01") == "line 2: the serial number is blank"
  expect calls_problem("A,2026-W07,2026-02-30")
    == `line 2: expected a date such as 2026-02-10, but found "2026-02-30"`
  expect calls_problem("A,2026-W07").starts_with("line 2: ")
  expect read_calls("serial,week\n") fails Invalid {
    message: "the header has no column named failed",
  }
}

test "damaged input is read or refused" (position: u16, new_byte: u8?) {
  var damaged =
    copy "serial,week,failed\n\"A\",2026-W07,2026-03-01\nB,2026-02-10,2026-03-01\n".bytes
  at = Int(position) % damaged.size
  if new_byte is some(byte) { damaged[at] = byte } else { damaged.truncate(at) }
  _ = read_calls(damaged.utf8_lossy()) catch _ { return }
}

test "every row of a log is read back" (drawn: List<(u8, Week, Week, Bool)>) {
  separator = each(",", ";", "\t", "|")
  var text = ["failed", "note", "serial", "week"].join(separator), log = List<Call>()
  for (number, made_in, failed_in, is_by_date) in drawn {
    failed_on = weeks.sunday(failed_in)
    week = if is_by_date { "{weeks.sunday(made_in)}" } else { weeks.name(made_in) }
    text += "\n{failed_on}{separator}\"a, b\"{separator}k{number}{separator}{week}"
    log.push(Call { serial: "K{number}", failure: Failure { made_in, failed_on } })
  }

  expect read_calls(text) == log
}

table Key   | typed: Str {
  letter    | "é"
  space     | " "
  no_break  | "\u{a0}"
  quote     | "\""
  comma     | ","
  semicolon | ";"
  tab       | "\t"
  bar       | "|"
  enter     | "\n"
}

fn typed(keys: [Key]) -> Text { keys.map(key => key.typed).join("") }

// Where a column of notes stands among the three that are needed.
type Place = Int where 0 <= it <= 3

// A log with one call for each note, which is written as it's given. It has two columns of notes.
fn log_with(notes: [Text], place: Place, separator: Str) -> Text {
  var names: List<Text> = ["serial", "week", "failed", "note"]
  names.insert(place, "note")
  var text = names.join(separator)
  for at, note in notes {
    var cells: List<Text> = ["K{at}", weeks.name(at), "{weeks.sunday(at)}", ""]
    cells.insert(place, note)
    text += "\n" + cells.join(separator)
  }

  text
}

fn calls_up_to(count: Int) -> List<Call> {
  List.filled_by(count, at => Call {
    serial: "K{at}",
    failure: Failure { made_in: at, failed_on: weeks.sunday(at) },
  })
}

test "no note changes the calls, if it's put in quotes where it has to be" (
  drawn: List<(List<Key>, Bool)>,
  place: Place,
) {
  separator = each(",", ";", "\t", "|")
  notes = drawn.map(((keys, is_always_quoted)) => {
    note = typed(keys)
    has_to_be = note.contains(separator) or note.has('\n') or unicode.trim(note).starts_with("\"")
    if is_always_quoted or has_to_be { `"` + note.replace(`"`, `""`) + `"` } else { note }
  })

  expect read_calls(log_with(notes, place, separator)) == calls_up_to(notes.size)
}

test "a note that has lines of other separators doesn't change the file's" {
  expect read_calls(log_with(["\"\t\n\t\n\ta\""], 1, ",")) == calls_up_to(1)
}

test "a note that begins with a quote has to be well formed, and a row the right length" {
  note = each(`"smoke`, `"Chef" knife`, `"a" `, `a, b`, `a "b, c"`)
  space = each("", " ", "\t", "\u{a0}")
  expect read_calls(log_with([space + note, "x"], each(0..=3), ",")) fails Invalid { .. }
}

test "a needed column can't be named twice" {
  expect read_calls("serial,week,failed, Week\n") fails Invalid {
    message: "line 1: two columns have the same name, week",
  }

  expect read_production("week,made,made\n2026-W02,1,1\n") fails Invalid { .. }
}

test "a quote that's left open isn't closed by the inches in a later call's note" {
  expect read_calls(log_with([`"smoke`, "no power", `crack of 2"`], 3, ",")) fails Invalid {
    message: "line 2: a quote runs on into another call: close it, or put the note on one line",
  }
}

test "whatever is typed in the notes, each call is read or the log is refused" (
  drawn: [List<Key>; 3],
  place: Place,
) {
  notes = [each("", `"`) + typed(drawn[0]), typed(drawn[1]), typed(drawn[2]) + each("", `"`)]
  log = read_calls(log_with(notes, place, each(",", ";", "\t", "|"))) catch _ { return }
  expect log == calls_up_to(3)
}

test "a column's name can't swallow a call" {
  expect read_calls("serial,week,failed,\"note\nK1,2026-W02,2026-01-06,2\"\n") fails Invalid { .. }
}

test "a note of several lines may mention another call" {
  note = "\"as K7,\nK7,2026-W02,2026-01-06\nin 2026-W02, and on 2026-01-06, it smoked, twice\""
  expect read_calls(log_with([note, "x"], each(0..=3), ",")) == calls_up_to(2)
}

fn sales_in(text: Str) -> List<Sale> { read_sales(text, Map.of_pairs([(0, 9), (1, 9), (2, 0)])) }

fn sales_problem(rows: Str) -> Text {
  _ = sales_in("week,sold,units\n{rows}") catch e { return e.message }
  ""
}

test "sales are read as the other files are, and either week may be any date in it" {
  text = "Shop; Units ;week;SOLD\r\nA;4;1970-W01;1970-01-14\r\n;;;\r\n2\";0;1970-01-11;1970-01-05"
  expect sales_in(text)
    == [Sale { made_in: 0, sold_in: 2, units: 4 }, Sale { made_in: 1, sold_in: 1, units: 0 }]
}

test "a mistake in the sales is refused" {
  expect sales_problem("1970-W01,soon,1")
    == `line 2: expected a week such as 2026-W07, but found "soon"`
  expect sales_problem("1970-W01,1970-W01,-1")
    == `line 2: expected a number of units, but found "-1"`
  expect sales_problem("1970-W01,1970-W01,1\n1970-W04,1970-W09,{each(0, 1)}")
    == "line 3: the production figures don't list 1970-W04"
  expect sales_problem("1970-W02,1970-01-04,1")
    == "line 2: units made in 1970-W02 were sold in 1970-W01"
}

// Sales with one row for each note, which is written as it's given. The notes' column has a name
// that only the log uses.
fn sales_with(notes: [Text], place: Place, separator: Str) -> Text {
  var names: List<Text> = ["week", "sold", "units", "failed"]
  names.insert(place, "note")
  var text = names.join(separator)
  for at, note in notes {
    var cells: List<Text> = [weeks.name(0), weeks.name(at), "1", ""]
    cells.insert(place, note)
    text += "\n" + cells.join(separator)
  }

  text
}

test "a quoted note may have several lines, but can't run on over another row of sales" {
  place = each(0..=3)
  expect sales_in(sales_with(["\"a, b, c, d, e\nf, g, h, i, j\"", "x"], place, ",")).size == 2
  expect sales_in(sales_with([`"promo`, "", `the 2"`], place, ",")) fails Invalid {
    message: "line 2: a quote runs on into another row of sales: close it, or put the note on one line",
  }
}

test "whatever is typed in the notes, each row of sales is read or the file is refused" (
  drawn: [List<Key>; 3],
  place: Place,
) {
  notes = [each("", `"`) + typed(drawn[0]), typed(drawn[1]), typed(drawn[2]) + each("", `"`)]
  rows = sales_in(sales_with(notes, place, each(",", ";", "\t", "|"))) catch _ { return }
  expect rows == List.filled_by(3, at => Sale { made_in: 0, sold_in: at, units: 1 })
}

test "a log's own columns named sold and units don't let a note swallow a call" {
  rows = "K1,2026-W02,2026-01-06,?,?,\"smoke\nK2,2026-W02,2026-01-06,?,?,2\"\n"
  expect read_calls("serial,week,failed,sold,units,note\n{rows}") fails Invalid { .. }
}
