// These tests run the real main on a simulated machine.
import server/scenarios { CommandResult, read_file, run_command, write_file }

const made = "week,made\n2026-W52,100\n2026-W53,100\n2027-W01,100\n"
const header = "serial,week,failed\n"
const rows = "A,2026-W52,2027-01-05\nB,2026-W52,2027-01-06\nA,2026-W52,2026-12-29\n"

fn with_tool(scene: fn()) {
  scenarios.run(main, autostart: false, files: [("made", made), ("calls", header + rows)], scene)
}

// The first line that a run prints on standard error.
fn caption(arguments: Str) -> Text { run_command(arguments).stderr.cut('\n').0 }

// The lines that follow the caption.
fn findings(arguments: Str = "made calls -o map.svg") -> List<Text> {
  run_command(arguments).stderr.lines()[1..].map(line => Text(line))
}

fn refusal(exit_code: Int, message: Str) -> CommandResult {
  CommandResult { exit_code, stderr: "complaints: {message}\n" }
}

// In a made-up log, every week goes by its number in 2026.
fn week_of(number: Int) -> weeks.Week {
  (weeks.parse("2026-W01") else panic("that's a week")) + number - 1
}

fn week_name(number: Int) -> Text { weeks.name(week_of(number)) }

// Writes the files made and calls, for the batches from the first of `batches` to the second.
// `count` gives the failures of a batch in a calendar week.
fn write_log(
  batches: (Int, Int),
  last_week: Int,
  made_in: fn(Int) -> Int,
  count: fn(Int, Int) -> Int,
) {
  var production = "week,made\n", log = copy header
  for batch in batches.0..=batches.1 {
    name = week_name(batch)
    production += "{name},{made_in(batch)}\n"
    for week in batch..=last_week {
      failed_on = weeks.sunday(week_of(week))
      for unit in 0..count(batch, week) { log += "S{batch}-{week}-{unit},{name},{failed_on}\n" }
    }
  }

  write_file("made", production)
  write_file("calls", log)
}

// Writes a log of the batches 2026-W02 to 2026-W13, and their sales. `sales_of` gives a batch's
// sales as (week, units). `count` is also told the time in service of each of those so far.
fn write_log_with_sales(
  last_week: Int,
  made_each: Int,
  sales_of: fn(Int) -> List<(Int, Int)>,
  count: fn(Int, Int, [Int]) -> Int,
) {
  write_log(
    batches: (2, 13),
    last_week,
    _ => made_each,
    (batch, week) => {
      count(batch, week, sales_of(batch).map(row => week - row.0).filter(time => time >= 0))
    },
  )

  var sold = "week,sold,units\n"
  for batch in 2..=13 {
    for (week, units) in sales_of(batch) {
      sold += "{week_name(batch)},{week_name(week)},{units}\n"
    }
  }

  write_file("sales", sold)
}

const with_sales = "made calls --sales sales -o map.svg"

// ---- The files that are read and written ----

test "the picture is printed or saved, and repeat calls count once" with scenarios {
  with_tool(() => {
    drawn = run_command("made calls").stdout
    expect drawn.contains("Made 2026-W52, age 1: 1 of 100 failed in 2026-W53")
    expect drawn.contains("Made 2026-W52, age 2: 1 of 99 failed in 2027-W01")
    expect drawn.count(", age ") == 6
    expect caption("made calls -o map.svg")
      == "2 failures up to 2027-01-10, from 3 calls (1 repeat)."
    expect read_file("map.svg") == drawn
  })
}

test "the picture never replaces an input" with scenarios {
  with_tool(() => {
    expect run_command("made calls -o ./made") == refusal(2, "--out is one of the inputs")
    expect run_command("made calls -o calls") == refusal(2, "--out is one of the inputs")
    expect read_file("made") == made
    expect read_file("calls") == header + rows
  })
}

test "the sales have to be there, and the picture never replaces them" with scenarios {
  with_tool(() => {
    expect run_command("made calls --sales x") == refusal(2, "\"x\": no such file or folder")
    write_small_sales("2026-W02,2026-W02,100\n2026-W03,2026-W03,100\n")
    before = read_file("sales")
    expect run_command("made calls --sales sales -o ./sales")
      == refusal(2, "--out is one of the inputs")
    expect read_file("sales") == before
  })
}

test "a file that can't be read or written is reported" with scenarios {
  with_tool(() => {
    expect run_command("made x") == refusal(2, "\"x\": no such file or folder")
    expect run_command("made calls -o nowhere/map.svg").exit_code == 3
  })
}

// Two batches, and a log with the `lines` that are given.
fn write_two_batches(lines: Str) {
  write_file("made", "week,made\n2026-W02,1000\n2026-W03,2000\n")
  write_file("calls", lines)
}

test "a picture that can't be saved where --out says is reported as such" with scenarios {
  with_tool(() => {
    write_two_batches(header + "A1,2026-W02,2026-01-07\nB1,2026-W03,2026-01-21\n")
    expect run_command("made calls --out ./calls") == refusal(2, "--out is one of the inputs")
    unsaved = run_command("made calls --table 1 --out nowhere/map.svg")
    expect unsaved.exit_code == 3 and unsaved.stdout == ""
    expect unsaved.stderr.starts_with("complaints: couldn't write the picture: ")
  })
}

test "a quote mark in a note, or two columns of notes, doesn't stop the run" with scenarios {
  with_tool(() => {
    write_file("made", "week,made,line,line\n2026-W02,1000,the 2\" press,\n")
    write_file(
      "calls",
      [
        "serial,week,failed,note,Note",
        `K1,2026-W02,2026-01-06,a 2" crack,`,
        `K2,2026-W02,2026-01-21,"smoke, then ""pop""",called back`,
        `K3,2026-W02,2026-01-07,a 3" crack,`,
      ].join("\n"),
    )
    expect caption("made calls") == "3 failures up to 2026-01-25, from 3 calls (0 repeats)."
  })
}

test "a quote that isn't closed is refused" with scenarios {
  with_tool(() => {
    write_file(
      "calls",
      "serial,week,failed,note\nK1,2026-W02,2026-01-06,\"smoke\nK2,2026-W02,2026-01-21,no power\n",
    )
    expect run_command("made calls") == refusal(1, "calls: line 2: a quote isn't closed")
  })
}

test "a quote that runs on into another call is refused" with scenarios {
  with_tool(() => {
    write_two_batches(
      "serial,week,failed,note\nA1,2026-W02,2026-01-07,\"smoke\nB1,2026-W03,2026-01-21,crack of 2\"\n"
    )
    expect run_command("made calls --out map.svg") == refusal(
      1,
      "calls: line 2: a quote runs on into another call: close it, or put the note on one line",
    )
  })
}

test "a file that isn't UTF-8 is read as Latin-1, even after a byte-order mark" with scenarios {
  with_tool(() => {
    for start in ["", "\u{feff}"] {
      write_file("made", concat([start, "week,made,plant\n2026-W02,1000,Orl", [0xE9], "ans\n"]))
      write_file("calls", concat([
        "{start}serial,week,failed,note\nK1,2026-W02,2026-01-06,caf",
        [0xE9],
        "\n",
        [0xA0],
        "K1",
        [0xA0],
        ",2026-W02,2026-01-07,\n",
      ]))
      expect caption("made calls") == "1 failure up to 2026-01-11, from 2 calls (1 repeat)."
    }
  })
}

// ---- Files that contradict each other ----

table Mistake | row: Str                | message: Str {
  unlisted    | "C,2026-W10,2027-01-05" | "serial C was made in 2026-W10, which the production figures don't list"
  early       | "C,2027-W01,2027-01-03" | "serial C was made in 2027-W01, but failed on 2027-01-03"
  far_off     | "C,2027-W01,2072-01-05" | "nothing happens from 2027-W01 to 2072-W01: correct the year, or give --as-of"
  blank       | ",2027-W01,2027-01-05"  | "calls: line 5: the serial number is blank"
}

test "a call that can't be placed is refused" (mistake: Mistake) with scenarios {
  with_tool(() => {
    write_file("calls", header + rows + mistake.row)
    expect run_command("made calls") == refusal(1, mistake.message)
  })
}

test "a batch can't have more failures than units" with scenarios {
  with_tool(() => {
    write_file("made", "week,made\n2026-W52,1\n")
    expect run_command("made calls") == refusal(1, "more units from 2026-W52 failed than were made")
  })
}

// Two batches of 100, with three failures up to 2026-W07.
fn write_small_sales(sold: Str) {
  write_file("made", "week,made\n2026-W02,100\n2026-W03,100\n")
  write_file(
    "calls",
    header + "A1,2026-W02,2026-01-14\nA2,2026-W02,2026-01-28\nB1,2026-W03,2026-02-11\n",
  )
  write_file("sales", "week,sold,units\n{sold}")
}

test "sales that contradict the other files are refused" with scenarios {
  (sold, message) = each(
    (
      "2026-W02,2026-W03,1\n2026-W02,2026-W06,99\n2026-W03,2026-W03,100\n",
      "by 2026-W05, more units from 2026-W02 had failed than were sold",
    ),
    (
      "2026-W02,2026-W02,100\n2026-W03,2026-W03,60\n2026-W03,2026-W20,41\n",
      "more units from 2026-W03 were sold than were made",
    ),
    (
      "2026-W02,2026-W02,100\n2026-W03,2026-W02,60\n",
      "sales: line 3: units made in 2026-W03 were sold in 2026-W02",
    ),
  )

  with_tool(() => {
    write_small_sales(sold)
    expect run_command("made calls --sales sales -o map.svg") == refusal(1, message)
    expect read_file("map.svg") is none
  })
}

test "a log is refused if nothing was sold by its last week" with scenarios {
  sold = each("", "2026-W02,2026-W02,0\n2026-W02,2026-W04,100\n")
  with_tool(() => {
    write_small_sales(sold)
    write_file("calls", header)
    expect run_command("made calls --sales sales")
      == refusal(1, "no units had been sold by 2026-01-18")
  })
}

// ---- The log's end, and mistyped dates ----

test "--as-of leaves out later failures, ages and batches" with scenarios {
  with_tool(() => {
    expect run_command("made calls --as-of 2027-01-03").stdout.count(", age ") == 3
    expect caption("made calls --as-of 2027-01-03")
      == "1 failure up to 2027-01-03, from 3 calls (1 repeat, 1 failed later)."
    expect run_command("made calls --as-of 2026-01-01")
      == refusal(1, "no units had been made by 2026-01-01")
    expect run_command("made calls --as-of 0000-01-01").exit_code == 2
  })
}

test "a log with no calls ends with the last batch" with scenarios {
  with_tool(() => {
    write_file("calls", header)
    expect caption("made calls") == "0 failures up to 2027-01-10, from 0 calls (0 repeats)."
  })
}

// On the simulated machine, today is Monday 2027-03-01.
test "the rest of this week isn't in the log" with scenarios {
  with_tool(() => {
    // It may already be Tuesday at the hotline.
    for date in ["2027-03-01", "2027-03-02"] {
      write_file("calls", header + "C,2027-W01,{date}")
      expect caption("made calls") == "1 failure up to {date}, from 1 call (0 repeats)."
    }

    write_file("calls", header + "C,2027-W01,2027-03-03")
    expect run_command("made calls").exit_code == 1
  })
}

test "a mistyped year doesn't add ages that no batch has reached" with scenarios {
  with_tool(() => {
    write_file("calls", header + rows + "C,2027-W01,2029-01-05")
    expect caption("made calls")
      == "complaints: a failure on 2029-01-05 is in the future: correct the date, or give --as-of"
    expect caption("made calls --as-of 2027-01-10")
      == "2 failures up to 2027-01-10, from 4 calls (1 repeat, 1 failed later)."
  })
}

// Forty failures in the four weeks from Monday 2026-01-05, and then the calls in `later`.
fn write_busy_month(later: Str) {
  var log = copy header
  for unit in 0..40 {
    log += "K{unit},2026-W02,2026-01-{(5 + unit % 26).zero_pad(2)}\n"
  }

  write_file("made", "week,made\n2026-W02,1000\n")
  write_file("calls", log + later)
}

test "a lone failure after four silent weeks is refused, unless --as-of is given" with scenarios {
  with_tool(() => {
    write_busy_month("TYPO1,2026-W02,2026-03-02")
    expect run_command("made calls -o map.svg") == refusal(
      1,
      "serial TYPO1 failed on 2026-03-02, after four or more weeks with no failure: correct the date, or give --as-of",
    )
    expect read_file("map.svg") is none
    expect caption("made calls --as-of 2026-03-08")
      == "41 failures up to 2026-03-08, from 41 calls (0 repeats)."

    write_busy_month("LATE1,2026-W02,2026-03-01")
    expect caption("made calls") == "41 failures up to 2026-03-01, from 41 calls (0 repeats)."
  })
}

test "a lone late failure is named even if it's in the future, or decades off" with scenarios {
  with_tool(() => {
    for date in ["2029-01-05", "2062-01-05"] {
      write_busy_month("TYPO1,2026-W02,{date}")
      expect caption("made calls").starts_with("complaints: serial TYPO1 failed on {date}, ")
    }
  })
}

// ---- Runs and surges ----

test "two runs and a surge are each reported, in order" with scenarios {
  with_tool(() => {
    write_log(
      batches: (1, 16),
      last_week: 20,
      _ => 1_000_000,
      (batch, week) => {
        usual = if batch is 3 | 4 { 6 } else if batch is 10 | 11 { 10 } else { 2 }
        if week == 18 { 4 * usual } else { usual }
      },
    )

    expect findings() == [
      "Suspect run: units made in 2026-W03 to 2026-W04 fail at 3.0× the rate of the others.",
      "Suspect run: units made in 2026-W10 to 2026-W11 fail at 5.0× the rate of the others.",
      "Surge: failures across the batches rose to 4.0× a quiet week's in 2026-W18.",
    ]
  })
}

test "a defect that went unnoticed for most of production is outlined" with scenarios {
  with_tool(() => {
    write_log(
      batches: (2, 21),
      last_week: 23,
      _ => 10_000,
      (batch, _) => {
        if batch >= 5 { 8 } else { 2 }
      },
    )

    expect findings()
      == ["Suspect run: units made in 2026-W05 to 2026-W21 fail at 4.0× the rate of the others."]

    write_log(
      batches: (2, 21),
      last_week: 23,
      _ => 10_000,
      (batch, _) => {
        if 4 <= batch <= 19 { 8 } else { 2 }
      },
    )

    expect findings()
      == ["Suspect run: units made in 2026-W04 to 2026-W19 fail at 4.0× the rate of the others."]
  })
}

test "three good weeks in the middle don't get the rest outlined, nor does a surge" with scenarios {
  with_tool(() => {
    write_log(
      batches: (2, 21),
      last_week: 23,
      _ => 10_000,
      (batch, week) => {
        (if 10 <= batch <= 12 { 1 } else { 3 }) * (if week == 17 { 6 } else { 1 })
      },
    )

    expect findings() == [
      "No run of production weeks stands out.",
      "Surge: failures across the batches rose to 6.0× a quiet week's in 2026-W17.",
    ]
  })
}

test "a defect that grows or fades is outlined without the weeks beside it" with scenarios {
  with_tool(() => {
    write_log(
      batches: (1, 20),
      last_week: 26,
      _ => 10_000,
      (batch, _) => if 6 <= batch <= 15 { batch } else { 2 },
    )
    expect findings()
      == ["Suspect run: units made in 2026-W06 to 2026-W15 fail at 5.0× the rate of the others."]

    write_log(
      batches: (1, 20),
      last_week: 26,
      _ => 10_000,
      (batch, _) => if 6 <= batch <= 15 { 21 - batch } else { 2 },
    )
    expect findings()
      == ["Suspect run: units made in 2026-W06 to 2026-W15 fail at 5.5× the rate of the others."]
  })
}

test "a run of small batches is outlined, though it brings no more calls" with scenarios {
  with_tool(() => {
    write_log(
      batches: (1, 16),
      last_week: 24,
      batch => if 9 <= batch <= 12 { 1000 } else { 10_000 },
      (_, _) => 5,
    )
    expect findings()
      == ["Suspect run: units made in 2026-W09 to 2026-W12 fail at 10.3× the rate of the others."]
  })
}

test "small batches aren't outlined for news that brings as many calls from each" with scenarios {
  with_tool(() => {
    write_log(
      batches: (1, 16),
      last_week: 24,
      batch => if 9 <= batch <= 12 { 2000 } else { 10_000 },
      (batch, week) => {
        (if 9 <= batch <= 12 { 1 } else { 5 }) + (if 17 <= week <= 18 { 20 } else { 0 })
      },
    )

    expect findings() == [
      "No run of production weeks stands out.",
      "Surge: failures across the batches rose to 6.0× a quiet week's in 2026-W17 to 2026-W18.",
    ]
  })
}

fn fails_when_new(batch: Int, week: Int) -> Int {
  if 9 <= batch <= 12 and week - batch < 2 { 300 } else { 2 }
}

test "a run that fails when it's new is outlined, and isn't a surge" with scenarios {
  with_tool(() => {
    write_log(batches: (1, 16), last_week: 20, _ => 10_000, fails_when_new)
    run = "Suspect run: units made in 2026-W09 to 2026-W12 fail at 30.8× the rate of the others."
    expect findings("made calls -o map.svg --table 4") == [run]

    rows_of_table = run_command("made calls --table 4").stdout.lines()
    expect rows_of_table[8..10] == ["2026-W08,10000,8,0.80", "2026-W09,10000,604,60.40"]
    expect rows_of_table[17..] == ["all,160000,2512,15.70"]

    write_file("made", ((read_file("made") else "").bytes) + "2026-W17,10000\n")
    names = List.filled_by(16, at => week_name(at + 1))
    write_file("sales", "week,sold,units\n" + names.map(name => "{name},{name},10000\n").join(""))
    expect findings(with_sales) == [
      run,
      "In that run: 40,000 made, 2,468 failed, 37,532 in service, 0 in stock.",
      "Not sold yet: 2026-W17 (10,000 in stock).",
    ]
  })
}

test "a run that wears out early is outlined without the later weeks, or a surge" with scenarios {
  with_tool(() => {
    write_log(
      batches: (1, 16),
      last_week: 24,
      _ => 10_000,
      (batch, week) => if 4 <= batch <= 11 and week - batch >= 10 { 40 } else { 4 },
    )
    expect findings()
      == ["Suspect run: units made in 2026-W04 to 2026-W11 fail at 4.9× the rate of the others."]
  })
}

test "a rise at age 0 alone is a run, unless the other batches' calls rose too" with scenarios {
  (elsewhere, finding) = each(
    (5, "Suspect run: units made in 2026-W09 to 2026-W12 fail at"),
    (7, "No run of production weeks stands out."),
  )

  with_tool(() => {
    write_log(
      batches: (1, 16),
      last_week: 20,
      _ => 10_000,
      (batch, week) => {
        if not (9 <= week <= 12) { 5 } else if week == batch { 100 } else { elsewhere }
      },
    )

    expect findings()[0].starts_with(finding)
  })
}

test "two weeks of news that mostly reach new owners aren't outlined" with scenarios {
  with_tool(() => {
    write_log(
      batches: (1, 16),
      last_week: 24,
      _ => 10_000,
      (batch, week) => {
        if not (13 <= week <= 14) { 5 } else if week - batch <= 2 { 100 } else { 7 }
      },
    )

    expect findings() == ["No run of production weeks stands out."]
  })
}

// ---- Units in stock ----

test "with --sales, only the units that are sold by the log's last week count" with scenarios {
  with_tool(() => {
    write_small_sales("2026-W02,2026-W03,40\n2026-W03,2026-02-15,7\n2026-W02,2026-W20,60\n")
    drawn = run_command("made calls --sales sales --as-of 2026-02-11").stdout
    expect drawn.contains("Made 2026-W02, age 5: 0 of 38 failed in 2026-W07")
    expect drawn.contains("Made 2026-W03, age 4: 1 of 7 failed in 2026-W07")
    expect drawn.count(", age ") == 6
    expect caption("made calls --sales sales") == caption("made calls")
  })
}

fn in_halves(first: Int, second: Int) -> List<(Int, Int)> { [(first, 25_000), (second, 25_000)] }

test "batches that are sold together, and fail when new, are no run and no surge" with scenarios {
  with_tool(() => {
    write_log_with_sales(
      last_week: 22,
      made_each: 50_000,
      batch => if batch < 9 { in_halves(batch, batch + 1) } else { in_halves(17, 18) },
      (_, _, served) => served.sum(time => if time < 2 { 12 } else { 2 }),
    )

    expect findings(with_sales) == ["No run of production weeks stands out."]
  })
}

test "batches that were sold sooner, and have worn more, are no run and no surge" with scenarios {
  with_tool(() => {
    write_log_with_sales(
      last_week: 24,
      made_each: 50_000,
      batch => if 6 <= batch <= 9 {
        in_halves(batch, batch + 1)
      } else {
        in_halves(batch + 6, batch + 9)
      },
      (_, _, served) => served.sum(time => time + 1).ceil_div(2),
    )

    expect findings(with_sales) == ["No run of production weeks stands out."]
  })
}

test "a run that's mostly in stock is outlined, though it brings no more calls" with scenarios {
  with_tool(() => {
    write_log_with_sales(
      last_week: 20,
      made_each: 100_000,
      batch => match batch {
        6 | 9 => [(batch + 1, 25_000)]
        7 => [(8, 25_000), (21, 50_000)]
        8 => [(22, 100_000)]
        else => [(batch + 1, 100_000)]
      },
      (_, _, served) => 4 * served.size,
    )

    expect findings(with_sales) == [
      "Suspect run: units made in 2026-W06 to 2026-W09 fail at 4.0× the rate of the others.",
      "In that run: 400,000 made, 152 failed, 74,848 in service, 325,000 in stock.",
      "Not sold yet: 2026-W08 (100,000 in stock).",
    ]
  })
}

test "neither of two batches is outlined, though one is far worse and half sold" with scenarios {
  with_tool(() => {
    write_log(
      batches: (1, 2),
      last_week: 10,
      _ => 1000,
      (batch, week) => {
        if batch == 2 { 30 } else { Int(week == 1) }
      },
    )

    write_file("sales", "week,sold,units\n2026-W01,2026-W01,1000\n2026-W02,2026-W02,500\n")
    expect findings(with_sales) == ["No run of production weeks stands out."]
  })
}

test "a surge is measured by the units that are in service" with scenarios {
  with_tool(() => {
    write_log_with_sales(
      last_week: 22,
      made_each: 50_000,
      batch => if batch < 9 { in_halves(batch, batch + 1) } else { in_halves(15, 16) },
      (_, week, served) => served.size * if week == 19 { 12 } else { 2 },
    )

    expect findings(with_sales) == [
      "No run of production weeks stands out.",
      "Surge: failures across the batches rose to 6.0× a quiet week's in 2026-W19.",
    ]
  })
}

test "each run is followed by its numbers, and the picture has the worst one's" with scenarios {
  with_tool(() => {
    write_log_with_sales(
      last_week: 20,
      made_each: 10_000,
      batch => if batch == 13 { [] } else { [(batch + 1, 8000)] },
      (batch, week, served) => {
        usual = if batch == 4 { 30 } else if batch == 9 { 60 } else { 10 }
        served.size * usual * if week == 17 { 4 } else { 1 }
      },
    )

    expect findings(with_sales)
        .map(line => Text(line.cut_text(" fail at ").0.cut_text(" rose to ").0))
      == [
        "Suspect run: units made in 2026-W04",
        "In that run: 10,000 made, 570 failed, 7,430 in service, 2,000 in stock.",
        "Suspect run: units made in 2026-W09",
        "In that run: 10,000 made, 840 failed, 7,160 in service, 2,000 in stock.",
        "Surge: failures across the batches",
        "Not sold yet: 2026-W13 (10,000 in stock).",
      ]

    drawn = read_file("map.svg") else panic("it was saved")
    expect drawn.count("In that run: ") == 1
    expect drawn.contains(
      ">In that run: 10,000 made, 840 failed, 7,160 in service, 2,000 in stock.<"
    )
  })
}

test "stretches with nothing sold are listed, if they were made by the log's end" with scenarios {
  with_tool(() => {
    write_file(
      "made",
      [
        "week,made\n2026-W02,1000\n2026-W03,2\n2026-W04,700\n2026-W05,0",
        "2026-W07,800\n2026-W08,900\n2026-W09,1000\n2026-W10,1100",
      ].join("\n"),
    )
    write_file(
      "calls",
      [
        "serial,week,failed\nA1,2026-W03,2026-01-21\nA2,2026-W03,2026-01-22",
        "a2,2026-W03,2026-01-30\nB1,2026-W09,2026-03-10",
      ].join("\n"),
    )
    write_file(
      "sales",
      [
        "shop,Units,week,sold\nnorth,1,2026-W03,2026-01-23\nsouth,1,2026-01-14,2026-W04",
        "north,0,2026-W04,2026-W06\nnorth,300,2026-W08,2026-02-28\nsouth,400,2026-W09,2026-03-02",
      ].join("\n"),
    )
    expect run_command("made calls --sales sales --as-of 2026-02-25").stderr.lines()[1..] == [
      "No run of production weeks stands out.",
      "Not sold yet: 2026-W02 (1,000 in stock).",
      "Not sold yet: 2026-W04 to 2026-W07 (1,500 in stock).",
      "Not sold yet: 2026-W09 (1,000 in stock).",
    ]
  })
}

// ---- The table ----

// Three batches, with six failures up to 2026-W09 and then the calls in `more`.
fn write_three_batches(more: Str = "") {
  write_file("made", "week,made\n2026-W02,1000\n2026-W03,2000\n2026-W04,500\n")
  write_file(
    "calls",
    [
      "serial,week,failed\nA1,2026-W02,2026-01-05\nA2,2026-W02,2026-02-01\nA3,2026-W02,2026-02-02",
      "B1,2026-W03,2026-02-02\nB2,2026-W03,2026-02-09\nC1,2026-W04,2026-02-25\n{more}",
    ].join("\n"),
  )
}

// Runs the command with and without the table, and checks that it prints `lines` under the header
// and changes nothing else. Returns what it said on standard error.
fn check_table(span: Int, others: Str, lines: [Str]) -> Text {
  plain = run_command("made calls {others}")
  printed = "week,made,failed,per_1000\n{lines.join("\n")}\n"
  expected = CommandResult { exit_code: 0, stdout: printed, stderr: plain.stderr }
  expect run_command("made calls --table {span} {others}") == expected
  expect run_command("made calls --table {span} {others} --out map.svg") == expected
  expect read_file("map.svg") == plain.stdout
  plain.stderr
}

test "--table prints each week's failures in its first N weeks" with scenarios {
  with_tool(() => {
    write_three_batches()
    expect check_table(4, "", [
      "2026-W02,1000,2,2.00", "2026-W03,2000,1,0.50", "2026-W04,500,0,0.00", "all,3500,3,0.86",
    ]).starts_with("6 failures up to 2026-03-01")
  })
}

test "the table counts a serial number once, on its earliest date" with scenarios {
  with_tool(() => {
    write_file("made", "week,made\n2026-W02,400\n2026-W03,600\n")
    write_file(
      "calls",
      [
        "serial,week,failed\nK1,2026-W02,2026-02-03\nk1,2026-W02,2026-01-14",
        "K2,2026-W02,2026-01-06\nK2,2026-W02,2026-01-13\nK3,2026-W03,2026-01-25",
        "K4,2026-W03,2026-01-26\nK5,2026-W03,2026-03-02\n",
      ].join("\n"),
    )
    expect check_table(2, "--as-of 2026-02-18", [
      "2026-W02,400,2,5.00", "2026-W03,600,1,1.67", "all,1000,3,3.00",
    ]).starts_with("4 failures up to 2026-02-18, from 7 calls (2 repeats, 1 failed later).")
  })
}

test "the table's figures are rounded, and have no thousands separators" with scenarios {
  with_tool(() => {
    write_file(
      "made",
      "week,made\n2026-W02,40000\n2026-W03,8000\n2026-W04,1200000\n2026-W05,3\n2026-W06,2\n",
    )
    write_file(
      "calls",
      [
        "serial,week,failed\nA1,2026-W02,2026-01-07\nA2,2026-W02,2026-01-14",
        "A3,2026-W02,2026-01-21\nB1,2026-W03,2026-01-20\nC1,2026-W04,2026-01-27",
        "D1,2026-W05,2026-01-28\nD2,2026-W05,2026-02-11\nE1,2026-W06,2026-02-03",
        "E2,2026-W06,2026-02-04\n",
      ].join("\n"),
    )
    _ = check_table(3, "--as-of 2026-03-29", [
      "2026-W02,40000,3,0.08",
      "2026-W03,8000,1,0.13",
      "2026-W04,1200000,1,0.00",
      "2026-W05,3,2,666.67",
      "2026-W06,2,2,1000.00",
      "all,1248005,9,0.01",
    ])
  })
}

test "the table's rows are the listed weeks, oldest first and by their ISO names" with scenarios {
  with_tool(() => {
    write_file("made", "week,made\n2021-W03,250\n2021-01-01,800\n2021-W01,0\n2020-12-23,300\n")
    write_file(
      "calls",
      [
        "serial,week,failed\nA1,2020-W52,2020-12-27\nA2,2020-W52,2020-12-28",
        "B1,2020-W53,2020-12-29\nB2,2020-12-30,2021-01-03\nB3,2020-W53,2021-01-04",
        "C1,2021-W03,2021-01-26\n",
      ].join("\n"),
    )
    _ = check_table(1, "", [
      "2020-W52,300,1,3.33",
      "2020-W53,800,2,2.50",
      "2021-W01,0,0,",
      "2021-W03,250,0,0.00",
      "all,1350,3,2.22",
    ])
  })
}

test "a week that's too young has no figure, and doesn't lower the total's" with scenarios {
  with_tool(() => {
    write_three_batches()
    _ = check_table(7, "", [
      "2026-W02,1000,3,3.00", "2026-W03,2000,2,1.00", "2026-W04,500,1,", "all,3000,5,1.67",
    ])
    _ = check_table(1, "--as-of 2026-01-14", [
      "2026-W02,1000,1,1.00", "2026-W03,2000,0,", "2026-W04,500,0,", "all,1000,1,1.00",
    ])
  })
}

test "the table ends with --as-of, whatever separator each file has" with scenarios {
  with_tool(() => {
    write_file("made", "Week;Made\n2026-W02;800\n2026-W03;2000\n2026-W06;500\n")
    write_file(
      "calls",
      [
        "serial|week|failed\nA1|2026-W02|2026-01-05\nA2|2026-W02|2026-01-25",
        "A3|2026-W02|2026-01-26\nB1|2026-W03|2026-01-31\nB2|2026-W03|2026-02-01\n",
      ].join("\n"),
    )
    expect check_table(3, "--as-of 2026-01-31", [
      "2026-W02,800,2,2.50", "2026-W03,2000,1,", "2026-W06,500,0,", "all,800,2,2.50",
    ]).starts_with("4 failures up to 2026-01-31, from 5 calls (0 repeats, 1 failed later).")
  })
}

test "a suspect run is still found and drawn with the table" with scenarios {
  with_tool(() => {
    write_log(
      batches: (2, 9),
      last_week: 23,
      _ => 10_000,
      (batch, _) => {
        if batch is 5 | 6 { 4 } else { 1 }
      },
    )

    expect check_table(13, "", [
      "2026-W02,10000,13,1.30",
      "2026-W03,10000,13,1.30",
      "2026-W04,10000,13,1.30",
      "2026-W05,10000,52,5.20",
      "2026-W06,10000,52,5.20",
      "2026-W07,10000,13,1.30",
      "2026-W08,10000,13,1.30",
      "2026-W09,10000,13,1.30",
      "all,80000,182,2.28",
    ]).contains("Suspect run: units made in 2026-W05 to 2026-W06")
  })
}

test "the table's N has to be a whole number, 1 or more" with scenarios {
  span = each("0", "-1", "1.5", "13w", "")
  with_tool(() => {
    refused = run_command("made calls --table {span}")
    expect refused.exit_code == 2 and refused.stdout == ""
    expect refused.stderr.lines()[0].contains("--table")
  })
}

test "--table can't be used with --sales, whatever the files hold" with scenarios {
  with_tool(() => {
    write_three_batches()
    write_file(
      "sales",
      "week,sold,units\n2026-W02,2026-W02,1000\n2026-W03,2026-W03,2000\n2026-W04,2026-W04,500\n",
    )
    for files in ["made calls", "calls missing"] {
      refused = run_command("{files} --table 4 --sales sales -o map.svg")
      expect refused.exit_code == 2 and refused.stdout == ""
      expect refused.stderr.starts_with("complaints: --table can't be used with --sales: ")
    }

    expect read_file("map.svg") is none
  })
}

test "there's no table if the log is refused, or the picture can't be saved" with scenarios {
  with_tool(() => {
    expect run_command("made calls --table 4 -o calls") == refusal(2, "--out is one of the inputs")
    unsaved = run_command("made calls --table 4 -o nowhere/map.svg")
    expect unsaved.exit_code == 3 and unsaved.stdout == ""

    write_three_batches("Z9,2026-W05,2026-02-26\n")
    expect run_command("made calls --table 4")
      == refusal(1, "serial Z9 was made in 2026-W05, which the production figures don't list")
  })
}
