// complaints PRODUCTION CALLS [--sales FILE] [--as-of DATE] [--out FILE] [--table N]
import cli
import io
import system
import time
import ./csv_file { Invalid }
import ./failure_table
import ./input
import ./picture
import ./report { Report }
import ./sentences
import ./weeks { Day }

// Draws failure rates by production week and age as SVG, and outlines any bad run of weeks.
data Options {
  production: cli.File,  // CSV with the columns week and made
  calls: cli.File,  // CSV with the columns serial, week and failed
  sales: cli.File?,  // CSV with the columns week, sold and units: count only units that are sold
  as_of: Day?,  // the log's last day (default: the latest failure's Sunday, or today if sooner)
  out: cli.File?,  // save the SVG here instead of printing it
  // print a CSV table of failures in the first N weeks, and not the SVG
  table_weeks: failure_table.WeekCount?,
}
  where table_weeks is none or sales is none,
    "--table can't be used with --sales: the log doesn't say when a failed unit was sold"

Options is cli.Cli {
  production as "PRODUCTION",
  calls as "CALLS",
  sales as "--sales FILE",
  as_of as "--as-of DATE",
  out as "-o --out FILE",
  table_weeks as "--table N"
}

// The ways that a run can fail. Each one holds the message for the user.
type Problem = bad_data(Text) | bad_file(Text) | write_failed(Text)

fn read<T: Owned>(file: cli.File, parse: fn(Str) -> T fails Invalid) -> T {
  text = csv_file.decode(io.read(file.path())) catch e { fail Problem.bad_file("{e}") }
  parse(text) catch e { fail Problem.bad_data("{file}: {e.message}") }
}

fn refuse_to_replace(source: cli.File, out: cli.File) {
  is_same = io.is_same_file(source.path(), out.path()) catch e { fail Problem.bad_file("{e}") }
  if is_same { fail Problem.bad_file("--out is one of the inputs") }
}

// The picture is all that's ever saved, and only `run` writes it.
claim never uses files except [files.read, io.save_or_print]
claim never uses io.save_or_print except [run]

fn run(options: Options) {
  // It isn't saved until the system has said that the output is none of the inputs.
  claim before io.save_or_print(out, _) {
    if out is some(path) {
      io.is_same_file(options.production.path(), path) returned false
        and io.is_same_file(options.calls.path(), path) returned false
        and if options.sales is some(file) { io.is_same_file(file.path(), path) returned false }
    }
  }

  // The report is of what was read from the files, up to the day that was asked for.
  claim before Report.new(production, log, given_end, _, sold) {
    given_end == options.as_of
      and (any input.read_production(_) returned read { identical(read, production) })
      and (any input.read_calls(_) returned read { read == log })
      and (sold is none) == (options.sales is none)
      and if sold is some(rows) {
        any input.read_sales(_, _) returned read { read == rows }
      }
  }

  // The picture and the table are both of that report, which doesn't depend on --table.
  claim before picture.draw(shown) {
    any Report.new(_, _, _, _, _) returned made { identical(made, shown) }
  }

  claim before failure_table.rows(counted, span) {
    options.table_weeks == span
      and any Report.new(_, _, _, _, sold) returned made {
        sold is none and identical(made.counted, counted)
      }
  }

  production = read(options.production, text => input.read_production(text))
  log = read(options.calls, text => input.read_calls(text))
  sold = options.sales.map(file => read(file, text => input.read_sales(text, production)))
  if options.out is some(out) {
    refuse_to_replace(options.production, out)
    refuse_to_replace(options.calls, out)
    if options.sales is some(file) { refuse_to_replace(file, out) }
  }

  today = Day(time.date(Clock.now()))
  outcome = Report(production, log, options.as_of, today, sold) catch e {
    fail Problem.bad_data(e.message)
  }

  if options.out is not none or options.table_weeks is none {
    drawn = picture.draw(outcome)
    io.save_or_print(options.out?.path(), add => add(drawn)) catch e {
      fail Problem.write_failed("couldn't write the picture: {e}")
    }
  }

  if options.table_weeks is some(span) {
    text = failure_table.csv(failure_table.rows(outcome.counted, span))
    io.with_stdout(add => add(text)) catch e {
      fail Problem.write_failed("couldn't write the table: {e}")
    }
  }

  io.print_error(outcome.caption)
  for line in sentences.findings(outcome) { io.print_error(line) }
}

// Prints the message on standard error, with any control characters escaped, and returns the code.
fn report_error(exit_code: u8, message: Str) -> u8 {
  io.report(exit_code, "complaints: {system.unquoted_line(message)}")
}

fn main() -> u8 {
  options = cli.read<Options>("complaints") catch e { return cli.report(e) }
  run(options) catch problem {
    return match problem {
      :bad_data(message) => report_error(1, message)
      :bad_file(message) => report_error(2, message)
      :write_failed(message) => report_error(3, message)
    }
  }

  0
}
