// garnish [--json] TABLES PAYCHECK
//
// A small driver for the library, whose entries are `decide` in statement.stet and `decide_run` in
// run.stet.
import cli
import io
import json
import system
import ./formats { read_input, read_tables, run_json, statement_json }
import ./report { report, run_report }
import ./run { decide_run }
import ./statement { decide }

// Decides how much each order receives from one paycheck, or from a run of them.
data Options {
  tables: cli.File,  // the jurisdiction's tables, in JSON
  // the pay or paychecks, and the orders, in JSON, or - for standard input
  paycheck: cli.FileOrDash,
  as_json: Bool,  // print JSON in place of the report
}

Options is cli.Cli {
  tables as "TABLES", paycheck as "PAYCHECK", as_json as "--json"
}

type Failure { exit_code: u8, message: Text }

fn refused(file: Str, reason: Str) -> Failure {
  Failure { exit_code: 1, message: "{file}: {reason}" }
}

// The error's own text is meant for a log, and hides the names of rules, which the clerk needs.
fn misread(file: Str, e: json.Error) -> Failure {
  refused(file, if e.path.is_empty() { "{e.reason}" } else { "{e.path}: {e.reason}" })
}

fn unreadable(e: io.Error) -> Failure { Failure { exit_code: 2, message: "{e}" } }

fn run(options: Options) {
  tables_json = io.read(options.tables.path()) catch e { fail unreadable(e) }
  paycheck_json = io.reader_or_stdin(options.paycheck.path()).read_all() catch e {
    fail unreadable(e)
  }

  tables = read_tables(tables_json) catch e { fail misread(options.tables.text(), e) }
  input = read_input(paycheck_json) catch e { fail misread(options.paycheck.text(), e) }
  output = match input {
    :single(paycheck) => {
      statement = decide(paycheck.pay, paycheck.orders, tables) catch e {
        fail refused(options.paycheck.text(), "{e}")
      }

      if options.as_json { statement_json(statement) } else { report(statement) }
    }
    :run(history) => {
      decided = decide_run(history.paydays, history.orders, tables) catch e {
        fail refused(options.paycheck.text(), "{e}")
      }

      if options.as_json { run_json(decided) } else { run_report(decided) }
    }
  }

  io.with_stdout(add => add(output)) catch e {
    fail Failure { exit_code: 3, message: "the output is incomplete: {e}" }
  }
}

fn main() -> u8 {
  options = cli.read<Options>("garnish") catch e { return cli.report(e) }
  run(options) catch e {
    return io.report(e.exit_code, "garnish: {system.unquoted_line(e.message)}")
  }

  0
}
