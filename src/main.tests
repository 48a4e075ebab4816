// These tests run the real main on a simulated machine.
import server/scenarios { CommandResult, run_command, write_file }

const tables_file: Str = embed "../examples/tables.json"
const paycheck_file: Str = embed "../examples/paycheck.json"
const statement_file: Str = embed "../examples/statement.txt"
const json_file: Str = embed "../examples/statement.json"
const run_file: Str = embed "../examples/run.json"
const run_report_file: Str = embed "../examples/run.txt"

fn with_tool(scene: fn()) {
  files = [("tables", tables_file.bytes), ("paycheck", paycheck_file.bytes)]
  scenarios.run(main, autostart: false, files: files, scene)
}

// Returns the error for an example with one mistake in it.
fn refusal(right: Str, wrong: Str, example: Str = paycheck_file) -> Text {
  result = run_command("tables -", input: example.replace(right, wrong))
  expect result.exit_code == 1 and result.stdout == ""
  result.stderr.trim_prefix("garnish: -: ").trim()
}

fn tables_closing_out(amount: Str) -> Text {
  tables_file.replace(`"fee": 5.00`, `"fee": 5.00, "close_out": ` + amount)
}

test "the example, from a file or from standard input" with scenarios {
  with_tool(() => {
    expect run_command("tables paycheck") == CommandResult { stdout: statement_file }
    expect run_command("tables -", input: paycheck_file) == CommandResult { stdout: statement_file }
  })
}

test "the example as JSON" with scenarios {
  with_tool(() => {
    expect run_command("--json tables paycheck") == CommandResult { stdout: json_file }
  })
}

const graduated_paycheck = `
  {"pay": {"period": "monthly", "gross": 4000, "deductions": [{"kind": "tax", "amount": 800}]},
   "orders": [{"id": "CV", "payee": "P", "rank": 1, "rule": "creditor_graduated", "balance": 700}]}
  `

test "brackets apply, or the wage floor if that protects more" with scenarios {
  with_tool(() => {
    by_brackets = run_command("tables -", input: graduated_paycheck).stdout
    expect by_brackets.contains("Protected: by the table of brackets  -2,585.00")
    expect by_brackets.contains("Overdue: 700.00 due, 615.00 paid")

    low_pay =
      graduated_paycheck.replace("4000", "1000").replace(`{"kind": "tax", "amount": 800}`, "")
    by_floor = run_command("tables -", input: low_pay).stdout
    expect by_floor.contains("Protected: 30 hours a week at 7.25   -942.50")
    expect by_floor.contains("Overdue: 700.00 due, 57.50 paid")
  })
}

test "a mistake in the paycheck is named, and nothing is decided" with scenarios {
  with_tool(() => {
    expect refusal("110.00", "110.005")
      == "orders[0].current: must have at most 2 digits after the point"
    expect refusal("110.00", "-1") == "orders[0].current: can't be negative"
    expect refusal("Acme Finance", " ") == "orders[1].payee: can't be blank"
    expect refusal(`"rank": 1`, `"rank": 0`) == "orders[0].rank: must be at least 1"
    expect refusal("installment", "instalment").contains("instalment isn't allowed here")
    expect refusal("installment", "earlier")
      == "orders[0].earlier: line 9: the name at column 45 isn't allowed here"
    expect refusal("CV-2", "CS-1") == "order CS-1: another order has the same id"
    expect refusal("creditor", "bank") == "order CV-2: the tables have no rule named bank"
    expect refusal("support", "creditor")
      == "order CS-1: it has current support, but its rule isn't for support"
    expect refusal("creditor", "creditor_graduated")
      == "order CV-2: its rule has no figures for weekly pay"
    expect refusal("1000.00", "259.99") == "the deductions come to more than the gross pay"
    expect refusal("500.00", "92233720368547758.07") == "the amounts due are too large to add up"
    expect refusal(`"creditor"`, `"levy_single", "dependents": 1000000000000000`)
      == "order CV-2: its protected earnings are too large to work out"
  })
}

test "a mistake in the tables is named" with scenarios {
  with_tool(() => {
    (right, wrong, message) = each(
      (`"percent": 40`, `"percent": 140`, "must be from 0 to 100"),
      (`"over": 100`, `"over": 200`, "must start at 0 and rise"),
      (`"over": 0`, `"over": 1`, "must start at 0 and rise"),
      (`"cap"`, `"cup"`, "rules.student_loan.cup: line 32: "),
      ("levy_single", "support", "appears twice"),
    )

    write_file("bad", tables_file.replace(right, wrong))
    result = run_command("bad paycheck")
    expect result.exit_code == 1 and result.stdout == ""
    expect result.stderr.starts_with("garnish: bad: ") and result.stderr.contains(message)
  })
}

test "a close_out in the tables finishes an order" with scenarios {
  with_tool(() => {
    write_file("closing", tables_closing_out("5.00"))
    input = paycheck_file.replace("500.00", `53, "installment": 50`)
    printed = run_command("closing -", input: input).stdout
    expect printed.ends_with(
      "53.00     0.00    53.00          0.00  5.00\n\nNo order went short.\n"
    )

    document = json.parse(run_command("--json closing -", input: input).stdout)
    expect document.at("remittances")
      .item(1)
      .json()
      .ends_with(`"amount":53.00,"current":0.00,"overdue":53.00,"balance_left":0.00,"fee":5.00}`)
  })
}

test "a close_out that's a bad amount is refused" with scenarios {
  with_tool(() => {
    (amount, message) =
      each(("-1", "can't be negative"), ("0.005", "must have at most 2 digits after the point"))

    write_file("bad", tables_closing_out(amount))
    expect run_command("bad paycheck") == CommandResult {
      exit_code: 1,
      stderr: "garnish: bad: rules.creditor.close_out: {message}\n",
    }
  })
}

test "input that isn't JSON is refused" with scenarios {
  with_tool(() => {
    result = run_command("tables -", input: "")
    expect result
      == CommandResult { exit_code: 1, stderr: "garnish: -: must be JSON, but is empty\n" }
  })
}

test "a missing file or operand exits with 2" with scenarios {
  with_tool(() => {
    expect run_command(each("x paycheck", "tables x"))
      == CommandResult { exit_code: 2, stderr: "garnish: \"x\": no such file or folder\n" }
    expect run_command("tables").exit_code == 2
  })
}

test "the example run" with scenarios {
  with_tool(() => {
    expect run_command("tables -", input: run_file) == CommandResult { stdout: run_report_file }
  })
}

const ledger_json = `
  [{"order_id": "CS", "payee": "State Disbursement Unit", "opening_balance": 1200.00,
    "current_due": 220.00, "paid": 135.00, "fees": 2.00, "closing_balance": 1285.00},
   {"order_id": "TX", "payee": "Tax Office", "opening_balance": 5000.00,
    "current_due": 0.00, "paid": 763.00, "fees": 0.00, "closing_balance": 4237.00}]
  `

test "the example run as JSON" with scenarios {
  with_tool(() => {
    document = json.parse(run_command("--json tables -", input: run_file).stdout)
    expect document.at("statements").items().map(each => each.at("period_end").text())
      == ["2027-01-08", "2027-01-08", "2027-01-15"]
    expect document.at("statements").item(1).at("worksheet").item(0).at("reach").json() == "400.00"
    expect document.at("ledger").json() == json.parse(ledger_json).root().json()
  })
}

test "a run of one paycheck has that paycheck's statement, and its date" with scenarios {
  with_tool(() => {
    input = paycheck_file
      .replace(`"pay": {`, `"paychecks": [{"period_end": "2027-01-08",`)
      .replace("\n  },", "}],")
    expect run_command("tables -", input: input).stdout.contains(statement_file)

    document = json.parse(run_command("--json tables -", input: input).stdout)
    expect document.at("statements").item(0).json().replace(`"period_end":"2027-01-08",`, "")
      == json.parse(json_file).root().json().trim_suffix("}") + `,"not_in_force":[]}`
  })
}

fn run_refusal(right: Str, wrong: Str) -> Text { refusal(right, wrong, run_file) }

test "a mistake in a run's dates is named, and nothing is decided" with scenarios {
  with_tool(() => {
    for day in ["2027-01-22", "2027-01-09", "2027-01-01"] {
      expect run_refusal("2027-01-15", day)
        == "paycheck 3 ({day}): its period_end must repeat 2027-01-08, or end the next weekly period"
    }

    for day in ["2027-02-29", "2027-1-15", "2027-01-15T00:00:00Z"] {
      expect run_refusal("2027-01-15", day)
        == "paychecks[2].period_end: must be a date, such as 2026-01-02"
    }

    expect run_refusal(`"period_end": "2027-01-15",`, "") == "paychecks[2].period_end: is needed"
    expect run_refusal("2027-01-01", "2027-04-31").starts_with("orders[0].starts: must be a date")
    expect run_refusal(`"2027-01-01"`, `"2027-02-01", "ends": "2027-01-31"`)
      == "order CS: it ends before it starts"
  })
}

test "any other mistake in a run is named too" with scenarios {
  with_tool(() => {
    expect run_refusal(`"weekly", "gross": 0`, `"monthly", "gross": 0`)
      == "paycheck 3 (2027-01-15): it's monthly, but the one before is weekly"
    expect run_refusal("500.00", "99.99")
      == "paycheck 2 (2027-01-08): the deductions come to more than the gross pay"
    expect run_refusal("500.00", "92233720368547758.07")
      == "paycheck 2 (2027-01-08): the period's pay is too large to add up"
    expect run_refusal("500.00", "-1") == "paychecks[1].gross: can't be negative"
    expect run_refusal("500.00", `5, "gross": 6`) == "paychecks[1].gross: appears twice"
    expect run_refusal("500.00", `5, "bonus": 6`).starts_with("paychecks[1].bonus: ")
    expect run_refusal("installment", "instalment").contains("instalment isn't allowed here")
    expect run_refusal("installment", "earlier").starts_with("orders[0].earlier: ")
    expect run_refusal(`"orders"`, `"pay": null, "orders"`)
      == "pay: can't be given together with paychecks"
    expect run_refusal(`"orders"`, `"paychecks": [], "orders"`) == "paychecks: appears twice"
    expect refusal("X", "", `{"paychecks": [], "orders": []}`)
      == "a run needs at least one paycheck"
  })
}

test "a single paycheck has no dates" with scenarios {
  with_tool(() => {
    expect refusal(`"rank": 1`, `"rank": 1, "starts": "2027-01-01"`)
      .starts_with("orders[0].starts: ")
    expect refusal(`"rank": 1`, `"rank": 1, "ends": "2027-01-01"`).starts_with("orders[0].ends: ")
    expect refusal(`"gross"`, `"period_end": "2027-01-08", "gross"`).starts_with("pay.period_end: ")
    expect refusal(`"orders"`, `"paychecks": [], "orders"`)
      == "pay: can't be given together with paychecks"
  })
}

const february_run = `
  {"paychecks": [
    {"period_end": "2027-01-31", "period": "monthly", "gross": 4000,
     "deductions": [{"kind": "tax", "amount": 800}]},
    {"period_end": "2027-02-28", "period": "monthly", "gross": 4000,
     "deductions": [{"kind": "tax", "amount": 800}]}],
   "orders": [
    {"id": "TX", "payee": "Q", "rank": 2, "rule": "levy_single", "balance": 900,
     "starts": "2027-02-01", "ends": "2027-02-26"},
    {"id": "CS", "payee": "P", "rank": 1, "rule": "support", "current": 500, "balance": 0,
     "ends": "2027-02-27"}]}
  `

test "a run's statements end by naming the orders that aren't in force" with scenarios {
  with_tool(() => {
    printed = run_command("tables -", input: february_run).stdout
    expect printed.contains("""
      No order went short.

      TX isn't in force: it starts on 2027-02-01.

      Paycheck 2, for
      """)
    expect printed.ends_with("""
      No order went short.

      CS isn't in force: it ended on 2027-02-27.
      TX isn't in force: it ended on 2027-02-26.

      Ledger
      ======

        Order  Payee  Opening balance  Current due    Paid  Fees  Closing balance
        CS     P                 0.00       500.00  500.00  2.00             0.00
        TX     Q               900.00         0.00    0.00  0.00           900.00

      """)

    document = json.parse(run_command("--json tables -", input: february_run).stdout)
    expect document.at("statements").items().map(each => each.at("not_in_force").json())
      == [`["TX"]`, `["CS","TX"]`]
  })
}
