// These tests run the real main on a simulated machine.
import server/scenarios { CommandResult, run_command, write_file }

const tables_file: Str = embed "../examples/tables.json"
const paycheck_file: Str = embed "../examples/paycheck.json"
const statement_file: Str = embed "../examples/statement.txt"
const json_file: Str = embed "../examples/statement.json"

fn with_tool(scene: fn()) {
  files = [("tables", tables_file.bytes), ("paycheck", paycheck_file.bytes)]
  scenarios.run(main, autostart: false, files: files, scene)
}

// Returns the error for the example paycheck with one mistake in it.
fn refusal(right: Str, wrong: Str) -> Text {
  result = run_command("tables -", input: paycheck_file.replace(right, wrong))
  expect result.exit_code == 1 and result.stdout == ""
  result.stderr.trim_prefix("garnish: -: ").trim()
}

test "the example, from a file or from standard input" with scenarios {
  with_tool(() => {
    expect run_command("tables paycheck") == CommandResult { stdout: statement_file }
    expect run_command("tables -", input: paycheck_file) == CommandResult { stdout: statement_file }
  })
}

test "the example as JSON" with scenarios {
  with_tool(() => {
    expect run_command("--json tables paycheck") == CommandResult { stdout: json_file }
  })
}

test "a mistake in the paycheck is named, and nothing is decided" with scenarios {
  with_tool(() => {
    expect refusal("110.00", "110.005")
      == "orders[0].current: must have at most 2 digits after the point"
    expect refusal("110.00", "-1") == "orders[0].current: can't be negative"
    expect refusal("Acme Finance", " ") == "orders[1].payee: can't be blank"
    expect refusal(`"rank": 1`, `"rank": 0`) == "orders[0].rank: must be at least 1"
    expect refusal("installment", "instalment").contains("instalment isn't allowed here")
    expect refusal("installment", "earlier")
      == "orders[0].earlier: line 9: the name at column 45 isn't allowed here"
    expect refusal("CV-2", "CS-1") == "order CS-1: another order has the same id"
    expect refusal("creditor", "bank") == "order CV-2: the tables have no rule named bank"
    expect refusal("support", "creditor")
      == "order CS-1: it has current support, but its rule isn't for support"
    expect refusal("creditor", "creditor_graduated")
      == "order CV-2: its rule has no figures for weekly pay"
    expect refusal("1000.00", "259.99") == "the deductions come to more than the gross pay"
    expect refusal("500.00", "92233720368547758.07") == "the amounts due are too large to add up"
    expect refusal(`"creditor"`, `"levy_single", "dependents": 1000000000000000`)
      == "order CV-2: its protected earnings are too large to work out"
  })
}

test "a mistake in the tables is named" with scenarios {
  with_tool(() => {
    (right, wrong, message) = each(
      (`"percent": 40`, `"percent": 140`, "must be from 0 to 100"),
      (`"over": 100`, `"over": 200`, "must start at 0 and rise"),
      (`"over": 0`, `"over": 1`, "must start at 0 and rise"),
      (`"cap"`, `"cup"`, "rules.student_loan.cup: line 32: "),
      ("levy_single", "support", "appears twice"),
    )

    write_file("bad", tables_file.replace(right, wrong))
    result = run_command("bad paycheck")
    expect result.exit_code == 1 and result.stdout == ""
    expect result.stderr.starts_with("garnish: bad: ") and result.stderr.contains(message)
  })
}

test "input that isn't JSON is refused" with scenarios {
  with_tool(() => {
    result = run_command("tables -", input: "")
    expect result
      == CommandResult { exit_code: 1, stderr: "garnish: -: must be JSON, but is empty\n" }
  })
}

test "a missing file or operand exits with 2" with scenarios {
  with_tool(() => {
    expect run_command(each("x paycheck", "tables x"))
      == CommandResult { exit_code: 2, stderr: "garnish: \"x\": no such file or folder\n" }
    expect run_command("tables").exit_code == 2
  })
}
