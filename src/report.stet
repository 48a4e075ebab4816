// Writes a statement for a clerk to read: the paycheck, the remittances and the worksheet. A run
// has one for each paycheck, and then its ledger.
import printf
import unicode { Align }
import ./account { LedgerLine }
import ./demand { Demand }
import ./formula { Formula }
import ./money { Money, Percent, left_of }
import ./order { Earlier }
import ./pay { Pay }
import ./run { NotInForce, Run }
import ./split { Sharing }
import ./statement { Statement }
import ./tables { Cap }
import ./turn { Pool }
import ./worksheet { Cause, Entry, Shortfall, worksheet_of }

type Row = List<Text>

pub fn report(statement: Statement) -> Text {
  var sections: List<Text> = [paycheck_section(statement), remittance_section(statement)]
  entries = worksheet_of(statement)
  if entries.is_empty() { sections.push("No order went short.\n") }
  for entry in entries { sections.push(entry_section(entry, statement)) }
  sections.join("\n")
}

pub fn run_report(run: Run) -> Text {
  var sections = List<Text>()
  for at, dated in run.statements {
    sections.push(heading("Paycheck {at + 1}, for the period ending {dated.period_end}"))
    sections.push(report(dated.statement))
    if not dated.not_in_force.is_empty() {
      sections.push(dated.not_in_force.map(order => absence_line(order)).join(""))
    }
  }

  sections.push(heading("Ledger"))
  sections.push(ledger_section(run.ledger))
  sections.join("\n")
}

fn heading(title: Str) -> Text { "{title}\n{"=".repeat(title.size)}\n" }

fn absence_line(order: NotInForce) -> Text {
  why = match order.absence {
    :starts_on(date) => "it starts on {date}"
    :ended_on(date) => "it ended on {date}"
  }

  "{printf.replace_control_chars(order.order_id)} isn't in force: {why}.\n"
}

fn ledger_section(ledger: [LedgerLine]) -> Text {
  if ledger.is_empty() { return "There are no orders.\n" }

  var rows: List<Row> = [
    ["Order", "Payee", "Opening balance", "Current due", "Paid", "Fees", "Closing balance"],
  ]
  for line in ledger {
    amounts = [line.opening_balance, line.current_due, line.paid, line.fees, line.closing_balance]
    names: Row = [line.order_id, line.payee]
    rows.push(names + amounts.map(amount => shown(amount)))
  }

  indented(rows, [:left, :left, :right, :right, :right, :right, :right])
}

fn paycheck_section(statement: Statement) -> Text {
  rows = [
    row("Gross pay", statement.pay.gross),
    row("Deductions", statement.net_pay - statement.pay.gross),
    row("Net pay", statement.net_pay),
    row("Withheld", -statement.withheld()),
    row("Fees", -statement.fees()),
    row("Take-home pay", statement.take_home),
  ]

  "Paycheck, {statement.pay.period.name}\n" + indented(rows, [:left, :right])
}

fn remittance_section(statement: Statement) -> Text {
  if statement.remittances.is_empty() { return "There's nothing to remit.\n" }

  var rows: List<Row> = [["Order", "Payee", "Send", "Current", "Overdue", "Balance left", "Fee"]]
  for each in statement.remittances {
    amounts = [each.amount, each.current, each.overdue, each.balance_left, each.fee]
    names: Row = [each.order_id, each.payee]
    rows.push(names + amounts.map(amount => shown(amount)))
  }

  "Remittances\n" + indented(rows, [:left, :left, :right, :right, :right, :right, :right])
}

fn entry_section(entry: Entry, statement: Statement) -> Text {
  order = entry.demand.order
  title =
    "Worksheet for {order.id} ({entry.demand.rule.kind.name}, rank {order.rank}), to {order.payee}"
  var text = printf.replace_control_chars(title) + "\n"
  text += indented(reach_rows(entry.demand, statement), [:left, :right])
  if is_later(entry.demand) {
    text += "  The period so far, with this paycheck\n"
    text += indented(period_rows(entry.demand), [:left, :right], margin: "    ")
  }

  for shortfall in entry.shortfalls {
    part = match shortfall.part {
      :current => "Current support"
      :overdue => "Overdue"
    }

    short = shortfall.due - shortfall.paid
    text += "  {part}: {shown(shortfall.due)} due, {shown(shortfall.paid)} paid, {shown(short)} short\n"
    text += indented(loss_rows(shortfall, statement.sharing), [:right, :left], margin: "    ")
  }

  text
}

// If earlier paychecks paid nothing, they change no limit, and there are no steps to show.
fn is_later(demand: Demand) -> Bool { demand.order.earlier != Earlier {} }

fn reach_rows(demand: Demand, statement: Statement) -> List<Row> {
  var rows: List<Row> = [row("Gross pay", statement.pay.gross)]
  for deduction in statement.pay.deductions {
    if demand.rule.subtract.has(deduction.kind) {
      rows.push(row("Deduction: {deduction.kind.name.replace("_", " ")}", -deduction.amount))
    }
  }

  basis = if is_later(demand) { "what's left to protect" } else { protection_text(demand) }
  rows.push(row("Disposable earnings", demand.disposable))
  rows.push(row("Protected: {basis}", -demand.protected))
  if demand.reach < left_of(demand.disposable, demand.protected) {
    rows.push(row("Not protected", demand.disposable - demand.protected))
    rows.push(row("Within reach: all of net pay", demand.reach))
  } else {
    rows.push(row("Within reach", demand.reach))
  }

  if demand.rule.cap is some(cap) and demand.cap is some(amount) {
    rows.push(
      row(if is_later(demand) { "Cap: what's left of it" } else { "Cap: {cap_text(cap)}" }, amount)
    )
  }

  rows
}

// Shows how a later paycheck's protected earnings and cap come from the period's.
fn period_rows(demand: Demand) -> List<Row> {
  earlier = demand.order.earlier
  so_far = demand.so_far
  var rows: List<Row> = [
    row("Disposable earnings of earlier paychecks", earlier.disposable),
    row("Disposable earnings so far", so_far.disposable),
    row("Protected: {protection_text(demand)}", so_far.protected),
    row("Protected by earlier paychecks", -earlier.protected),
    row("Left to protect", demand.protected),
  ]

  if demand.rule.cap is some(cap) and so_far.cap is some(whole) and demand.cap is some(left) {
    if cap is :percent_of_gross(_) { rows.push(row("Gross pay so far", so_far.gross)) }
    rows.push(row("Cap: {cap_text(cap)}", whole))
    rows.push(row("Taken by the order and its fees", -earlier.taken))
    rows.push(row("Left of the cap", left))
  }

  rows
}

fn protection_text(demand: Demand) -> Text {
  demand.formula.map(formula => formula_text(formula, demand)) else "nothing"
}

fn formula_text(formula: Formula, demand: Demand) -> Text {
  match formula {
    :percent(percent) => "{percent_text(percent)} of disposable earnings"
    :minimum_wage(wage) => {
      floor = "{wage.hours_per_week.with_noun("hour")} a week at {shown(wage.hourly)}"
      if wage.percent_of_rest == 0 { return floor }
      "{floor}, and {percent_text(wage.percent_of_rest)} of the rest"
    }
    :exemption(_) => "the exemption with {demand.order.dependents.with_noun("dependent")}"
    :brackets(_) => "by the table of brackets"
  }
}

fn cap_text(cap: Cap) -> Text {
  match cap {
    :percent_of_disposable(percent) => "{percent_text(percent)} of disposable earnings"
    :percent_of_gross(percent) => "{percent_text(percent)} of gross pay"
  }
}

fn loss_rows(shortfall: Shortfall, sharing: Sharing) -> List<Row> {
  var rows = List<Row>()
  for loss in shortfall.losses {
    rows.push([shown(loss.amount), reason(loss.cause, shortfall.pool, sharing)])
  }

  if shortfall.has(:shared) { rows.push(["", widest_reach_text(shortfall.pool)]) }

  rows
}

// Here and below, each sentence is written out whole, so that a search finds what a clerk quotes.
fn reason(cause: Cause, pool: Pool, sharing: Sharing) -> Text {
  match cause {
    :cap => "is over the order's cap"
    :earnings => "is beyond the disposable earnings"
    :protected_earnings => "would cut into the protected earnings"
    :net_pay => "isn't in the paycheck, after the other deductions"
    :already_taken => already_taken_text(pool)
    :remainder => "is a remainder, and didn't fit after its rank's usual payments"
    :shared => shared_text(pool, sharing)
  }
}

fn already_taken_text(pool: Pool) -> Text {
  before = shown(pool.taken_before_turn)
  narrower = shown(pool.taken_by_narrower)
  if pool.taken_by_narrower == 0 {
    "didn't fit, since {before} was taken before its turn"
  } else if pool.taken_before_turn == 0 {
    "didn't fit, since {narrower} was taken by orders of its rank that reach less"
  } else {
    "didn't fit, since {before} was taken before its turn, and {narrower} by orders of its rank that reach less"
  }
}

fn shared_text(pool: Pool, sharing: Sharing) -> Text {
  orders = pool.orders.with_noun("order")
  asked = shown(pool.asked)
  available = shown(pool.available())
  match sharing {
    :pro_rata => "was lost in sharing: {orders} asked for {asked}, and split {available} pro rata"
    :equal => "was lost in sharing: {orders} asked for {asked}, and split {available} equally"
  }
}

fn widest_reach_text(pool: Pool) -> Text {
  reach = shown(pool.reach)
  before = shown(pool.taken_before_turn)
  narrower = shown(pool.taken_by_narrower)
  if pool.taken_by_narrower == 0 {
    "(their widest reach of {reach}, less {before} taken earlier)"
  } else if pool.taken_before_turn == 0 {
    "(their widest reach of {reach}, less {narrower} taken by orders of their rank that reach less)"
  } else {
    "(their widest reach of {reach}, less {before} taken earlier, and {narrower} by orders of their rank that reach less)"
  }
}

fn row(label: Str, amount: Money) -> Row { [label, shown(amount)] }
fn shown(amount: Money) -> Text { amount.text().with_commas() }
fn percent_text(percent: Percent) -> Text { "{percent.text().without_trailing_zeros()}%" }

fn indented(rows: [Row], alignments: [Align], margin: Str = "  ") -> Text {
  unicode.format_table(rows, alignments).lines().map(line => "{margin}{line}\n").join("")
}
