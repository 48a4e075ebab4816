import ./money { Amount }
import ./order { Rank }
import ./report { report, run_report }
import ./samples { an_order, closing_out, date, plain, sample_tables, weekly }
import ./tables { Rule }
import ./worksheet { worksheet_of }

fn run_of(paydays: [Payday], orders: [DatedOrder], close_out: Amount = 0) -> Run {
  decide_run(paydays, orders, closing_out(sample_tables(), close_out, ["creditor", "support"]))
}

fn january(day: Int, gross: Amount = 1000, tax: Amount = 200) -> Payday {
  Payday { period_end: date("2027-01-{day.zero_pad(2)}"), pay: weekly(gross, tax) }
}

fn debt(id: Str, rank: Rank, rule: Str, balance: Amount) -> DatedOrder {
  DatedOrder { order: an_order(id, rank, rule, balance: balance) }
}

fn support(
  rank: Rank,
  current: Amount,
  balance: Amount = 0,
  installment: Amount? = none,
) -> DatedOrder {
  DatedOrder { order: Order { ..an_order("CS", rank, "support", current, balance), installment } }
}

// Returns each statement's remittances: current support, overdue amount and fee.
fn Run.sent(self) -> List<Text> {
  @statements.map(dated => {
    dated.statement.remittances
      .map(each => "{each.order_id} {plain([each.current, each.overdue, each.fee])}")
      .join(", ")
  })
}

// Returns a statement's worksheet: disposable earnings, protected earnings and reach.
fn Run.limits(self, at: Size) -> List<Text> {
  worksheet_of(@statements[at].statement).map(entry => {
    demand = entry.demand
    "{demand.order.id} {plain([demand.disposable, demand.protected, demand.reach])}"
  })
}

fn Run.lines(self) -> List<Text> {
  @ledger.map(line => {
    figures = [line.opening_balance, line.current_due, line.paid, line.fees, line.closing_balance]
    "{line.order_id} {plain(figures)}"
  })
}

test "one debt is paid off, and the next begins" {
  orders = [debt("A", 1, "creditor", 250), debt("B", 2, "creditor", 300)]
  run = run_of([january(8), january(15), january(22), january(29)], orders)
  expect run.sent() == ["A 0 200 0", "A 0 50 5, B 0 145 0", "B 0 155 5", ""]
  expect run.statements.map(each => each.statement.take_home) == [600, 600, 640, 800]
  expect run.lines() == ["A 250 0 250 5 0", "B 300 0 300 5 0"]
}

test "a short week, then unpaid leave" {
  run = run_of([january(8, 125, 25), january(15, 0, 0), january(22)], [support(1, 110, 0, 25)])
  expect run.sent() == ["CS 60 0 0", "", "CS 110 25 2"]
  expect run.statements[2].statement.remittances[0].balance_left == 135
  expect run.lines() == ["CS 0 330 195 2 135"]
}

test "a bonus under a levy" {
  orders = [support(1, 110, 1200, 25), debt("TX", 2, "levy_single", 5000)]
  run = run_of([january(8), january(8, 500, 100)], orders)
  expect run.sent() == ["CS 110 25 2, TX 0 363 0", "TX 0 400 0"]
  expect run.limits(1) == ["TX 400 0 400"] and run.statements[1].statement.take_home == 0
  expect run.lines() == ["CS 1200 110 135 2 1175", "TX 5000 0 763 0 4237"]
}

test "a second paycheck makes up the week's support" {
  run = run_of([january(8, 125, 25), january(8, 500, 100)], [support(1, 110, 1200, 25)])
  expect run.sent() == ["CS 60 0 0", "CS 50 25 2"]
  expect run.lines() == ["CS 1200 110 135 2 1175"]
}

test "the wage floor counts once" {
  orders = [debt("CV", 1, "creditor", 1000), support(2, 200)]
  run = run_of([january(8, 200, 0), january(8, 100, 0)], orders)
  expect run.sent() == ["CS 120 0 0", "CV 0 75 0"]
  expect run.limits(1) == ["CV 100 25 75", "CS 100 40 60"]
  expect run.lines() == ["CV 1000 0 75 0 925", "CS 0 200 120 0 80"]
}

test "a cap covers the period" {
  orders = [support(1, 148), debt("SL", 2, "student_loan", 5000)]
  run = run_of([january(8), january(8, 500, 100)], orders)
  expect run.sent() == ["CS 148 0 2, SL 0 50 0", "SL 0 100 0"]
  expect run.limits(1) == ["SL 400 300 100"]
  expect run.statements[1].statement.awards[1].demand.cap == 130
  expect run.lines() == ["CS 0 148 148 2 0", "SL 5000 0 150 0 4850"]
}

test "orders start and end" {
  pay = Pay { ..weekly(2000, tax: 400), period: :semimonthly }
  days = [date("2027-01-31"), date("2027-02-15"), date("2027-02-28")]
  run = run_of(days.map(period_end => Payday { period_end, pay }), [
    DatedOrder { ..support(1, 300), starts: days[1] },
    DatedOrder { ..debt("CV", 2, "creditor", 5000), ends: days[1] },
  ])

  expect run.statements.map(each => each.period_end) == days
  expect run.sent() == ["CV 0 400 0", "CS 300 0 2, CV 0 98 0", "CS 300 0 2"]
  expect run.statements.map(each => each.statement.awards.size) == [1, 2, 1]
  expect run.lines() == ["CS 0 600 600 4 0", "CV 5000 0 498 0 4502"]
}

test "a biweekly levy with dependents" {
  pay = Pay { ..weekly(2000, tax: 400), period: :biweekly }
  paydays = [january(8), january(22)].map(payday => Payday { ..payday, pay })
  levy = Order { ..an_order("TX", 1, "levy_single", balance: 1000), dependents: 2 }
  run = run_of(paydays, [DatedOrder { order: levy }])
  expect report(run.statements[0].statement)
    .contains("Protected: the exemption with 2 dependents  -1,000.00")
  expect run.sent() == ["TX 0 600 0", "TX 0 400 0"]
  expect run.statements[1].statement.take_home == 1200
  expect run.lines() == ["TX 1000 0 1000 0 0"]
}

test "an order that's paid off is still named once it has ended" {
  terms = DatedOrder { ..debt("CV", 1, "creditor", 100), ends: date("2027-01-08") }
  run = run_of([january(8), january(15)], [terms])
  expect run.sent() == ["CV 0 100 5", ""]
  expect run_report(run).contains("""
    There's nothing to remit.

    No order went short.

    CV isn't in force: it ended on 2027-01-08.

    Ledger
    """)
}

test "the order of a period's paychecks matters" {
  orders = [support(1, 300), debt("CV", 2, "creditor", 5000)]
  wages_first = run_of([january(8), january(8, 500, 100)], orders)
  expect wages_first.sent() == ["CS 300 0 2", "CV 0 100 0"]

  bonus_first = run_of([january(8, 500, 100), january(8)], orders)
  expect bonus_first.sent() == ["CS 240 0 0", "CS 60 0 2, CV 0 138 0"]
  expect wages_first.ledger[0].fees == 2 and bonus_first.ledger[0].fees == 2
}

fn paying_50(balance: Amount) -> DatedOrder {
  DatedOrder { order: Order { ..an_order("CV", 1, "creditor", balance: balance), installment: 50 } }
}

test "closing out ends a run a week sooner" {
  run = run_of([january(8), january(15), january(22)], [paying_50(103)], close_out: 5)
  expect run.sent() == ["CV 0 50 5", "CV 0 53 5", ""]
  expect run.statements.map(each => each.statement.take_home) == [745, 742, 800]
  expect run.lines() == ["CV 103 0 103 10 0"]
}

test "a second paycheck closes out the arrears, and current support goes on" {
  paydays = [january(8, 125, 25), january(8, 500, 100), january(15)]
  run = run_of(paydays, [support(1, 110, 28, 25)], close_out: 5)
  expect run.sent() == ["CS 60 0 0", "CS 50 28 2", "CS 110 0 2"]
  expect run.lines() == ["CS 28 220 248 4 0"]
}

test "a remainder that didn't fit is due from the period's next paycheck" {
  (gross, first, second) = each(
    (Amount(266.50), "CV 0 49 0", "CV 0 4 5"),
    (Amount(267.50), "CV 0 50 0", "CV 0 3 5"),
    (Amount(268.50), "CV 0 51 0", "CV 0 2 5"),
  )

  run = run_of([january(8, gross, 0), january(8), january(8)], [paying_50(53)], close_out: 5)
  expect run.sent() == [first, second, ""] and run.lines() == ["CV 53 0 53 5 0"]
}

test "a remainder that's carried to a later paycheck counts as usual there" {
  other = DatedOrder { order: Order { ..an_order("X", 1, "creditor", 0, 900), installment: 150 } }
  paydays = [january(8, 995, 199), january(8, 8, 0)]
  run = run_of(paydays, [paying_50(53), other], close_out: 5)

  // The usual payments are 0.25 and 0.75 short. The 3.00 then shares 2.00 with both of those.
  expect run.sent() == ["CV 0 49.75 0, X 0 149.25 0", "CV 0 1.63 0, X 0 0.37 0"]
  expect worksheet_of(run.statements[1].statement)[0].shortfalls[0].losses
      .map(loss => loss.cause.name)
    == ["protected_earnings", "shared"]
}

test "more paychecks in a period close out no more" {
  paydays = [january(8), january(8), january(8)]
  expect run_of(paydays, [paying_50(55.01)], close_out: 5).sent() == ["CV 0 50 5", "", ""]
  expect run_of(paydays, [support(1, 110, 4, 0)], close_out: 5).sent() == ["CS 110 0 2", "", ""]
}

test "a remainder can make an order too large, even if it's never in force" {
  most: Amount = Money.units(Int.max_value())
  orders = [DatedOrder { ..support(1, 1, most, most - 1), starts: date("2030-01-01") }]
  expect run_of([january(8)], orders).sent() == [""]
  expect run_of([january(8)], orders, close_out: 5) fails :of_run(
    :bad_order("CS", :totals_too_large)
  )
}

test "the ledger has every order, by rank and then id, even one that's never in force" {
  ended = DatedOrder { ..support(2, 100, 70), ends: date("2026-12-31") }
  orders = [debt("A", 10, "creditor", 0), ended, debt("B", 2, "creditor", 9)]
  expect run_of([january(8)], orders).lines() == ["B 9 0 9 5 0", "CS 70 0 0 0 70", "A 0 0 0 0 0"]
  expect run_of([january(8)], []).ledger == []
}

test "a paycheck with a mistake is named" {
  expect run_of([], []) fails :of_run(:no_paychecks)
  (first, second) = each((8, 22), (8, 9), (15, 8))
  expect run_of([january(first), january(second)], []) fails :of_paycheck(
    2,
    _,
    :out_of_sequence(_, _),
  )
  expect run_of([january(8), january(8), january(15, 1, 2)], []) fails :of_paycheck(
    3,
    _,
    :deductions_exceed_pay,
  )
}

test "an order with a mistake is named, even if it's never in force" {
  sound = an_order("X", 1, "support", 1)
  (order, problem) = each(
    (Order { ..sound, id: "CS" }, "another order has the same id"),
    (Order { ..sound, rule: "bank" }, "the tables have no rule named bank"),
    (Order { ..sound, rule: "creditor" }, "it has current support, but its rule isn't for support"),
    (an_order("X", 1, "creditor_graduated"), "its rule has no figures for weekly pay"),
    (
      Order { ..sound, balance: Money.units(Int.max_value()) },
      "its totals are too large to add up",
    ),
  )

  orders = [support(1, 100), DatedOrder { order, starts: date("2030-01-01") }]
  message = {
    _ = run_of([january(8)], orders)
    ""
  } catch e {
    "{e}"
  }

  expect message == "order {order.id}: {problem}"
}

test "an order may end on the day that it starts, but not before" {
  terms = DatedOrder { ..support(1, 100), starts: date("2027-01-08"), ends: date("2027-01-08") }
  expect run_of([january(8)], [terms]).sent() == ["CS 100 0 2"]
  expect run_of([january(8)], [DatedOrder { ..terms, ends: date("2027-01-07") }]) fails :of_run(
    :bad_order("CS", :ends_before_starts)
  )
}

test "totals that are too large are refused" {
  huge: Amount = 50_000_000_000_000_000
  expect run_of([january(8, huge), january(8, huge)], [support(1, 1)]) fails :of_paycheck(
    2,
    _,
    :pay_too_large,
  )
  expect run_of(
    [january(8)],
    [support(1, huge), debt("B", 2, "creditor", huge)],
  ) fails :of_paycheck(1, _, :orders_too_large)
  expect run_of([january(8), january(15)], [support(1, huge)]) fails :of_paycheck(
    2,
    _,
    :bad_order("CS", :totals_too_large),
  )
  expect run_of([january(8)], [support(1, huge, huge, 1)]) fails :of_run(
    :bad_order("CS", :totals_too_large)
  )
}

test "large amounts are accepted as long as each total fits" {
  huge: Amount = 50_000_000_000_000_000
  orders = [
    DatedOrder { ..debt("A", 1, "creditor", huge), ends: date("2027-01-08") },
    DatedOrder { ..debt("B", 1, "creditor", huge), starts: date("2027-01-09") },
  ]

  run = run_of([january(8, huge, 0), january(15, huge, 0)], orders)
  expect run.ledger.map(line => line.paid) == [12_500_000_000_000_000, 12_500_000_000_000_000]
}

test "what one order is paid in a run may be too large to add up" {
  huge: Amount = 90_000_000_000_000_000
  orders = [support(1, 10_000_000_000_000_000, 80_000_000_000_000_000)]
  expect run_of([january(8, huge), january(15, huge)], orders) fails :of_paycheck(
    2,
    _,
    :bad_order("CS", :totals_too_large),
  )
}

// Each formula has to grow with the pay, and no faster, or the steps wouldn't come to the whole.
test "under any rule, a period's paychecks together protect what one of their sum would" (
  rule: Rule,
  period: Period,
  wages: List<(u16, u16)>,
) {
  var tables = Tables { sharing: :equal, rules: Map() }
  tables.rules["any"] = rule
  terms = debt("A", 1, "any", 1000)
  pays = wages.map(((net, tax)) => Pay {
    ..weekly(Money.units(Int(net) * 7 + tax), Money.units(tax)),
    period,
  })

  whole = Pay {
    period,
    gross: pays.sum(pay => pay.gross),
    deductions: pays.flat_map(pay => pay.deductions),
  }

  at_once = demand_of(terms.order, whole, tables) catch _ { return }
  if wages.is_empty() { return }

  run = decide_run(pays.map(pay => Payday { period_end: date("2027-01-31"), pay }), [terms], tables)
  demands = run.statements.map(dated => dated.statement.awards[0].demand)
  expect demands.sum(demand => min(demand.protected, demand.disposable))
    == min(at_once.protected, at_once.disposable)
  expect demands[demands.size - 1].so_far == at_once.so_far
  expect run.ledger[0].paid + run.ledger[0].fees <= (at_once.cap else whole.gross)
}
