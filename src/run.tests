import ./money { Amount }
import ./report { report, run_report }
import ./samples { an_order, closing_out, date, debt, plain, sample_tables, sent, support, weekly }
import ./tables { Rule }
import ./worksheet { worksheet_of }

fn dated_run_of(paydays: [Payday], orders: [DatedOrder], close_out: Amount = 0) -> Run {
  decide_run(paydays, orders, closing_out(sample_tables(), close_out, ["creditor", "support"]))
}

// These orders are always in force.
fn run_of(paydays: [Payday], orders: [Order], close_out: Amount = 0) -> Run {
  dated_run_of(paydays, orders.map(order => DatedOrder { order }), close_out)
}

fn january(day: Int, gross: Amount = 1000, tax: Amount = 200) -> Payday {
  Payday { period_end: date("2027-01-{day.zero_pad(2)}"), pay: weekly(gross, tax) }
}

fn Run.sent(self) -> List<Text> { @statements.map(dated => sent(dated.statement)) }

// Returns a statement's worksheet: disposable earnings, protected earnings and reach.
fn Run.limits(self, at: Size) -> List<Text> {
  worksheet_of(@statements[at].statement).map(entry => {
    demand = entry.demand
    "{demand.order.id} {plain([demand.disposable, demand.protected, demand.reach])}"
  })
}

fn Run.lines(self) -> List<Text> {
  @ledger.map(line => {
    figures = [line.opening_balance, line.current_due, line.paid, line.fees, line.closing_balance]
    "{line.order_id} {plain(figures)}"
  })
}

test "one debt is paid off, and the next begins" {
  orders = [debt(250, id: "A"), debt(300, id: "B", rank: 2)]
  run = run_of([january(8), january(15), january(22), january(29)], orders)
  expect run.sent() == ["A 0 200 0 50", "A 0 50 5 0, B 0 145 0 155", "B 0 155 5 0", ""]
  expect run.statements.map(each => each.statement.take_home) == [600, 600, 640, 800]
  expect run.lines() == ["A 250 0 250 5 0", "B 300 0 300 5 0"]
}

test "a short week, then unpaid leave" {
  run = run_of([january(8, 125, 25), january(15, 0, 0), january(22)], [support(110, 0, 25)])
  expect run.sent() == ["CS 60 0 0 0", "", "CS 110 25 2 135"]
  expect run.lines() == ["CS 0 330 195 2 135"]
}

test "a bonus under a levy" {
  orders = [support(110, 1200, 25), debt(5000, id: "TX", rank: 2, rule: "levy_single")]
  run = run_of([january(8), january(8, 500, 100)], orders)
  expect run.sent() == ["CS 110 25 2 1175, TX 0 363 0 4637", "TX 0 400 0 4237"]
  expect run.limits(1) == ["TX 400 0 400"] and run.statements[1].statement.take_home == 0
  expect run.lines() == ["CS 1200 110 135 2 1175", "TX 5000 0 763 0 4237"]
}

test "a second paycheck makes up the week's support" {
  run = run_of([january(8, 125, 25), january(8, 500, 100)], [support(110, 1200, 25)])
  expect run.sent() == ["CS 60 0 0 1200", "CS 50 25 2 1175"]
  expect run.lines() == ["CS 1200 110 135 2 1175"]
}

test "the wage floor counts once" {
  orders = [debt(1000), support(200, rank: 2)]
  run = run_of([january(8, 200, 0), january(8, 100, 0)], orders)
  expect run.sent() == ["CS 120 0 0 0", "CV 0 75 0 925"]
  expect run.limits(1) == ["CV 100 25 75", "CS 100 40 60"]
  expect run.lines() == ["CV 1000 0 75 0 925", "CS 0 200 120 0 80"]
}

test "a cap covers the period" {
  orders = [support(148), debt(5000, id: "SL", rank: 2, rule: "student_loan")]
  run = run_of([january(8), january(8, 500, 100)], orders)
  expect run.sent() == ["CS 148 0 2 0, SL 0 50 0 4950", "SL 0 100 0 4850"]
  expect run.limits(1) == ["SL 400 300 100"]
  expect run.statements[1].statement.awards[1].demand.cap == 130
  expect run.lines() == ["CS 0 148 148 2 0", "SL 5000 0 150 0 4850"]
}

test "orders start and end" {
  pay = Pay { ..weekly(2000, tax: 400), period: :semimonthly }
  days = [date("2027-01-31"), date("2027-02-15"), date("2027-02-28")]
  run = dated_run_of(days.map(period_end => Payday { period_end, pay }), [
    DatedOrder { order: support(300), starts: days[1] },
    DatedOrder { order: debt(5000, rank: 2), ends: days[1] },
  ])

  expect run.statements.map(each => each.period_end) == days
  expect run.sent() == ["CV 0 400 0 4600", "CS 300 0 2 0, CV 0 98 0 4502", "CS 300 0 2 0"]
  expect run.statements.map(each => each.statement.awards.size) == [1, 2, 1]
  expect run.lines() == ["CS 0 600 600 4 0", "CV 5000 0 498 0 4502"]
}

test "a biweekly levy with dependents" {
  pay = Pay { ..weekly(2000, tax: 400), period: :biweekly }
  paydays = [january(8), january(22)].map(payday => Payday { ..payday, pay })
  levy = Order { ..debt(1000, id: "TX", rule: "levy_single"), dependents: 2 }
  run = run_of(paydays, [levy])
  expect report(run.statements[0].statement)
    .contains("Protected: the exemption with 2 dependents  -1,000.00")
  expect run.sent() == ["TX 0 600 0 400", "TX 0 400 0 0"]
  expect run.statements[1].statement.take_home == 1200
  expect run.lines() == ["TX 1000 0 1000 0 0"]
}

test "an order that's paid off is still named once it has ended" {
  terms = DatedOrder { order: debt(100), ends: date("2027-01-08") }
  run = dated_run_of([january(8), january(15)], [terms])
  expect run.sent() == ["CV 0 100 5 0", ""]
  expect run_report(run).contains("""
    There's nothing to remit.

    No order went short.

    CV isn't in force: it ended on 2027-01-08.

    Ledger
    """)
}

test "the order of a period's paychecks matters" {
  orders = [support(300), debt(5000, rank: 2)]
  wages_first = run_of([january(8), january(8, 500, 100)], orders)
  expect wages_first.sent() == ["CS 300 0 2 0", "CV 0 100 0 4900"]

  bonus_first = run_of([january(8, 500, 100), january(8)], orders)
  expect bonus_first.sent() == ["CS 240 0 0 0", "CS 60 0 2 0, CV 0 138 0 4862"]
  expect wages_first.ledger[0].fees == 2 and bonus_first.ledger[0].fees == 2
}

test "closing out ends a run a week sooner" {
  run = run_of([january(8), january(15), january(22)], [debt(103, 50)], close_out: 5)
  expect run.sent() == ["CV 0 50 5 53", "CV 0 53 5 0", ""]
  expect run.statements.map(each => each.statement.take_home) == [745, 742, 800]
  expect run.lines() == ["CV 103 0 103 10 0"]
}

test "a second paycheck closes out the arrears, and current support goes on" {
  paydays = [january(8, 125, 25), january(8, 500, 100), january(15)]
  run = run_of(paydays, [support(110, 28, 25)], close_out: 5)
  expect run.sent() == ["CS 60 0 0 28", "CS 50 28 2 0", "CS 110 0 2 0"]
  expect run.lines() == ["CS 28 220 248 4 0"]
}

test "a remainder that didn't fit is due from the period's next paycheck" {
  (gross, first, second) = each(
    (Amount(266.50), "CV 0 49 0 4", "CV 0 4 5 0"),
    (Amount(267.50), "CV 0 50 0 3", "CV 0 3 5 0"),
    (Amount(268.50), "CV 0 51 0 2", "CV 0 2 5 0"),
  )

  run = run_of([january(8, gross, 0), january(8), january(8)], [debt(53, 50)], close_out: 5)
  expect run.sent() == [first, second, ""] and run.lines() == ["CV 53 0 53 5 0"]
}

test "a remainder that's carried to a later paycheck counts as usual there" {
  other = debt(900, 150, id: "X")
  paydays = [january(8, 995, 199), january(8, 8, 0)]
  run = run_of(paydays, [debt(53, 50), other], close_out: 5)

  // The usual payments are 0.25 and 0.75 short. The 3.00 then shares 2.00 with both of those.
  expect run.sent()
    == ["CV 0 49.75 0 3.25, X 0 149.25 0 750.75", "CV 0 1.63 0 1.62, X 0 0.37 0 750.38"]
  expect worksheet_of(run.statements[1].statement)[0].shortfalls[0].losses
      .map(loss => loss.cause.name)
    == ["protected_earnings", "shared"]
}

test "more paychecks in a period close out no more" {
  paydays = [january(8), january(8), january(8)]
  expect run_of(paydays, [debt(55.01, 50)], close_out: 5).sent() == ["CV 0 50 5 5.01", "", ""]
  expect run_of(paydays, [support(110, 4, 0)], close_out: 5).sent() == ["CS 110 0 2 4", "", ""]
}

test "a remainder can make an order too large, even if it's never in force" {
  most: Amount = Money.units(Int.max_value())
  orders = [DatedOrder { order: support(1, most, most - 1), starts: date("2030-01-01") }]
  expect dated_run_of([january(8)], orders).sent() == [""]
  expect dated_run_of([january(8)], orders, close_out: 5) fails :of_run(
    :bad_order("CS", :totals_too_large)
  )
}

test "the ledger has every order, by rank and then id, even one that's never in force" {
  ended = DatedOrder { order: support(100, 70, rank: 2), ends: date("2026-12-31") }
  orders = [
    DatedOrder { order: debt(0, id: "A", rank: 10) },
    ended,
    DatedOrder { order: debt(9, id: "B", rank: 2) },
  ]

  expect dated_run_of([january(8)], orders).lines()
    == ["B 9 0 9 5 0", "CS 70 0 0 0 70", "A 0 0 0 0 0"]
  expect run_of([january(8)], []).ledger == []
}

test "a paycheck with a mistake is named" {
  expect run_of([], []) fails :of_run(:no_paychecks)
  (first, second) = each((8, 22), (8, 9), (15, 8))
  expect run_of([january(first), january(second)], []) fails :of_paycheck(
    2,
    _,
    :out_of_sequence(_, _),
  )
  expect run_of([january(8), january(8), january(15, 1, 2)], []) fails :of_paycheck(
    3,
    _,
    :deductions_exceed_pay,
  )
}

test "an order with a mistake is named, even if it's never in force" {
  sound = an_order("X", 1, "support", 1)
  (order, problem) = each(
    (Order { ..sound, id: "CS" }, "another order has the same id"),
    (Order { ..sound, rule: "bank" }, "the tables have no rule named bank"),
    (Order { ..sound, rule: "creditor" }, "it has current support, but its rule isn't for support"),
    (an_order("X", 1, "creditor_graduated"), "its rule has no figures for weekly pay"),
    (
      Order { ..sound, balance: Money.units(Int.max_value()) },
      "its totals are too large to add up",
    ),
  )

  orders = [DatedOrder { order: support(100) }, DatedOrder { order, starts: date("2030-01-01") }]
  message = {
    _ = dated_run_of([january(8)], orders)
    ""
  } catch e {
    "{e}"
  }

  expect message == "order {order.id}: {problem}"
}

test "an order may end on the day that it starts, but not before" {
  terms = DatedOrder { order: support(100), starts: date("2027-01-08"), ends: date("2027-01-08") }
  expect dated_run_of([january(8)], [terms]).sent() == ["CS 100 0 2 0"]
  expect dated_run_of(
    [january(8)],
    [DatedOrder { ..terms, ends: date("2027-01-07") }],
  ) fails :of_run(:bad_order("CS", :ends_before_starts))
}

test "totals that are too large are refused" {
  huge: Amount = 50_000_000_000_000_000
  expect run_of([january(8, huge), january(8, huge)], [support(1)]) fails :of_paycheck(
    2,
    _,
    :pay_too_large,
  )
  expect run_of([january(8)], [support(huge), debt(huge, id: "B", rank: 2)]) fails :of_paycheck(
    1,
    _,
    :orders_too_large,
  )
  expect run_of([january(8), january(15)], [support(huge)]) fails :of_paycheck(
    2,
    _,
    :bad_order("CS", :totals_too_large),
  )
  expect run_of([january(8)], [support(huge, huge, 1)]) fails :of_run(
    :bad_order("CS", :totals_too_large)
  )
}

test "large amounts are accepted as long as each total fits" {
  huge: Amount = 50_000_000_000_000_000
  orders = [
    DatedOrder { order: debt(huge, id: "A"), ends: date("2027-01-08") },
    DatedOrder { order: debt(huge, id: "B"), starts: date("2027-01-09") },
  ]

  run = dated_run_of([january(8, huge, 0), january(15, huge, 0)], orders)
  expect run.ledger.map(line => line.paid) == [12_500_000_000_000_000, 12_500_000_000_000_000]
}

test "what one order is paid in a run may be too large to add up" {
  huge: Amount = 90_000_000_000_000_000
  orders = [support(10_000_000_000_000_000, 80_000_000_000_000_000)]
  expect run_of([january(8, huge), january(15, huge)], orders) fails :of_paycheck(
    2,
    _,
    :bad_order("CS", :totals_too_large),
  )
}

// Each formula has to grow with the pay, and no faster, or the steps wouldn't come to the whole.
test "under any rule, a period's paychecks together protect what one of their sum would" (
  rule: Rule,
  period: Period,
  wages: List<(u16, u16)>,
) {
  var tables = Tables { sharing: :equal, rules: Map() }
  tables.rules["any"] = rule
  terms = DatedOrder { order: debt(1000, rule: "any") }
  pays = wages.map(((net, tax)) => Pay {
    ..weekly(Money.units(Int(net) * 7 + tax), Money.units(tax)),
    period,
  })

  whole = Pay {
    period,
    gross: pays.sum(pay => pay.gross),
    deductions: pays.flat_map(pay => pay.deductions),
  }

  at_once = demand_of(terms.order, whole, tables) catch _ { return }
  if wages.is_empty() { return }

  run = decide_run(pays.map(pay => Payday { period_end: date("2027-01-31"), pay }), [terms], tables)
  demands = run.statements.map(dated => dated.statement.awards[0].demand)
  expect demands.sum(demand => min(demand.protected, demand.disposable))
    == min(at_once.protected, at_once.disposable)
  expect demands[demands.size - 1].so_far == at_once.so_far
  expect run.ledger[0].paid + run.ledger[0].fees <= (at_once.cap else whole.gross)
}
