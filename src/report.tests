import ./drawn { AnyPaycheck }
import ./formula { Bracket, ByPeriod, MinimumWage }
import ./order { Order }
import ./samples { an_order, date, sample_tables, weekly }
import ./statement { decide }

fn report_of(
  orders: [Order],
  pay: Pay = weekly(1000, tax: 200),
  sharing: Sharing = :pro_rata,
) -> Text {
  report(decide(pay, orders, sample_tables(sharing)))
}

test "a paycheck with no orders" {
  expect report_of([]) == """
    Paycheck, weekly
      Gross pay      1,000.00
      Deductions      -200.00
      Net pay          800.00
      Withheld           0.00
      Fees               0.00
      Take-home pay    800.00

    There's nothing to remit.

    No order went short.

    """
}

test "a shared shortage shows the figures that the share comes from" {
  orders = [
    an_order("A", 2, "support_50", 300, 40),
    an_order("B", 2, "support", 200),
    an_order("L", 1, "levy", 0, 80),
  ]
  expect report_of(orders).contains("""
    Remittances
      Order  Payee      Send  Current  Overdue  Balance left   Fee
      L      Payee L   80.00     0.00    80.00          0.00  0.00
      A      Payee A  240.00   240.00     0.00         40.00  0.00
      B      Payee B  160.00   160.00     0.00          0.00  0.00

    Worksheet for A (support, rank 2), to Payee A
      Gross pay                              1,000.00
      Deduction: tax                          -200.00
      Disposable earnings                      800.00
      Protected: 50% of disposable earnings   -400.00
      Within reach                             400.00
      Current support: 300.00 due, 240.00 paid, 60.00 short
        60.00  was lost in sharing: 2 orders asked for 500.00, and split 400.00 pro rata
               (their widest reach of 480.00, less 80.00 taken earlier)
      Overdue: 40.00 due, 0.00 paid, 40.00 short
        40.00  didn't fit, since 480.00 was taken before its turn

    """)
  expect report_of(orders, sharing: :equal).contains("and split 400.00 equally")
}

test "what equals with less reach took isn't said to have gone before the order's turn" {
  orders = [an_order("CS", 1, "support", 0, 300), an_order("CV", 1, "creditor", 0, 300)]
  expect report_of(orders).ends_with("""
      Overdue: 300.00 due, 280.00 paid, 20.00 short
        20.00  didn't fit, since 200.00 was taken by orders of its rank that reach less

    """)

  others = [an_order("CS2", 1, "support", 0, 300), an_order("CV2", 1, "creditor", 0, 300)]
  expect report_of(orders[..] + others).ends_with("""
        140.00  was lost in sharing: 2 orders asked for 600.00, and split 280.00 pro rata
                (their widest reach of 480.00, less 200.00 taken by orders of their rank that reach less)

    """)
}

test "money of both sorts has both figures" {
  printed = report_of([
    an_order("H", 1, "support", 100),
    an_order("CS", 2, "support", 0, 300),
    an_order("CS2", 2, "support", 0, 300),
    an_order("CV", 2, "creditor", 0, 300),
  ])

  expect printed.contains("""
      Overdue: 300.00 due, 98.00 paid, 202.00 short
        100.00  would cut into the protected earnings
        102.00  didn't fit, since 102.00 was taken before its turn

    Worksheet for CS (support, rank 2), to Payee CS
      Gross pay                              1,000.00
      Deduction: tax                          -200.00
      Disposable earnings                      800.00
      Protected: 40% of disposable earnings   -320.00
      Within reach                             480.00
      Overdue: 300.00 due, 140.00 paid, 160.00 short
         20.00  didn't fit, since 102.00 was taken before its turn, and 98.00 by orders of its rank that reach less
        140.00  was lost in sharing: 2 orders asked for 600.00, and split 280.00 pro rata
                (their widest reach of 480.00, less 102.00 taken earlier, and 98.00 by orders of their rank that reach less)

    """)
}

test "an order with no reach left takes no part in the others' split" {
  printed = report_of([
    an_order("CS", 1, "support", 477.96),
    an_order("A", 2, "support", 0, 6000),
    an_order("B", 2, "support", 0, 820),
    an_order("C", 2, "creditor", 0, 150),
  ])

  expect printed.contains("""
      CS     Payee CS  477.96   477.96     0.00          0.00  2.00
      A      Payee A     0.04     0.00     0.04      5,999.96  0.00

    Worksheet for C (
    """)
  expect printed.ends_with("""
          0.04  was lost in sharing: 2 orders asked for 6,820.00, and split 0.04 pro rata
                (their widest reach of 480.00, less 479.96 taken earlier)

    """)
}

test "a cap, and net pay that runs out, have their own lines" {
  expect report_of([an_order("L", 1, "loan", 0, 500)], weekly(1000, tax: 200, health: 700))
    .ends_with("""
        Protected: 75% of disposable earnings   -600.00
        Not protected                            200.00
        Within reach: all of net pay             100.00
        Cap: 15% of disposable earnings          120.00
        Overdue: 500.00 due, 100.00 paid, 400.00 short
          380.00  is over the order's cap
           20.00  isn't in the paycheck, after the other deductions

      """)
}

test "with no pay, protected earnings aren't blamed" {
  expect report_of([an_order("CS", 1, "support", 110, 25)], weekly(0)).ends_with("""
      Current support: 110.00 due, 0.00 paid, 110.00 short
        110.00  is beyond the disposable earnings
      Overdue: 25.00 due, 0.00 paid, 25.00 short
        25.00  is beyond the disposable earnings

    """)
}

test "a debt that's larger than the pay is beyond it, before any is put down to protection" {
  expect report_of([an_order("CV", 1, "creditor", 0, 5000)]).ends_with("""
      Overdue: 5,000.00 due, 200.00 paid, 4,800.00 short
        4,200.00  is beyond the disposable earnings
          600.00  would cut into the protected earnings

    """)
  expect report_of([an_order("CV", 1, "creditor", 0, 500)]).ends_with("""
      Overdue: 500.00 due, 200.00 paid, 300.00 short
        300.00  would cut into the protected earnings

    """)
}

test "a later paycheck's worksheet shows how its limits come from the period's" {
  earlier = Earlier { gross: 1000, disposable: 800, protected: 600, taken: 50 }
  loan = Order { ..an_order("L", 1, "loan", 0, 500), earlier }
  expect report_of([loan], weekly(500, tax: 100)).ends_with("""
    Worksheet for L (creditor, rank 1), to Payee L
      Gross pay                           500.00
      Deduction: tax                     -100.00
      Disposable earnings                 400.00
      Protected: what's left to protect  -300.00
      Within reach                        100.00
      Cap: what's left of it              130.00
      The period so far, with this paycheck
        Disposable earnings of earlier paychecks    800.00
        Disposable earnings so far                1,200.00
        Protected: 75% of disposable earnings       900.00
        Protected by earlier paychecks             -600.00
        Left to protect                             300.00
        Cap: 15% of disposable earnings             180.00
        Taken by the order and its fees             -50.00
        Left of the cap                             130.00
      Overdue: 500.00 due, 100.00 paid, 400.00 short
        370.00  is over the order's cap
         30.00  would cut into the protected earnings

    """)
}

test "each formula is named" {
  order = Order { ..an_order("L", 1, "levy"), dependents: 1 }
  demand = decide(weekly(1000), [order], sample_tables()).awards[0].demand
  wage = MinimumWage { hourly: 16.50, hours_per_week: 48 }
  formulas: List<Formula> = [
    :percent(66.67),
    :minimum_wage(wage),
    :minimum_wage(MinimumWage { ..wage, percent_of_rest: 60 }),
    :exemption(ByPeriod {}),
    :brackets(ByPeriod {}),
  ]

  expect formulas.map(formula => formula_text(formula, demand)) == [
    "66.67% of disposable earnings",
    "48 hours a week at 16.50",
    "48 hours a week at 16.50, and 60% of the rest",
    "the exemption with 1 dependent",
    "by the table of brackets",
  ]
  expect cap_text(:percent_of_gross(10)) == "10% of gross pay"
}

test "a payee's name can't forge a line" {
  order = Order { ..an_order("C", 1, "creditor", 0, 900), payee: "X\nNo order went short." }
  expect not report_of([order]).lines().has("No order went short.")
}

test "nor can the id of an order that isn't in force" {
  order = NotInForce { order_id: "X\nY", absence: :ended_on(date("2027-01-08")) }
  expect absence_line(order).lines().size == 1
}

test "a rule with no formulas says that it protects nothing" {
  var tables = sample_tables()
  tables.rules["creditor"].protect = []
  expect report(decide(weekly(100), [an_order("C", 1, "creditor", 0, 900)], tables))
    .contains("  Protected: nothing     0.00\n  Within reach         100.00\n")
}

// Returns the amounts in a line of the report, read without the code that wrote them.
fn amounts_in(line: Str) -> List<Money> {
  line.replace(", ", " ")
    .words()
    .filter(word => word.size > 3 and word[word.size - 3] == '.')
    .filter_map(word => word.replace(",", "").replace(".", "").to_int())
    .map(cents => Money.units(cents))
}

// Returns the amount at the end of each line that has this label.
fn figures(section: Str, label: Str) -> List<Money> {
  lines = section.lines().filter(line => line.starts_with("  {label}"))
  lines.filter_map(line => amounts_in(line).last())
}

fn figures_for_losses(shortfall: Shortfall) -> List<List<Money>> {
  pool = shortfall.pool
  parts: List<Money> = [pool.taken_before_turn, pool.taken_by_narrower]
  taken: List<Money> = if parts.sum() == 0 { [0] } else { parts.filter(part => part > 0) }
  var lines = List<List<Money>>()
  for loss in shortfall.losses {
    match loss.cause {
      :cap | :earnings | :protected_earnings | :net_pay | :remainder => lines.push([loss.amount])
      :already_taken => lines.push([Money(loss.amount)] + taken)
      :shared => {
        lines.push([loss.amount, pool.asked, pool.reach - parts.sum()])
        lines.push([Money(pool.reach)] + taken)
      }
    }
  }

  lines
}

fn figures_for_period(demand: Demand, pay: Pay) -> List<Money> {
  earlier = demand.order.earlier
  if earlier.gross == 0 and earlier.taken == 0 { return [] }

  var lines: List<Money> = [
    earlier.disposable,
    earlier.disposable + demand.disposable,
    demand.so_far.protected,
    -earlier.protected,
    demand.protected,
  ]

  if demand.rule.cap is some(:percent_of_gross(_)) { lines.push(earlier.gross + pay.gross) }
  if demand.so_far.cap is some(whole) and demand.cap is some(left) {
    lines.extend([whole, -earlier.taken, left])
  }

  lines
}

test "every figure in the report is the statement's own" (paycheck: AnyPaycheck) {
  var named = copy paycheck
  for edit each in named.orders { each.0.payee = "P" }  // A payee could look like an amount.
  statement = named.decided()
  pay = statement.pay
  sections = report(statement).split_text("\n\n").list()

  expect sections[0].starts_with("Paycheck, {pay.period.name}\n")
  expect sections[0].lines().flat_map(line => amounts_in(line)) == [
    pay.gross,
    -pay.deductions.sum(each => each.amount),
    statement.net_pay,
    -statement.awards.sum(award => award.withheld()),
    -statement.awards.sum(award => award.fee),
    statement.take_home,
  ]

  rows = sections[1].lines().filter(line => amounts_in(line).size > 0)
  expect rows.size == statement.remittances.size
  for at, each in statement.remittances {
    expect rows[at].starts_with("  {each.order_id} ")
    expect amounts_in(rows[at])
      == [each.amount, each.current, each.overdue, each.balance_left, each.fee]
  }

  entries = worksheet_of(statement)
  expect sections.size == 2 + max(entries.size, 1)
  for at, entry in entries {
    section = sections[2 + at]
    demand = entry.demand
    order = demand.order
    expect section.starts_with(
      "Worksheet for {order.id} ({demand.rule.kind.name}, rank {order.rank})"
    )
    expect figures(section, "Gross pay").sum() + figures(section, "Deduction").sum()
      == demand.disposable
    expect figures(section, "Disposable earnings") == [demand.disposable]
    expect figures(section, "Protected") == [-demand.protected]
    expect figures(section, "Not protected")
      .all(each => each == demand.disposable - demand.protected)
    expect figures(section, "Within reach") == [demand.reach]
    expect figures(section, "Cap").first() == demand.cap

    // The period's steps come first. Each shortfall has a line, and then so does each of its
    // losses.
    lines = section.lines()
    steps = lines.filter(line => line.starts_with("    "))
    period = figures_for_period(demand, pay)
    expect steps[..period.size].filter_map(line => amounts_in(line).last()) == period
    expect lines.filter(line => line.ends_with(" short")).map(line => amounts_in(line))
      == entry.shortfalls.map(
        each => [each.due, each.paid, each.due - each.paid].map(x => Money(x))
      )
    expect steps[period.size..].map(line => amounts_in(line))
      == entry.shortfalls.flat_map(each => figures_for_losses(each))
  }
}

test "a ledger with no orders says so" { expect ledger_section([]) == "There are no orders.\n" }
