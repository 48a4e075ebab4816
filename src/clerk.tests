// Generated weekly runs, and what a clerk would make of one by hand, in cents.
import json
import time { Date }
import ./account { DatedOrder }
import ./drawn { Drawn, Few, Wages, tables_for }
import ./formats { run_json }
import ./money { Amount }
import ./payday { Payday }
import ./report { run_report }
import ./run { Run, decide_run }
import ./samples { date }
import ./split { Sharing }

// The first paycheck of a week, and any others.
data Week { first: Wages, others: List<Wages> }

data DatedDrawn { order: Drawn, first_week: Few?, more_weeks: Few? }

data AnyRun { first: Week, others: List<Week>, orders: List<DatedDrawn>, sharing: Sharing }

fn friday(week: Int) -> Date { date("2027-12-24").plus_days(7 * week) else never }

fn AnyRun.weeks(self) -> List<List<Wages>> {
  weeks: List<Week> = [@first]
  (weeks + @others.first_items(5)).map(week => {
    first: List<Wages> = [week.first]
    first + week.others.first_items(3)
  })
}

fn AnyRun.paydays(self) -> List<Payday> {
  var paydays = List<Payday>()
  for week, paychecks in @weeks() {
    for wages in paychecks {
      paydays.push(Payday { period_end: friday(week), pay: wages.pay() })
    }
  }

  paydays
}

fn AnyRun.drawn(self) -> [DatedDrawn] { @orders.first_items(8) }

fn AnyRun.with_shared_ranks(self) -> List<DatedOrder> {
  List.filled_by(@drawn().size, id => @orders[id].terms(id, @orders[id].order.rank + 1))
}

fn AnyRun.decided(self, paydays: [Payday], orders: [DatedOrder]) -> Run {
  decide_run(paydays, orders, tables_for(@drawn().map(terms => terms.order), @sharing))
}

fn DatedDrawn.last_week(self) -> Int? { @more_weeks.map(more => (@first_week else 0) + more) }

fn DatedDrawn.terms(self, id: Int, rank: Int) -> DatedOrder {
  DatedOrder {
    order: @order.order(id, rank),
    starts: @first_week.map(week => friday(week)),
    ends: @last_week().map(week => friday(week)),
  }
}

// This and `cap` are the sample tables, worked by hand for some paychecks of one week together.
fn Drawn.unprotected(self, paychecks: [Wages]) -> Int {
  disposable = paychecks.sum(wages => wages.net + wages.health)
  max(0, match @rule {
    :support_50 | :capped_support => disposable / 2
    :support => disposable * 60 / 100
    :levy => paychecks.sum(wages => Int(wages.net)) - 30_000 - 10_000 * @dependents
    :creditor | :loan => min(disposable / 4, disposable - 21_750)
  })
}

fn Drawn.cap(self, paychecks: [Wages]) -> Int {
  match @rule {
    :capped_support => paychecks.sum(wages => wages.gross()) / 10
    :loan => paychecks.sum(wages => wages.net + wages.health) * 15 / 100
    else => Int.max_value()
  }
}

data Tally { current: Int = 0, overdue: Int = 0, fees: Int = 0 }

// The clerk takes one order at a time through the whole run, from the highest rank. She never works
// out what a later paycheck protects, but only how much it adds to the week's unprotected earnings.
test "a run of different ranks comes to what a clerk would work out by hand" (drawn: AnyRun) {
  paydays = drawn.paydays()
  var taken = List.filled(paydays.size, 0), ledger = List<List<Int>>()
  var sent = List.filled(paydays.size, List<(Text, Int, Int, Int, Int)>())
  for id, terms in drawn.drawn() {
    order = terms.order
    var at = 0, balance = Int(order.balance), due = 0, paid = 0, fees = 0
    for week, paychecks in drawn.weeks() {
      if week < (terms.first_week else 0) or week > (terms.last_week() else week) {
        at += paychecks.size
        continue
      }

      var got = Tally {}
      var overdue_this_week = min(balance, order.installment else balance)
      for n, wages in paychecks {
        reach =
          min(wages.net, order.unprotected(paychecks[..n + 1]) - order.unprotected(paychecks[..n]))
        cap = order.cap(paychecks[..n + 1]) - got.current - got.overdue - got.fees
        room = max(0, min(reach - taken[at], cap))
        current = min(order.support() - got.current, room)
        usual = min(overdue_this_week - got.overdue, room - current)
        if usual > 0 and balance - got.overdue - usual <= (order.close_out else 0) {
          overdue_this_week = balance
        }

        overdue = min(overdue_this_week - got.overdue, room - current)
        if current + overdue > 0 {
          fee = min(order.rule.usual_fee, room - current - overdue)
          got = Tally {
            current: got.current + current,
            overdue: got.overdue + overdue,
            fees: got.fees + fee,
          }

          taken[at] += current + overdue + fee
          sent[at].push(("{id}", current, overdue, fee, balance - got.overdue))
        }

        at += 1
      }

      balance += order.support() - got.current - got.overdue
      due += order.support()
      paid += got.current + got.overdue
      fees += got.fees
    }

    ledger.push([order.balance, due, paid, fees, balance])
  }

  orders = List.filled_by(drawn.drawn().size, id => drawn.orders[id].terms(id, rank: id + 1))
  run = drawn.decided(paydays, orders.reversed())
  expect sent == run.statements.map(dated => dated.statement.remittances.map(each => {
    (each.order_id, each.current.units, each.overdue.units, each.fee.units, each.balance_left.units)
  }))

  expect ledger == run.ledger.map(line => {
    figures: List<Amount> = [
      line.opening_balance,
      line.current_due,
      line.paid,
      line.fees,
      line.closing_balance,
    ]
    figures.map(amount => amount.units)
  })
}

test "a run's ledger agrees with its remittances, when orders share ranks" (drawn: AnyRun) {
  run = drawn.decided(drawn.paydays(), drawn.with_shared_ranks())
  remittances = run.statements.flat_map(dated => dated.statement.remittances)
  expect run.ledger.size == drawn.drawn().size
  for line in run.ledger {
    own = remittances.filter(each => each.order_id == line.order_id)
    expect line.paid == own.sum(each => each.amount) and line.fees == own.sum(each => each.fee)
    expect line.opening_balance + line.current_due - line.paid == line.closing_balance
  }
}

test "a paycheck at the end changes no earlier statement" (drawn: AnyRun) {
  paydays = drawn.paydays()
  orders = drawn.with_shared_ranks()
  whole = drawn.decided(paydays, orders)
  for size in 1..paydays.size {
    expect drawn.decided(paydays[..size], orders).statements == whole.statements[..size]
  }
}

test "lower ranks change nothing for higher ones, anywhere in a run" (drawn: AnyRun, lowest: Few) {
  orders = drawn.with_shared_ranks()
  all = drawn.decided(drawn.paydays(), orders)
  higher = drawn.decided(drawn.paydays(), orders.filter(terms => terms.order.rank <= lowest))
  expect higher.ledger == all.ledger[..higher.ledger.size]
  for at, dated in higher.statements {
    awards = dated.statement.awards
    expect awards == all.statements[at].statement.awards[..awards.size]
  }
}

test "how a run's orders are listed changes nothing" (drawn: AnyRun) {
  orders = drawn.with_shared_ranks()
  expect drawn.decided(drawn.paydays(), orders.reversed()) == drawn.decided(drawn.paydays(), orders)
}

test "a period's overdue payments pass the installment by no more than close_out" (drawn: AnyRun) {
  run = drawn.decided(drawn.paydays(), drawn.with_shared_ranks())
  for period in run.statements.chunks_by(dated => dated.period_end) {
    remittances = period.flat_map(dated => dated.statement.remittances)
    for id, terms in drawn.drawn() {
      order = terms.order
      installment = order.installment else continue
      paid = remittances.filter(each => each.order_id == "{id}").sum(each => each.overdue.units)
      expect paid <= if installment == 0 { 0 } else { installment + (order.close_out else 0) }
    }
  }
}

test "no order is passed over in silence, in the report or the JSON" (drawn: AnyRun) {
  orders = drawn.with_shared_ranks().reversed()
  run = drawn.decided(drawn.paydays(), orders)
  pages = run_report(run).cut_text("\nLedger\n").0.split_text("\nPaycheck ").list()
  document = json.parse(run_json(run))
  for at, dated in run.statements {
    left_out = orders
      .filter(
        terms => not dated.statement.awards.any(award => award.demand.order.id == terms.order.id)
      )
      .sorted_by(terms => (terms.order.rank, terms.order.id[..]))
    lines = left_out.map(terms => if terms.ends is some(ends) and ends < dated.period_end {
      "{terms.order.id} isn't in force: it ended on {ends}.\n"
    } else {
      "{terms.order.id} isn't in force: it starts on {terms.starts else never}.\n"
    })

    expect pages[at].ends_with(lines.join("")) and pages[at].count("in force") == lines.size
    expect document.at("statements").item(at).at("not_in_force").decode<List<Text>>()
      == left_out.map(terms => Text(terms.order.id))
  }
}
