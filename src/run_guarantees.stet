// What the employee and the payees can count on over a run, stated of `decide_run` from their side.
// Unlike guarantees.stet, this is a part and not a module, since its proofs look inside the books.
part of run

// However many paychecks are added at the end, the earlier statements stay as they were.
pub proof fn later_paychecks_change_nothing(
  paydays: [Payday],
  longer: [Payday],
  orders: [DatedOrder],
  tables: Tables,
) {
  require paydays.is_prefix_of(longer)
  claim if decide_run(paydays, orders, tables) returns before
      and decide_run(longer, orders, tables) returns after {
    every i in 0..paydays.size { before.statements[i] == after.statements[i] }
  }
}

// Wherever a new order is put in the list, and whatever its dates, each higher rank gets exactly
// what it got before, from every paycheck.
pub proof fn adding_a_lower_order_changes_no_paycheck(
  paydays: [Payday],
  orders: [DatedOrder],
  more: [DatedOrder],
  at: Int,
  tables: Tables,
  rank: Int,
) {
  require 0 <= at < more.size, orders == more.without(at), rank < more[at].order.rank
  claim if decide_run(paydays, orders, tables) returns before
      and decide_run(paydays, more, tables) returns after {
    every i in 0..paydays.size {
      awards_in(before.statements[i].statement.awards, rank)
        == awards_in(after.statements[i].statement.awards, rank)
    }
  }

  if decide_run(paydays, orders, tables) returns before
      and decide_run(paydays, more, tables) returns after
      and opening_books(orders) returns a
      and opening_books(more) returns b {
    prove every i in 0..paydays.size {
      awards_in(before.statements[i].statement.awards, rank)
        == awards_in(after.statements[i].statement.awards, rank)
    } by {
      agree_on_last_statement(
        before.statements[i],
        after.statements[i],
        paydays[..i + 1],
        a,
        b,
        tables,
        at,
        rank,
      )
    }
  }
}

// However many paychecks a period has, an order's overdue payments from them pass its installment
// by no more than its rule's `close_out`.
pub proof fn a_period_closes_out_once(
  paydays: [Payday],
  orders: [DatedOrder],
  tables: Tables,
  at: Int,
  installment: Amount,
  from: Int,
  to: Int,
) {
  require 0 <= at < orders.size, orders[at].order.installment == installment
  require 0 <= from <= to <= paydays.size
  require every i in from..to { paydays[i].period_end == paydays[from].period_end }

  spec order = orders[at].order
  claim if decide_run(paydays, orders, tables) returns run {
    run.statements[from..to].sum(dated => overdue_sent_to(order.id, dated.statement))
      <= installment + tables.close_out_under(order.rule)
  }

  if decide_run(paydays, orders, tables) returns run and opening_books(orders) returns opening {
    allowance_after_all(paydays, run.statements, opening, tables, at, installment, from, to)
  }
}
