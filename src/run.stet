// The library's entry for a run: `decide_run` works through the paychecks, and keeps the ledger.
part run_guarantees, proofs/run, proofs/lower_orders, proofs/close_out

import time { Date }
import ./account {
  Absence, Account, DatedOrder, LedgerLine, account_for, is_balanced, is_within_limits,
}
import ./award { Award, cost, is_owed, paid }
import ./demand { Demand, demand_of, is_decidable }
import ./money { Amount, Money, fits }
import ./order { Order, most_due }
import ./pay { Pay, Period }
import ./payday { Payday, follows }
import ./refusal { Refusal, RunRefusal }
import ./remittance { are_for }
import ./split { Sharing }
import ./statement { Statement, check_ids, decide, demands_of, total_due }
import ./tables { Tables }
import ./waterfall {
  awards_in, demands_in, keeps_the_rules, lower_ranks_change_nothing, taken_ahead,
}

pub data NotInForce { order_id: Text, absence: Absence }

pub data DatedStatement {
  period_end: Date,
  statement: Statement,
  not_in_force: List<NotInForce>,  // The orders that the statement leaves out, by rank and then id.
}

pub data Run {
  statements: List<DatedStatement>,  // One for each paycheck.
  ledger: List<LedgerLine>,          // One for each order, by rank and then id.
}

pub spec fn sent_to(id: Text, statement: Statement) -> Money {
  statement.remittances.sum(each => if each.order_id == id { each.amount } else { 0 })
}

pub spec fn overdue_sent_to(id: Text, statement: Statement) -> Money {
  statement.remittances.sum(each => if each.order_id == id { each.overdue } else { 0 })
}

pub spec fn fees_kept_for(id: Text, statement: Statement) -> Money {
  statement.remittances.sum(each => if each.order_id == id { each.fee } else { 0 })
}

// Returns the order's current support, once for each period in which it's in force.
pub spec fn fallen_due(terms: DatedOrder, paydays: [Payday]) -> Money {
  last = paydays.last() else return 0
  before = paydays[..paydays.size - 1]
  is_due = terms.is_in_force(last.period_end) and before.last()?.period_end != last.period_end
  fallen_due(terms, before) + if is_due { terms.order.current } else { 0 }
}

// This reads the order as it was entered and the remittances, and not the accounts.
pub spec fn is_line_for(
  line: LedgerLine,
  terms: DatedOrder,
  paydays: [Payday],
  statements: [DatedStatement],
) -> Bool {
  order = terms.order
  line.order_id == order.id
    and line.payee == order.payee
    and line.opening_balance == order.balance
    and line.current_due == fallen_due(terms, paydays)
    and line.paid == statements.sum(dated => sent_to(order.id, dated.statement))
    and line.fees == statements.sum(dated => fees_kept_for(order.id, dated.statement))
    and line.opening_balance + line.current_due - line.paid == line.closing_balance
}

// The order has no mistake of its own.
pub spec fn is_sound(terms: DatedOrder, period: Period, tables: Tables) -> Bool {
  is_decidable(terms.order, unpaid_leave(period), tables)
    and fits(most_due(terms.order, tables.close_out_under(terms.order.rule)))
    and not (terms.starts is some(starts) and terms.ends is some(ends) and ends < starts)
}

// Fails with a RunRefusal if there's a mistake anywhere, even in an order that's never in force.
pub fn decide_run(paydays: [Payday], orders: [DatedOrder], tables: Tables) -> Run {
  claim never panics
  claim terminates
  claim if succeeds {
    paydays.size > 0 and every i in 1..paydays.size { follows(paydays[i - 1], paydays[i]) }
  }

  claim if succeeds {
    orders.all_distinct(terms => terms.order.id)
      and every terms in orders { is_sound(terms, paydays[0].pay.period, tables) }
  }

  claim if succeeds {
    result.statements.size == paydays.size and every i in 0..paydays.size {
      is_last_statement(result.statements[i], paydays[..i + 1], opening_books(orders), tables)
    }
  }

  claim if succeeds {
    every i in 0..paydays.size {
      result.statements[i].not_in_force == not_in_force(orders, paydays[i].period_end)
    }
  }

  claim if succeeds { result.ledger.size == orders.size }
  claim if succeeds {
    every terms in orders {
      any line in result.ledger { is_line_for(line, terms, paydays, result.statements) }
    }
  }

  first = paydays.first() else fail RunRefusal.of_run(:no_paychecks)
  check_orders(orders, first.pay.period, tables) catch e { fail RunRefusal.of_run(e) }

  var books = opening_books(orders), statements = List<DatedStatement>()
  spec opening = books
  for at, payday in paydays {
    invariant statements.size == at and books.last == paydays[..at].last()
    invariant every i in 1..at { follows(paydays[i - 1], paydays[i]) }
    invariant books_after(paydays[..at], opening, tables) == books
    invariant every i in 0..at {
      is_last_statement(statements[i], paydays[..i + 1], opening, tables)
    }

    invariant every i in 0..at {
      statements[i].not_in_force == not_in_force(orders, paydays[i].period_end)
    }

    invariant are_accounts_for(books.accounts, orders)
    invariant every account in books.accounts { has_totals(account, paydays[..at], statements) }

    (statement, next) = books.work_through(payday, tables) catch e {
      fail RunRefusal.of_paycheck(at + 1, payday.period_end, e)
    }

    dated = DatedStatement {
      period_end: payday.period_end,
      statement,
      not_in_force: not_in_force(orders, payday.period_end),
    }

    prove paydays[..at + 1][..at] == paydays[..at]
    proof totals_after_push(books, next, paydays[..at], payday, statements, dated)
    statements.push(dated)
    books = next
  }

  ledger = ledger_of(books.accounts) catch e { fail RunRefusal.of_run(e) }
  Run { statements, ledger }
}

// All that a run remembers between two paychecks.
data Books { last: Payday?, accounts: List<Account> }

fn opening_books(orders: [DatedOrder]) -> Books {
  Books { last: none, accounts: orders.map(terms => account_for(terms)) }
}

// Returns the paycheck's statement, and the books as it leaves them.
fn Books.work_through(self, payday: Payday, tables: Tables) -> (Statement, Books) {
  proved require are_sound(@accounts)
  claim never panics
  claim terminates
  claim if succeeds and @last is some(before) { follows(before, payday) }

  claim if succeeds {
    are_posted(@accounts_on(payday.period_end), result.1.accounts, result.0.awards)
  }

  // The statement has just the orders that are in force.
  claim if succeeds {
    is_permutation(
      result.0.awards.map(award => award.demand.order),
      @accounts_on(payday.period_end)
        .filter(account => account.terms.is_in_force(payday.period_end))
        .map(account => account.standing),
    )
  }

  // So all that's proved of `decide` holds on each paycheck of a run.
  claim if succeeds {
    decide(payday.pay, orders_in_force(@accounts_on(payday.period_end), payday.period_end), tables)
      == result.0
  }

  claim if succeeds {
    result.1.last == payday and result.1.accounts.size == @accounts.size
  }

  claim if succeeds {
    every i in 0..@accounts.size {
      is_step(@accounts[i], result.1.accounts[i], @last, payday, result.0)
    }
  }

  if @last is some(before) { payday.check_follows(before) }

  accounts = @accounts_on(payday.period_end)
  orders = orders_in_force(accounts, payday.period_end)
  statement = decide(payday.pay, orders, tables)
  proof awards_answer_orders(payday.pay, orders, tables)
  (statement, Books { last: payday, accounts: posted(accounts, statement) })
}

fn Books.accounts_on(self, period_end: Date) -> List<Account> {
  if @last?.period_end == period_end { return @accounts }
  @accounts.map(account => account.in_new_period(period_end))
}

fn orders_in_force(accounts: [Account], period_end: Date) -> List<Order> {
  accounts.filter(account => account.terms.is_in_force(period_end)).map(account => account.standing)
}

fn not_in_force(orders: [DatedOrder], period_end: Date) -> List<NotInForce> {
  claim never panics
  claim result.size == orders.count(terms => not terms.is_in_force(period_end))
  claim every terms in orders {
    terms.is_in_force(period_end) or any each in result { each.order_id == terms.order.id }
  }

  orders
    .filter_map(terms => terms.absence(period_end).map(absence => (terms, absence)))
    .sorted_by(((terms, _)) => terms.rank_and_id())
    .map(((terms, absence)) => NotInForce { order_id: terms.order.id, absence })
}

// An order that isn't in force has no award, and its account stays as it was.
fn posted(accounts: [Account], statement: Statement) -> List<Account> {
  proved require statement.awards.all_distinct(award => award.demand.order.id)
  proved require every award in statement.awards {
    is_within_limits(award) and every account in accounts {
      if account.standing.id == award.demand.order.id { account.standing == award.demand.order }
    }
  }

  proved require are_for(statement.remittances, statement.awards)
  claim never panics
  claim if succeeds {
    result.size == accounts.size and every i in 0..accounts.size {
      result[i].paid == accounts[i].paid + sent_to(accounts[i].standing.id, statement)
        and result[i].fees == accounts[i].fees + fees_kept_for(accounts[i].standing.id, statement)
    }
  }

  claim if succeeds { are_posted(accounts, result, statement.awards) }

  var places = Map<Text, Size>()
  for at, award in statement.awards {
    invariant every id, i in places { i < at and statement.awards[i].demand.order.id == id }

    places[award.demand.order.id] = at
  }

  accounts.map(account => {
    proof remitted_as_awarded(statement, account.standing.id)
    if places.get(account.standing.id) is some(at) {
      account.after(statement.awards[at])
    } else {
      account
    }
  })
}

fn ledger_of(accounts: [Account]) -> List<LedgerLine> {
  accounts.sorted_by(account => account.terms.rank_and_id()).map(account => account.ledger_line())
}

// `decide` only sees the orders that are in force, so each is first tried alone, on unpaid leave.
fn check_orders(orders: [DatedOrder], period: Period, tables: Tables) {
  claim succeeds
    == (orders.all_distinct(terms => terms.order.id)
      and every terms in orders { is_sound(terms, period, tables) })

  check_ids(orders.map(terms => terms.order))
  for terms in orders {
    order = terms.order
    if terms.starts is some(starts) and terms.ends is some(ends) and ends < starts {
      fail Refusal.bad_order(order.id, :ends_before_starts)
    }

    demand = demand_of(order, unpaid_leave(period), tables)
    if order.checked_most_due(demand.rule.close_out) is none {
      fail Refusal.bad_order(order.id, :totals_too_large)
    }
  }
}

fn unpaid_leave(period: Period) -> Pay { Pay { period, gross: 0, deductions: [] } }
