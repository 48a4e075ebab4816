// The library's entry for a run: `decide_run` works through the paychecks, and keeps the ledger.
import time { Date }
import ./account { Account, DatedOrder, LedgerLine, account_for }
import ./demand { demand_of }
import ./money { Money }
import ./order { Order }
import ./pay { Pay, Period }
import ./payday { Payday }
import ./refusal { Refusal, RunRefusal }
import ./statement { Statement, check_ids, decide }
import ./tables { Tables }

pub data DatedStatement { period_end: Date, statement: Statement }

pub data Run {
  statements: List<DatedStatement>,  // One for each paycheck.
  ledger: List<LedgerLine>,          // One for each order, by rank and then id.
}

// Fails with a RunRefusal if there's a mistake anywhere, even in an order that's never in force.
pub fn decide_run(paydays: [Payday], orders: [DatedOrder], tables: Tables) -> Run {
  first = paydays.first() else fail RunRefusal.of_run(:no_paychecks)
  check_orders(orders, first.pay.period, tables) catch e { fail RunRefusal.of_run(e) }

  var books = opening_books(orders), statements = List<DatedStatement>()
  for at, payday in paydays {
    (statement, next) = books.work_through(payday, tables) catch e {
      fail RunRefusal.of_paycheck(at + 1, payday.period_end, e)
    }

    statements.push(DatedStatement { period_end: payday.period_end, statement })
    books = next
  }

  ledger = ledger_of(books.accounts) catch e { fail RunRefusal.of_run(e) }
  Run { statements, ledger }
}

// All that a run remembers between two paychecks.
data Books { last: Payday?, accounts: List<Account> }

fn opening_books(orders: [DatedOrder]) -> Books {
  Books { last: none, accounts: orders.map(terms => account_for(terms)) }
}

// Returns the paycheck's statement, and the books as it leaves them.
fn Books.work_through(self, payday: Payday, tables: Tables) -> (Statement, Books) {
  if @last is some(before) { payday.check_follows(before) }

  accounts = @accounts_on(payday.period_end)
  statement = decide(payday.pay, orders_in_force(accounts, payday.period_end), tables)
  (statement, Books { last: payday, accounts: posted(accounts, statement) })
}

fn Books.accounts_on(self, period_end: Date) -> List<Account> {
  if @last?.period_end == period_end { return @accounts }
  @accounts.map(account => account.in_new_period(period_end))
}

fn orders_in_force(accounts: [Account], period_end: Date) -> List<Order> {
  accounts.filter(account => account.terms.is_in_force(period_end)).map(account => account.standing)
}

// An order that isn't in force has no award, and its account stays as it was.
fn posted(accounts: [Account], statement: Statement) -> List<Account> {
  var places = Map<Text, Size>()
  for at, award in statement.awards { places[award.demand.order.id] = at }

  accounts.map(account => {
    if places.get(account.standing.id) is some(at) {
      account.after(statement.awards[at])
    } else {
      account
    }
  })
}

fn ledger_of(accounts: [Account]) -> List<LedgerLine> {
  accounts
    .sorted_by(account => (account.terms.order.rank, account.terms.order.id[..]))
    .map(account => account.ledger_line())
}

// `decide` only sees the orders that are in force, so each is first tried alone, on unpaid leave.
fn check_orders(orders: [DatedOrder], period: Period, tables: Tables) {
  check_ids(orders.map(terms => terms.order))
  for terms in orders {
    order = terms.order
    if terms.starts is some(starts) and terms.ends is some(ends) and ends < starts {
      fail Refusal.bad_order(order.id, :ends_before_starts)
    }

    _ = demand_of(order, Pay { period, gross: 0, deductions: [] }, tables)
    if Money(order.current).checked_add(order.overdue()) is none {
      fail Refusal.bad_order(order.id, :totals_too_large)
    }
  }
}
