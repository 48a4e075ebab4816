// Follows one order through a run: what falls due in each period, what's paid, and what's left.
import time { Date }
import ./award { Award, cost, is_owed, paid }
import ./money { Amount, Money, fits }
import ./order { Earlier, Order }
import ./refusal { Refusal }

// An order as it stands when a run begins. Its `earlier` is ignored, since a run begins a period.
pub data DatedOrder { order: Order, starts: Date? = none, ends: Date? = none }

pub type Absence = starts_on(Date) | ended_on(Date)

// Returns why the order isn't in force, or none if it is.
pub fn DatedOrder.absence(self, period_end: Date) -> Absence? {
  if @starts is some(starts) and period_end < starts { return :starts_on(starts) }
  if @ends is some(ends) and ends < period_end { return :ended_on(ends) }
  none
}

pub fn DatedOrder.is_in_force(self, period_end: Date) -> Bool {
  claim result == ((@starts else period_end) <= period_end <= (@ends else period_end))

  @absence(period_end) is none
}

// Wherever a run lists its orders, it sorts them by this.
pub fn DatedOrder.rank_and_id(self) -> (Int, Str) { (@order.rank, @order.id[..]) }

pub data LedgerLine {
  order_id: Text,
  payee: Text,
  opening_balance: Amount,
  current_due: Amount,
  paid: Amount,
  fees: Amount,
  closing_balance: Amount,
}

pub data Account {
  terms: DatedOrder,

  // The order as another paycheck in the open period would see it. Its current support and its
  // installment are what's still unpaid of that period's.
  standing: Order,
  current_due: Amount = 0,
  paid: Amount = 0,
  fees: Amount = 0,
}

// All that has fallen due is either paid or still owed, and the order is still the same one.
pub spec fn is_balanced(account: Account) -> Bool {
  order = account.terms.order
  standing = account.standing
  order.balance + account.current_due - account.paid == standing.balance + standing.current
    and (standing.id, standing.payee, standing.rank) == (order.id, order.payee, order.rank)
    and (standing.rule, standing.dependents) == (order.rule, order.dependents)
}

// Nothing is due until a period opens.
pub fn account_for(terms: DatedOrder) -> Account {
  Account { terms, standing: Order { ..terms.order, current: 0 } }
}

// Closes the period that was open, and opens the one that ends on `period_end`.
pub fn Account.in_new_period(self, period_end: Date) -> Account {
  spec due = if @terms.is_in_force(period_end) { @terms.order.current } else { 0 }
  claim never panics
  claim succeeds == (fits(@standing.balance + @standing.current) and fits(@current_due + due))
  claim if succeeds {
    result.terms == @terms
      and result.paid == @paid
      and result.fees == @fees
      and result.current_due == @current_due + due
  }

  // Missed support joins the balance, but nothing else is carried into the period.
  claim if succeeds {
    result.standing.balance == @standing.balance + @standing.current
      and result.standing.current == due
      and result.standing.installment == @terms.order.installment
      and result.standing.earlier == Earlier {}
  }

  claim if succeeds and is_balanced(self) { is_balanced(result) }

  order = @terms.order
  current: Amount = if @terms.is_in_force(period_end) { order.current } else { 0 }
  Account {
    ..self,
    standing: Order { ..order, current, balance: @closing_balance(), earlier: Earlier {} },
    current_due: @total(@current_due, current),
  }
}

// The award stays within what its order is owed, and what isn't protected from it.
pub spec fn is_within_limits(award: Award) -> Bool {
  demand = award.demand
  is_owed(award)
    and cost(award) <= max(demand.disposable - demand.protected, 0)
    and demand.so_far.disposable == demand.order.earlier.disposable + demand.disposable
    and demand.so_far.disposable <= demand.so_far.gross
}

// Records what a paycheck gave the standing order, even if that's nothing.
pub fn Account.after(self, award: Award) -> Account {
  proved require award.demand.order == @standing, is_within_limits(award)
  claim never panics
  claim succeeds == (fits(@paid + paid(award)) and fits(@fees + award.fee))
  claim if succeeds {
    result.terms == @terms
      and result.current_due == @current_due
      and result.paid == @paid + paid(award)
      and result.fees == @fees + award.fee
  }

  // A later paycheck in the period owes only what's still unpaid, of any remainder too.
  claim if succeeds {
    result.standing.current == @standing.current - award.current.amount
      and result.standing.usual_due() == award.overdue_due() - award.overdue_paid()
      and result.standing.balance == @standing.balance - award.overdue_paid()
  }

  claim if succeeds and is_balanced(self) { is_balanced(result) }

  demand = award.demand
  earlier = Earlier {
    gross: demand.so_far.gross,
    disposable: demand.so_far.disposable,
    protected: @standing.earlier.protected + min(demand.protected, demand.disposable),
    taken: @standing.earlier.taken + award.withheld() + award.fee,
  }

  // A remainder that has fallen due enlarges this period's installment.
  installment = @standing.installment.map(usual => max(usual, award.overdue_due()))
  standing = Order {
    ..@standing,
    current: @standing.current - award.current.amount,
    balance: @standing.balance - award.overdue_paid(),
    installment: installment.map(unpaid => Amount(unpaid - award.overdue_paid())),
    earlier,
  }

  Account {
    ..self,
    standing,
    paid: @total(@paid, award.withheld()),
    fees: @total(@fees, award.fee),
  }
}

// Closes the last period.
pub fn Account.ledger_line(self) -> LedgerLine {
  order = @terms.order
  LedgerLine {
    order_id: order.id,
    payee: order.payee,
    opening_balance: order.balance,
    current_due: @current_due,
    paid: @paid,
    fees: @fees,
    closing_balance: @closing_balance(),
  }
}

// Current support that's still unpaid when its period closes joins the balance.
fn Account.closing_balance(self) -> Amount { @total(@standing.balance, @standing.current) }

fn Account.total(self, a: Amount, b: Amount) -> Amount {
  Money(a).checked_add(b) else fail Refusal.bad_order(@terms.order.id, :totals_too_large)
}
