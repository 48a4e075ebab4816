// Follows one order through a run: what falls due in each period, what's paid, and what's left.
import time { Date }
import ./money { Amount, Money }
import ./order { Earlier, Order }
import ./rank { Award }
import ./refusal { Refusal }

// An order as it stands when a run begins. Its `earlier` is ignored, since a run begins a period.
pub data DatedOrder { order: Order, starts: Date? = none, ends: Date? = none }

pub fn DatedOrder.is_in_force(self, period_end: Date) -> Bool {
  (@starts else period_end) <= period_end <= (@ends else period_end)
}

pub data LedgerLine {
  order_id: Text,
  payee: Text,
  opening_balance: Amount,
  current_due: Amount,
  paid: Amount,
  fees: Amount,
  closing_balance: Amount,
}

pub data Account {
  terms: DatedOrder,

  // The order as another paycheck in the open period would see it. Its current support and its
  // installment are what's still unpaid of that period's.
  standing: Order,
  current_due: Amount = 0,
  paid: Amount = 0,
  fees: Amount = 0,
}

// Nothing is due until a period opens.
pub fn account_for(terms: DatedOrder) -> Account {
  Account { terms, standing: Order { ..terms.order, current: 0 } }
}

// Closes the period that was open, and opens the one that ends on `period_end`.
pub fn Account.in_new_period(self, period_end: Date) -> Account {
  order = @terms.order
  current: Amount = if @terms.is_in_force(period_end) { order.current } else { 0 }
  Account {
    ..self,
    standing: Order { ..order, current, balance: @closing_balance(), earlier: Earlier {} },
    current_due: @total(@current_due, current),
  }
}

// Records what a paycheck gave the standing order, even if that's nothing.
pub fn Account.after(self, award: Award) -> Account {
  demand = award.demand
  earlier = Earlier {
    gross: demand.so_far.gross,
    disposable: demand.so_far.disposable,
    protected: @standing.earlier.protected + min(demand.protected, demand.disposable),
    taken: @standing.earlier.taken + award.withheld() + award.fee,
  }

  standing = Order {
    ..@standing,
    current: @standing.current - award.current.amount,
    balance: @standing.balance - award.overdue.amount,
    installment: @standing.installment.map(unpaid => Amount(unpaid - award.overdue.amount)),
    earlier,
  }

  Account {
    ..self,
    standing,
    paid: @total(@paid, award.withheld()),
    fees: @total(@fees, award.fee),
  }
}

// Closes the last period.
pub fn Account.ledger_line(self) -> LedgerLine {
  order = @terms.order
  LedgerLine {
    order_id: order.id,
    payee: order.payee,
    opening_balance: order.balance,
    current_due: @current_due,
    paid: @paid,
    fees: @fees,
    closing_balance: @closing_balance(),
  }
}

// Current support that's still unpaid when its period closes joins the balance.
fn Account.closing_balance(self) -> Amount { @total(@standing.balance, @standing.current) }

fn Account.total(self, a: Amount, b: Amount) -> Amount {
  Money(a).checked_add(b) else fail Refusal.bad_order(@terms.order.id, :totals_too_large)
}
