// An order to withhold wages, as it stands before this paycheck.
import json { Json }
import ./money { Amount, Money, left_of }

pub type Name = Text where not it.is_blank(), "can't be blank"
pub type Rank = Int where it >= 1

pub data Order {
  id: Name,
  payee: Name,
  rank: Rank,                   // Rank 1 is served first.
  rule: Text,                   // The name of a rule in the tables.
  current: Amount = 0,          // Current support for this pay period.
  balance: Amount,              // All that's overdue: support arrears, unpaid tax or a judgment.
  installment: Amount? = none,  // The most of the balance that's due from one paycheck.
  dependents: Size = 0,         // Those that an exemption allows for.
  earlier: Earlier = Earlier {},
}

// A run works out `earlier` for each of its paychecks, so it's no part of the input.
Order is Json { skip earlier }

// The totals of the earlier paychecks in this pay period, under the order's rule.
pub data Earlier {
  gross: Amount = 0,
  disposable: Amount = 0,
  protected: Amount = 0,
  taken: Amount = 0,  // What went to this order and its fees.
} where protected <= disposable <= gross and taken <= disposable - protected

// Returns the part of the balance that's due from this paycheck, unless the order is closed out.
pub fn Order.overdue(self) -> Amount {
  claim result <= @balance
  claim if @installment is some(installment) { result <= installment }
  claim result == @balance or result == @installment

  min(@balance, @installment else @balance)
}

// Returns the part of the balance that's due, when the order would otherwise get `payment` of it.
pub fn Order.overdue_given(self, payment: Amount, close_out: Amount) -> Amount {
  if payment > 0 and left_of(@balance, payment) <= close_out { @balance } else { @overdue() }
}

// Returns the most of the balance that can be due from this paycheck, whatever the pay.
pub fn Order.most_overdue(self, close_out: Amount) -> Amount {
  claim @current + result == most_due(self, close_out)

  @overdue_given(@overdue(), close_out)
}

// Returns all that the order can ask of one paycheck, before any cap.
pub spec fn most_due(order: Order, close_out: Money) -> Money {
  usual = min(order.balance, order.installment else order.balance)
  order.current
    + if usual > 0 and order.balance <= usual + close_out { order.balance } else { usual }
}
