// An order to withhold wages, as it stands before this paycheck.
import json { Json }
import ./money { Amount, Money }

pub type Name = Text where not it.is_blank(), "can't be blank"
pub type Rank = Int where it >= 1

pub data Order {
  id: Name,
  payee: Name,
  rank: Rank,                   // Rank 1 is served first.
  rule: Text,                   // The name of a rule in the tables.
  current: Amount = 0,          // Current support for this pay period.
  balance: Amount,              // All that's overdue: support arrears, unpaid tax or a judgment.
  installment: Amount? = none,  // The most of the balance that's due from one paycheck.
  dependents: Size = 0,         // Those that an exemption allows for.
  earlier: Earlier = Earlier {},
}

// A run works out `earlier` for each of its paychecks, so it's no part of the input.
Order is Json { skip earlier }

// The totals of the earlier paychecks in this pay period, under the order's rule.
pub data Earlier {
  gross: Amount = 0,
  disposable: Amount = 0,
  protected: Amount = 0,
  taken: Amount = 0,  // What went to this order and its fees.
} where protected <= disposable <= gross and taken <= disposable - protected

// Returns the part of the balance that's due from this paycheck.
pub fn Order.overdue(self) -> Amount {
  claim result <= @balance
  claim if @installment is some(installment) { result <= installment }
  claim result == @balance or result == @installment

  min(@balance, @installment else @balance)
}

// Returns all that the order asks of one paycheck, before any cap.
pub spec fn due(order: Order) -> Money {
  order.current + min(order.balance, order.installment else order.balance)
}
