// An order to withhold wages, as it stands before this paycheck.
//
// In every module, an amount's name says which part of the order it is, and how far it has got:
//   current    current support
//   usual      what goes toward the balance if the order isn't closed out
//   remainder  what closing out adds to that
//   overdue    the usual amount and the remainder together
//
//   due        before the order's cap
//   ask        after the cap
//   paid       what the order receives
import json { Json }
import ./money { Amount, Money, fits, left_of }

pub type Name = Text where not it.is_blank(), "can't be blank"
pub type Rank = Int where it >= 1

pub data Order {
  id: Name,
  payee: Name,
  rank: Rank,                   // Rank 1 is served first.
  rule: Text,                   // The name of a rule in the tables.
  current: Amount = 0,          // Current support for this pay period.
  balance: Amount,              // All that's overdue: support arrears, unpaid tax or a judgment.
  installment: Amount? = none,  // The most of the balance that's due in one pay period.
  dependents: Size = 0,         // Those that an exemption allows for.
  earlier: Earlier = Earlier {},
}

// A run works out `earlier` for each of its paychecks, so it's no part of the input.
Order is Json { skip earlier }

// The totals of the earlier paychecks in this pay period, under the order's rule.
pub data Earlier {
  gross: Amount = 0,
  disposable: Amount = 0,
  protected: Amount = 0,
  taken: Amount = 0,  // What went to this order and its fees.
} where protected <= disposable <= gross and taken <= disposable - protected

pub fn Order.usual_due(self) -> Amount {
  claim result <= @balance
  claim if @installment is some(installment) { result <= installment }
  claim result == @balance or result == @installment

  min(@balance, @installment else @balance)
}

// An order is closed out if its usual payment would leave no more than `close_out`.
pub fn Order.remainder_due(self, usual_paid: Amount, close_out: Amount) -> Amount {
  is_closed_out = usual_paid > 0 and left_of(@balance, usual_paid) <= close_out
  if is_closed_out { @balance - @usual_due() } else { 0 }
}

// Returns `most_due`, or none if that's too large for the code to hold.
pub fn Order.checked_most_due(self, close_out: Amount) -> Amount? {
  claim (result is none) == not fits(most_due(self, close_out))
  claim if result is some(most) { most == most_due(self, close_out) }

  overdue = @usual_due() + @remainder_due(@usual_due(), close_out)
  Amount(try Money(@current).checked_add(overdue))
}

// Returns all that can be due from one paycheck, whatever the pay: current support, the usual
// amount and any remainder.
pub spec fn most_due(order: Order, close_out: Money) -> Money {
  usual = min(order.balance, order.installment else order.balance)
  order.current
    + if usual > 0 and order.balance <= usual + close_out { order.balance } else { usual }
}
