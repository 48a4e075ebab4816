// An order to withhold wages, as it stands before this paycheck.
import ./money { Amount, Money }

pub type Name = Text where not it.is_blank(), "can't be blank"
pub type Rank = Int where it >= 1

pub data Order {
  id: Name,
  payee: Name,
  rank: Rank,                   // Rank 1 is served first.
  rule: Text,                   // The name of a rule in the tables.
  current: Amount = 0,          // Current support for this pay period.
  balance: Amount,              // All that's overdue: support arrears, unpaid tax or a judgment.
  installment: Amount? = none,  // The most of the balance that's due from one paycheck.
  dependents: Size = 0,         // Those that an exemption allows for.
}

// Returns the part of the balance that's due from this paycheck.
pub fn Order.overdue(self) -> Amount {
  claim result <= @balance
  claim if @installment is some(installment) { result <= installment }
  claim result == @balance or result == @installment

  min(@balance, @installment else @balance)
}

// Returns all that the order asks of one paycheck, before any cap.
pub spec fn due(order: Order) -> Money {
  order.current + min(order.balance, order.installment else order.balance)
}
