// What one order receives from a paycheck, and the limits that its own figures set on that.
import ./demand { Demand }
import ./money { Amount, Money }
import ./turn { Share }

pub data Award {
  demand: Demand,
  current: Share,
  usual: Share,  // What it would get toward its balance if no order of its rank were closed out.
  remainder: Amount,
  fee: Amount,  // What the employer keeps for sending the others.
} where remainder <= demand.order.balance - usual.amount

pub fn Award.overdue_due(self) -> Amount {
  spec order = @demand.order
  claim result == if is_closing_out(self) { order.balance } else { order.usual_due() }

  @demand.order.usual_due() + @demand.order.remainder_due(@usual.amount, @demand.rule.close_out)
}

pub fn Award.overdue_ask(self) -> Amount {
  claim result == @demand.within_cap(@overdue_due(), @demand.current_ask())

  @demand.usual_ask() + @demand.remainder_ask(@usual.amount)
}

pub fn Award.overdue_paid(self) -> Amount {
  claim @current.amount + result == paid(self)

  @usual.amount + @remainder
}

pub fn Award.withheld(self) -> Amount { @current.amount + @usual.amount + @remainder }

// This is `withheld` for claims, where a sum can't overflow.
pub spec fn paid(award: Award) -> Money {
  award.current.amount + award.usual.amount + award.remainder
}

pub spec fn cost(award: Award) -> Money { paid(award) + award.fee }

// The usual payment would leave no more than the rule closes out.
pub spec fn is_closing_out(award: Award) -> Bool {
  award.usual.amount > 0
    and award.demand.order.balance <= award.usual.amount + award.demand.rule.close_out
}

// This reads the order's own figures, and not the asks that the code derives from them.
pub spec fn is_owed(award: Award) -> Bool {
  order = award.demand.order
  if order.installment is some(installment) {
    if award.usual.amount > installment { return false }
    if award.overdue_paid() > installment and not is_closing_out(award) { return false }
  }

  if award.demand.cap is some(cap) and cost(award) > cap { return false }
  award.current.amount <= order.current
    and award.overdue_paid() <= order.balance
    and award.fee <= if paid(award) > 0 { award.demand.rule.fee } else { 0 }
}
