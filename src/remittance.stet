// Turns awards into payments, and charges the employer's fee for each.
import ./money { Amount, Money, left_of }
import ./rank { Award, paid }

pub data Remittance {
  order_id: Text,
  payee: Text,
  amount: Amount,  // What the payee is sent, which is `current` and `overdue` together.
  current: Amount,
  overdue: Amount,
  balance_left: Amount,
  fee: Amount,  // The employer keeps this, on top of `amount`.
}

pub spec fn is_for(remittance: Remittance, award: Award) -> Bool {
  order = award.demand.order
  remittance.order_id == order.id
    and remittance.payee == order.payee
    and remittance.amount == paid(award)
    and remittance.current == award.current.amount
    and remittance.overdue == award.overdue.amount
    and remittance.balance_left == order.balance - award.overdue.amount
    and remittance.fee <= award.demand.rule.fee
}

// Each award that isn't empty has its remittance. A fee, with every order's withholding and the
// fees before it, stays within the reach of the order that it's for, and within that order's cap.
pub spec fn are_for(remittances: [Remittance], awards: [Award]) -> Bool {
  withheld = awards.sum(award => paid(award))
  sent = awards.filter(award => paid(award) > 0)
  remittances.size == sent.size and every i in 0..sent.size {
    is_for(remittances[i], sent[i])
      and fee_fits(remittances[i].fee, sent[i], withheld + remittances[..i].sum(each => each.fee))
  }
}

pub spec fn fee_fits(fee: Money, award: Award, taken: Money) -> Bool {
  if fee == 0 { return true }
  if award.demand.cap is some(cap) and paid(award) + fee > cap { return false }
  taken + fee <= award.demand.reach
}

// Fees come after every order, so that no payee bears one. What doesn't fit is waived.
pub fn remit(awards: [Award]) -> List<Remittance> {
  claim are_for(result, awards)
  claim result.sum(each => each.amount) == awards.sum(award => paid(award))

  withheld = awards.sum(award => award.withheld())
  sent = awards.filter(award => award.withheld() > 0)
  var remittances = List<Remittance>(), taken = withheld
  for at, award in sent {
    invariant remittances.size == at and taken == withheld + remittances.sum(each => each.fee)
    invariant remittances.sum(each => each.amount) == sent[..at].sum(each => paid(each))
    invariant every i in 0..at {
      is_for(remittances[i], sent[i])
        and fee_fits(remittances[i].fee, sent[i], withheld + remittances[..i].sum(each => each.fee))
    }

    demand = award.demand
    fee = min(demand.within_cap(demand.rule.fee, award.withheld()), left_of(demand.reach, taken))
    taken += fee
    remittances.push(Remittance {
      order_id: demand.order.id,
      payee: demand.order.payee,
      amount: award.withheld(),
      current: award.current.amount,
      overdue: award.overdue.amount,
      balance_left: demand.order.balance - award.overdue.amount,
      fee,
    })
  }

  remittances
}
