// Turns awards into the payments that the employer sends.
import ./award { Award, is_owed, paid }
import ./money { Amount, fits }

pub data Remittance {
  order_id: Text,
  payee: Text,
  amount: Amount,  // What the payee is sent, which is `current` and `overdue` together.
  current: Amount,
  overdue: Amount,
  balance_left: Amount,
  fee: Amount,  // The employer keeps this, on top of `amount`.
}

pub spec fn is_for(remittance: Remittance, award: Award) -> Bool {
  order = award.demand.order
  remittance.order_id == order.id
    and remittance.payee == order.payee
    and remittance.amount == paid(award)
    and remittance.current == award.current.amount
    and remittance.overdue == award.overdue_paid()
    and remittance.balance_left == order.balance - award.overdue_paid()
    and remittance.fee == award.fee
}

// Each award that isn't empty has its remittance, and there are no others.
pub spec fn are_for(remittances: [Remittance], awards: [Award]) -> Bool {
  sent = awards.filter(award => paid(award) > 0)
  remittances.size == sent.size and every i in 0..sent.size { is_for(remittances[i], sent[i]) }
}

pub fn remit(awards: [Award]) -> List<Remittance> {
  proved require every award in awards { is_owed(award) and fits(paid(award)) }
  claim never panics
  claim are_for(result, awards)
  claim result.sum(each => each.amount) == awards.sum(award => paid(award))
  claim result.sum(each => each.fee) == awards.sum(award => award.fee)

  awards.filter(award => award.withheld() > 0).map(award => {
    order = award.demand.order
    Remittance {
      order_id: order.id,
      payee: order.payee,
      amount: award.withheld(),
      current: award.current.amount,
      overdue: award.overdue_paid(),
      balance_left: order.balance - award.overdue_paid(),
      fee: award.fee,
    }
  })
}
