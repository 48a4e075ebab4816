// Charges the employer's fees for the orders of one rank, once all of them have been paid.
import ./demand { Demand }
import ./money { Amount, Money, left_of }
import ./rank_rules { fee_due }

spec fn fee_fits(fee: Money, demand: Demand, withheld: Amount, total: Money) -> Bool {
  fee == 0
    or (withheld > 0
      and fee <= demand.within_cap(demand.rule.fee, withheld)
      and total <= demand.reach)
}

pub spec fn are_fees(fees: [Amount], demands: [Demand], withheld: [Amount], taken: Money) -> Bool {
  fees.size == demands.size == withheld.size and every i in 0..demands.size {
    fee_fits(fees[i], demands[i], withheld[i], taken + fees[..i + 1].sum())
      and fees[i] == fee_due(demands[i], withheld[i], taken + fees[..i].sum())
  }
}

// Returns the fee for each demand. What doesn't fit in the order's reach and cap is waived.
pub fn charge_fees(demands: [Demand], withheld: [Amount], taken: Amount) -> List<Amount> {
  require withheld.size == demands.size
  claim are_fees(result, demands, withheld, taken)

  var fees = List<Amount>(), gone = taken
  for at, demand in demands {
    invariant fees.size == at and gone == taken + fees.sum()
    invariant every i in 0..at {
      fees[i] == fee_due(demands[i], withheld[i], taken + fees[..i].sum())
    }

    usual = if withheld[at] > 0 { demand.rule.fee } else { 0 }
    fee = min(demand.within_cap(usual, withheld[at]), left_of(demand.reach, gone))
    fees.push(fee)
    gone += fee
  }

  fees
}
