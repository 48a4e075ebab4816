// Serves the orders of one rank: all of their current support, and then what's overdue.
import ./demand { Demand }
import ./money { Amount, Money, left_of }
import ./split { Sharing }
import ./turn { Request, Share, serve_turn }

// What one order receives.
pub data Award { demand: Demand, current: Share, overdue: Share }

pub fn Award.withheld(self) -> Amount { @current.amount + @overdue.amount }

// This is `withheld` for claims, where a sum can't overflow.
pub spec fn paid(award: Award) -> Money { award.current.amount + award.overdue.amount }

pub spec fn is_within_asks(award: Award) -> Bool {
  award.current.amount <= award.demand.current_ask()
    and award.overdue.amount <= award.demand.overdue_ask()
}

// Returns an award for each demand, when `taken` has gone to higher ranks. They're sorted by reach
// and then by id, so that the odd cents don't depend on how the orders were listed.
pub fn serve_rank(demands: [Demand], taken: Amount, sharing: Sharing) -> List<Award> {
  claim is_permutation(result.map(award => award.demand), demands)
  claim every j in 0..result.size {
    every i in 0..j { result[i].demand.reach <= result[j].demand.reach }
  }

  claim every award in result { is_within_asks(award) }
  claim every i in 0..result.size {
    result[..i + 1].sum(award => paid(award)) <= left_of(result[i].demand.reach, taken)
  }

  // Current support goes short only if higher ranks and other current support took all its reach.
  claim every award in result {
    award.current.amount == award.demand.current_ask()
      or taken + result.sum(each => each.current.amount) >= award.demand.reach
  }

  claim every award in result {
    award.overdue.amount == award.demand.overdue_ask()
      or taken + result.sum(each => paid(each)) >= award.demand.reach
  }

  queue = demands.sorted_by(demand => (demand.reach, demand.order.id[..]))
  current = serve_turn(
    queue.map(demand => Request { ask: demand.current_ask(), reach: demand.reach }),
    taken,
    sharing,
  )

  overdue = serve_turn(
    queue.map(demand => Request { ask: demand.overdue_ask(), reach: demand.reach }),
    taken + current.sum(share => share.amount),
    sharing,
  )

  awards = List.filled_by(queue.size, i => {
    Award { demand: queue[i], current: current[i], overdue: overdue[i] }
  })

  prove every n in 0..=awards.size {
    awards[..n].sum(award => paid(award))
      == current[..n].sum(share => share.amount) + overdue[..n].sum(share => share.amount)
  }

  prove every n in 0..=awards.size {
    current[..n].sum(share => share.amount) <= current.sum(share => share.amount)
  }

  awards
}
