// Serves the ranks one after another, from the highest.
part proofs/waterfall

import ./demand { Demand }
import ./money { Amount, Money, left_of }
import ./rank { Award, is_within_asks, paid, serve_rank }
import ./split { Sharing }

pub spec fn rank_of(award: Award) -> Int { award.demand.order.rank }

// Returns what went to the orders that rank higher than `rank`.
pub spec fn paid_ahead(awards: [Award], rank: Int) -> Money {
  awards.sum(award => if rank_of(award) < rank { paid(award) } else { 0 })
}

pub spec fn current_paid_in(awards: [Award], rank: Int) -> Money {
  awards.sum(award => if rank_of(award) == rank { award.current.amount } else { 0 })
}

// Higher ranks come first, and within a rank, the orders that reach the least.
pub spec fn is_in_serving_order(awards: [Award]) -> Bool {
  every j in 0..awards.size {
    every i in 0..j {
      rank_of(awards[i]) < rank_of(awards[j])
        or (rank_of(awards[i]) == rank_of(awards[j])
          and awards[i].demand.reach <= awards[j].demand.reach)
    }
  }
}

// An order that's paid anything, together with all those before it, stays within its reach.
pub spec fn respects_every_reach(awards: [Award]) -> Bool {
  every i in 0..awards.size {
    paid(awards[i]) == 0 or awards[..i + 1].sum(award => paid(award)) <= awards[i].demand.reach
  }
}

// An order gets less than it asks only if its whole reach went to those with as good a right. For
// current support, that leaves out the overdue amounts of its own rank.
pub spec fn is_short_only_by_need(award: Award, awards: [Award]) -> Bool {
  rank = rank_of(award)
  reach = award.demand.reach
  (award.current.amount == award.demand.current_ask()
      or paid_ahead(awards, rank) + current_paid_in(awards, rank) >= reach)
    and (award.overdue.amount == award.demand.overdue_ask()
      or paid_ahead(awards, rank + 1) >= reach)
}

pub fn serve(demands: [Demand], sharing: Sharing) -> List<Award> {
  claim is_permutation(result.map(award => award.demand), demands)
  claim is_in_serving_order(result) and respects_every_reach(result)
  claim every award in result {
    is_within_asks(award) and is_short_only_by_need(award, result)
  }

  var ranks = demands.map(demand => demand.order.rank).sorted()
  ranks.dedup()

  var awards = List<Award>(), taken: Amount = 0
  spec var next = 0
  for at, rank in ranks {
    invariant next == if at == 0 { 0 } else { ranks[at - 1] + 1 }
    invariant taken == awards.sum(award => paid(award))
    invariant every award in awards { rank_of(award) < next }
    invariant is_permutation(
      awards.map(award => award.demand),
      demands.filter(demand => demand.order.rank < next),
    )
    invariant is_in_serving_order(awards)
    invariant respects_every_reach(awards)
    invariant every award in awards { is_within_asks(award) }
    invariant every award in awards { is_short_only_by_need(award, awards) }

    served = serve_rank(demands.filter(demand => demand.order.rank == rank), taken, sharing)
    proof totals_after_append(awards, served, rank)
    proof reaches_after_append(awards, served, taken)
    proof demands_after_append(demands, awards, served, next, rank)
    taken += served.sum(award => award.withheld())
    awards.append(served)
    spec next = rank + 1
  }

  awards
}
