// Serves the ranks one after another, from the highest.
part proofs/waterfall

import ./demand { Demand }
import ./money { Amount, Money, left_of }
import ./rank { Award, is_within_asks, paid, serve_rank }
import ./split { Sharing }

pub spec fn rank_of(award: Award) -> Int { award.demand.order.rank }

// Returns what went to the orders that rank higher than `rank`.
pub spec fn paid_ahead(awards: [Award], rank: Int) -> Money {
  awards.sum(award => if rank_of(award) < rank { paid(award) } else { 0 })
}

pub spec fn current_paid_in(awards: [Award], rank: Int) -> Money {
  awards.sum(award => if rank_of(award) == rank { award.current.amount } else { 0 })
}

// Higher ranks come first, and within a rank, the orders that reach the least.
pub spec fn is_in_serving_order(awards: [Award]) -> Bool {
  every j in 0..awards.size {
    every i in 0..j {
      rank_of(awards[i]) < rank_of(awards[j])
        or (rank_of(awards[i]) == rank_of(awards[j])
          and awards[i].demand.reach <= awards[j].demand.reach)
    }
  }
}

// An order that's paid anything, together with all those before it, stays within its reach.
pub spec fn respects_every_reach(awards: [Award]) -> Bool {
  every i in 0..awards.size {
    paid(awards[i]) == 0 or awards[..i + 1].sum(award => paid(award)) <= awards[i].demand.reach
  }
}

// An order gets less than it asks only if its whole reach went to those with as good a right. For
// current support, that leaves out the overdue amounts of its own rank.
pub spec fn is_short_only_by_need(award: Award, awards: [Award]) -> Bool {
  rank = rank_of(award)
  reach = award.demand.reach
  (award.current.amount == award.demand.current_ask()
      or paid_ahead(awards, rank) + current_paid_in(awards, rank) >= reach)
    and (award.overdue.amount == award.demand.overdue_ask()
      or paid_ahead(awards, rank + 1) >= reach)
}

pub spec fn awards_in(awards: [Award], rank: Int) -> [Award] {
  awards.filter(award => rank_of(award) == rank)
}

pub spec fn demands_in(demands: [Demand], rank: Int) -> [Demand] {
  demands.filter(demand => demand.order.rank == rank)
}

// A rank's awards follow from its own demands and the total of the ranks above, and nothing else.
pub spec fn is_served(rank: Int, demands: [Demand], sharing: Sharing, awards: [Award]) -> Bool {
  is_outcome(demands_in(demands, rank), paid_ahead(awards, rank), sharing, awards_in(awards, rank))
}

pub spec fn is_outcome(demands: [Demand], taken: Money, sharing: Sharing, awards: [Award]) -> Bool {
  opaque
  if demands.size == 0 { return awards.size == 0 }
  demands.size <= 1 << 48
    and 0 <= taken.units <= Int.max_value()
    and serve_rank(demands, taken, sharing) returns _
    and serve_rank(demands, taken, sharing) == awards
}

pub fn serve(demands: [Demand], sharing: Sharing) -> List<Award> {
  claim is_permutation(result.map(award => award.demand), demands)
  claim is_in_serving_order(result) and respects_every_reach(result)
  claim every award in result {
    is_within_asks(award) and is_short_only_by_need(award, result)
  }

  claim every rank: Int { is_served(rank, demands, sharing, result) }

  var ranks = demands.map(demand => demand.order.rank).sorted()
  ranks.dedup()

  var awards = List<Award>(), taken: Amount = 0
  spec var next = 0
  for at, rank in ranks {
    invariant next == if at == 0 { 0 } else { ranks[at - 1] + 1 }
    invariant taken == awards.sum(award => paid(award))
    invariant every award in awards { rank_of(award) < next }
    invariant is_permutation(
      awards.map(award => award.demand),
      demands.filter(demand => demand.order.rank < next),
    )
    invariant is_in_serving_order(awards)
    invariant respects_every_reach(awards)
    invariant every award in awards { is_within_asks(award) }
    invariant every award in awards { is_short_only_by_need(award, awards) }
    invariant every done: Int {
      if done < next { is_served(done, demands, sharing, awards) }
    }

    served = serve_rank(demands.filter(demand => demand.order.rank == rank), taken, sharing)
    proof totals_after_append(awards, served, rank)
    proof reaches_after_append(awards, served, taken)
    proof demands_after_append(demands, awards, served, next, rank)
    proof served_after_append(demands, sharing, awards, served, next, rank)
    taken += served.sum(award => award.withheld())
    awards.append(served)
    spec next = rank + 1
  }

  proof served_past_last(demands, sharing, awards, next)
  awards
}

// Two sets of demands that agree down to some rank get the same awards down to that rank, whatever
// each has below it.
pub proof fn lower_ranks_change_nothing(a: [Demand], b: [Demand], sharing: Sharing, lowest: Int) {
  require every rank: Int {
    if rank <= lowest { demands_in(a, rank) == demands_in(b, rank) }
  }

  claim if serve(a, sharing) returns of_a and serve(b, sharing) returns of_b {
    awards_in(of_a, lowest) == awards_in(of_b, lowest)
  }

  if serve(a, sharing) returns of_a and serve(b, sharing) returns of_b {
    same_down_to(a, b, sharing, of_a, of_b, lowest)
  }
}
