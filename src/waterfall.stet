// Serves the ranks one after another, from the highest.
part proofs/waterfall

import ./award { Award, cost, is_owed, paid }
import ./demand { Demand, dues_fit }
import ./money { Amount, Money, fits }
import ./rank { listing_changes_no_award, serve_rank }
import ./rank_rules {
  charges_each_fee, fits_one_reach, has_usual_payments, is_shared_fairly, is_short_only_by_need,
  respects_every_reach,
}
import ./split { Sharing }

pub spec fn rank_of(award: Award) -> Int { award.demand.order.rank }

// Returns what was taken for the orders that rank higher than `rank`, with their fees.
pub spec fn taken_ahead(awards: [Award], rank: Int) -> Money {
  awards.sum(award => if rank_of(award) < rank { cost(award) } else { 0 })
}

pub spec fn keeps_the_rules(awards: [Award], rank: Int, sharing: Sharing) -> Bool {
  respects_every_reach(awards_in(awards, rank), taken_ahead(awards, rank))
    and is_short_only_by_need(awards_in(awards, rank), taken_ahead(awards, rank))
    and is_shared_fairly(awards_in(awards, rank), taken_ahead(awards, rank), sharing)
    and has_usual_payments(awards_in(awards, rank), taken_ahead(awards, rank))
    and charges_each_fee(awards_in(awards, rank), taken_ahead(awards, rank))
}

pub spec fn awards_in(awards: [Award], rank: Int) -> [Award] {
  awards.filter(award => rank_of(award) == rank)
}

pub spec fn demands_in(demands: [Demand], rank: Int) -> [Demand] {
  demands.filter(demand => demand.order.rank == rank)
}

// A rank's awards follow from its own demands and the total of the ranks above, and nothing else.
pub spec fn is_served(rank: Int, demands: [Demand], sharing: Sharing, awards: [Award]) -> Bool {
  is_outcome(demands_in(demands, rank), taken_ahead(awards, rank), sharing, awards_in(awards, rank))
}

pub spec fn is_outcome(demands: [Demand], taken: Money, sharing: Sharing, awards: [Award]) -> Bool {
  opaque
  if demands.size == 0 { return awards.size == 0 }
  demands.size <= 1 << 48
    and 0 <= taken.units <= Int.max_value()
    and dues_fit(demands)
    and serve_rank(demands, taken, sharing) returns _
    and serve_rank(demands, taken, sharing) == awards
}

pub fn serve(demands: [Demand], sharing: Sharing) -> List<Award> {
  proved require dues_fit(demands)
  claim never panics
  claim is_permutation(result.map(award => award.demand), demands)
  claim every award in result { is_owed(award) }
  claim every rank: Int { keeps_the_rules(result, rank, sharing) }
  claim fits_one_reach(result, 0)
  claim every rank: Int { is_served(rank, demands, sharing, result) }

  var ranks = demands.map(demand => demand.order.rank).sorted()
  ranks.dedup()

  var awards = List<Award>(), taken: Amount = 0
  spec var next = 0
  for at, rank in ranks {
    invariant next == if at == 0 { 0 } else { ranks[at - 1] + 1 }
    invariant taken == awards.sum(award => cost(award))
    invariant every award in awards { rank_of(award) < next }
    invariant is_permutation(
      awards.map(award => award.demand),
      demands.filter(demand => demand.order.rank < next),
    )
    invariant every award in awards { is_owed(award) }
    invariant fits_one_reach(awards, 0)
    invariant every done: Int {
      if done < next { is_served(done, demands, sharing, awards) }
    }

    served = serve_rank(demands.filter(demand => demand.order.rank == rank), taken, sharing)
    proof fits_after_append(awards, served)
    proof demands_after_append(demands, awards, served, next, rank)
    proof served_after_append(demands, sharing, awards, served, next, rank)
    proof costs_fit(served, taken)
    prove every n in 0..=served.size {
      served[..n].sum(award => award.withheld() + award.fee)
        == served[..n].sum(award => cost(award))
    }

    prove served.sum(award => award.withheld() + award.fee) == served.sum(award => cost(award))
    taken += served.sum(award => award.withheld() + award.fee)
    awards.append(served)
    spec next = rank + 1
  }

  proof served_past_last(demands, sharing, awards, next)
  prove every rank: Int { keeps_the_rules(awards, rank, sharing) } by {
    served_by_the_rules(rank, demands, sharing, awards)
  }

  awards
}

// Two sets of demands that agree down to some rank get the same awards down to that rank, whatever
// each has below it.
pub proof fn lower_ranks_change_nothing(a: [Demand], b: [Demand], sharing: Sharing, lowest: Int) {
  require dues_fit(a), dues_fit(b)
  require every rank: Int {
    if rank <= lowest { demands_in(a, rank) == demands_in(b, rank) }
  }

  claim if serve(a, sharing) returns of_a and serve(b, sharing) returns of_b {
    awards_in(of_a, lowest) == awards_in(of_b, lowest)
  }

  if serve(a, sharing) returns of_a and serve(b, sharing) returns of_b {
    same_down_to(a, b, sharing, of_a, of_b, lowest)
  }
}

// How the demands are listed changes no rank's awards.
pub proof fn listing_changes_no_rank(a: [Demand], b: [Demand], sharing: Sharing, rank: Int) {
  require is_permutation(a, b), a.all_distinct(demand => demand.order.id)
  require dues_fit(a), dues_fit(b)
  claim if serve(a, sharing) returns of_a and serve(b, sharing) returns of_b {
    awards_in(of_a, rank) == awards_in(of_b, rank)
  }

  if serve(a, sharing) returns of_a and serve(b, sharing) returns of_b {
    same_when_shuffled(a, b, sharing, of_a, of_b, rank)
  }
}
