// The lemmas behind the guarantees.
part of guarantees

proof fn removing_a_lower_demand(demands: [Demand], at: Int, lowest: Int) {
  require 0 <= at < demands.size, lowest < demands[at].order.rank
  claim every rank: Int {
    if rank <= lowest {
      demands_in(demands.without(at), rank) == demands_in(demands, rank)
    }
  }
}

proof fn peers_are_treated_alike(peers: [Award], taken: Money, sharing: Sharing, i: Int, j: Int) {
  require is_shared_fairly(peers, taken, sharing), respects_every_reach(peers, taken)
  require 0 <= i < peers.size, 0 <= j < peers.size, i != j
  require peers[i].demand.reach == peers[j].demand.reach
  claim is_even_handed(peers[i], peers[j], sharing)

  same_reach_is_treated_alike(
    peers.map(award => Request { ask: award.demand.current_ask(), reach: award.demand.reach }),
    peers.map(award => award.current.amount),
    taken,
    sharing,
    min(i, j),
    max(i, j),
  )

  same_reach_is_treated_alike(
    peers.map(award => Request { ask: award.overdue_ask(), reach: award.demand.reach }),
    peers.map(award => award.overdue.amount),
    taken + peers.sum(award => award.current.amount),
    sharing,
    min(i, j),
    max(i, j),
  )
}

proof fn same_reach_is_treated_alike(
  requests: [Request],
  amounts: [Amount],
  taken: Money,
  sharing: Sharing,
  i: Int,
  j: Int,
) {
  require is_fair_turn(requests, amounts, taken, sharing), amounts.size == requests.size
  require 0 <= i < j < requests.size, every at in i..=j { requests[at].reach == requests[i].reach }
  claim is_not_favored(amounts[i], requests[i].ask, amounts[j], requests[j].ask, sharing)
  claim is_not_favored(amounts[j], requests[j].ask, amounts[i], requests[i].ask, sharing)
}

proof fn peers_share_one_pool(peers: [Award], taken: Money, sharing: Sharing, reach: Money) {
  require is_shared_fairly(peers, taken, sharing),
    every award in peers { award.demand.reach == reach }
  claim splits_fairly(peers, max(reach - taken, 0), sharing)
}

// An order has just one demand, so the demands are shuffled as their orders are.
proof fn shuffled_with_their_orders(a: [Demand], b: [Demand]) {
  require is_permutation(a.map(demand => demand.order), b.map(demand => demand.order))
  require every one in a {
    every other in b { one.order != other.order or one == other }
  }

  claim is_permutation(a, b)
  decreases a.size

  if a.size > 0 {
    spec last = a.size - 1
    spec orders = b.map(demand => demand.order)
    if orders.find(a[last].order) is some(at) {
      shuffled_with_their_orders(a.without(last), b.without(at))
    }
  }
}

proof fn room_for_all(peers: [Award], taken: Money, sharing: Sharing, at: Int) {
  require 0 <= at < peers.size, every award in peers { is_owed(award) }
  require has_usual_payments(peers, taken, sharing), is_short_only_by_need(peers, taken)
  claim if taken + peers.sum(each => most_asked(each.demand)) < peers[at].demand.reach {
    peers[at].current.amount == peers[at].demand.current_ask()
      and peers[at].usual_overdue == peers[at].demand.usual_ask()
      and peers[at].overdue.amount == peers[at].overdue_ask()
  }

  spec asked = peers.sum(each => most_asked(each.demand))
  prove peers.sum(each => each.current.amount) <= peers.sum(each => paid(each)) <= asked
  prove peers.sum(each => each.current.amount) + peers.sum(each => each.usual_overdue) <= asked
}
