// The lemmas behind the guarantees.
part of guarantees

proof fn removing_a_lower_demand(demands: [Demand], at: Int, lowest: Int) {
  require 0 <= at < demands.size, lowest < demands[at].order.rank
  claim every rank: Int {
    if rank <= lowest {
      demands_in(demands.without(at), rank) == demands_in(demands, rank)
    }
  }
}

proof fn peers_are_treated_alike(peers: [Award], taken: Money, sharing: Sharing, i: Int, j: Int) {
  require is_shared_fairly(peers, taken, sharing)
  require respects_every_reach(peers, taken)
  require 0 <= i < peers.size, 0 <= j < peers.size, i != j
  require peers[i].demand.reach == peers[j].demand.reach
  claim is_even_handed(peers[i], peers[j], sharing)

  same_reach_is_treated_alike(
    current_requests(peers),
    peers.map(award => award.current.amount),
    taken,
    sharing,
    min(i, j),
    max(i, j),
  )

  same_reach_is_treated_alike(
    usual_requests(peers),
    peers.map(award => award.usual.amount),
    taken + peers.sum(award => award.current.amount),
    sharing,
    min(i, j),
    max(i, j),
  )

  same_reach_is_topped_up_alike(
    remainder_requests(peers),
    peers.map(award => award.usual.amount),
    peers.map(award => award.remainder),
    taken + peers.sum(award => award.current.amount),
    sharing,
    min(i, j),
    max(i, j),
  )
}

proof fn same_reach_is_treated_alike(
  requests: [Request],
  amounts: [Amount],
  taken: Money,
  sharing: Sharing,
  i: Int,
  j: Int,
) {
  require is_fair_turn(requests, amounts, taken, sharing), amounts.size == requests.size
  require 0 <= i < j < requests.size, every at in i..=j { requests[at].reach == requests[i].reach }
  claim is_not_favored(amounts[i], requests[i].ask, amounts[j], requests[j].ask, sharing)
  claim is_not_favored(amounts[j], requests[j].ask, amounts[i], requests[i].ask, sharing)
}

proof fn same_reach_is_topped_up_alike(
  requests: [Request],
  usual: [Amount],
  extras: [Amount],
  taken: Money,
  sharing: Sharing,
  i: Int,
  j: Int,
) {
  require is_fair_top_up(requests, usual, extras, taken, sharing), extras.size == requests.size
  require 0 <= i < j < requests.size, every at in i..=j { requests[at].reach == requests[i].reach }
  claim is_not_favored(extras[i], requests[i].ask, extras[j], requests[j].ask, sharing)
  claim is_not_favored(extras[j], requests[j].ask, extras[i], requests[i].ask, sharing)
}

proof fn peers_share_one_pool(peers: [Award], taken: Money, sharing: Sharing, reach: Money) {
  require is_shared_fairly(peers, taken, sharing)
  require every award in peers { award.demand.reach == reach }
  claim splits_fairly(peers, max(reach - taken, 0), sharing)

  spec current = peers.map(award => award.current.amount)
  spec usual = peers.map(award => award.usual.amount)
  spec pool = max(reach - taken, 0)
  prove current.sum() == peers.sum(award => award.current.amount)
  prove is_fair_split(current, pool, peers.map(award => award.demand.current_ask()), sharing)
  prove usual_requests(peers).map(request => request.ask)
    == peers.map(award => award.demand.usual_ask())
  turn_shares_one_pool(usual_requests(peers), usual, taken + current.sum(), sharing, reach)
  top_up_shares_one_pool(
    remainder_requests(peers),
    usual,
    peers.map(award => award.remainder),
    taken + current.sum(),
    sharing,
    reach,
  )
}

proof fn turn_shares_one_pool(
  requests: [Request],
  amounts: [Amount],
  taken: Money,
  sharing: Sharing,
  reach: Money,
) {
  require is_fair_turn(requests, amounts, taken, sharing)
  require every request in requests { request.reach == reach }
  claim is_fair_split(amounts, max(reach - taken, 0), requests.map(request => request.ask), sharing)
}

proof fn top_up_shares_one_pool(
  requests: [Request],
  usual: [Amount],
  extras: [Amount],
  taken: Money,
  sharing: Sharing,
  reach: Money,
) {
  require is_fair_top_up(requests, usual, extras, taken, sharing)
  require every request in requests { request.reach == reach }
  claim is_fair_split(
    extras,
    max(reach - taken - usual.sum(), 0),
    requests.map(request => request.ask),
    sharing,
  )
}

// An order has just one demand, so the demands are shuffled as their orders are.
proof fn shuffled_with_their_orders(a: [Demand], b: [Demand]) {
  require is_permutation(a.map(demand => demand.order), b.map(demand => demand.order))
  require every one in a {
    every other in b { one.order != other.order or one == other }
  }

  claim is_permutation(a, b)
  decreases a.size

  if a.size > 0 {
    spec last = a.size - 1
    spec orders = b.map(demand => demand.order)
    if orders.find(a[last].order) is some(at) {
      shuffled_with_their_orders(a.without(last), b.without(at))
    }
  }
}

proof fn room_for_all(peers: [Award], taken: Money, at: Int) {
  require 0 <= at < peers.size, every award in peers { is_owed(award) }
  require has_usual_payments(peers, taken), is_short_only_by_need(peers, taken)
  claim if taken + peers.sum(each => most_due(each.demand.order, each.demand.rule.close_out))
      < peers[at].demand.reach {
    peers[at].current.amount == peers[at].demand.current_ask()
      and peers[at].usual.amount == peers[at].demand.usual_ask()
      and peers[at].overdue_paid() == peers[at].overdue_ask()
  }

  spec asked = peers.sum(each => most_due(each.demand.order, each.demand.rule.close_out))
  prove peers.sum(each => each.current.amount) <= peers.sum(each => paid(each)) <= asked
}

proof fn usual_is_short_only_by_need(peers: [Award], taken: Money, at: Int) {
  require 0 <= at < peers.size, has_usual_payments(peers, taken)
  claim peers[at].usual.amount == peers[at].demand.usual_ask()
    or taken + peers.sum(each => each.current.amount + each.usual.amount) >= peers[at].demand.reach
}
