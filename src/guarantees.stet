// What the employee and the payees can count on, stated of `decide` from their side. Those of a
// run are in run_guarantees.stet.
part proofs/guarantees

import ./award { Award, is_owed, paid }
import ./demand { Demand, is_decidable }
import ./money { Amount, Money, fits }
import ./order { Order, most_due }
import ./pay { Pay }
import ./rank_rules {
  current_requests, has_usual_payments, is_shared_fairly, is_short_only_by_need, remainder_requests,
  respects_every_reach, usual_requests,
}
import ./split { Sharing, is_fair_split, is_not_favored }
import ./statement { decide, demands_of, is_acceptable, total_due }
import ./tables { Tables }
import ./top_up { is_fair_top_up }
import ./turn { Request, is_fair_turn, is_used_up }
import ./waterfall {
  awards_in, demands_in, keeps_the_rules, listing_changes_no_rank, lower_ranks_change_nothing,
  taken_ahead,
}

// Wherever a new order is put in the list, each higher rank gets exactly what it got before.
pub proof fn adding_a_lower_order_changes_nothing(
  pay: Pay,
  orders: [Order],
  more: [Order],
  at: Int,
  tables: Tables,
  rank: Int,
) {
  require 0 <= at < more.size, orders == more.without(at), rank < more[at].rank
  claim if decide(pay, orders, tables) returns before and decide(pay, more, tables) returns after {
    awards_in(before.awards, rank) == awards_in(after.awards, rank)
  }

  if demands_of(orders, pay, tables) returns a and demands_of(more, pay, tables) returns b {
    prove a == b.without(at)
    removing_a_lower_demand(b, at, rank)
    if fits(total_due(orders, tables)) and fits(total_due(more, tables)) {
      lower_ranks_change_nothing(a, b, tables.sharing, rank)
    }
  }
}

// Nor can a sound order cost the others their pay by having the whole paycheck refused.
pub proof fn adding_a_sound_order_is_never_refused(
  pay: Pay,
  orders: [Order],
  more: [Order],
  at: Int,
  tables: Tables,
) {
  require 0 <= at < more.size, orders == more.without(at)
  require is_decidable(more[at], pay, tables), fits(total_due(more, tables))
  require every order in orders { order.id != more[at].id }
  claim if decide(pay, orders, tables) succeeds { decide(pay, more, tables) succeeds }
}

// However many orders and fees there are, their limits don't add up. If each order leaves the
// employee at least `floor`, then so do all of them together.
pub proof fn limits_never_stack(pay: Pay, orders: [Order], tables: Tables, floor: Money) {
  claim if decide(pay, orders, tables) returns statement {
    if floor <= statement.net_pay and every award in statement.awards {
      paid(award) == 0 or leaves(award.demand, statement.net_pay) >= floor
    } {
      statement.take_home >= floor
    }
  }

  if decide(pay, orders, tables) returns statement {
    prove every award in statement.awards {
      award.demand.reach <= max(0, award.demand.disposable - award.demand.protected)
    }
  }
}

// Returns the protected earnings, less the deductions that come out of them.
pub spec fn leaves(demand: Demand, net_pay: Money) -> Money {
  demand.protected - (demand.disposable - net_pay)
}

// Closing out never overpays a debt, or takes more than `close_out` beyond the installment. It
// doesn't restart a suspended order, and a rule with no `close_out` has just its installment due.
pub proof fn closing_out_takes_little(pay: Pay, orders: [Order], tables: Tables, award: Award) {
  spec order = award.demand.order
  claim if decide(pay, orders, tables) returns statement and statement.awards.has(award) {
    usual = min(order.balance, order.installment else order.balance)
    award.overdue_paid() <= award.overdue_due() <= order.balance
      and usual <= award.overdue_due() <= usual + tables.close_out_under(order.rule)
      and (usual > 0 or award.overdue_due() == 0)
  }
}

// Whichever orders of its rank are closed out, an order gets what it would if none were, or more.
pub proof fn a_remainder_lowers_no_usual_payment(
  pay: Pay,
  orders: [Order],
  tables: Tables,
  award: Award,
) {
  claim if decide(pay, orders, tables) returns statement and statement.awards.has(award) {
    award.overdue_paid() >= award.usual.amount
  }

  // If the usual payment goes short, its reach is used up even without its rank's remainders.
  claim if decide(pay, orders, tables) returns statement and statement.awards.has(award) {
    rank = award.demand.order.rank
    to_peers =
      awards_in(statement.awards, rank).sum(each => each.current.amount + each.usual.amount)
    award.usual.amount == award.demand.usual_ask()
      or taken_ahead(statement.awards, rank) + to_peers >= award.demand.reach
  }

  if decide(pay, orders, tables) returns statement {
    spec rank = award.demand.order.rank
    spec peers = awards_in(statement.awards, rank)
    prove keeps_the_rules(statement.awards, rank, tables.sharing)
    if peers.find(award) is some(at) {
      usual_is_short_only_by_need(peers, taken_ahead(statement.awards, rank), at)
    }
  }
}

// An order that's within `close_out` of its last installment is finished, unless its cap stops it,
// if its reach has room to spare for the higher ranks and all that its own could ask.
pub proof fn a_small_balance_is_finished(pay: Pay, orders: [Order], tables: Tables, award: Award) {
  spec order = award.demand.order

  require order.installment is some(installment)
    and installment > 0
    and order.balance <= installment + tables.close_out_under(order.rule)
  require award.demand.cap != paid(award)

  claim if decide(pay, orders, tables) returns statement and statement.awards.has(award) {
    asked = awards_in(statement.awards, order.rank)
      .sum(each => most_due(each.demand.order, each.demand.rule.close_out))
    if taken_ahead(statement.awards, order.rank) + asked < award.demand.reach {
      award.overdue_paid() == order.balance
    }
  }

  if decide(pay, orders, tables) returns statement and statement.awards.has(award) {
    spec peers = awards_in(statement.awards, order.rank)
    spec taken = taken_ahead(statement.awards, order.rank)
    prove keeps_the_rules(statement.awards, order.rank, tables.sharing)
    prove award.demand.rule.close_out == tables.close_out_under(order.rule)
    if peers.find(award) is some(at) { room_for_all(peers, taken, at) }
  }
}

// Of two orders with the same rank and reach, neither is favored, whatever other orders there are.
pub proof fn equals_are_treated_alike(
  pay: Pay,
  orders: [Order],
  tables: Tables,
  a: Award,
  b: Award,
) {
  require a != b, a.demand.order.rank == b.demand.order.rank, a.demand.reach == b.demand.reach
  claim if decide(pay, orders, tables) returns statement {
    if statement.awards.has(a) and statement.awards.has(b) { is_even_handed(a, b, tables.sharing) }
  }

  if decide(pay, orders, tables) returns statement {
    spec rank = a.demand.order.rank
    spec peers = awards_in(statement.awards, rank)
    prove keeps_the_rules(statement.awards, rank, tables.sharing)
    if peers.find(a) is some(i) and peers.find(b) is some(j) {
      peers_are_treated_alike(peers, taken_ahead(statement.awards, rank), tables.sharing, i, j)
    }
  }
}

pub spec fn is_even_handed(a: Award, b: Award, sharing: Sharing) -> Bool {
  is_not_favored(
    a.current.amount,
    a.demand.current_ask(),
    b.current.amount,
    b.demand.current_ask(),
    sharing,
  )
    and is_not_favored(
      a.usual.amount,
      a.demand.usual_ask(),
      b.usual.amount,
      b.demand.usual_ask(),
      sharing,
    )
    and is_not_favored(
      a.remainder,
      a.demand.remainder_ask(a.usual.amount),
      b.remainder,
      b.demand.remainder_ask(b.usual.amount),
      sharing,
    )
}

// If the orders of a rank have one reach, their current support is a fair split of all that the
// higher ranks left of it. Their usual payments are a fair split of the rest, and their remainders
// of what those leave.
pub proof fn one_reach_is_split_fairly(
  pay: Pay,
  orders: [Order],
  tables: Tables,
  rank: Int,
  reach: Money,
) {
  claim if decide(pay, orders, tables) returns statement {
    peers = awards_in(statement.awards, rank)
    if every award in peers { award.demand.reach == reach } {
      splits_fairly(peers, max(reach - taken_ahead(statement.awards, rank), 0), tables.sharing)
    }
  }

  if decide(pay, orders, tables) returns statement {
    spec peers = awards_in(statement.awards, rank)
    prove keeps_the_rules(statement.awards, rank, tables.sharing)
    if every award in peers { award.demand.reach == reach } {
      peers_share_one_pool(peers, taken_ahead(statement.awards, rank), tables.sharing, reach)
    }
  }
}

pub spec fn splits_fairly(awards: [Award], pool: Money, sharing: Sharing) -> Bool {
  current = awards.map(award => award.current.amount)
  usual = awards.map(award => award.usual.amount)
  is_fair_split(current, pool, awards.map(award => award.demand.current_ask()), sharing)
    and is_fair_split(
      usual,
      pool - current.sum(),
      awards.map(award => award.demand.usual_ask()),
      sharing,
    )
    and is_fair_split(
      awards.map(award => award.remainder),
      pool - current.sum() - usual.sum(),
      awards.map(award => award.demand.remainder_ask(award.usual.amount)),
      sharing,
    )
}

// Whichever order is listed first, each gets the same, down to the odd cents and the fees.
pub proof fn listing_changes_nothing(
  pay: Pay,
  orders: [Order],
  shuffled: [Order],
  tables: Tables,
  rank: Int,
) {
  require is_permutation(orders, shuffled)
  claim is_acceptable(pay, orders, tables) == is_acceptable(pay, shuffled, tables)
  claim if decide(pay, orders, tables) returns one and decide(pay, shuffled, tables) returns other {
    awards_in(one.awards, rank) == awards_in(other.awards, rank)
  }

  if is_acceptable(pay, orders, tables)
      and demands_of(orders, pay, tables) returns a
      and demands_of(shuffled, pay, tables) returns b {
    prove a.map(demand => demand.order) == orders and b.map(demand => demand.order) == shuffled
    shuffled_with_their_orders(a, b)
    listing_changes_no_rank(a, b, tables.sharing, rank)
  }
}
