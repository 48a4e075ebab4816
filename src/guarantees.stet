// What the employee and the payees can count on, stated of `decide` from their side.
import ./demand { Demand, is_decidable }
import ./money { Money }
import ./order { Order }
import ./pay { Pay }
import ./rank { paid }
import ./statement { decide, demands_of, is_acceptable, total_due }
import ./tables { Tables }
import ./waterfall { awards_in, demands_in, lower_ranks_change_nothing }

// Wherever a new order is put in the list, each higher rank gets exactly what it got before.
pub proof fn adding_a_lower_order_changes_nothing(
  pay: Pay,
  orders: [Order],
  more: [Order],
  at: Int,
  tables: Tables,
  rank: Int,
) {
  require 0 <= at < more.size, orders == more.without(at), rank < more[at].rank
  claim if decide(pay, orders, tables) returns before and decide(pay, more, tables) returns after {
    awards_in(before.awards, rank) == awards_in(after.awards, rank)
  }

  if demands_of(orders, pay, tables) returns a and demands_of(more, pay, tables) returns b {
    prove a == b.without(at)
    removing_a_lower_demand(b, at, rank)
    lower_ranks_change_nothing(a, b, tables.sharing, rank)
  }
}

// Nor can a sound order cost the others their pay by having the whole paycheck refused.
pub proof fn adding_a_sound_order_is_never_refused(
  pay: Pay,
  orders: [Order],
  more: [Order],
  at: Int,
  tables: Tables,
) {
  require 0 <= at < more.size, orders == more.without(at)
  require is_decidable(more[at], pay.period, tables), total_due(more).units <= Int.max_value()
  require every order in orders { order.id != more[at].id }
  claim if decide(pay, orders, tables) succeeds { decide(pay, more, tables) succeeds }

  if is_acceptable(pay, orders, tables) {
    prove every i in 0..more.size {
      i == at or more[i] == orders[if i < at { i } else { i - 1 }]
    }

    prove is_acceptable(pay, more, tables)
  }
}

proof fn removing_a_lower_demand(demands: [Demand], at: Int, lowest: Int) {
  require 0 <= at < demands.size, lowest < demands[at].order.rank
  claim every rank: Int {
    if rank <= lowest {
      demands_in(demands.without(at), rank) == demands_in(demands, rank)
    }
  }
}

// However many orders and fees there are, their limits don't add up. If each order leaves the
// employee at least `floor`, then so do all of them together.
pub proof fn limits_never_stack(pay: Pay, orders: [Order], tables: Tables, floor: Money) {
  claim if decide(pay, orders, tables) returns statement {
    if floor <= statement.net_pay and every award in statement.awards {
      paid(award) == 0 or leaves(award.demand, statement.net_pay) >= floor
    } {
      statement.take_home >= floor
    }
  }

  if decide(pay, orders, tables) returns statement {
    prove every award in statement.awards {
      award.demand.reach <= max(0, award.demand.disposable - award.demand.protected)
    }
  }
}

// Returns the protected earnings, less the deductions that come out of them.
pub spec fn leaves(demand: Demand, net_pay: Money) -> Money {
  demand.protected - (demand.disposable - net_pay)
}
