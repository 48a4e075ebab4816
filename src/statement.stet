// The library's entry: `decide` divides one paycheck among its orders and the employee.
import ./award { Award, cost, is_owed, paid }
import ./demand { Demand, demand_of, has_safe_reach, is_decidable }
import ./money { Amount, Money, fits }
import ./order { Order, most_due }
import ./pay { Pay }
import ./rank_rules { fits_one_reach }
import ./refusal { Refusal }
import ./remittance { Remittance, are_for, remit }
import ./split { Sharing }
import ./tables { Tables }
import ./waterfall { keeps_the_rules, serve }

pub data Statement {
  pay: Pay,
  sharing: Sharing,
  net_pay: Amount,
  awards: List<Award>,            // One for each order, as they were served.
  remittances: List<Remittance>,  // One for each order that receives anything.
  take_home: Amount,
}

pub fn Statement.withheld(self) -> Amount { @remittances.sum(each => each.amount) }
pub fn Statement.fees(self) -> Amount { @remittances.sum(each => each.fee) }

pub spec fn total_due(orders: [Order], tables: Tables) -> Money {
  orders.sum(order => most_due(order, tables.close_out_under(order.rule)))
}

// A paycheck is refused for these reasons, and for no others.
pub spec fn is_acceptable(pay: Pay, orders: [Order], tables: Tables) -> Bool {
  pay.deductions.sum(each => each.amount) <= pay.gross
    and orders.all_distinct(order => order.id)
    and fits(total_due(orders, tables))
    and every order in orders { is_decidable(order, pay, tables) }
}

// Fails with a Refusal if the pay, the orders and the tables don't make sense together.
pub fn decide(pay: Pay, orders: [Order], tables: Tables) -> Statement {
  claim never panics
  claim terminates
  claim succeeds == is_acceptable(pay, orders, tables)

  // Every cent of net pay is accounted for.
  claim if succeeds {
    result.net_pay == pay.gross - pay.deductions.sum(each => each.amount)
      and result.net_pay
        == result.take_home
          + result.remittances.sum(each => each.amount)
          + result.remittances.sum(each => each.fee)
  }

  // Each order has one award, under its own limits, and is sent just that.
  claim if succeeds {
    is_permutation(result.awards.map(award => award.demand), demands_of(orders, pay, tables))
      and are_for(result.remittances, result.awards)
  }

  claim if succeeds {
    every award in result.awards { is_owed(award) and has_safe_reach(award.demand, pay, tables) }
  }

  claim if succeeds { result.pay == pay and result.sharing == tables.sharing }
  claim if succeeds {
    every rank: Int { keeps_the_rules(result.awards, rank, tables.sharing) }
  }

  claim if succeeds {
    fits_one_reach(result.awards, 0)
      and result.net_pay - result.take_home == result.awards.sum(award => cost(award))
  }

  net_pay = pay.net() else fail Refusal.deductions_exceed_pay
  check_ids(orders)
  check_total(orders, tables)

  awards = serve(demands_of(orders, pay, tables), tables.sharing)
  remittances = remit(awards)

  // The orders and fees never come to more than there is.
  prove remittances.sum(each => each.amount) + remittances.sum(each => each.fee) <= net_pay by {
    prove every award in awards { award.demand.reach <= net_pay }
    prove awards.sum(award => cost(award))
      == awards.sum(award => paid(award)) + awards.sum(award => award.fee)
  }

  prove 0 <= remittances.sum(each => each.amount) and 0 <= remittances.sum(each => each.fee)
  take_home: Amount =
    net_pay - remittances.sum(each => each.amount) - remittances.sum(each => each.fee)
  Statement { pay, sharing: tables.sharing, net_pay, awards, remittances, take_home }
}

pub fn demands_of(orders: [Order], pay: Pay, tables: Tables) -> List<Demand> {
  claim succeeds
    == every order in orders { pay.net() is not none and is_decidable(order, pay, tables) }

  claim if succeeds { result.size == orders.size }
  claim if succeeds {
    result.sum(demand => most_due(demand.order, demand.rule.close_out)) == total_due(orders, tables)
  }

  claim if succeeds {
    every i in 0..orders.size { result[i] == demand_of(orders[i], pay, tables) }
  }

  orders.map(order => demand_of(order, pay, tables))
}

// An order that's entered twice would be paid twice.
pub fn check_ids(orders: [Order]) {
  claim succeeds == orders.all_distinct(order => order.id)

  var ids = Set<Text>()
  for at, order in orders {
    invariant orders[..at].all_distinct(each => each.id)
    invariant every id: Text {
      ids.has(id) == any i in 0..at { orders[i].id == id }
    }

    if ids.has(order.id) { fail Refusal.bad_order(order.id, :repeated_id) }
    ids.add(order.id)
  }
}

// Once this passes, no sum of what orders ask can overflow.
fn check_total(orders: [Order], tables: Tables) {
  claim succeeds == fits(total_due(orders, tables))

  var total: Money = 0
  for at, order in orders {
    invariant total == total_due(orders[..at], tables)

    most =
      order.checked_most_due(tables.close_out_under(order.rule)) else fail Refusal.orders_too_large
    total = total.checked_add(most) else fail Refusal.orders_too_large
  }
}
