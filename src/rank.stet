// Serves the orders of one rank: all of their current support, then what's overdue, then any
// remainders, and then the employer's fees.
part proofs/rank

import ./demand { Demand, dues_fit }
import ./money { Amount, Money, fits, left_of }
import ./order { most_due }
import ./split { Sharing }
import ./top_up { is_fair_top_up, top_up }
import ./turn { Request, Share, is_fair_turn, serve_turn }

// What one order receives, and what the employer keeps for sending it.
pub data Award {
  demand: Demand,
  current: Share,
  usual: Share,  // What it would get toward its balance if no order of its rank were closed out.
  remainder: Amount,
  fee: Amount,
} where remainder <= demand.order.balance - usual.amount

pub fn Award.overdue_due(self) -> Amount {
  spec order = @demand.order
  claim result == if is_closing_out(self) { order.balance } else { order.usual_due() }

  @demand.order.usual_due() + @demand.order.remainder_due(@usual.amount, @demand.rule.close_out)
}

pub fn Award.overdue_ask(self) -> Amount {
  claim result == @demand.within_cap(@overdue_due(), @demand.current_ask())

  @demand.usual_ask() + @demand.remainder_ask(@usual.amount)
}

pub fn Award.overdue_paid(self) -> Amount {
  claim result == @usual.amount + @remainder

  @usual.amount + @remainder
}

pub fn Award.withheld(self) -> Amount { @current.amount + @overdue_paid() }

// This is `withheld` for claims, where a sum can't overflow.
pub spec fn paid(award: Award) -> Money {
  award.current.amount + award.usual.amount + award.remainder
}

pub spec fn cost(award: Award) -> Money { paid(award) + award.fee }

// The usual payment would leave no more than the rule closes out.
pub spec fn is_closing_out(award: Award) -> Bool {
  award.usual.amount > 0
    and award.demand.order.balance <= award.usual.amount + award.demand.rule.close_out
}

// This reads the order's own figures, and not the asks that the code derives from them.
pub spec fn is_owed(award: Award) -> Bool {
  order = award.demand.order
  if order.installment is some(installment) {
    if award.usual.amount > installment { return false }
    if award.overdue_paid() > installment and not is_closing_out(award) { return false }
  }

  if award.demand.cap is some(cap) and cost(award) > cap { return false }
  award.current.amount <= order.current
    and award.overdue_paid() <= order.balance
    and award.fee <= if paid(award) > 0 { award.demand.rule.fee } else { 0 }
}

// The awards are listed from the narrowest reach. Each payment stays within its order's reach,
// together with what higher ranks took and the payments before it. Overdue amounts follow all of
// the current support, even that of a wider reach, and the fees follow the payments.
pub spec fn respects_every_reach(awards: [Award], taken: Money) -> Bool {
  current = awards.sum(award => award.current.amount)
  withheld = awards.sum(award => paid(award))
  every i in 0..awards.size {
    (every k in 0..i { awards[k].demand.reach <= awards[i].demand.reach })
      and (paid(awards[i]) == 0
        or taken + awards[..i + 1].sum(award => paid(award)) <= awards[i].demand.reach)
      and (awards[i].overdue_paid() == 0
        or taken + current + awards[..i + 1].sum(award => award.overdue_paid())
          <= awards[i].demand.reach)
      and (awards[i].fee == 0
        or taken + withheld + awards[..i + 1].sum(award => award.fee) <= awards[i].demand.reach)
  }
}

// Returns the usual fee, cut to what's left of the order's cap, and of its reach once `gone` has
// left the paycheck.
pub spec fn fee_due(demand: Demand, withheld: Money, gone: Money) -> Money {
  if withheld == 0 { return 0 }
  room = if demand.cap is some(cap) {
    min(cap - withheld, demand.reach - gone)
  } else {
    demand.reach - gone
  }

  min(demand.rule.fee, max(room, 0))
}

// A fee is cut or waived only for lack of room, after its rank's payments and the fees before it.
pub spec fn charges_each_fee(awards: [Award], taken: Money) -> Bool {
  gone = taken + awards.sum(award => paid(award))
  every i in 0..awards.size {
    awards[i].fee
      == fee_due(awards[i].demand, paid(awards[i]), gone + awards[..i].sum(award => award.fee))
  }
}

// An order gets less than it asks only if its whole reach went to those with as good a right. That
// leaves out the fees of its own rank, and for current support, the overdue amounts too.
pub spec fn is_short_only_by_need(awards: [Award], taken: Money) -> Bool {
  every award in awards {
    (award.current.amount == award.demand.current_ask()
        or taken + awards.sum(each => each.current.amount) >= award.demand.reach)
      and (award.overdue_paid() == award.overdue_ask()
        or taken + awards.sum(each => paid(each)) >= award.demand.reach)
  }
}

// Current support shares what the higher ranks left, the usual payments share what that leaves,
// and the remainders share the rest.
pub spec fn is_shared_fairly(awards: [Award], taken: Money, sharing: Sharing) -> Bool {
  after_current = taken + awards.sum(award => award.current.amount)
  usual = awards.map(award => award.usual.amount)
  is_fair_turn(current_requests(awards), awards.map(award => award.current.amount), taken, sharing)
    and is_fair_turn(usual_requests(awards), usual, after_current, sharing)
    and is_fair_top_up(
      remainder_requests(awards),
      usual,
      awards.map(award => award.remainder),
      after_current,
      sharing,
    )
}

pub spec fn current_requests(awards: [Award]) -> [Request] {
  awards.map(award => Request { ask: award.demand.current_ask(), reach: award.demand.reach })
}

pub spec fn usual_requests(awards: [Award]) -> [Request] {
  awards.map(award => Request { ask: award.demand.usual_ask(), reach: award.demand.reach })
}

pub spec fn remainder_requests(awards: [Award]) -> [Request] {
  awards.map(award => Request {
    ask: award.demand.remainder_ask(award.usual.amount),
    reach: award.demand.reach,
  })
}

// The usual payments owe nothing to any remainder. Each stays within its ask and its reach, and
// goes short only if the rank's current support and usual payments alone have used that up.
pub spec fn has_usual_payments(awards: [Award], taken: Money) -> Bool {
  after_current = taken + awards.sum(award => award.current.amount)
  every i in 0..awards.size {
    demand = awards[i].demand
    awards[i].usual.amount <= demand.usual_ask()
      and awards[..i + 1].sum(award => award.usual.amount) <= max(demand.reach - after_current, 0)
      and (awards[i].usual.amount == demand.usual_ask()
        or after_current + awards.sum(award => award.usual.amount) >= demand.reach)
  }
}

// All of the payments and fees together fit within the reach of one order that was paid.
pub spec fn fits_one_reach(awards: [Award], taken: Money) -> Bool {
  total = awards.sum(award => cost(award))
  total == 0 or any award in awards { paid(award) > 0 and taken + total <= award.demand.reach }
}

pub spec fn is_well_served(awards: [Award], taken: Money, sharing: Sharing) -> Bool {
  (every award in awards { is_owed(award) })
    and respects_every_reach(awards, taken)
    and is_short_only_by_need(awards, taken)
    and is_shared_fairly(awards, taken, sharing)
    and has_usual_payments(awards, taken)
    and charges_each_fee(awards, taken)
    and fits_one_reach(awards, taken)
}

// Returns an award for each demand, when `taken` has gone to higher ranks. They're sorted by reach.
pub fn serve_rank(demands: [Demand], taken: Amount, sharing: Sharing) -> List<Award> {
  proved require dues_fit(demands)
  claim never panics
  claim terminates
  claim is_permutation(result.map(award => award.demand), demands)
  claim is_well_served(result, taken, sharing)

  serve_queue(queue_of(demands), taken, sharing)
}

// Sorting by id too means that the odd cents don't depend on how the orders were listed.
fn queue_of(demands: [Demand]) -> List<Demand> {
  demands.sorted_by(demand => (demand.reach, demand.order.id[..]))
}

fn serve_queue(queue: [Demand], taken: Amount, sharing: Sharing) -> List<Award> {
  proved require dues_fit(queue)
  proved require every j in 0..queue.size {
    every i in 0..j { queue[i].reach <= queue[j].reach }
  }

  claim never panics
  claim terminates
  claim result.map(award => award.demand) == queue
  claim is_well_served(result, taken, sharing)

  proof asks_fit(queue)
  current = serve_turn(
    queue.map(demand => Request { ask: demand.current_ask(), reach: demand.reach }),
    taken,
    sharing,
  )

  proof turn_fits(queue, current, taken)
  after_current: Amount = taken + current.sum(share => share.amount)
  usual = serve_turn(
    queue.map(demand => Request { ask: demand.usual_ask(), reach: demand.reach }),
    after_current,
    sharing,
  )

  usual_paid = usual.map(share => share.amount)
  requests = List.filled_by(queue.size, i => Request {
    ask: queue[i].remainder_ask(usual_paid[i]),
    reach: queue[i].reach,
  })

  proof remainders_fit(queue, usual_paid, requests)
  remainders = top_up(requests, usual_paid, after_current, sharing)
  withheld: List<Amount> =
    List.filled_by(queue.size, i => current[i].amount + usual_paid[i] + remainders[i])
  fees = fees_for(queue, withheld, taken + withheld.sum())
  awards = List.filled_by(queue.size, i => {
    Award {
      demand: queue[i],
      current: current[i],
      usual: usual[i],
      remainder: remainders[i],
      fee: fees[i],
    }
  })

  prove every n in 0..=awards.size {
    awards[..n].sum(award => award.overdue_paid()) == usual_paid[..n].sum() + remainders[..n].sum()
  }

  prove every n in 0..=awards.size {
    awards[..n].sum(award => paid(award))
      == current[..n].sum(share => share.amount) + usual_paid[..n].sum() + remainders[..n].sum()
  }

  prove every n in 0..=awards.size {
    current[..n].sum(share => share.amount) <= current.sum(share => share.amount)
  }

  prove awards.sum(award => award.current.amount) == current.sum(share => share.amount)
  prove awards.sum(award => paid(award))
    == current.sum(share => share.amount) + usual_paid.sum() + remainders.sum()
  prove is_short_only_by_need(awards, taken)
  prove awards.sum(award => paid(award)) == withheld.sum()
  prove every n in 0..=awards.size { awards[..n].sum(award => award.fee) == fees[..n].sum() }
  prove every award in awards { is_owed(award) }
  prove respects_every_reach(awards, taken)
  prove charges_each_fee(awards, taken)
  prove awards.map(award => award.current.amount) == current.map(share => share.amount)
  prove current_requests(awards)
    == queue.map(demand => Request { ask: demand.current_ask(), reach: demand.reach })
  prove usual_requests(awards)
    == queue.map(demand => Request { ask: demand.usual_ask(), reach: demand.reach })
  prove remainder_requests(awards) == requests
  prove awards.map(award => award.usual.amount) == usual_paid
  prove awards.map(award => award.remainder) == remainders
  prove is_shared_fairly(awards, taken, sharing)
  prove awards.map(award => award.demand) == queue
  prove has_usual_payments(awards, taken)
  proof widest_reach_holds_all(awards, taken)

  awards
}

spec fn fee_fits(fee: Money, demand: Demand, withheld: Amount, total: Money) -> Bool {
  fee == 0
    or (withheld > 0
      and fee <= demand.within_cap(demand.rule.fee, withheld)
      and total <= demand.reach)
}

// Returns the fee for each demand. What doesn't fit in the order's reach and cap is waived.
fn fees_for(demands: [Demand], withheld: [Amount], taken: Amount) -> List<Amount> {
  require withheld.size == demands.size
  claim result.size == demands.size
  claim every i in 0..demands.size {
    fee_fits(result[i], demands[i], withheld[i], taken + result[..i + 1].sum())
  }

  claim every i in 0..demands.size {
    result[i] == fee_due(demands[i], withheld[i], taken + result[..i].sum())
  }

  var fees = List<Amount>(), gone = taken
  for at, demand in demands {
    invariant fees.size == at and gone == taken + fees.sum()
    invariant every i in 0..at {
      fees[i] == fee_due(demands[i], withheld[i], taken + fees[..i].sum())
    }

    usual = if withheld[at] > 0 { demand.rule.fee } else { 0 }
    fee = min(demand.within_cap(usual, withheld[at]), left_of(demand.reach, gone))
    fees.push(fee)
    gone += fee
  }

  fees
}

// How a rank's demands are listed changes nothing, not even an odd cent.
pub proof fn listing_changes_no_award(a: [Demand], b: [Demand], taken: Amount, sharing: Sharing) {
  require is_permutation(a, b), a.all_distinct(demand => demand.order.id)
  require dues_fit(a), dues_fit(b)
  claim serve_rank(a, taken, sharing) == serve_rank(b, taken, sharing)

  queues_are_equal(a, b)
}
