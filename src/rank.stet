// Serves the orders of one rank: all of their current support, then what's overdue, then any
// remainders, and then the employer's fees.
part proofs/rank

import ./demand { Demand, dues_fit }
import ./money { Amount, Money, fits, left_of }
import ./order { most_due }
import ./split { Sharing }
import ./top_up { is_fair_top_up, top_up }
import ./turn { Request, Share, is_fair_turn, serve_turn }

// What one order receives, and what the employer keeps for sending it.
pub data Award {
  demand: Demand,
  current: Share,
  overdue: Share,  // Its amount includes any remainder, and its pool is that of the usual payment.
  fee: Amount,

  // The overdue payment that it would get if no order of its rank were closed out.
  usual_overdue: Amount,
}

pub fn Award.overdue_due(self) -> Amount {
  spec order = @demand.order
  claim result == if is_closing_out(self) { order.balance } else { order.usual_due() }

  @demand.order.usual_due() + @demand.order.remainder_due(@usual_overdue, @demand.rule.close_out)
}

pub fn Award.overdue_ask(self) -> Amount {
  claim result == @demand.within_cap(@overdue_due(), @demand.current_ask())

  @demand.usual_ask() + @demand.remainder_ask(@usual_overdue)
}

pub fn Award.withheld(self) -> Amount { @current.amount + @overdue.amount }

// This is `withheld` for claims, where a sum can't overflow.
pub spec fn paid(award: Award) -> Money { award.current.amount + award.overdue.amount }

pub spec fn cost(award: Award) -> Money { paid(award) + award.fee }

pub spec fn remainder_paid(award: Award) -> Amount {
  left_of(award.overdue.amount, award.usual_overdue)
}

// The usual payment would leave no more than the rule closes out.
pub spec fn is_closing_out(award: Award) -> Bool {
  award.usual_overdue > 0
    and award.demand.order.balance <= award.usual_overdue + award.demand.rule.close_out
}

// This reads the order's own figures, and not the asks that the code derives from them.
pub spec fn is_owed(award: Award) -> Bool {
  order = award.demand.order
  if order.installment is some(installment) {
    if award.usual_overdue > installment { return false }
    if award.overdue.amount > installment and not is_closing_out(award) { return false }
  }

  if award.demand.cap is some(cap) and cost(award) > cap { return false }
  award.current.amount <= order.current
    and award.overdue.amount <= order.balance
    and award.fee <= if paid(award) > 0 { award.demand.rule.fee } else { 0 }
}

// The awards are listed from the narrowest reach. Each payment stays within its order's reach,
// together with what higher ranks took and the payments before it. Overdue amounts follow all of
// the current support, even that of a wider reach, and the fees follow the payments.
pub spec fn respects_every_reach(awards: [Award], taken: Money) -> Bool {
  current = awards.sum(award => award.current.amount)
  withheld = awards.sum(award => paid(award))
  every i in 0..awards.size {
    (every k in 0..i { awards[k].demand.reach <= awards[i].demand.reach })
      and (paid(awards[i]) == 0
        or taken + awards[..i + 1].sum(award => paid(award)) <= awards[i].demand.reach)
      and (awards[i].overdue.amount == 0
        or taken + current + awards[..i + 1].sum(award => award.overdue.amount)
          <= awards[i].demand.reach)
      and (awards[i].fee == 0
        or taken + withheld + awards[..i + 1].sum(award => award.fee) <= awards[i].demand.reach)
  }
}

// Returns the usual fee, cut to what's left of the order's cap, and of its reach once `gone` has
// left the paycheck.
pub spec fn fee_due(demand: Demand, withheld: Money, gone: Money) -> Money {
  if withheld == 0 { return 0 }
  room = if demand.cap is some(cap) {
    min(cap - withheld, demand.reach - gone)
  } else {
    demand.reach - gone
  }

  min(demand.rule.fee, max(room, 0))
}

// A fee is cut or waived only for lack of room, after its rank's payments and the fees before it.
pub spec fn charges_each_fee(awards: [Award], taken: Money) -> Bool {
  gone = taken + awards.sum(award => paid(award))
  every i in 0..awards.size {
    awards[i].fee
      == fee_due(awards[i].demand, paid(awards[i]), gone + awards[..i].sum(award => award.fee))
  }
}

// An order gets less than it asks only if its whole reach went to those with as good a right. That
// leaves out the fees of its own rank, and for current support, the overdue amounts too.
pub spec fn is_short_only_by_need(awards: [Award], taken: Money) -> Bool {
  every award in awards {
    (award.current.amount == award.demand.current_ask()
        or taken + awards.sum(each => each.current.amount) >= award.demand.reach)
      and (award.overdue.amount == award.overdue_ask()
        or taken + awards.sum(each => paid(each)) >= award.demand.reach)
  }
}

// Current support shares what the higher ranks left, and remainders share what that and the usual
// payments leave.
pub spec fn is_shared_fairly(awards: [Award], taken: Money, sharing: Sharing) -> Bool {
  is_fair_turn(
    awards.map(award => Request { ask: award.demand.current_ask(), reach: award.demand.reach }),
    awards.map(award => award.current.amount),
    taken,
    sharing,
  )
    and is_fair_top_up(
      awards.map(award => Request {
        ask: award.demand.remainder_ask(award.usual_overdue),
        reach: award.demand.reach,
      }),
      awards.map(award => award.usual_overdue),
      awards.map(award => remainder_paid(award)),
      taken + awards.sum(award => award.current.amount),
      sharing,
    )
}

// The amounts are what the demands get toward their balances when none asks for a remainder: fair
// shares, each within its reach, and short only if that's used up.
pub spec fn are_usual(
  amounts: [Amount],
  demands: [Demand],
  taken: Money,
  sharing: Sharing,
) -> Bool {
  opaque
  requests = demands.map(demand => Request { ask: demand.usual_ask(), reach: demand.reach })
  amounts.size == demands.size
    and is_fair_turn(requests, amounts, taken, sharing)
    and every i in 0..demands.size {
      amounts[i] <= demands[i].usual_ask()
        and amounts[..i + 1].sum() <= max(demands[i].reach - taken, 0)
        and (amounts[i] == demands[i].usual_ask() or taken + amounts.sum() >= demands[i].reach)
    }
}

// Closing out is judged on payments that follow the rules, after the rank's current support. No
// order gets less than that.
pub spec fn has_usual_payments(awards: [Award], taken: Money, sharing: Sharing) -> Bool {
  are_usual(
    awards.map(award => award.usual_overdue),
    awards.map(award => award.demand),
    taken + awards.sum(award => award.current.amount),
    sharing,
  ) and every award in awards { award.overdue.amount >= award.usual_overdue }
}

// All of the payments and fees together fit within the reach of one order that was paid.
pub spec fn fits_one_reach(awards: [Award], taken: Money) -> Bool {
  total = awards.sum(award => cost(award))
  total == 0 or any award in awards { paid(award) > 0 and taken + total <= award.demand.reach }
}

pub spec fn is_well_served(awards: [Award], taken: Money, sharing: Sharing) -> Bool {
  (every award in awards { is_owed(award) })
    and respects_every_reach(awards, taken)
    and is_short_only_by_need(awards, taken)
    and is_shared_fairly(awards, taken, sharing)
    and has_usual_payments(awards, taken, sharing)
    and charges_each_fee(awards, taken)
    and fits_one_reach(awards, taken)
}

// Returns an award for each demand, when `taken` has gone to higher ranks. They're sorted by reach.
pub fn serve_rank(demands: [Demand], taken: Amount, sharing: Sharing) -> List<Award> {
  proved require dues_fit(demands)
  claim never panics
  claim terminates
  claim is_permutation(result.map(award => award.demand), demands)
  claim is_well_served(result, taken, sharing)

  serve_queue(queue_of(demands), taken, sharing)
}

// Sorting by id too means that the odd cents don't depend on how the orders were listed.
fn queue_of(demands: [Demand]) -> List<Demand> {
  demands.sorted_by(demand => (demand.reach, demand.order.id[..]))
}

fn serve_queue(queue: [Demand], taken: Amount, sharing: Sharing) -> List<Award> {
  proved require dues_fit(queue)
  proved require every j in 0..queue.size {
    every i in 0..j { queue[i].reach <= queue[j].reach }
  }

  claim never panics
  claim terminates
  claim result.map(award => award.demand) == queue
  claim is_well_served(result, taken, sharing)

  proof asks_fit(queue)
  current = serve_turn(
    queue.map(demand => Request { ask: demand.current_ask(), reach: demand.reach }),
    taken,
    sharing,
  )

  proof turn_fits(queue, current, taken)
  (usual, overdue) = serve_overdue(queue, taken + current.sum(share => share.amount), sharing)

  proof turn_fits(queue, overdue, taken + current.sum(share => share.amount))
  prove fits(taken + current.sum(share => share.amount) + overdue.sum(share => share.amount))
  withheld: List<Amount> = List.filled_by(queue.size, i => current[i].amount + overdue[i].amount)
  prove withheld.sum() == current.sum(share => share.amount) + overdue.sum(share => share.amount)
  fees = fees_for(queue, withheld, taken + withheld.sum())
  awards = List.filled_by(queue.size, i => {
    Award {
      demand: queue[i],
      current: current[i],
      overdue: overdue[i],
      fee: fees[i],
      usual_overdue: usual[i],
    }
  })

  prove every n in 0..=awards.size {
    awards[..n].sum(award => paid(award))
      == current[..n].sum(share => share.amount) + overdue[..n].sum(share => share.amount)
  }

  prove every n in 0..=awards.size {
    current[..n].sum(share => share.amount) <= current.sum(share => share.amount)
  }

  prove awards.sum(award => award.current.amount) == current.sum(share => share.amount)
  prove awards.sum(award => paid(award))
    == current.sum(share => share.amount) + overdue.sum(share => share.amount)
  prove is_short_only_by_need(awards, taken)
  prove awards.sum(award => paid(award)) == withheld.sum()
  prove every n in 0..=awards.size { awards[..n].sum(award => award.fee) == fees[..n].sum() }
  prove every n in 0..=awards.size {
    awards[..n].sum(award => award.overdue.amount) == overdue[..n].sum(share => share.amount)
  }

  prove every award in awards { is_owed(award) }
  prove respects_every_reach(awards, taken)
  prove charges_each_fee(awards, taken)
  prove awards.map(award => award.current.amount) == current.map(share => share.amount)
  prove awards.map(award => Request { ask: award.demand.current_ask(), reach: award.demand.reach })
    == queue.map(demand => Request { ask: demand.current_ask(), reach: demand.reach })
  prove awards.map(award => Request {
    ask: award.demand.remainder_ask(award.usual_overdue),
    reach: award.demand.reach,
  }) == remainder_requests(queue, usual)

  prove awards.map(award => award.usual_overdue) == usual
  prove awards.map(award => remainder_paid(award))
    == List.filled_by(queue.size, i => left_of(overdue[i].amount, usual[i]))
  prove is_shared_fairly(awards, taken, sharing)
  prove awards.map(award => award.demand) == queue
  prove has_usual_payments(awards, taken, sharing)
  proof widest_reach_holds_all(awards, taken)

  awards
}

// Returns what each demand would get toward its balance with no closing out, and then its share.
// That adds as much of any remainder as fits beside those usual payments.
fn serve_overdue(queue: [Demand], taken: Amount, sharing: Sharing) -> (List<Amount>, List<Share>) {
  proved require dues_fit(queue)
  proved require every j in 0..queue.size {
    every i in 0..j { queue[i].reach <= queue[j].reach }
  }

  claim never panics
  claim terminates
  claim result.0.size == queue.size and result.1.size == queue.size
  claim every i in 0..queue.size { result.0[i] <= queue[i].usual_ask() }
  claim are_usual(result.0, queue, taken, sharing)
  claim every i in 0..queue.size {
    result.0[i] <= result.1[i].amount <= queue[i].usual_ask() + queue[i].remainder_ask(result.0[i])
  }

  claim every i in 0..queue.size {
    result.1[..i + 1].sum(share => share.amount) <= left_of(queue[i].reach, taken)
  }

  claim every i in 0..queue.size {
    result.1[i].amount == queue[i].usual_ask() + queue[i].remainder_ask(result.0[i])
      or taken + result.1.sum(share => share.amount) >= queue[i].reach
  }

  claim is_fair_top_up(
    remainder_requests(queue, result.0),
    result.0,
    List.filled_by(queue.size, i => left_of(result.1[i].amount, result.0[i])),
    taken,
    sharing,
  )

  proof asks_fit(queue)
  usual_requests = queue.map(demand => Request { ask: demand.usual_ask(), reach: demand.reach })
  shares = serve_turn(usual_requests, taken, sharing)
  usual = shares.map(share => share.amount)
  requests = remainder_requests(queue, usual)
  proof remainders_fit(queue, usual, requests)
  extras = top_up(requests, usual, taken, sharing)
  overdue = List.filled_by(queue.size, i => Share { ..shares[i], amount: usual[i] + extras[i] })

  prove every n in 0..=queue.size {
    overdue[..n].sum(share => share.amount) == usual[..n].sum() + extras[..n].sum()
  }

  prove List.filled_by(queue.size, i => left_of(overdue[i].amount, usual[i])) == extras
  (usual, overdue)
}

fn remainder_requests(queue: [Demand], usual: [Amount]) -> List<Request> {
  require usual.size == queue.size

  List.filled_by(queue.size, i => Request {
    ask: queue[i].remainder_ask(usual[i]),
    reach: queue[i].reach,
  })
}

spec fn fee_fits(fee: Money, demand: Demand, withheld: Amount, total: Money) -> Bool {
  fee == 0
    or (withheld > 0
      and fee <= demand.within_cap(demand.rule.fee, withheld)
      and total <= demand.reach)
}

// Returns the fee for each demand. What doesn't fit in the order's reach and cap is waived.
fn fees_for(demands: [Demand], withheld: [Amount], taken: Amount) -> List<Amount> {
  require withheld.size == demands.size
  claim result.size == demands.size
  claim every i in 0..demands.size {
    fee_fits(result[i], demands[i], withheld[i], taken + result[..i + 1].sum())
  }

  claim every i in 0..demands.size {
    result[i] == fee_due(demands[i], withheld[i], taken + result[..i].sum())
  }

  var fees = List<Amount>(), gone = taken
  for at, demand in demands {
    invariant fees.size == at and gone == taken + fees.sum()
    invariant every i in 0..at {
      fees[i] == fee_due(demands[i], withheld[i], taken + fees[..i].sum())
    }

    usual = if withheld[at] > 0 { demand.rule.fee } else { 0 }
    fee = min(demand.within_cap(usual, withheld[at]), left_of(demand.reach, gone))
    fees.push(fee)
    gone += fee
  }

  fees
}

// How a rank's demands are listed changes nothing, not even an odd cent.
pub proof fn listing_changes_no_award(a: [Demand], b: [Demand], taken: Amount, sharing: Sharing) {
  require is_permutation(a, b), a.all_distinct(demand => demand.order.id)
  require dues_fit(a), dues_fit(b)
  claim serve_rank(a, taken, sharing) == serve_rank(b, taken, sharing)

  queues_are_equal(a, b)
}
