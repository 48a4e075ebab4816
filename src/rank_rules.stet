// The rules that the awards of one rank must keep, when `taken` has gone to higher ranks. Only
// claims use these, and they're kept apart from the code in rank.stet and fees.stet that they
// judge.
import ./award { Award, cost, is_owed, paid }
import ./demand { Demand }
import ./money { Money }
import ./split { Sharing }
import ./top_up { is_fair_top_up }
import ./turn { Request, is_fair_turn }

pub spec fn is_well_served(awards: [Award], taken: Money, sharing: Sharing) -> Bool {
  (every award in awards { is_owed(award) })
    and respects_every_reach(awards, taken)
    and is_short_only_by_need(awards, taken)
    and is_shared_fairly(awards, taken, sharing)
    and has_usual_payments(awards, taken)
    and charges_each_fee(awards, taken)
    and fits_one_reach(awards, taken)
}

// The awards are listed from the narrowest reach. Each payment stays within its order's reach,
// together with what higher ranks took and the payments before it. Overdue amounts follow all of
// the current support, even that of a wider reach, and the fees follow the payments.
pub spec fn respects_every_reach(awards: [Award], taken: Money) -> Bool {
  current = awards.sum(award => award.current.amount)
  withheld = awards.sum(award => paid(award))
  every i in 0..awards.size {
    (every k in 0..i { awards[k].demand.reach <= awards[i].demand.reach })
      and (paid(awards[i]) == 0
        or taken + awards[..i + 1].sum(award => paid(award)) <= awards[i].demand.reach)
      and (awards[i].overdue_paid() == 0
        or taken + current + awards[..i + 1].sum(award => award.overdue_paid())
          <= awards[i].demand.reach)
      and (awards[i].fee == 0
        or taken + withheld + awards[..i + 1].sum(award => award.fee) <= awards[i].demand.reach)
  }
}

// Returns the usual fee, cut to what's left of the order's cap, and of its reach once `gone` has
// left the paycheck.
pub spec fn fee_due(demand: Demand, withheld: Money, gone: Money) -> Money {
  if withheld == 0 { return 0 }
  room = if demand.cap is some(cap) {
    min(cap - withheld, demand.reach - gone)
  } else {
    demand.reach - gone
  }

  min(demand.rule.fee, max(room, 0))
}

// A fee is cut or waived only for lack of room, after its rank's payments and the fees before it.
pub spec fn charges_each_fee(awards: [Award], taken: Money) -> Bool {
  gone = taken + awards.sum(award => paid(award))
  every i in 0..awards.size {
    awards[i].fee
      == fee_due(awards[i].demand, paid(awards[i]), gone + awards[..i].sum(award => award.fee))
  }
}

// An order gets less than it asks only if its whole reach went to those with as good a right. That
// leaves out the fees of its own rank, and for current support, the overdue amounts too.
pub spec fn is_short_only_by_need(awards: [Award], taken: Money) -> Bool {
  every award in awards {
    (award.current.amount == award.demand.current_ask()
        or taken + awards.sum(each => each.current.amount) >= award.demand.reach)
      and (award.overdue_paid() == award.overdue_ask()
        or taken + awards.sum(each => paid(each)) >= award.demand.reach)
  }
}

// Current support shares what the higher ranks left, the usual payments share what that leaves,
// and the remainders share the rest.
pub spec fn is_shared_fairly(awards: [Award], taken: Money, sharing: Sharing) -> Bool {
  after_current = taken + awards.sum(award => award.current.amount)
  usual = awards.map(award => award.usual.amount)
  is_fair_turn(current_requests(awards), awards.map(award => award.current.amount), taken, sharing)
    and is_fair_turn(usual_requests(awards), usual, after_current, sharing)
    and is_fair_top_up(
      remainder_requests(awards),
      usual,
      awards.map(award => award.remainder),
      after_current,
      sharing,
    )
}

pub spec fn current_requests(awards: [Award]) -> [Request] {
  awards.map(award => Request { ask: award.demand.current_ask(), reach: award.demand.reach })
}

pub spec fn usual_requests(awards: [Award]) -> [Request] {
  awards.map(award => Request { ask: award.demand.usual_ask(), reach: award.demand.reach })
}

pub spec fn remainder_requests(awards: [Award]) -> [Request] {
  awards.map(award => Request {
    ask: award.demand.remainder_ask(award.usual.amount),
    reach: award.demand.reach,
  })
}

// The usual payments owe nothing to any remainder. Each stays within its ask and its reach, and
// goes short only if the rank's current support and usual payments alone have used that up.
pub spec fn has_usual_payments(awards: [Award], taken: Money) -> Bool {
  after_current = taken + awards.sum(award => award.current.amount)
  every i in 0..awards.size {
    demand = awards[i].demand
    awards[i].usual.amount <= demand.usual_ask()
      and awards[..i + 1].sum(award => award.usual.amount) <= max(demand.reach - after_current, 0)
      and (awards[i].usual.amount == demand.usual_ask()
        or after_current + awards.sum(award => award.usual.amount) >= demand.reach)
  }
}

// All of the payments and fees together fit within the reach of one order that was paid.
pub spec fn fits_one_reach(awards: [Award], taken: Money) -> Bool {
  total = awards.sum(award => cost(award))
  total == 0 or any award in awards { paid(award) > 0 and taken + total <= award.demand.reach }
}
