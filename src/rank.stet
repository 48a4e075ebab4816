// Serves the orders of one rank: all of their current support, then their usual payments, then any
// remainders, and then the employer's fees.
part proofs/rank

import ./award { Award, is_owed, paid }
import ./demand { Demand, dues_fit }
import ./fees { charge_fees }
import ./money { Amount, Money, fits }
import ./order { most_due }
import ./rank_rules {
  charges_each_fee, current_requests, fits_one_reach, has_usual_payments, is_shared_fairly,
  is_short_only_by_need, is_well_served, remainder_requests, respects_every_reach, usual_requests,
}
import ./split { Sharing }
import ./top_up { top_up }
import ./turn { Request, Share, serve_turn }

// Returns an award for each demand, when `taken` has gone to higher ranks. They're sorted by reach.
pub fn serve_rank(demands: [Demand], taken: Amount, sharing: Sharing) -> List<Award> {
  proved require dues_fit(demands)
  claim never panics
  claim terminates
  claim is_permutation(result.map(award => award.demand), demands)
  claim is_well_served(result, taken, sharing)

  serve_queue(queue_of(demands), taken, sharing)
}

// Sorting by id too means that the odd cents don't depend on how the orders were listed.
fn queue_of(demands: [Demand]) -> List<Demand> {
  demands.sorted_by(demand => (demand.reach, demand.order.id[..]))
}

fn serve_queue(queue: [Demand], taken: Amount, sharing: Sharing) -> List<Award> {
  proved require dues_fit(queue)
  proved require every j in 0..queue.size {
    every i in 0..j { queue[i].reach <= queue[j].reach }
  }

  claim never panics
  claim terminates
  claim result.map(award => award.demand) == queue
  claim is_well_served(result, taken, sharing)

  proof asks_fit(queue)
  current = serve_turn(
    queue.map(demand => Request { ask: demand.current_ask(), reach: demand.reach }),
    taken,
    sharing,
  )

  proof turn_fits(queue, current, taken)
  after_current: Amount = taken + current.sum(share => share.amount)
  usual = serve_turn(
    queue.map(demand => Request { ask: demand.usual_ask(), reach: demand.reach }),
    after_current,
    sharing,
  )

  usual_paid = usual.map(share => share.amount)
  requests = List.filled_by(queue.size, i => Request {
    ask: queue[i].remainder_ask(usual_paid[i]),
    reach: queue[i].reach,
  })

  proof remainders_fit(queue, usual_paid, requests)
  remainders = top_up(requests, usual_paid, after_current, sharing)
  withheld: List<Amount> =
    List.filled_by(queue.size, i => current[i].amount + usual_paid[i] + remainders[i])
  fees = charge_fees(queue, withheld, taken + withheld.sum())
  awards = List.filled_by(queue.size, i => {
    Award {
      demand: queue[i],
      current: current[i],
      usual: usual[i],
      remainder: remainders[i],
      fee: fees[i],
    }
  })

  prove every n in 0..=awards.size {
    awards[..n].sum(award => award.overdue_paid()) == usual_paid[..n].sum() + remainders[..n].sum()
  }

  prove every n in 0..=awards.size {
    awards[..n].sum(award => paid(award))
      == current[..n].sum(share => share.amount) + usual_paid[..n].sum() + remainders[..n].sum()
  }

  prove every n in 0..=awards.size {
    current[..n].sum(share => share.amount) <= current.sum(share => share.amount)
  }

  prove awards.sum(award => award.current.amount) == current.sum(share => share.amount)
  prove awards.sum(award => paid(award))
    == current.sum(share => share.amount) + usual_paid.sum() + remainders.sum()
  prove is_short_only_by_need(awards, taken)
  prove awards.sum(award => paid(award)) == withheld.sum()
  prove every n in 0..=awards.size { awards[..n].sum(award => award.fee) == fees[..n].sum() }
  prove every award in awards { is_owed(award) }
  prove respects_every_reach(awards, taken)
  prove charges_each_fee(awards, taken)
  prove awards.map(award => award.current.amount) == current.map(share => share.amount)
  prove current_requests(awards)
    == queue.map(demand => Request { ask: demand.current_ask(), reach: demand.reach })
  prove usual_requests(awards)
    == queue.map(demand => Request { ask: demand.usual_ask(), reach: demand.reach })
  prove remainder_requests(awards) == requests
  prove awards.map(award => award.usual.amount) == usual_paid
  prove awards.map(award => award.remainder) == remainders
  prove is_shared_fairly(awards, taken, sharing)
  prove awards.map(award => award.demand) == queue
  prove has_usual_payments(awards, taken)
  proof widest_reach_holds_all(awards, taken)

  awards
}

// How a rank's demands are listed changes nothing, not even an odd cent.
pub proof fn listing_changes_no_award(a: [Demand], b: [Demand], taken: Amount, sharing: Sharing) {
  require is_permutation(a, b), a.all_distinct(demand => demand.order.id)
  require dues_fit(a), dues_fit(b)
  claim serve_rank(a, taken, sharing) == serve_rank(b, taken, sharing)

  queues_are_equal(a, b)
}
