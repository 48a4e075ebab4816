// The lemmas behind a rank's claims.
part of rank

spec fn is_queue(queue: [Demand]) -> Bool {
  dues_fit(queue) and every j in 0..queue.size {
    every i in 0..j { queue[i].reach <= queue[j].reach }
  }
}

// The shares are fair, each is within its ask and its reach, and one goes short only if that's used
// up.
spec fn is_outcome_of_turn(
  shares: [Share],
  requests: [Request],
  taken: Money,
  sharing: Sharing,
) -> Bool {
  shares.size == requests.size
    and is_fair_turn(requests, shares.map(share => share.amount), taken, sharing)
    and every i in 0..requests.size {
      shares[i].amount <= requests[i].ask
        and shares[..i + 1].sum(share => share.amount) <= max(requests[i].reach - taken, 0)
        and (shares[i].amount == requests[i].ask
          or taken + shares.sum(share => share.amount) >= requests[i].reach)
    }
}

spec fn are_current(shares: [Share], queue: [Demand], taken: Money, sharing: Sharing) -> Bool {
  is_outcome_of_turn(
    shares,
    queue.map(demand => request(demand, demand.current_ask())),
    taken,
    sharing,
  )
}

spec fn are_usual(shares: [Share], queue: [Demand], taken: Money, sharing: Sharing) -> Bool {
  is_outcome_of_turn(
    shares,
    queue.map(demand => request(demand, demand.usual_ask())),
    taken,
    sharing,
  )
}

spec fn are_remainders(
  amounts: [Amount],
  queue: [Demand],
  usual: [Share],
  taken: Money,
  sharing: Sharing,
) -> Bool {
  if amounts.size != queue.size or usual.size != queue.size { return false }
  requests =
    List.filled_by(queue.size, i => request(queue[i], queue[i].remainder_ask(usual[i].amount)))
  is_fair_top_up(requests, usual.map(share => share.amount), amounts, taken, sharing)
    and every i in 0..queue.size {
      amounts[i] <= requests[i].ask
        and usual[..i + 1].sum(share => share.amount) + amounts[..i + 1].sum()
          <= max(queue[i].reach - taken, 0)
        and (amounts[i] == requests[i].ask
          or taken + usual.sum(share => share.amount) + amounts.sum() >= queue[i].reach)
    }
}

// What's known of each step's list carries over to the awards that are made from them.
proof fn steps_serve_well(
  awards: [Award],
  queue: [Demand],
  current: [Share],
  usual: [Share],
  remainders: [Amount],
  withheld: [Amount],
  fees: [Amount],
  taken: Money,
  sharing: Sharing,
) {
  spec after_current = taken + current.sum(share => share.amount)

  require is_queue(queue), are_current(current, queue, taken, sharing)
  require are_usual(usual, queue, after_current, sharing)
  require are_remainders(remainders, queue, usual, after_current, sharing)
  require are_fees(fees, queue, withheld, taken + withheld.sum())
  require awards.size == queue.size,
    every i in 0..queue.size {
      awards[i].demand == queue[i]
        and awards[i].current == current[i]
        and awards[i].usual == usual[i]
        and awards[i].remainder == remainders[i]
        and awards[i].fee == fees[i]
        and paid(awards[i]) == withheld[i]
    }

  claim is_well_served(awards, taken, sharing)

  prove every n in 0..=awards.size {
    awards[..n].sum(award => award.usual.amount) == usual[..n].sum(share => share.amount)
  }

  prove every n in 0..=awards.size {
    awards[..n].sum(award => award.overdue_paid())
      == usual[..n].sum(share => share.amount) + remainders[..n].sum()
  }

  prove every n in 0..=awards.size {
    awards[..n].sum(award => paid(award))
      == current[..n].sum(share => share.amount)
        + usual[..n].sum(share => share.amount)
        + remainders[..n].sum()
  }

  prove every n in 0..=awards.size {
    current[..n].sum(share => share.amount) <= current.sum(share => share.amount)
  }

  prove awards.sum(award => award.current.amount) == current.sum(share => share.amount)
  prove awards.sum(award => award.usual.amount) == usual.sum(share => share.amount)
  prove has_usual_payments(awards, taken)
  prove awards.sum(award => paid(award))
    == current.sum(share => share.amount) + usual.sum(share => share.amount) + remainders.sum()
  prove is_short_only_by_need(awards, taken)
  prove awards.sum(award => paid(award)) == withheld.sum()
  prove every n in 0..=awards.size { awards[..n].sum(award => award.fee) == fees[..n].sum() }
  prove every award in awards { is_owed(award) }
  prove respects_every_reach(awards, taken)
  prove charges_each_fee(awards, taken)
  prove awards.map(award => award.current.amount) == current.map(share => share.amount)
  prove awards.map(award => award.usual.amount) == usual.map(share => share.amount)
  prove awards.map(award => award.remainder) == remainders
  prove current_requests(awards) == queue.map(demand => request(demand, demand.current_ask()))
  prove usual_requests(awards) == queue.map(demand => request(demand, demand.usual_ask()))
  prove remainder_requests(awards)
    == List.filled_by(queue.size, i => request(queue[i], queue[i].remainder_ask(usual[i].amount)))
  prove is_shared_fairly(awards, taken, sharing)
  widest_reach_holds_all(awards, taken)
}

// The last payment or fee that isn't empty has the whole total within its order's reach.
proof fn widest_reach_holds_all(awards: [Award], taken: Money) {
  require respects_every_reach(awards, taken), every award in awards { is_owed(award) }
  claim fits_one_reach(awards, taken)

  spec withheld = awards.sum(award => paid(award))
  prove every n in 0..=awards.size {
    awards[..n].sum(award => paid(award)) == 0 or any i in 0..n {
      paid(awards[i]) > 0
        and taken + awards[..n].sum(award => paid(award)) <= awards[i].demand.reach
    }
  }

  prove every n in 0..=awards.size {
    awards[..n].sum(award => award.fee) == 0 or any i in 0..n {
      paid(awards[i]) > 0
        and taken + withheld + awards[..n].sum(award => award.fee) <= awards[i].demand.reach
    }
  }
}

proof fn asks_fit(queue: [Demand]) {
  require dues_fit(queue)
  claim fits(queue.sum(demand => demand.current_ask()))
  claim fits(queue.sum(demand => demand.usual_ask()))

  prove every demand in queue {
    demand.current_ask() <= most_due(demand.order, demand.rule.close_out)
      and demand.usual_ask() <= most_due(demand.order, demand.rule.close_out)
  }
}

proof fn remainders_fit(queue: [Demand], usual: [Share], requests: [Request]) {
  require dues_fit(queue)
  require usual.size == queue.size, requests.size == queue.size
  require every i in 0..queue.size {
    usual[i].amount <= queue[i].usual_ask()
      and requests[i].ask == queue[i].remainder_ask(usual[i].amount)
  }

  claim fits(requests.sum(request => request.ask))

  prove every i in 0..queue.size {
    requests[i].ask <= most_due(queue[i].order, queue[i].rule.close_out)
  }
}

proof fn queues_are_equal(a: [Demand], b: [Demand]) {
  require is_permutation(a, b), a.all_distinct(demand => demand.order.id)
  claim queue_of(a) == queue_of(b)
}
