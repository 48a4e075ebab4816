// The lemmas behind a rank's claims.
part of rank

// The last payment or fee that isn't empty has the whole total within its order's reach.
proof fn widest_reach_holds_all(awards: [Award], taken: Money) {
  require respects_every_reach(awards, taken), every award in awards { is_owed(award) }
  claim fits_one_reach(awards, taken)

  spec withheld = awards.sum(award => paid(award))
  prove every n in 0..=awards.size {
    awards[..n].sum(award => paid(award)) == 0 or any i in 0..n {
      paid(awards[i]) > 0
        and taken + awards[..n].sum(award => paid(award)) <= awards[i].demand.reach
    }
  }

  prove every n in 0..=awards.size {
    awards[..n].sum(award => award.fee) == 0 or any i in 0..n {
      paid(awards[i]) > 0
        and taken + withheld + awards[..n].sum(award => award.fee) <= awards[i].demand.reach
    }
  }
}

proof fn asks_fit(queue: [Demand]) {
  require dues_fit(queue)
  claim fits(queue.sum(demand => demand.current_ask()))
  claim fits(queue.sum(demand => demand.usual_ask()))

  prove every demand in queue {
    demand.current_ask() <= most_due(demand.order, demand.rule.close_out)
      and demand.usual_ask() <= most_due(demand.order, demand.rule.close_out)
  }
}

proof fn remainders_fit(queue: [Demand], usual: [Amount], requests: [Request]) {
  require dues_fit(queue)
  require usual.size == queue.size, requests.size == queue.size
  require every i in 0..queue.size {
    usual[i] <= queue[i].usual_ask() and requests[i].ask == queue[i].remainder_ask(usual[i])
  }

  claim fits(requests.sum(request => request.ask))

  prove every i in 0..queue.size {
    requests[i].ask <= most_due(queue[i].order, queue[i].rule.close_out)
  }
}

// What has left the paycheck stays within the widest reach, or where it was.
proof fn turn_fits(queue: [Demand], shares: [Share], taken: Money) {
  require shares.size == queue.size, fits(taken), every demand in queue { fits(demand.reach) }
  require every i in 0..queue.size {
    shares[..i + 1].sum(share => share.amount) <= max(queue[i].reach - taken, 0)
  }

  claim fits(taken + shares.sum(share => share.amount))
}

proof fn queues_are_equal(a: [Demand], b: [Demand]) {
  require is_permutation(a, b), a.all_distinct(demand => demand.order.id)
  claim queue_of(a) == queue_of(b)
}
