// The lemmas behind the waterfall's claims.
part of waterfall

proof fn fits_after_append(awards: [Award], served: [Award]) {
  require fits_one_reach(awards, 0), fits_one_reach(served, awards.sum(award => cost(award)))
  claim fits_one_reach(awards + served, 0)
}

proof fn served_by_the_rules(rank: Int, demands: [Demand], sharing: Sharing, awards: [Award]) {
  require is_served(rank, demands, sharing, awards)
  claim keeps_the_rules(awards, rank, sharing)
}

// No demand ranks from `next` up to `rank`, so serving `rank` leaves out none at or above it.
proof fn demands_after_append(
  demands: [Demand],
  awards: [Award],
  served: [Award],
  next: Int,
  rank: Int,
) {
  require next <= rank,
    every demand in demands { demand.order.rank < next or demand.order.rank >= rank }
  require is_permutation(
    awards.map(award => award.demand),
    demands.filter(demand => demand.order.rank < next),
  )
  require is_permutation(
    served.map(award => award.demand),
    demands.filter(demand => demand.order.rank == rank),
  )
  claim is_permutation(
    (awards + served).map(award => award.demand),
    demands.filter(demand => demand.order.rank < rank + 1),
  )
}

proof fn served_after_append(
  demands: [Demand],
  sharing: Sharing,
  awards: [Award],
  served: [Award],
  next: Int,
  rank: Int,
) {
  require next <= rank,
    every demand in demands { demand.order.rank < next or demand.order.rank >= rank }
  require every award in awards { rank_of(award) < next }
  require every award in served { rank_of(award) == rank }
  require every done: Int {
    if done < next { is_served(done, demands, sharing, awards) }
  }

  require is_outcome(demands_in(demands, rank), awards.sum(award => cost(award)), sharing, served)
  claim every done: Int {
    if done <= rank { is_served(done, demands, sharing, awards + served) }
  }

  prove taken_ahead(awards, rank) == awards.sum(award => cost(award))
  prove every done: Int {
    if done <= rank {
      taken_ahead(awards + served, done) == taken_ahead(awards, done)
    }
  }

  prove every done: Int {
    if done < rank { awards_in(awards + served, done) == awards_in(awards, done) }
  }

  prove awards_in(awards + served, rank) == served
  prove every done: Int {
    if next <= done < rank {
      demands_in(demands, done).size == 0 and awards_in(awards, done).size == 0
    }
  }
}

proof fn served_past_last(demands: [Demand], sharing: Sharing, awards: [Award], next: Int) {
  require every demand in demands { demand.order.rank < next }
  require every award in awards { rank_of(award) < next }
  claim every rank: Int {
    if rank >= next { is_served(rank, demands, sharing, awards) }
  }
}

proof fn one_more_rank(awards: [Award], rank: Int) {
  claim taken_ahead(awards, rank + 1)
    == taken_ahead(awards, rank) + awards_in(awards, rank).sum(award => cost(award))
}

// This goes down the ranks by induction: equal totals above a rank give it equal awards.
proof fn same_down_to(
  a: [Demand],
  b: [Demand],
  sharing: Sharing,
  of_a: [Award],
  of_b: [Award],
  lowest: Int,
) {
  require every rank: Int {
    if rank <= lowest { demands_in(a, rank) == demands_in(b, rank) }
  }

  require every rank: Int {
    is_served(rank, a, sharing, of_a) and is_served(rank, b, sharing, of_b)
  }

  claim taken_ahead(of_a, lowest) == taken_ahead(of_b, lowest)
  claim awards_in(of_a, lowest) == awards_in(of_b, lowest)
  decreases max(lowest, 0)

  if lowest > 1 {
    same_down_to(a, b, sharing, of_a, of_b, lowest - 1)
    one_more_rank(of_a, lowest - 1)
    one_more_rank(of_b, lowest - 1)
  }

  prove taken_ahead(of_a, lowest) == taken_ahead(of_b, lowest)
  prove is_served(lowest, a, sharing, of_a) and is_served(lowest, b, sharing, of_b)
}

proof fn costs_fit(served: [Award], taken: Amount) {
  require fits_one_reach(served, taken),
    fits(taken),
    every award in served { fits(award.demand.reach) }
  claim fits(taken + served.sum(award => cost(award)))
  claim every award in served { fits(paid(award)) and fits(cost(award)) }
  claim every n in 0..=served.size {
    0 <= served[..n].sum(award => cost(award)) <= served.sum(award => cost(award))
  }
}

proof fn same_when_shuffled(
  a: [Demand],
  b: [Demand],
  sharing: Sharing,
  of_a: [Award],
  of_b: [Award],
  lowest: Int,
) {
  require is_permutation(a, b), a.all_distinct(demand => demand.order.id)
  require every rank: Int {
    is_served(rank, a, sharing, of_a) and is_served(rank, b, sharing, of_b)
  }

  claim taken_ahead(of_a, lowest) == taken_ahead(of_b, lowest)
  claim awards_in(of_a, lowest) == awards_in(of_b, lowest)
  decreases max(lowest, 0)

  if lowest > 1 {
    same_when_shuffled(a, b, sharing, of_a, of_b, lowest - 1)

    // On each side, the total ahead grows by what the rank above took.
    one_more_rank(of_a, lowest - 1)
    one_more_rank(of_b, lowest - 1)
  }

  prove taken_ahead(of_a, lowest) == taken_ahead(of_b, lowest)
  one_outcome(
    demands_in(a, lowest),
    demands_in(b, lowest),
    taken_ahead(of_a, lowest),
    sharing,
    awards_in(of_a, lowest),
    awards_in(of_b, lowest),
  )
}

proof fn one_outcome(
  a: [Demand],
  b: [Demand],
  taken: Money,
  sharing: Sharing,
  of_a: [Award],
  of_b: [Award],
) {
  require is_permutation(a, b), a.all_distinct(demand => demand.order.id)
  require is_outcome(a, taken, sharing, of_a), is_outcome(b, taken, sharing, of_b)
  claim of_a == of_b

  if a.size > 0 { listing_changes_no_award(a, b, taken, sharing) }
}
