// The lemmas behind the waterfall's claims.
part of waterfall

// Appending a lower rank changes no total for the ranks above it.
proof fn totals_after_append(awards: [Award], served: [Award], rank: Int) {
  require every award in awards { rank_of(award) < rank }
  require every award in served { rank_of(award) == rank }

  spec all = awards + served
  claim every r: Int {
    if r <= rank { paid_ahead(all, r) == paid_ahead(awards, r) }
  }

  claim every r: Int {
    if r < rank { current_paid_in(all, r) == current_paid_in(awards, r) }
  }

  claim paid_ahead(all, rank) == awards.sum(award => paid(award))
  claim paid_ahead(all, rank + 1) == all.sum(award => paid(award))
  claim current_paid_in(all, rank) == served.sum(award => award.current.amount)
}

proof fn reaches_after_append(awards: [Award], served: [Award], taken: Amount) {
  require respects_every_reach(awards), taken == awards.sum(award => paid(award))
  require every i in 0..served.size {
    served[..i + 1].sum(award => paid(award)) <= left_of(served[i].demand.reach, taken)
  }

  claim respects_every_reach(awards + served)

  spec all = awards + served
  prove every i in 0..served.size { paid(served[i]) <= served[..i + 1].sum(award => paid(award)) }
  prove every i in awards.size..all.size {
    all[..i + 1].sum(award => paid(award))
      == taken + served[..i - awards.size + 1].sum(award => paid(award))
  }
}

// No demand ranks from `next` up to `rank`, so serving `rank` leaves out none at or above it.
proof fn demands_after_append(
  demands: [Demand],
  awards: [Award],
  served: [Award],
  next: Int,
  rank: Int,
) {
  require next <= rank,
    every demand in demands { demand.order.rank < next or demand.order.rank >= rank }
  require is_permutation(
    awards.map(award => award.demand),
    demands.filter(demand => demand.order.rank < next),
  )
  require is_permutation(
    served.map(award => award.demand),
    demands.filter(demand => demand.order.rank == rank),
  )
  claim is_permutation(
    (awards + served).map(award => award.demand),
    demands.filter(demand => demand.order.rank < rank + 1),
  )
}
