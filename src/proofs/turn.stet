// The lemmas behind a turn's claims.
part of turn

// The first requests have their amounts, and if any are left, a reach that's used up sets them
// apart.
spec fn is_fair_so_far(
  requests: [Request],
  amounts: [Amount],
  taken: Money,
  sharing: Sharing,
) -> Bool {
  opaque
  if amounts.size == requests.size { return is_fair_turn(requests, amounts, taken, sharing) }
  treats_alike(requests, amounts, taken, sharing)
    and (amounts.size == 0 or is_used_up(requests, amounts, taken, amounts.size - 1))
}

proof fn fair_after_append(
  requests: [Request],
  before: [Amount],
  added: [Amount],
  taken: Money,
  sharing: Sharing,
) {
  require added.size > 0, before.size + added.size <= requests.size
  require is_fair_so_far(requests, before, taken, sharing)
  require is_one_pool(requests[before.size..][..added.size], added, taken + before.sum(), sharing)
  require before.size + added.size == requests.size
    or is_used_up(requests[before.size..], added, taken + before.sum(), added.size - 1)
  claim is_fair_so_far(requests, before + added, taken, sharing)

  spec all = before + added
  prove every at in 0..before.size {
    is_used_up(requests, all, taken, at) == is_used_up(requests, before, taken, at)
  }

  prove before.size == 0 or is_used_up(requests, all, taken, before.size - 1)

  prove treats_alike(requests, all, taken, sharing)
}
