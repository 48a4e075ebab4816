// Serves one turn: requests that have the same right to be paid, such as the current support of one
// rank, but that may each reach a different part of the pay.
part proofs/turn

import ./money { Amount, Money, fits, left_of }
import ./split { Sharing, is_fair_split, is_not_favored, split }

// `reach` is the most that may have left the paycheck, for all orders, once this one is paid.
pub data Request { ask: Amount, reach: Amount }

// The money that some of a turn's requests divided among themselves.
pub data Pool {
  reach: Amount,              // The widest reach among them.
  taken_before_turn: Amount,  // What went to earlier turns, with any fees.
  taken_by_narrower: Amount,  // What went to this turn's narrower pools.
  asked: Amount,              // What they asked for together.
  orders: Size,               // How many of them asked for anything.
}

pub fn Pool.available(self) -> Amount {
  left_of(left_of(@reach, @taken_before_turn), @taken_by_narrower)
}

pub data Share { amount: Amount, pool: Pool }

pub spec fn is_narrowest_first(requests: [Request]) -> Bool {
  every j in 0..requests.size {
    every i in 0..j { requests[i].reach <= requests[j].reach }
  }
}

// Those up to `at` can take no more, though the next request can.
pub spec fn is_used_up(requests: [Request], amounts: [Amount], taken: Money, at: Int) -> Bool {
  0 <= at < requests.size - 1
    and at < amounts.size
    and requests[at].reach < requests[at + 1].reach
    and taken + amounts[..at + 1].sum() >= requests[at].reach
}

// Two requests are treated alike, unless a reach that lies between them is used up.
pub spec fn treats_alike(
  requests: [Request],
  amounts: [Amount],
  taken: Money,
  sharing: Sharing,
) -> Bool {
  amounts.size <= requests.size and every j in 0..amounts.size {
    every i in 0..j {
      (is_not_favored(amounts[i], requests[i].ask, amounts[j], requests[j].ask, sharing)
          and is_not_favored(amounts[j], requests[j].ask, amounts[i], requests[i].ask, sharing))
        or any at in i..j { is_used_up(requests, amounts, taken, at) }
    }
  }
}

// The requests split what's left of the last one's reach among them.
pub spec fn is_one_pool(
  requests: [Request],
  amounts: [Amount],
  taken: Money,
  sharing: Sharing,
) -> Bool {
  widest = requests.last() else return amounts.size == 0
  is_fair_split(amounts, max(widest.reach - taken, 0), requests.map(each => each.ask), sharing)
}

pub spec fn is_fair_turn(
  requests: [Request],
  amounts: [Amount],
  taken: Money,
  sharing: Sharing,
) -> Bool {
  opaque
  amounts.size == requests.size
    and treats_alike(requests, amounts, taken, sharing)
    and (is_one_pool(requests, amounts, taken, sharing)
      or any at in 0..requests.size { is_used_up(requests, amounts, taken, at) })
}

// Returns a share for each request, when `taken` has gone to earlier turns.
//
// The requests that have any reach left all share the widest if they can. If that would take some
// past their own reach, those share what they can reach first, and the others share the rest.
pub fn serve_turn(requests: [Request], taken: Amount, sharing: Sharing) -> List<Share> {
  proved require is_narrowest_first(requests), fits(requests.sum(request => request.ask))
  claim never panics
  claim result.size == requests.size
  claim every i in 0..requests.size { result[i].amount <= requests[i].ask }
  claim every i in 0..requests.size {
    result[..i + 1].sum(share => share.amount) <= left_of(requests[i].reach, taken)
  }

  // A request goes short only if all that it can reach is gone, and then its pool shows a shortage.
  claim every i in 0..requests.size {
    if result[i].amount < requests[i].ask {
      taken + result.sum(share => share.amount) >= requests[i].reach
        and result[i].pool.available() < result[i].pool.asked
    }
  }

  claim is_fair_turn(requests, result.map(share => share.amount), taken, sharing)

  // A request with no reach left is never counted among those that ask for a pool's money.
  claim every i in 0..requests.size {
    if requests[i].ask > 0 and requests[i].reach <= taken { result[i].pool.available() == 0 }
  }

  claim every share in result { share.pool.taken_before_turn == taken }

  var shares = List<Share>(), gone = taken
  while shares.size < requests.size {
    invariant shares.size <= requests.size and gone == taken + shares.sum(share => share.amount)
    invariant every i in 0..shares.size {
      shares[..i + 1].sum(share => share.amount) <= left_of(requests[i].reach, taken)
    }

    invariant every i in 0..shares.size {
      if shares[i].amount < requests[i].ask {
        gone >= requests[i].reach and shares[i].pool.available() < shares[i].pool.asked
      }
    }

    // The pools so far were shared fairly, and a reach that's used up sets them apart from the
    // rest.
    invariant is_fair_so_far(requests, shares.map(share => share.amount), taken, sharing)

    waiting = requests[shares.size..]
    amounts = serve_narrowest(waiting, gone, sharing)
    spec before = shares.map(share => share.amount)
    proof fair_after_append(requests, before, amounts, taken, sharing)
    pool = pool_of(waiting[..amounts.size], taken, taken_by_narrower: gone - taken)
    shares.append(amounts.map(amount => Share { amount, pool }))
    gone += amounts.sum()
    prove shares.map(share => share.amount) == before + amounts
  }

  shares
}

fn pool_of(group: [Request], taken_before_turn: Amount, taken_by_narrower: Amount) -> Pool {
  require group.size > 0
  proved require fits(group.sum(request => request.ask))

  Pool {
    reach: group[group.size - 1].reach,
    taken_before_turn,
    taken_by_narrower,
    asked: group.sum(request => request.ask),
    orders: group.count(request => request.ask > 0),
  }
}

// Returns the amounts for as many of the first requests as can share one pool.
fn serve_narrowest(requests: [Request], taken: Amount, sharing: Sharing) -> List<Amount> {
  require requests.size > 0
  proved require is_narrowest_first(requests), fits(requests.sum(request => request.ask))
  claim never panics
  claim 0 < result.size <= requests.size
  claim every i in 0..result.size { result[i] <= requests[i].ask }
  claim every i in 0..result.size { result[..i + 1].sum() <= left_of(requests[i].reach, taken) }
  claim every i in 0..result.size {
    if result[i] < requests[i].ask {
      result.sum() == left_of(requests[result.size - 1].reach, taken)
        and result.sum() < requests[..result.size].sum(request => request.ask)
    }
  }

  claim is_one_pool(requests[..result.size], result, taken, sharing)
  claim result.size == requests.size or is_used_up(requests, result, taken, result.size - 1)
  claim requests[0].reach > taken or requests[result.size - 1].reach <= taken

  // Those with no reach left are set apart, since even a share of nothing can move an odd cent.
  spent = requests.find_where(request => request.reach > taken) else requests.size
  var size = if spent > 0 { spent } else { requests.size }
  loop {
    invariant size == requests.size
      or (requests[size - 1].reach < requests[size].reach
        and requests[..size].sum(request => request.ask)
          >= left_of(requests[size - 1].reach, taken))

    group = requests[..size]
    asks = group.map(request => request.ask)
    amounts = split(left_of(group[size - 1].reach, taken), asks, sharing)
    worst = find_worst_overreach(group, amounts, taken) else return amounts
    prove amounts[..worst + 1].sum() <= requests[..worst + 1].sum(request => request.ask)
    size = worst + 1
  }
}

// Returns the request whose reach the running total of `amounts` passes by the most, if it passes
// any. A tie goes to the later request, so that those with the same reach stay together.
fn find_worst_overreach(requests: [Request], amounts: [Amount], taken: Amount) -> Size? {
  require amounts.size == requests.size
  proved require fits(amounts.sum())
  claim if result is some(at) {
    at < requests.size and amounts[..at + 1].sum() > left_of(requests[at].reach, taken)
  }

  claim if result is some(at) and at + 1 < requests.size {
    requests[at].reach < requests[at + 1].reach
  }

  claim if result is none {
    every i in 0..requests.size { amounts[..i + 1].sum() <= left_of(requests[i].reach, taken) }
  }

  var worst: Size? = none, worst_excess: Money = 0, total: Money = 0
  for at, request in requests {
    invariant total == amounts[..at].sum()
    invariant if worst is none {
      worst_excess == 0
        and every i in 0..at { amounts[..i + 1].sum() <= left_of(requests[i].reach, taken) }
    }

    invariant if worst is some(i) {
      i < at
        and if i + 1 < at {
          requests[i].reach < requests[i + 1].reach
        } else {
          0 < worst_excess == total - left_of(requests[i].reach, taken)
        }
    }

    total += amounts[at]
    excess = total - left_of(request.reach, taken)
    if excess > 0 and excess >= worst_excess {
      worst = at
      worst_excess = excess
    }
  }

  worst
}
