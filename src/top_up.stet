// Tops up the usual payments of a turn from what it left over, without lowering any of them.
part proofs/top_up

import ./money { Amount, Money, fits, left_of }
import ./split { Sharing, is_fair_split, is_not_favored }
import ./turn { Request, is_fair_turn, is_narrowest_first, is_used_up, serve_turn }

// With their usual payments, those up to `at` can take no more, though the next request can.
pub spec fn is_filled(
  requests: [Request],
  usual: [Amount],
  extras: [Amount],
  taken: Money,
  at: Int,
) -> Bool {
  0 <= at < usual.size and is_used_up(requests, extras, taken + usual[..at + 1].sum(), at)
}

// Two requests are treated alike, unless a reach that lies between them is filled. If none is, they
// all split what the usual payments left of the widest.
pub spec fn is_fair_top_up(
  requests: [Request],
  usual: [Amount],
  extras: [Amount],
  taken: Money,
  sharing: Sharing,
) -> Bool {
  opaque
  if usual.size != requests.size or extras.size != requests.size { return false }
  widest = requests.last() else return true
  left = max(widest.reach - taken - usual.sum(), 0)
  (every j in 0..extras.size {
    every i in 0..j {
      (is_not_favored(extras[i], requests[i].ask, extras[j], requests[j].ask, sharing)
          and is_not_favored(extras[j], requests[j].ask, extras[i], requests[i].ask, sharing))
        or any at in i..j { is_filled(requests, usual, extras, taken, at) }
    }
  })
    and (is_fair_split(extras, left, requests.map(each => each.ask), sharing)
      or any at in 0..requests.size { is_filled(requests, usual, extras, taken, at) })
}

// Returns what each request gets on top of its `usual` payment, from a turn that began with `taken`
// gone. The requests ask for just the extra.
pub fn top_up(
  requests: [Request],
  usual: [Amount],
  taken: Amount,
  sharing: Sharing,
) -> List<Amount> {
  proved require is_narrowest_first(requests), usual.size == requests.size
  proved require fits(requests.sum(request => request.ask))
  proved require every i in 0..usual.size {
    usual[..i + 1].sum() <= left_of(requests[i].reach, taken)
  }

  claim never panics
  claim terminates
  claim result.size == requests.size
  claim every i in 0..requests.size { result[i] <= requests[i].ask }
  claim every i in 0..requests.size {
    usual[..i + 1].sum() + result[..i + 1].sum() <= left_of(requests[i].reach, taken)
  }

  claim every i in 0..requests.size {
    result[i] == requests[i].ask or taken + usual.sum() + result.sum() >= requests[i].reach
  }

  claim is_fair_top_up(requests, usual, result, taken, sharing)

  rooms = rooms_after(requests, usual, taken)
  narrowed = List.filled_by(requests.size, i => Request { ask: requests[i].ask, reach: rooms[i] })
  proof rooms_widen(rooms, requests, usual, taken)
  extras = serve_turn(narrowed, 0, sharing).map(share => share.amount)
  proof fair_within_rooms(requests, narrowed, rooms, usual, extras, taken, sharing)
  extras
}

// Returns the most that each request and those before it can add. Whatever they add counts against
// every later reach too, so each has the least that's spare of its own reach and of those.
fn rooms_after(requests: [Request], usual: [Amount], taken: Amount) -> List<Amount> {
  proved require is_narrowest_first(requests), usual.size == requests.size
  proved require every i in 0..usual.size {
    usual[..i + 1].sum() <= left_of(requests[i].reach, taken)
  }

  claim never panics
  claim result.size == requests.size
  claim every i in 0..requests.size { is_room(result, requests, usual, taken, i) }

  var rooms = List<Amount>.filled(requests.size, 0), total: Amount = usual.sum()
  for at, request in reverse requests {
    invariant rooms.size == requests.size and total == usual[..at].sum()
    invariant every i in at..requests.size { is_room(rooms, requests, usual, taken, i) }

    spare: Amount = left_of(request.reach, taken) - total
    rooms[at] = if at + 1 < rooms.size { min(spare, rooms[at + 1]) } else { spare }
    total -= usual[at]
  }

  rooms
}
