// The lemmas behind a top-up's claims.
part of top_up

spec fn is_room(
  rooms: [Amount],
  requests: [Request],
  usual: [Amount],
  taken: Money,
  at: Int,
) -> Bool {
  if not (0 <= at < rooms.size and rooms.size == requests.size == usual.size) { return false }
  spare = max(requests[at].reach - taken, 0) - usual[..at + 1].sum()
  rooms[at] == if at + 1 < rooms.size { min(spare, rooms[at + 1]) } else { spare }
}

proof fn rooms_widen(rooms: [Amount], requests: [Request], usual: [Amount], taken: Money) {
  require rooms.size == requests.size == usual.size, is_narrowest_first(requests)
  require every i in 0..rooms.size { is_room(rooms, requests, usual, taken, i) }
  claim every j in 0..rooms.size {
    every i in 0..j { rooms[i] <= rooms[j] }
  }

  claim every i in 0..rooms.size { taken + usual.sum() + rooms[i] >= requests[i].reach }

  prove every i in 0..rooms.size { taken + usual.sum() + rooms[i] >= requests[i].reach } by {
    room_is_spare(rooms, requests, usual, taken, i)
  }
}

proof fn room_is_spare(
  rooms: [Amount],
  requests: [Request],
  usual: [Amount],
  taken: Money,
  at: Int,
) {
  require 0 <= at < rooms.size and rooms.size == requests.size == usual.size,
    is_narrowest_first(requests)
  require every i in 0..rooms.size { is_room(rooms, requests, usual, taken, i) }
  claim taken + usual.sum() + rooms[at] >= requests[at].reach
  claim every j in at..rooms.size { rooms[at] <= rooms[j] }
  decreases rooms.size - at

  if at + 1 < rooms.size { room_is_spare(rooms, requests, usual, taken, at + 1) }
}

proof fn fair_within_rooms(
  requests: [Request],
  narrowed: [Request],
  rooms: [Amount],
  usual: [Amount],
  extras: [Amount],
  taken: Money,
  sharing: Sharing,
) {
  require rooms.size == requests.size == usual.size == narrowed.size == extras.size
  require every i in 0..rooms.size { is_room(rooms, requests, usual, taken, i) }
  require every i in 0..rooms.size {
    narrowed[i].ask == requests[i].ask and narrowed[i].reach == rooms[i]
  }

  require is_fair_turn(narrowed, extras, 0, sharing)
  claim is_fair_top_up(requests, usual, extras, taken, sharing)

  prove narrowed.map(request => request.ask) == requests.map(request => request.ask)
  prove every at in 0..requests.size {
    if is_used_up(narrowed, extras, 0, at) { is_filled(requests, usual, extras, taken, at) }
  }
}
