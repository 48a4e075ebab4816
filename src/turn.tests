// Each request is (ask, reach).
fn amounts(requests: [(Amount, Amount)], taken: Amount, sharing: Sharing) -> List<Amount> {
  shares = serve_turn(requests.map(((ask, reach)) => Request { ask, reach }), taken, sharing)
  shares.map(share => share.amount)
}

test "requests with one reach share what earlier turns left of it" {
  expect amounts([(400, 500), (200, 500)], 200, :pro_rata) == [200, 100]
  expect amounts([(400, 500), (200, 500)], 200, :equal) == [150, 150]
}

test "the widest reach is shared if that keeps the narrower request within its own" {
  expect amounts([(400, 500), (400, 600)], 0, each(Sharing.all)) == [300, 300]
}

test "a narrow request stops at its reach, and the wider one gets the rest" {
  expect amounts([(400, 250), (400, 600)], 0, each(Sharing.all)) == [250, 350]
}

test "narrow requests share their reach with each other" {
  expect amounts([(300, 100), (100, 100), (400, 600)], 0, :pro_rata) == [75, 25, 400]
}

test "a request whose reach is used up gets nothing" {
  expect amounts([(400, 250), (400, 600)], 300, each(Sharing.all)) == [0, 300]
}

test "a request whose reach is used up moves no odd cent" {
  expect amounts([(0.01, 200), (0.02, 480), (0.19, 480)], 479.95, :pro_rata) == [0, 0, 0.05]
}

test "a pool says who shared what" {
  requests = [
    Request { ask: 300, reach: 100 },
    Request { ask: 0, reach: 100 },
    Request { ask: 100, reach: 100 },
    Request { ask: 900, reach: 600 },
  ]

  shares = serve_turn(requests, 20, :pro_rata)
  expect shares[0].pool
    == Pool { reach: 100, taken_before_turn: 20, taken_by_narrower: 0, asked: 400, orders: 2 }
  expect shares[3].pool
    == Pool { reach: 600, taken_before_turn: 20, taken_by_narrower: 80, asked: 900, orders: 1 }
}

type Dollars = Int where 0 <= it <= 12
type FewRequests = List<(Dollars, Dollars)> where it.size <= 5

// The model hands out one cent at a time, to the request that's furthest behind among those that
// can take it. It rounds in its own way, so a share may differ by under a cent for each request.
test "a shortage is shared as if the cents were dealt to whoever is furthest behind" (
  drawn: FewRequests,
  taken: Dollars,
  sharing: Sharing,
) {
  sorted = drawn.sorted_by(request => request.1)
  var dealt = List.filled(sorted.size, 0)
  loop {
    open = List.filled_by(sorted.size, i => i).filter(i => {
      dealt[i] < sorted[i].0 * 100
        and List
          .filled_by(sorted.size, k => k)
          .all(k => k < i or taken * 100 + dealt[..k + 1].sum() < sorted[k].1 * 100)
    })

    next = open.min_by(i => match sharing {
      :pro_rata => (F64(dealt[i]) + 0.5) / F64(sorted[i].0)
      :equal => F64(dealt[i])
    }) else break

    dealt[next] += 1
  }

  requests = sorted.map(((ask, reach)) => (Amount(Money(ask)), Amount(Money(reach))))
  shares = amounts(requests, Amount(Money(taken)), sharing)
  expect shares.sum().units == dealt.sum()
  for i, share in shares { expect (share.units - dealt[i]).abs() < shares.size }
}
