// Each request is (usual payment, ask, reach).
fn extras(rows: [(Amount, Amount, Amount)], taken: Amount, sharing: Sharing) -> List<Amount> {
  requests = rows.map(((_, ask, reach)) => Request { ask, reach })
  top_up(requests, rows.map(row => row.0), taken, sharing)
}

test "requests with one reach share what's left of it" {
  expect extras([(40, 30, 200), (40, 10, 200)], 100, :pro_rata) == [15, 5]
  expect extras([(40, 30, 200), (40, 10, 200)], 100, :equal) == [10, 10]
}

test "a narrow request has only what a wider one's payment leaves" {
  expect extras([(50, 5, 200), (428, 0, 480)], 0, each(Sharing.all)) == [2, 0]
}

test "a wide request goes on where a narrow one is full" {
  expect extras([(199, 5, 200), (100, 5, 480)], 0, each(Sharing.all)) == [1, 5]
}
