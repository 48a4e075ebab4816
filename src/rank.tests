import ./demand { demand_of }
import ./order { Order }
import ./samples { an_order, sample_tables, weekly }

// Disposable earnings are 800.00, of which "support_50" reaches 400.00 and "support" 480.00.
fn served(orders: [Order], taken: Amount = 0) -> List<Text> {
  demands = orders.map(order => demand_of(order, weekly(1000, tax: 200), sample_tables()))
  serve_rank(demands, taken, :pro_rata)
    .map(award => "{award.demand.order.id} {award.current.amount} {award.overdue_paid()}")
}

test "one order's arrears wait for another's current support" {
  orders = [an_order("A", 1, "support_50", 100, balance: 900), an_order("B", 1, "support_50", 250)]
  expect served(orders) == ["A 100.00 50.00", "B 250.00 0.00"]
}

test "when current support goes short, it's shared and no arrears are paid" {
  orders = [an_order("A", 1, "support_50", 300, balance: 900), an_order("B", 1, "support_50", 200)]
  expect served(orders) == ["A 240.00 0.00", "B 160.00 0.00"]
  expect served(orders, taken: 300) == ["A 60.00 0.00", "B 40.00 0.00"]
}

test "arrears share what current support leaves" {
  orders = [an_order("A", 1, "support_50", 100, 300), an_order("B", 1, "support_50", 100, 100)]
  expect served(orders) == ["A 100.00 150.00", "B 100.00 50.00"]
}

test "arrears may take what the current support that went short couldn't reach" {
  orders = [an_order("A", 1, "support_50", 500), an_order("B", 1, "support", balance: 900)]
  expect served(orders) == ["A 400.00 0.00", "B 0.00 80.00"]
}

test "the odd cent goes by id, and not by place in the list" {
  orders = ["C", "A", "B"].map(id => an_order(id, 1, "support_50", 200))
  expect served(orders) == ["A 133.34 0.00", "B 133.33 0.00", "C 133.33 0.00"]
}

test "the odd cent goes to the narrower reach, and the payee's name plays no part" {
  orders = [an_order("A", 1, "support", 300), an_order("B", 1, "support_50", 300)]
  expect served(orders, taken: 279.99) == ["B 100.01 0.00", "A 100.00 0.00"]

  named = [Order { ..an_order("A", 1, "support_50", 300), payee: "Z" }, orders[1]]
  expect served(named, taken: 199.99) == ["A 100.01 0.00", "B 100.00 0.00"]
}

test "the claims don't let a debt ignore the current support of a wider reach" {
  orders = [an_order("C", 1, "creditor", balance: 900), an_order("S", 1, "support", 300)]
  demands = orders.map(order => demand_of(order, weekly(1000, tax: 200), sample_tables()))
  var awards = serve_rank(demands, 0, :pro_rata)
  expect awards.map(award => award.withheld()) == [0, 300]
  claim is_well_served(awards, 0, :pro_rata)

  // The creditor reaches 200.00, and support has taken more than that already.
  awards[0].usual.amount = 180
  awards[1].fee = 0
  claim not is_well_served(awards, 0, :pro_rata)
}
