import ./demand { demand_of }
import ./order { Order }
import ./samples { an_order, sample_tables, weekly }

// Of 800.00, a creditor reaches 200.00, support_50 400.00 and a levy 500.00. The fee is
// 2.00 for support, and 5.00 for a creditor.
fn served(orders: [Order]) -> List<Text> {
  demands = orders.map(order => demand_of(order, weekly(1000, tax: 200), sample_tables()))
  serve(demands, :pro_rata).map(award => "{award.demand.order.id} {award.withheld()}")
}

test "no orders, no awards" { expect served([]) == [] }

test "what a higher rank takes counts against the reach of each lower one" {
  creditor = an_order("C", 30, "creditor", balance: 5000)
  levy = an_order("L", 20, "levy", balance: 5000)
  support = an_order("S", 10, "support_50", 150)
  expect served([creditor, support]) == ["S 150.00", "C 48.00"]
  expect served([creditor, levy, support]) == ["S 150.00", "L 348.00", "C 0.00"]
}

test "a lower rank may reach what a higher one can't" {
  orders = [an_order("C", 1, "creditor", balance: 5000), an_order("L", 2, "levy", balance: 5000)]
  expect served(orders) == ["C 200.00", "L 300.00"]
}

test "what a cap or a small balance leaves goes to the next rank" {
  orders = [
    an_order("A", 1, "loan", balance: 5000),
    an_order("B", 2, "creditor", balance: 30),
    an_order("C", 3, "loan", balance: 5000),
  ]

  expect served(orders) == ["A 120.00", "B 30.00", "C 45.00"]
}

test "rank comes before the difference between current and overdue" {
  orders = [an_order("A", 1, "support_50", 100, balance: 250), an_order("B", 2, "support_50", 100)]
  expect served(orders) == ["A 350.00", "B 48.00"]
}
