import ./order { Order }
import ./pay { Pay }
import ./samples { an_order, sample_tables, weekly }
import ./statement { decide }

// By default, a creditor reaches 200.00, support_50 400.00 and a levy 500.00.
fn reasons(orders: [Order], pay: Pay = weekly(1000, tax: 200)) -> List<Text> {
  var lines = List<Text>()
  for entry in worksheet_of(decide(pay, orders, sample_tables())) {
    for shortfall in entry.shortfalls {
      losses = shortfall.losses.map(loss => "{loss.cause.name} {loss.amount}")
      lines.push("{entry.demand.order.id} {shortfall.part.name}: {losses.join(", ")}")
    }
  }

  lines
}

test "an order that gets all that's due has no entry, whatever its balance" {
  expect reasons([Order { ..an_order("S", 1, "support_50", 100, 9000), installment: 50 }]) == []
}

test "one order can go short for several reasons" {
  orders = [an_order("S", 1, "support_50", 150), an_order("C", 2, "creditor", balance: 1000)]
  expect reasons(orders)
    == ["C overdue: earnings 200.00, protected_earnings 600.00, already_taken 152.00"]
}

test "a cap is told apart from protected earnings" {
  expect reasons([an_order("L", 1, "loan", balance: 1000)]) == ["L overdue: cap 880.00"]
}

test "what's over the cap isn't put down to the earnings too" {
  expect reasons([an_order("S", 1, "capped_support", 150)], weekly(1000, tax: 940))
    == ["S current: cap 50.00, earnings 40.00, protected_earnings 30.00"]
}

test "running out of net pay is told apart from protected earnings" {
  expect reasons([an_order("S", 1, "support_50", 450)], weekly(1000, tax: 200, health: 700))
    == ["S current: protected_earnings 50.00, net_pay 300.00"]
}

test "current support and arrears are explained separately" {
  expect reasons([an_order("A", 1, "support_50", 300, 40), an_order("B", 1, "support_50", 200)])
    == ["A current: shared 60.00", "A overdue: already_taken 40.00", "B current: shared 40.00"]
}
