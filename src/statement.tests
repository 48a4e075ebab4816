import ./pay { Period }
import ./samples { an_order, closing_out, sample_tables, weekly }

// Net pay is 800.00, of which a creditor reaches 200.00, support_50 400.00 and a levy 500.00.
fn decided(orders: [Order]) -> Statement { decide(weekly(1000, tax: 200), orders, sample_tables()) }

fn fees(orders: [Order]) -> List<Amount> { decided(orders).remittances.map(each => each.fee) }

test "with no orders, the employee takes home net pay" { expect decided([]).take_home == 800 }

test "a remittance says what it pays, and what's left of the balance" {
  statement = decided([Order { ..an_order("S", 1, "support_50", 150, 900), installment: 25 }])
  expect statement.take_home == 623
  expect statement.remittances == [
    Remittance {
      order_id: "S",
      payee: "Payee S",
      amount: 175,
      current: 150,
      overdue: 25,
      balance_left: 875,
      fee: 2,
    },
  ]
}

test "an order that receives nothing has no remittance and no fee" {
  statement = decided([an_order("S", 1, "support_50", 300), an_order("C", 2, "creditor", 0, 50)])
  expect statement.remittances.map(each => each.order_id) == ["S"]
  expect (statement.withheld(), statement.fees(), statement.take_home) == (300, 2, 498)
}

test "a fee is cut to what fits in its order's reach and cap" {
  expect fees([an_order("C", 1, "creditor", balance: 195)]) == [5]
  expect fees([an_order("C", 1, "creditor", balance: 198.50)]) == [1.50]
  expect fees([an_order("C", 1, "creditor", balance: 900)]) == [0]
  expect fees([an_order("C", 1, "loan", balance: 119)]) == [1]
}

test "the fees of one rank count against each other" {
  orders = [an_order("A", 1, "creditor", balance: 96), an_order("B", 1, "creditor", balance: 96)]
  expect fees(orders) == [5, 3]
}

test "a fee takes nothing from an order of its own rank" {
  statement =
    decided([an_order("A", 1, "support_50", 200), an_order("B", 1, "support_50", 100, 100)])
  expect statement.remittances.map(each => (each.amount, each.fee)) == [(200, 0), (200, 0)]
}

test "a higher order's fee doesn't push a lower order into its protected earnings" {
  statement = decided([an_order("S", 1, "support_50", 135), an_order("C", 2, "creditor", 0, 500)])
  expect statement.remittances.map(each => (each.amount, each.fee)) == [(135, 2), (63, 0)]
  expect statement.take_home == 600
}

// Returns what each order of one rank receives, for (rule, balance) pairs.
fn shares(owed: [(Str, Amount)], sharing: Sharing) -> List<Amount> {
  orders = List.filled_by(owed.size, i => an_order("{i}", 1, owed[i].0, balance: owed[i].1))
  statement = decide(weekly(1000, tax: 200), orders, sample_tables(sharing))
  statement.remittances.sorted_by(each => each.order_id[..]).map(each => each.amount)
}

test "the tables choose how a shortage is shared" {
  owed: List<(Str, Amount)> = [("creditor", 300), ("creditor", 60), ("creditor", 140)]
  expect shares(owed, :pro_rata) == [120, 24, 56]
  expect shares(owed, :equal) == [70, 60, 70]
}

test "a narrow reach isn't served ahead of a wider one of its rank" {
  expect shares([("support_50", 900), ("levy", 900)], each(Sharing.all)) == [250, 250]
}

test "of several reaches, the one that's passed by the most sets the first pool" {
  // Sharing the levy's 500.00 would pass both narrower reaches, but that of support_50 by more.
  owed: List<(Str, Amount)> = [
    ("creditor", 450),
    ("support_50", 300),
    ("support_50", 250),
    ("levy", 20),
  ]
  expect shares(owed, :pro_rata) == [180, 120, 100, 20]
}

test "take-home pay stops at nothing when other deductions have used the protected earnings" {
  pay = weekly(1000, tax: 200, health: 700)
  statement = decide(pay, [an_order("S", 1, "support_50", 300)], sample_tables())
  expect (statement.withheld(), statement.fees(), statement.take_home) == (100, 0, 0)
}

test "a paycheck that makes no sense is refused" {
  order = an_order("A", 1, "creditor", balance: 50_000_000_000_000_000)
  expect decide(weekly(100, tax: 100.01), [], sample_tables()) fails :deductions_exceed_pay
  expect decided([order, order]) fails :bad_order("A", :repeated_id)
  expect decided([order, Order { ..order, id: "B" }]) fails :orders_too_large
}

test "a sound paycheck is accepted in every period, with few orders or many" {
  pay = Pay { ..weekly(4000), period: each(Period.all) }
  count = each(0, 1, 3, 40)
  orders = List.filled_by(count, i => an_order("{i}", 1 + i % 3, "creditor", balance: 10))
  expect decide(pay, orders, sample_tables(each(Sharing.all))).withheld() == Money(10) * count
}

test "what's due may add up to the largest amount, and a balance that isn't due doesn't count" {
  most: Amount = Money.units(Int.max_value())
  support = an_order("S", 1, "support_50", 1)
  creditor = an_order("C", 2, "creditor", balance: most - 1)
  expect decided([support, creditor]).withheld() == 198
  expect decided([support, Order { ..creditor, balance: most - 0.99 }]) fails :orders_too_large
  expect decided([support, Order { ..creditor, balance: most, installment: 9 }]).withheld() == 10
}

test "a remainder counts toward the total that's due" {
  tables = closing_out(sample_tables(), 5, ["creditor"])
  small = Order { ..an_order("A", 1, "creditor", balance: 53), installment: 50 }
  large = an_order("B", 1, "creditor", balance: Money.units(Int.max_value()) - 53)
  expect decide(weekly(800), [small, large], tables).withheld() == 200
  expect decide(weekly(800), [Order { ..small, balance: 55.01 }, large], tables).withheld() == 200

  too_much = [Order { ..small, balance: 53.01 }, large]
  expect decide(weekly(800), too_much, tables) fails :orders_too_large
}
