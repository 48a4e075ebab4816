import ./order { Earlier }
import ./samples { an_order, sample_tables, weekly }

fn under(rule: Str, pay: Pay) -> Demand {
  demand_of(an_order("A", 1, rule, balance: 5000), pay, sample_tables())
}

test "the formula that protects the most applies" {
  expect under("creditor", weekly(217.50)).reach == 0
  expect under("creditor", weekly(250)).reach == 32.50
  expect under("creditor", weekly(250)).formula is some(:minimum_wage(_))
  expect under("creditor", weekly(290)).reach == 72.50
  expect under("creditor", weekly(400)).reach == 100
  expect under("creditor", weekly(400)).formula == :percent(75)
}

test "of two formulas that protect the same, the first is named" {
  // 75% of 290.00 is 217.50, and so are 30 hours at 7.25.
  expect under("creditor", weekly(290)).formula == :percent(75)

  var tables = sample_tables()
  tables.rules["creditor"].protect.reverse()
  expect demand_of(an_order("A", 1, "creditor"), weekly(290), tables).formula
    is some(:minimum_wage(_))
}

test "each rule subtracts its own deductions" {
  pay = weekly(1000, tax: 200, health: 60)
  expect under("creditor", pay).disposable == 800
  expect under("levy", pay).disposable == 740
  expect under("levy", pay).reach == 440
}

test "no order reaches past net pay" {
  expect under("support_50", weekly(1000, tax: 200, health: 700)).reach == 100
}

test "a cap is rounded down, and current support uses it first" {
  expect under("loan", weekly(1000.05, tax: 200)).usual_ask() == 120
  order = an_order("A", 1, "capped_support", current: 70, balance: 500)
  demand = demand_of(order, weekly(1000, tax: 200), sample_tables())
  expect (demand.current_ask(), demand.usual_ask()) == (70, 30)
}

test "an installment limits what's due, but never exceeds the balance" {
  order = an_order("A", 1, "creditor", balance: 80)
  expect order.usual_due() == 80
  expect Order { ..order, installment: 50 }.usual_due() == 50
  expect Order { ..order, installment: 100 }.usual_due() == 80
}

test "an order that the tables can't decide is refused" {
  expect under("alimony", weekly(1000)) fails :bad_order("A", :unknown_rule("alimony"))
  expect under("levy", Pay { ..weekly(1000), period: :monthly }) fails :bad_order(
    "A",
    :no_row(:monthly),
  )
  expect demand_of(
    an_order("A", 1, each("levy", "creditor"), current: 1),
    weekly(9),
    sample_tables(),
  ) fails :bad_order("A", :not_support)
}

fn later(rule: Str, earlier: Earlier, pay: Pay) -> Demand {
  demand_of(Order { ..an_order("A", 1, rule, balance: 5000), earlier }, pay, sample_tables())
}

test "a later paycheck protects only what the earlier ones left to protect" {
  exempted = Earlier { gross: 1000, disposable: 800, protected: 300 }
  bonus = later("levy", exempted, weekly(500, tax: 100))
  expect (bonus.disposable, bonus.protected, bonus.reach) == (400, 0, 400)

  // The floor of 217.50 applies until the period's pay passes 290.00.
  below_floor = Earlier { gross: 200, disposable: 200, protected: 200 }
  demands = [weekly(10), weekly(50), weekly(100)].map(pay => later("creditor", below_floor, pay))
  expect demands.map(demand => demand.protected) == [17.50, 17.50, 25]
  expect demands.map(demand => demand.reach) == [0, 32.50, 75]
}

test "a later paycheck reaches no more than its own net pay" {
  earlier = Earlier { gross: 1000, disposable: 1000, protected: 500 }
  expect later("support_50", earlier, weekly(400, health: 350)).reach == 50
}

test "a cap is on the period's pay so far, less what the order has taken" {
  earlier = Earlier { gross: 1000, disposable: 800, protected: 600, taken: 50 }
  expect later("loan", earlier, weekly(500, tax: 100)).cap == 130
  expect later("capped_support", earlier, weekly(500, tax: 100)).cap == 100
}

test "a period's pay may add up to the largest amount" {
  earlier = Earlier { gross: Money.units(Int.max_value() - 100) }
  expect later("support_50", earlier, weekly(1)).reach == 0.50
  expect later("support_50", earlier, weekly(1.01)) fails :pay_too_large
}
