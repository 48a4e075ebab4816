// Generated pay and orders that several modules' tests use.
import ./money { Amount, Money }
import ./order { Order }
import ./pay { Deduction, Pay }
import ./samples { an_order, sample_tables, weekly }
import ./split { Sharing }
import ./statement { Statement, decide }
import ./tables { Rule, Tables }

pub type Cents = Int where 0 <= it <= 60_000
pub type Few = Int where 0 <= it <= 2

pub fn dollars(cents: Int) -> Amount { Money.units(cents) }

// A week's pay, of a size that the sample rules' floors and exemptions matter to.
pub data Wages { net: Cents, tax: Cents, health: Cents }

pub fn Wages.gross(self) -> Int { @net + @tax + @health }

pub fn Wages.pay(self, bonus: Cents = 0) -> Pay {
  weekly(dollars(@gross() + bonus), dollars(@tax), dollars(@health))
}

// Some of the sample rules, with their fees in cents for the calculations by hand.
pub table RuleName | usual_fee: Int {
  support_50       | 200
  support          | 200
  capped_support   | 200
  levy             | 0
  creditor         | 500
  loan             | 500
}

// An order under one of those rules, with a close_out of its own.
pub data Drawn {
  rule: RuleName,
  rank: Few,
  current: Cents,
  balance: Cents,
  installment: Cents?,
  close_out: Cents?,
  dependents: Few,
}

pub fn Drawn.support(self) -> Int {
  if @rule.name.contains("support") { @current } else { 0 }
}

// `at` is the order's place in its list, which is both its id and its rule's name in `tables_for`.
pub fn Drawn.order(self, at: Int, rank: Int) -> Order {
  Order {
    ..an_order("{at}", rank, "{at}", dollars(@support()), dollars(@balance)),
    installment: @installment.map(cents => dollars(cents)),
    dependents: @dependents,
  }
}

pub fn tables_for(drawn: [Drawn], sharing: Sharing) -> Tables {
  samples = sample_tables()
  var tables = Tables { sharing, rules: Map() }
  for at, order in drawn {
    close_out = dollars(order.close_out else 0)
    tables.rules["{at}"] = Rule { ..samples.rules[order.rule.name], close_out }
  }

  tables
}

// Any input at all, for the tests of what's written about a statement.
pub data AnyPaycheck { pay: Pay, orders: List<(Order, Rule)>, sharing: Sharing }

// Each deduction or order that would have the paycheck refused is left out, so no input is wasted.
pub fn AnyPaycheck.decided(self) -> Statement {
  var pay = Pay { ..@pay, deductions: List<Deduction>() }
  for deduction in @pay.deductions {
    pay.deductions.push(deduction)
    if pay.net() is none { _ = pay.deductions.pop() }
  }

  var tables = Tables { sharing: @sharing, rules: Map() }, orders = List<Order>()
  for at, (order, rule) in @orders.first_items(8) {
    tables.rules["{at}"] = rule
    current = if rule.kind is :support { order.current } else { 0 }
    orders.push(Order { ..order, id: "{at}", rule: "{at}", rank: 1 + order.rank % 3, current })
    _ = decide(pay, orders, tables) catch _ { _ = orders.pop() }
  }

  decide(pay, orders, tables)
}
