// Makes a statement of any generated input, for the tests of what's written about one.
import ./order { Order }
import ./pay { Deduction, Pay }
import ./split { Sharing }
import ./statement { Statement, decide }
import ./tables { Rule, Tables }

pub data AnyPaycheck { pay: Pay, orders: List<(Order, Rule)>, sharing: Sharing }

// Each deduction or order that would have the paycheck refused is left out, so no input is wasted.
pub fn AnyPaycheck.decided(self) -> Statement {
  var pay = Pay { ..@pay, deductions: List<Deduction>() }
  for deduction in @pay.deductions {
    pay.deductions.push(deduction)
    if pay.net() is none { _ = pay.deductions.pop() }
  }

  var tables = Tables { sharing: @sharing, rules: Map() }, orders = List<Order>()
  for at, (order, rule) in @orders.first_items(8) {
    tables.rules["{at}"] = rule
    current = if rule.kind is :support { order.current } else { 0 }
    orders.push(Order { ..order, id: "{at}", rule: "{at}", rank: 1 + order.rank % 3, current })
    _ = decide(pay, orders, tables) catch _ { _ = orders.pop() }
  }

  decide(pay, orders, tables)
}
