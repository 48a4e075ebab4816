// Tables, pay and orders that several modules' tests use.
import time { Date }
import ./formula { ByPeriod, Exemption, Formula, MinimumWage }
import ./money { Amount, Money }
import ./order { Order, Rank }
import ./pay { Deduction, Pay }
import ./split { Sharing }
import ./tables { Rule, Tables }

pub fn sample_tables(sharing: Sharing = :pro_rata) -> Tables {
  floor = Formula.minimum_wage(MinimumWage { hourly: 7.25, hours_per_week: 30 })
  exemption = Formula.exemption(ByPeriod { weekly: Exemption { base: 300, per_dependent: 100 } })
  support = Rule { kind: :support, subtract: [:tax], protect: [:percent(50)], fee: 2 }
  creditor = Rule { kind: :creditor, subtract: [:tax], protect: [:percent(75), floor], fee: 5 }

  var rules = Map<Text, Rule>()
  rules["support"] = support
  rules["support_60"] = Rule { ..support, protect: [:percent(40)] }
  rules["levy"] = Rule { kind: :levy, subtract: [:tax, :health], protect: [exemption] }
  rules["creditor"] = creditor
  rules["loan"] = Rule { ..creditor, cap: :percent_of_disposable(15) }
  rules["capped_support"] = Rule { ..support, cap: :percent_of_gross(10) }
  Tables { sharing, rules }
}

pub fn closing_out(take tables: Tables, close_out: Amount, rules: [Str]) -> Tables {
  for rule in rules { tables.rules[rule].close_out = close_out }
  tables
}

// Returns tables in which each order has a rule to itself, named by its place in the list. Each
// pair is a sample rule's name, and its close_out in cents.
pub fn own_rules(rules: [(Str, Int)], sharing: Sharing) -> Tables {
  samples = sample_tables()
  var tables = Tables { sharing, rules: Map() }
  for at, (name, cents) in rules {
    tables.rules["{at}"] = Rule { ..samples.rules[name], close_out: Money.units(cents) }
  }

  tables
}

pub fn weekly(gross: Amount, tax: Amount = 0, health: Amount = 0) -> Pay {
  deductions = [Deduction { kind: :tax, amount: tax }, Deduction { kind: :health, amount: health }]
  Pay { period: :weekly, gross, deductions }
}

pub fn an_order(id: Str, rank: Rank, rule: Str, current: Amount = 0, balance: Amount = 0) -> Order {
  Order { id, payee: "Payee {id}", rank, rule, current, balance }
}

pub fn date(text: Str) -> Date { Date.parse(text) else panic("that isn't a date") }

pub fn plain(amounts: [Amount]) -> Text {
  amounts.map(amount => amount.text().without_trailing_zeros()).join(" ")
}
