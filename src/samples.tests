// Tables, pay and orders that several modules' tests use.
import json
import time { Date }
import ./formula { ByPeriod, Exemption, Formula }
import ./money { Amount }
import ./order { Order, Rank }
import ./pay { Deduction, Pay }
import ./split { Sharing }
import ./statement { Statement }
import ./tables { Rule, Tables }

const tables_file: Str = embed "../examples/tables.json"

// These are the example tables with four more rules, so a rule's name means the same in each test.
const samples: Tables = with_test_rules(json.decode_strict<Tables>(tables_file) catch _ { never })

fn with_test_rules(take tables: Tables) -> Tables {
  half = Rule { ..tables.rules["support"], protect: [:percent(50)] }
  exemption = Formula.exemption(ByPeriod { weekly: Exemption { base: 300, per_dependent: 100 } })
  tables.rules["support_50"] = half
  tables.rules["capped_support"] = Rule { ..half, cap: :percent_of_gross(10) }
  tables.rules["levy"] = Rule { kind: :levy, subtract: [:tax, :health], protect: [exemption] }
  tables.rules["loan"] = Rule { ..tables.rules["creditor"], cap: :percent_of_disposable(15) }
  tables
}

pub fn sample_tables(sharing: Sharing = :pro_rata) -> Tables { Tables { ..samples, sharing } }

pub fn closing_out(take tables: Tables, close_out: Amount, rules: [Str]) -> Tables {
  for rule in rules { tables.rules[rule].close_out = close_out }
  tables
}

pub fn weekly(gross: Amount, tax: Amount = 0, health: Amount = 0) -> Pay {
  deductions = [Deduction { kind: :tax, amount: tax }, Deduction { kind: :health, amount: health }]
  Pay { period: :weekly, gross, deductions }
}

pub fn an_order(id: Str, rank: Rank, rule: Str, current: Amount = 0, balance: Amount = 0) -> Order {
  Order { id, payee: "Payee {id}", rank, rule, current, balance }
}

pub fn debt(
  balance: Amount,
  installment: Amount? = none,
  id: Str = "CV",
  rank: Rank = 1,
  rule: Str = "creditor",
) -> Order {
  Order { ..an_order(id, rank, rule, balance: balance), installment }
}

pub fn support(
  current: Amount,
  balance: Amount = 0,
  installment: Amount? = none,
  id: Str = "CS",
  rank: Rank = 1,
  rule: Str = "support",
) -> Order {
  Order { ..an_order(id, rank, rule, current, balance), installment }
}

// Returns each remittance's current support, overdue amount, fee and balance left.
pub fn sent(statement: Statement) -> Text {
  statement.remittances
    .map(
      each => "{each.order_id} {plain([each.current, each.overdue, each.fee, each.balance_left])}"
    )
    .join(", ")
}

pub fn date(text: Str) -> Date { Date.parse(text) else panic("that isn't a date") }

pub fn plain(amounts: [Amount]) -> Text {
  amounts.map(amount => amount.text().without_trailing_zeros()).join(" ")
}
