import ./drawn { AnyPaycheck }
import ./money { Money }
import ./statement { decide }
import ./worksheet { Cause }

fn money(node: json.Node, name: Str) -> Money { node.at(name).decode<Money>() }

test "every figure in the JSON is the statement's own" (paycheck: AnyPaycheck) {
  statement = paycheck.decided()
  document = json.parse(statement_json(statement))
  root = document.root()
  expect money(root, "net_pay") == statement.pay.net()
  expect money(root, "withheld") == statement.awards.sum(award => award.withheld())
  expect money(root, "fees") == statement.awards.sum(award => award.fee)
  expect money(root, "take_home") == statement.take_home

  read_back = root.decode_strict<StatementJson>()
  expect read_back.remittances == statement.remittances

  entries = worksheet_of(statement)
  expect root.at("worksheet").items().count() == entries.size
  for at, entry in entries {
    written = root.at("worksheet").item(at)
    expect written.at("order_id").text() == entry.demand.order.id
    expect money(written, "disposable") == entry.demand.disposable
    expect money(written, "protected") == entry.demand.protected
    expect money(written, "reach") == entry.demand.reach
    cap = if written.at("cap").has_value() { money(written, "cap") } else { none }
    expect cap == entry.demand.cap

    expect read_back.worksheet[at].shortfalls.size == entry.shortfalls.size
    for i, shortfall in entry.shortfalls {
      ShortfallJson { part, due, paid, losses, pool } = read_back.worksheet[at].shortfalls[i]
      expect (part, due, paid) == (shortfall.part, shortfall.due, shortfall.paid)
      expect losses == shortfall.losses

      own = shortfall.pool
      expect (pool.reach, pool.asked, pool.orders) == (own.reach, own.asked, own.orders)
      expect pool.taken - own.taken_before_turn == own.taken_by_narrower
    }
  }
}

// The examples have no dependents, percent_of_rest, percent_of_gross or equal sharing.
const tables_json = `
  {"sharing": "equal", "rules": {
    "support": {"kind": "support", "subtract": ["tax"], "cap": {"percent_of_gross": 20}, "protect": [
      {"minimum_wage": {"hourly": 10, "hours_per_week": 30, "percent_of_rest": 50}}]},
    "levy": {"kind": "levy", "subtract": [], "close_out": 5, "protect": [
      {"exemption": {"semimonthly": {"base": 100, "per_dependent": 50}}}]}}}
  `

const paycheck_json = `
  {
    "pay": {"period": "semimonthly", "gross": 2000, "deductions": [
      {"kind": "tax", "amount": 350}, {"kind": "other", "amount": 50}]},
    "orders": [
      {"id": "A", "payee": "P", "rank": 1, "rule": "support", "current": 450, "balance": 0},
      {"id": "B", "payee": "Q", "rank": 1, "rule": "support", "current": 300, "balance": 0},
      {"id": "L", "payee": "R", "rank": 2, "rule": "levy", "balance": 2050, "dependents": 2},
      {"id": "M", "payee": "S", "rank": 2, "rule": "levy", "balance": 103, "installment": 100}]}
  `

const worksheet_json = `
  [
    {"order_id": "A", "disposable": 1650.00, "protected": 1150.00, "reach": 500.00, "cap": 400.00,
     "shortfalls": [{"part": "current", "due": 450.00, "paid": 250.00,
       "losses": [{"cause": "cap", "amount": 50.00}, {"cause": "shared", "amount": 150.00}],
       "pool": {"reach": 500.00, "taken": 0.00, "asked": 700.00, "orders": 2}}]},
    {"order_id": "B", "disposable": 1650.00, "protected": 1150.00, "reach": 500.00, "cap": 400.00,
     "shortfalls": [{"part": "current", "due": 300.00, "paid": 250.00,
       "losses": [{"cause": "shared", "amount": 50.00}],
       "pool": {"reach": 500.00, "taken": 0.00, "asked": 700.00, "orders": 2}}]},
    {"order_id": "L", "disposable": 2000.00, "protected": 200.00, "reach": 1600.00,
     "shortfalls": [{"part": "overdue", "due": 2050.00, "paid": 1000.00,
       "losses": [{"cause": "earnings", "amount": 50.00},
                  {"cause": "protected_earnings", "amount": 200.00},
                  {"cause": "net_pay", "amount": 200.00},
                  {"cause": "served_earlier", "amount": 500.00},
                  {"cause": "shared", "amount": 100.00}],
       "pool": {"reach": 1600.00, "taken": 500.00, "asked": 2150.00, "orders": 2}}]},
    {"order_id": "M", "disposable": 2000.00, "protected": 100.00, "reach": 1600.00,
     "shortfalls": [{"part": "overdue", "due": 103.00, "paid": 100.00,
       "losses": [{"cause": "remainder", "amount": 3.00}],
       "pool": {"reach": 1600.00, "taken": 500.00, "asked": 2150.00, "orders": 2}}]}
  ]
  `

test "a worksheet with every cause, from JSON to JSON" {
  paycheck = read_paycheck(paycheck_json)
  statement = decide(paycheck.pay, paycheck.orders, read_tables(tables_json))
  written = statement_json(statement)
  expect json.parse(written).at("worksheet").json() == json.parse(worksheet_json).root().json()

  shortfalls = worksheet_of(statement).flat_map(entry => entry.shortfalls)
  expect Cause.all.all(cause => shortfalls.any(shortfall => shortfall.has(cause)))
}
