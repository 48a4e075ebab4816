// Small last balances, under the sample tables with a close_out of 5.00 on some rules.
import json
import ./formats { statement_json }
import ./order { Order }
import ./pay { Pay }
import ./report { report }
import ./samples { closing_out, debt, plain, sample_tables, sent, support, weekly }
import ./split { Sharing }
import ./statement { Statement, decide }
import ./tables { Tables }
import ./worksheet { worksheet_of }

fn closing(rules: [Str]) -> Tables { closing_out(sample_tables(), 5, rules) }

// By default, a creditor reaches 200.00 and support 480.00.
fn decided(
  orders: [Order],
  pay: Pay = weekly(1000, tax: 200),
  sharing: Sharing = :pro_rata,
) -> Statement {
  decide(pay, orders, Tables { ..closing(["creditor", "support"]), sharing })
}

// Returns what was due for each shortfall, and its losses.
fn short(statement: Statement) -> List<Text> {
  worksheet_of(statement).flat_map(entry => entry.shortfalls.map(shortfall => {
    losses = shortfall.losses.map(loss => "{loss.cause.name} {plain([loss.amount])}")
    "{entry.demand.order.id} {plain([shortfall.due])}: {losses.join(", ")}"
  }))
}

test "the last 3.00 goes with the installment" {
  statement = decided([debt(53, 50)])
  expect sent(statement) == "CV 0 53 5 0" and statement.take_home == 742 and short(statement) == []

  without = decide(weekly(1000, tax: 200), [debt(53, 50)], closing([]))
  expect sent(without) == "CV 0 50 5 3" and without.take_home == 745
}

test "a remainder may be as much as close_out, and no more" {
  expect sent(decided([debt(55, 50)])) == "CV 0 55 5 0"
  expect sent(decided([debt(55.01, 50)])) == "CV 0 50 5 5.01"
    and short(decided([debt(55.01, 50)])) == []
  expect sent(decided([debt(48, 50)])) == "CV 0 48 5 0"
}

test "a lower rank sees a remainder as taken" {
  statement = decided([support(110, 29, 25), debt(500, rank: 2)])
  expect sent(statement) == "CS 110 29 2 0, CV 0 59 0 441" and statement.take_home == 600
}

test "a remainder can cost a lower rank's current support, but not an equal's" {
  first = support(50, 29, 25, id: "CS1")
  lower = decided([first, support(73, id: "CS2", rank: 2)], weekly(250))
  expect sent(lower) == "CS1 50 29 2 0, CS2 69 0 0 0" and lower.take_home == 100

  equal = decided([first, support(73, id: "CS2")], weekly(250))
  expect sent(equal) == "CS1 50 27 0 2, CS2 73 0 0 0" and equal.take_home == 100
}

test "suspended arrears aren't closed out" {
  statement = decided([support(110, 4, installment: 0)])
  expect sent(statement) == "CS 110 0 2 4" and statement.take_home == 688 and short(statement) == []
}

test "each order is closed out by its own rule" {
  statement = decided([debt(52, 50), debt(52, 50, id: "SL", rule: "student_loan")])
  expect sent(statement) == "CV 0 52 5 0, SL 0 50 0 2" and statement.take_home == 693
}

test "a levy is closed out too" {
  levy = debt(53, 50, id: "TX", rule: "levy_single")
  expect sent(decide(weekly(800), [levy], closing(["levy_single"]))) == "TX 0 53 0 0"
}

test "a remainder never cuts into protected earnings" {
  statement = decided([debt(53, 50)], weekly(268.50))
  expect sent(statement) == "CV 0 51 0 2" and short(statement) == ["CV 53: protected_earnings 2"]

  at_reach = decided([debt(203, each(none, 200, 201))])
  expect sent(at_reach) == "CV 0 200 0 3" and short(at_reach) == ["CV 203: protected_earnings 3"]
}

const shortfalls_json = `
  [{"part": "overdue", "due": 53.00, "paid": 51.00,
    "losses": [{"cause": "protected_earnings", "amount": 2.00}],
    "pool": {"reach": 51.00, "taken": 0.00, "asked": 50.00, "orders": 1}}]
  `

test "a pool leaves out the remainder" {
  document = json.parse(statement_json(decided([debt(53, 50)], weekly(268.50))))
  expect document.at("worksheet").item(0).at("shortfalls").json()
    == json.parse(shortfalls_json).root().json()
}

test "a remainder never passes the cap" {
  loan = debt(123, 119, id: "SL", rule: "student_loan")
  statement = decide(weekly(800), [loan], closing(["student_loan"]))
  expect sent(statement) == "SL 0 120 0 3" and short(statement) == ["SL 123: cap 3"]
}

test "a remainder comes after its rank's current support, and before the fee" {
  statement = decided([debt(53, 50), support(149)])
  expect sent(statement) == "CV 0 51 0 2, CS 149 0 2 0"
  expect sent(decided([debt(198, 195)])) == "CV 0 198 2 0"
}

test "a remainder waits for its equal's usual payment" {
  sharing = each(Sharing.all)
  statement = decided([debt(53, 50), debt(150, id: "X")], sharing: sharing)
  expect sent(statement) == "CV 0 50 0 3, X 0 150 0 0" and statement.take_home == 600
  expect short(statement) == ["CV 53: remainder 3"]
  expect report(statement).ends_with("""
      Overdue: 53.00 due, 50.00 paid, 3.00 short
        3.00  is a remainder, and didn't fit after its rank's usual payments

    """)

  expect sent(decided([debt(53, 50), debt(149, id: "X")], sharing: sharing))
    == "CV 0 51 0 2, X 0 149 0 0"

  both_fit = decided([debt(53, 50), debt(147, id: "X")], sharing: sharing)
  expect sent(both_fit) == "CV 0 53 0 0, X 0 147 0 0" and short(both_fit) == []
}

test "remainders share what the usual payments leave" {
  orders = [debt(53, 50), debt(149, 148, id: "X")]
  expect sent(decided(orders)) == "CV 0 51.5 0 1.5, X 0 148.5 0 0.5"
  expect short(decided(orders)) == ["CV 53: remainder 1.5", "X 149: remainder 0.5"]
  expect sent(decided(orders, sharing: :equal)) == "CV 0 51 0 2, X 0 149 0 0"
}

test "a remainder takes only what an equal that reaches further can spare" {
  roomy = decided([debt(53, 50), support(0, balance: 300)])
  expect sent(roomy) == "CV 0 53 0 0, CS 0 300 2 0" and roomy.take_home == 445

  tight = decided([debt(53, 50), support(0, balance: 430)])
  expect sent(tight) == "CV 0 50 0 3, CS 0 430 0 0" and tight.take_home == 320
  expect short(tight) == ["CV 53: remainder 3"]
}

test "only the cents beyond the installment are called a remainder" {
  statement = decided([debt(53, 50), debt(150, id: "X")], weekly(996, tax: 200))
  expect sent(statement) == "CV 0 49.75 0 3.25, X 0 149.25 0 0.75"
  expect short(statement) == ["CV 53: remainder 3, shared 0.25", "X 150: shared 0.75"]
  expect report(statement).contains("2 orders asked for 200.00, and split 199.00 pro rata")
}

test "a remainder that current support keeps out isn't put down to the usual payments" {
  expect short(decided([debt(53, 50), debt(1, id: "X"), support(148)]))
    == ["CV 53: already_taken 1, remainder 1"]
}

test "a remainder that an equal with less reach keeps out is still called one" {
  arrears = support(0, 283, 279)
  statement = decided([arrears, debt(900, id: "X")])
  expect sent(statement) == "X 0 200 0 700, CS 0 280 0 3"
  expect short(statement)[1] == "CS 283: remainder 3"
}

test "no remainder is due when the payment would leave more than close_out, or is nothing" {
  statement = decided([debt(53, 50), debt(500, 50, id: "X")], weekly(277.50))
  expect sent(statement) == "CV 0 30 0 23, X 0 30 0 470"
  expect short(statement) == ["CV 50: shared 20", "X 50: shared 20"]
  expect short(decided([debt(4, 1)], weekly(200))) == ["CV 1: protected_earnings 1"]
}
