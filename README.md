# Orders against a paycheck

Decides how much each support order, tax levy and creditor receives from one paycheck. You supply the pay, the deductions, the orders and your jurisdiction's tables. It returns the remittances, the take-home pay, and a worksheet for every order that went short. Give it [a run of paychecks](#a-run-of-paychecks), and it also carries the balances from one to the next, and keeps a ledger.

No law is built in, and the figures in examples/tables.json are only an illustration.

## The command

    stet build
    tmp/main examples/tables.json examples/paycheck.json

prints

    Paycheck, weekly
      Gross pay      1,000.00
      Deductions      -260.00
      Net pay          740.00
      Withheld        -198.00
      Fees              -2.00
      Take-home pay    540.00

    Remittances
      Order  Payee                      Send  Current  Overdue  Balance left   Fee
      CS-1   State Disbursement Unit  135.00   110.00    25.00      1,175.00  2.00
      CV-2   Acme Finance              63.00     0.00    63.00        437.00  0.00

    Worksheet for CV-2 (creditor, rank 2), to Acme Finance
      Gross pay                              1,000.00
      Deduction: tax                          -200.00
      Disposable earnings                      800.00
      Protected: 75% of disposable earnings   -600.00
      Within reach                             200.00
      Overdue: 500.00 due, 63.00 paid, 437.00 short
        300.00  would cut into the protected earnings
        137.00  didn't fit, since 137.00 was taken before its turn

Add `--json` for [the same as JSON](examples/statement.json), and give `-` to read the paycheck from standard input. It exits with 1 if it refuses the input, 2 for a wrong command line or a file that it can't read, and 3 if the output couldn't be written.

## The library

`decide` in src/statement.stet takes plain values and reads no files. It returns a `Statement`, or fails with a `Refusal`. `decide_run` in src/run.stet takes a list of `Payday` and one of `DatedOrder`, and returns a `Run` of statements and a ledger, or fails with a `RunRefusal`. `worksheet_of` in src/worksheet.stet explains a statement's shortfalls, src/report.stet writes them as text, and src/formats.stet has the JSON.

```stet
import ./order { Order }
import ./pay { Deduction, Pay }
import ./statement { decide }
import ./tables { Rule, Tables }

test "a creditor gets a quarter of disposable earnings" {
  var tables = Tables { sharing: :pro_rata, rules: Map() }
  tables.rules["creditor"] = Rule { kind: :creditor, subtract: [:tax], protect: [:percent(75)] }
  pay = Pay { period: :weekly, gross: 1000, deductions: [Deduction { kind: :tax, amount: 200 }] }
  order = Order { id: "CV-2", payee: "Acme", rank: 1, rule: "creditor", balance: 500 }

  statement = decide(pay, [order], tables)
  expect statement.remittances[0].amount == 200 and statement.take_home == 600
}
```

## How it decides

1. An order's rule gives its *disposable earnings*, and the part of them that's *protected*. The rest, up to net pay, is the order's *reach*.
2. Ranks are served from 1 up. All that's been taken already counts against an order's reach.
3. Within a rank, current support comes first, then overdue amounts, then any remainders, and then the employer's fees.
4. Orders of one rank share a shortage pro rata or equally. If that would take some past their own reach, they share what they can reach, and the others share the rest.
5. If an order's *usual payment* toward its balance would leave no more than its rule's `close_out`, that *remainder* is due too, as part of the same payment and with the one fee. So with a `close_out` of 5.00, a debt of 53.00 with an installment of 50.00 is finished in one go. An order that would get nothing toward its balance isn't closed out.
6. A remainder takes only what lowers none of its rank's usual payments, and stops at the order's reach and cap. Remainders that compete share as the tables say. The worksheet explains any that doesn't fit.

Two things to watch for:
- **A remainder can cost a lower rank's current support,** unless the support orders have one rank. A lower rank sees it as taken, like any other payment.
- **After a single paycheck, add any unpaid current support to the balance left.** The remittance leaves it out, and the worksheet shows how much went short. A run does this for you.

[NOTES.md](NOTES.md) has the rules that must always hold, and the finer ones.

## The worksheet

Each cent that an order didn't get is put down to the first of these that stops it.

| The JSON's `cause` | The amount |
|-|-|
| `cap` | is over the order's cap |
| `earnings` | is beyond this paycheck's disposable earnings |
| `protected_earnings` | would cut into the protected earnings |
| `net_pay` | isn't in the paycheck, after the other deductions |
| `served_earlier` | didn't fit, since money was taken before its turn, or by orders of its rank that reach less. The printed worksheet says how much of each |
| `remainder` | is a remainder, and didn't fit after its rank's usual payments. These are the cents beyond the installment that only its rank's overdue payments keep out |
| `shared` | was lost in sharing with orders of its rank |

## The input

The [paycheck](examples/paycheck.json) has `pay` and `orders`. The pay's `period` is `weekly`, `biweekly`, `semimonthly` or `monthly`. A deduction's `kind` is `tax`, `required` (by law), `health`, `retirement`, `union_dues` or `other`.

| An order's field | Meaning |
|-|-|
| `id`, `payee` | Its name, which no other order has, and who is paid |
| `rank` | 1 is the highest |
| `rule` | The name of a rule in the tables |
| `balance` | All that's overdue: arrears, unpaid tax or a judgment. It may be 0 |
| `installment`, optional | The most of the balance that's due in one pay period. Without it, all is due |
| `current`, optional | Current support for this pay period |
| `dependents`, optional | How many an exemption allows for |

The [tables](examples/tables.json) have `sharing`, which is `pro_rata` or `equal`, and `rules` by name. Write a rule for each variation, such as a filing status or a second family.

| A rule's field | Meaning |
|-|-|
| `kind` | `support`, `levy` or `creditor` |
| `subtract` | The kinds of deduction that come off gross pay to give disposable earnings |
| `protect` | Formulas. The one that protects the most applies |
| `cap`, optional | `percent_of_disposable` or `percent_of_gross`: the most for one order and its fee, whatever the others take |
| `fee`, optional | What the employer charges the employee for a remittance |
| `close_out`, optional | The largest remainder of a balance that's withheld along with an overdue payment. Without it, 0 |

| Formula | It protects |
|-|-|
| `percent` | That much of disposable earnings |
| `minimum_wage` | `hours_per_week` at `hourly`, for each week of the period, and optionally `percent_of_rest` |
| `exemption` | `base`, and `per_dependent` for each dependent, from the pay period's row |
| `brackets` | Each bracket's `percent` of the earnings from its `over` up to the next, from the pay period's row |

## A run of paychecks

    tmp/main examples/tables.json examples/run.json

prints [each paycheck's statement under its date](examples/run.txt), and then the ledger:

      Order  Payee                    Opening balance  Current due    Paid  Fees  Closing balance
      CS     State Disbursement Unit         1,200.00       220.00  135.00  2.00         1,285.00
      TX     Tax Office                      5,000.00         0.00  763.00  0.00         4,237.00

With `--json` it prints `statements`, each as above plus `period_end` and `not_in_force`, and `ledger`, whose lines have `order_id`, `payee`, `opening_balance`, `current_due`, `paid`, `fees` and `closing_balance`.

The [input](examples/run.json) has `paychecks` in place of `pay`. Each is a pay with a `period_end`, its period's last day, as YYYY-MM-DD. That repeats the one before, for another paycheck in the same period, or else ends the next period. Enter unpaid leave as a paycheck of 0. An order may have the dates `starts` and `ends`, and is in force for each period that ends between them, both included. Each statement ends with a line for each order that isn't, by rank and then id, such as "TX isn't in force: it ended on 2027-01-08." In the JSON, `not_in_force` lists their ids.

- `balance` is the opening balance, and overdue payments lower it.
- `current` and `installment` fall due once a period. Current support that's unpaid when the period closes joins the balance.
- A rule applies to the period's pay so far. So a later paycheck protects only what the earlier ones left to protect, and has only what they left of a cap. The printed worksheet shows these steps. In the JSON, `disposable`, `protected`, `reach` and `cap` are that paycheck's own.
- **List a period's paychecks as they were paid,** since their order can change what's taken.
- Only what's taken from a paycheck counts against its reach. So **two paychecks in one period can leave the employee less than one of their sum would.** With the example tables, from 200.00 and then 100.00, rank 2 support takes 120.00 and then a rank 1 creditor 75.00, which leaves 105.00. One paycheck of 300.00 would leave 120.00.

## What's proved, and what's tested

Proved of `decide`, for all pay, orders and tables:
- It always ends, and it never panics or overflows, given the memory.
- It accepts a paycheck exactly when:
  - the deductions fit in gross pay, and the ids differ,
  - each order has a known rule with figures for the pay period, and only support orders have current support, and
  - what's due (with any remainder), what's protected and the period's pay each fit in 64 bits of cents.
- Withholdings, fees and take-home pay add up to net pay, to the cent, and none is negative.
- Each payment and fee stays within its order's reach, together with all that was served before it. Among orders that share, the narrower reach counts as served first, so their total may pass it.
- An order's reach never includes earnings that a formula in its rule protects, even by rounding. Take-home pay can still be less than what's protected, since deductions that the rule doesn't subtract come out of it, and another order may reach further.
- Limits don't stack: everything that's taken from one paycheck fits within the reach of a single order that was paid.
- Each formula and cap comes to just the amount described, and the most protective formula is the one applied.
- No order gets more than its current support, balance or cap allows, or more than its installment unless it's being closed out. An order that gets nothing costs no fee. Any other fee is charged as far as there's room.
- A remainder is due just when the order's usual payment toward its balance is more than nothing, and would leave at most `close_out`. The usual payment is its fair share when no order of its rank asks for a remainder.
- No order gets less than its usual payment, whichever orders of its rank are closed out. That's measured after the higher ranks, whose remainders do count against it.
- Closing out adds at most `close_out` to what's due. It adds nothing if the installment is 0, or the rule has no `close_out`.
- When there's money to spare, an order whose installment would leave at most `close_out` is paid off, unless the installment is 0 or its cap stops it. There's money to spare if its reach is more than what the higher ranks took, plus all that its own rank could ask.
- Adding a lower-ranked order leaves what each higher one receives exactly as it was. The paycheck is still accepted, unless the new order has a mistake of its own or makes the total due too large.
- An order goes short only if its cap stops it, or its whole reach went to higher ranks, their fees and orders of its own rank. For current support, no overdue amount of its own rank counts toward that.
- Orders of one rank share a shortage as the tables say, first for current support, then for their usual payments, and then for their remainders:
  - If they all have one reach, each pro rata share is less than a cent from exact. In equal sharing, no order gets over a cent more than one that goes short.
  - Any two with the same reach are treated alike, whatever the others reach. Pro rata, they get the same part of their asks, to within a cent each.
  - Two with different reaches are treated alike too, unless the narrower reach, or one between the two, is used up.
- How the orders are listed changes nothing that any of them receives, and no fee.

Proved of `decide_run`, whenever it accepts a run:
- Each statement is what `decide` gives for that paycheck, and the orders in force as they then stand. So all of the above holds on each paycheck by itself. It needn't hold of a period's total: [two paychecks can leave the employee less](#a-run-of-paychecks) than one of their sum would.
- Each statement lists every order that isn't in force, and no other. Their order, and the date that's given for each, are only tested.
- Every order has one line in the ledger. Its opening balance plus current support due, less what was paid, is its closing balance, to the cent, and never negative. What was paid and the fees are the totals of its remittances, and current support fell due once for each period in which it was in force.
- A period's later paychecks owe only what's still unpaid of its current support, its installment and any remainder.
- A later paycheck's protected earnings and cap are those of the period's pay so far, less what the earlier paychecks protected or took of the cap. Keeping those running totals is only tested.
- Support that's unpaid when its period closes is still owed. Opening the next period is only tested: that support joins the balance, the usual installment is due again, and the running totals go back to 0.
- However many paychecks a period has, an order's overdue payments from them pass its installment by no more than `close_out`.
- Adding paychecks at the end changes no earlier statement, and adding a lower-ranked order changes nothing that a higher one receives from any paycheck. Both compare two runs that are accepted.
- Its periods and dates are in sequence, and no order has a mistake, even one that's never in force.

It's also proved that `decide_run` always ends, and never panics or overflows, given the memory.

Proved of `worksheet_of`, whenever it returns: each order that went short has an entry, whose losses add up to what it's missing. Each cent is put down to the first limit that stops it, going by the figures of the order's pool. No shortfall blames protected earnings for more than is protected of that paycheck.

Also only tested:
- That an order with a narrower reach doesn't do better than a wider one of its rank, when a reach is used up. Pro rata, the test allows a cent for each order, as [NOTES.md](NOTES.md) explains.
- That adding an order whose reach the higher ranks have used up changes nothing that any other receives from that paycheck.
- That the usual payment is, to the odd cent, what the order would get if its rank's rules had no `close_out`.
- That when money is short, a payment leaves a balance within `close_out` only if the order's cap or reach is used up, and that a remainder takes every cent that its own reach and its rank's wider ones can spare.
- Which order gets an odd cent, and which formula is named when two protect the same.
- That a pool's figures, which the worksheet quotes, are those of the orders that shared it, and that the report tells what went before an order's turn from what went to its equals.
- That each pay period reads its own row of a table, and has the right number of weeks.
- That a sound run is accepted, and that the ledger is sorted by rank and id.
- That how a run's orders are listed changes nothing in its ledger.
- Which reason a refusal gives, and which paycheck or order it names.
- Reading the JSON, writing the JSON and the report, and the command's exit codes. The statement's amounts are read back from both, on generated paychecks and tables.

The tests include a clerk's calculation by hand, of one paycheck and of a run, and a model that deals out one cent at a time. The input's own limits, such as no negative amount, are checked at run time. So is the arithmetic of the worksheet and the report, where a `Statement` that didn't come from `decide` could cause a panic.
