# Orders against a paycheck

This program is for a payroll clerk who holds several garnishments, which are legal orders to withhold wages, against one employee. It decides how much each support order, tax levy and creditor receives from a paycheck.

You supply the pay, the deductions, the orders and your jurisdiction's tables. It returns the remittances, the take-home pay, and a worksheet that explains every order that went short. If you give it [a run of paychecks](#a-run-of-paychecks), it also carries the balances from one to the next, and keeps a ledger. It's a library, with a small command that drives it.

No law is built in, and the figures in examples/tables.json are only an illustration.

## Deciding a paycheck

From the top of the project, build the command, and give it the tables and a paycheck:

    stet build
    tmp/main examples/tables.json examples/paycheck.json

It prints this statement:

    Paycheck, weekly
      Gross pay      1,000.00
      Deductions      -260.00
      Net pay          740.00
      Withheld        -198.00
      Fees              -2.00
      Take-home pay    540.00

    Remittances
      Order  Payee                      Send  Current  Overdue  Balance left   Fee
      CS-1   State Disbursement Unit  135.00   110.00    25.00      1,175.00  2.00
      CV-2   Acme Finance              63.00     0.00    63.00        437.00  0.00

    Worksheet for CV-2 (creditor, rank 2), to Acme Finance
      Gross pay                              1,000.00
      Deduction: tax                          -200.00
      Disposable earnings                      800.00
      Protected: 75% of disposable earnings   -600.00
      Within reach                             200.00
      Overdue: 500.00 due, 63.00 paid, 437.00 short
        300.00  would cut into the protected earnings
        137.00  didn't fit, since 137.00 was taken before its turn

Add `--json` for [the same as JSON](examples/statement.json), and give `-` to read the paycheck from standard input. It exits with 1 if it refuses the input, 2 for a wrong command line or a file that it can't read, and 3 if the output couldn't be written.

## What to watch for

- **After a single paycheck, add any unpaid current support to the balance left.** The remittance leaves it out, and the worksheet shows how much went short. A run does this for you.
- **Finishing off a small balance can cost a lower rank's current support,** unless the support orders have one rank. A lower rank sees that [remainder](#how-it-decides) as taken, like any other payment.
- **In a run, list a period's paychecks as they were paid,** since their order can change what's taken.
- **Two paychecks in one period can leave the employee less than one of their sum would,** since only what's taken from a paycheck counts against its limits. With the example tables, from 200.00 and then 100.00, rank 2 support takes 120.00 and then a rank 1 creditor 75.00, which leaves 105.00. One paycheck of 300.00 would leave 120.00.
- **Take-home pay can be less than the protected earnings.** Deductions that an order's rule doesn't subtract come out of them, and another order's rule may protect less.

## How it decides

1. An order's rule gives its *disposable earnings*, and the part of them that's *protected*. The rest, up to net pay, is the order's *reach*.
2. Ranks are served from 1 up. All that's been taken already counts against an order's reach.
3. Within a rank, current support comes first, then each order's *usual payment* toward its balance, then any remainders, and then the employer's fees.
4. Orders of one rank share a shortage pro rata or equally. If that would take some past their own reach, they share what they can reach, and the others share the rest.
5. If an order's usual payment would leave no more than its rule's `close_out`, that *remainder* is due too, as part of the same payment and with the one fee. So with a `close_out` of 5.00, a debt of 53.00 with an installment of 50.00 is finished in one go. An order that would get nothing toward its balance isn't closed out.
6. A remainder takes only what lowers none of its rank's usual payments, and stops at the order's reach and cap. Remainders that compete share as the tables say. The worksheet explains any that doesn't fit.

[NOTES.md](NOTES.md) has the rules that must always hold, and the finer ones.

## The worksheet

Each cent that an order didn't get is put down to the first of these that stops it.

| The JSON's `cause` | The amount |
|-|-|
| `cap` | is over the order's cap |
| `earnings` | is beyond this paycheck's disposable earnings |
| `protected_earnings` | would cut into the protected earnings |
| `net_pay` | isn't in the paycheck, after the other deductions |
| `served_earlier` | didn't fit, since money was taken before its turn, or by orders of its rank that reach less. The printed worksheet says how much of each |
| `remainder` | is a remainder, and didn't fit after its rank's usual payments. These are the cents beyond the installment that only its rank's overdue payments keep out |
| `shared` | was lost in sharing with orders of its rank |

## The input

The [paycheck](examples/paycheck.json) has `pay` and `orders`. The pay's `period` is `weekly`, `biweekly`, `semimonthly` or `monthly`. A deduction's `kind` is `tax`, `required` (by law), `health`, `retirement`, `union_dues` or `other`.

| An order's field | Meaning |
|-|-|
| `id`, `payee` | Its name, which no other order has, and who is paid |
| `rank` | 1 is the highest |
| `rule` | The name of a rule in the tables |
| `balance` | All that's overdue: arrears, unpaid tax or a judgment. It may be 0 |
| `installment`, optional | The most of the balance that's due in one pay period. Without it, all is due |
| `current`, optional | Current support for this pay period |
| `dependents`, optional | How many an exemption allows for |

The [tables](examples/tables.json) have `sharing`, which is `pro_rata` or `equal`, and `rules` by name. Write a rule for each variation, such as a filing status or a second family.

| A rule's field | Meaning |
|-|-|
| `kind` | `support`, `levy` or `creditor` |
| `subtract` | The kinds of deduction that come off gross pay to give disposable earnings |
| `protect` | Formulas. The one that protects the most applies |
| `cap`, optional | `percent_of_disposable` or `percent_of_gross`: the most for one order and its fee, whatever the others take |
| `fee`, optional | What the employer charges the employee for a remittance |
| `close_out`, optional | The largest remainder of a balance that's withheld along with an overdue payment. Without it, 0 |

| Formula | It protects |
|-|-|
| `percent` | That much of disposable earnings |
| `minimum_wage` | `hours_per_week` at `hourly`, for each week of the period, and optionally `percent_of_rest` |
| `exemption` | `base`, and `per_dependent` for each dependent, from the pay period's row |
| `brackets` | Each bracket's `percent` of the earnings from its `over` up to the next, from the pay period's row |

## A run of paychecks

The same command decides several paychecks in turn:

    tmp/main examples/tables.json examples/run.json

It prints [each paycheck's statement under its date](examples/run.txt), and then the ledger:

      Order  Payee                    Opening balance  Current due    Paid  Fees  Closing balance
      CS     State Disbursement Unit         1,200.00       220.00  135.00  2.00         1,285.00
      TX     Tax Office                      5,000.00         0.00  763.00  0.00         4,237.00

With `--json` it prints `statements`, each as above plus `period_end` and `not_in_force`, and `ledger`, whose lines have `order_id`, `payee`, `opening_balance`, `current_due`, `paid`, `fees` and `closing_balance`.

The [input](examples/run.json) has `paychecks` in place of `pay`. Each is a pay with a `period_end`, its period's last day, as YYYY-MM-DD. That repeats the one before, for another paycheck in the same period, or else ends the next period. Enter unpaid leave as a paycheck of 0. An order may have the dates `starts` and `ends`, and is in force for each period that ends between them, both included. Each statement ends with a line for each order that isn't, by rank and then id, such as "TX isn't in force: it ended on 2027-01-08." In the JSON, `not_in_force` lists their ids.

- `balance` is the opening balance, and overdue payments lower it.
- `current` and `installment` fall due once a period. Current support that's unpaid when the period closes joins the balance.
- A rule applies to the period's pay so far. So a later paycheck protects only what the earlier ones left to protect, and has only what they left of a cap. The printed worksheet shows these steps. In the JSON, `disposable`, `protected`, `reach` and `cap` are that paycheck's own.

## The library

`decide` in src/statement.stet takes plain values and reads no files. It returns a `Statement`, or fails with a `Refusal`. `decide_run` in src/run.stet takes a list of `Payday` and one of `DatedOrder`, and returns a `Run` of statements and a ledger, or fails with a `RunRefusal`. `worksheet_of` in src/worksheet.stet explains a statement's shortfalls, src/report.stet writes them as text, and src/formats.stet has the JSON.

```stet
import ./order { Order }
import ./pay { Deduction, Pay }
import ./statement { decide }
import ./tables { Rule, Tables }

test "a creditor gets a quarter of disposable earnings" {
  var tables = Tables { sharing: :pro_rata, rules: Map() }
  tables.rules["creditor"] = Rule { kind: :creditor, subtract: [:tax], protect: [:percent(75)] }
  pay = Pay { period: :weekly, gross: 1000, deductions: [Deduction { kind: :tax, amount: 200 }] }
  order = Order { id: "CV-2", payee: "Acme", rank: 1, rule: "creditor", balance: 500 }

  statement = decide(pay, [order], tables)
  expect statement.remittances[0].amount == 200 and statement.take_home == 600
}
```

A paycheck passes through src/demand.stet, which works out each order's limits, src/waterfall.stet, which goes down the ranks, and src/rank.stet, which serves one of them. The top of src/order.stet explains how amounts are named. To check a change, run `stet prove` and `stet test --scripts`.

## What's proved

The prover has checked these for all pay, orders and tables. They're about the library's answers, and hold on each paycheck, alone or in a run. They needn't hold of a period's total.

- **Every cent is accounted for.** Withholdings, fees and take-home pay add up to net pay, and none is negative.
- **No order or fee cuts into the earnings that are protected from it,** even by rounding. Each formula and cap comes to just the amount described, and the most protective formula applies. Limits don't stack: all that's taken fits within the reach of one order that was paid.
- **No order collects more than it's owed.** It gets no more than its current support, balance and cap allow, and passes its installment only when it's closed out. An order that gets nothing costs no fee, and any other fee is charged as far as there's room.
- **A lower-ranked order never changes what a higher one receives.** How the orders are listed changes no payment or fee either.
- **An order goes short only if its cap or its reach is used up.** Only higher ranks, their fees and its own rank's payments can use up its reach, and its rank's overdue amounts never count against current support.
- **Equals share a shortage as the tables say,** first for current support, then for usual payments and then for remainders. Two with the same reach are treated alike, to within a cent each. So are two with different reaches, unless the narrower, or one between them, is used up.
- **Closing out takes little, and lowers no usual payment of its rank.** A remainder is due just when the usual payment is more than nothing and would leave at most `close_out`. If the order's cap allows, and its reach has room to spare for the higher ranks and all that could be due to its own, an order within `close_out` of its last installment is paid off. An installment of 0 is never closed out.
- **The worksheet explains every missing cent.** Each is put down to the first limit that stops it, going by the recorded figures of what was taken. Protected earnings are never blamed for more than is protected.
- **A paycheck is refused only for a mistake in it,** and always for one: deductions above gross pay, a repeated id, an order that the tables can't decide, or an amount that's too large. Given the memory, deciding a paycheck or a run always ends, and never crashes or overflows.

These are also proved of every run that's accepted:

- **The ledger balances.** Every order has one line, whose opening balance plus current support due, less what was paid, is its closing balance, which is never negative. Its payments and fees are those of its remittances, and current support falls due once for each period in which it's in force.
- **Nothing is collected twice in a period.** Later paychecks owe only what's still unpaid, and all of a period's overdue payments pass the installment by no more than `close_out`.
- **A later paycheck's protected earnings and cap come from the period's totals so far,** less what the earlier ones protected or took.
- **Adding to a run changes nothing that came before.** If the longer run is accepted too, a paycheck at the end changes no earlier statement, and a lower-ranked order changes nothing that a higher one receives.
- **No order is passed over.** Each statement serves the orders that are in force, and lists just those that aren't. The dates are in sequence, and no order has a mistake, even one that's never in force.

The claims are on `decide`, `decide_run` and `worksheet_of`, and in src/guarantees.stet and src/run_guarantees.stet. `stet prove --list-claims` prints their exact terms.

## What's only tested

The tests include a clerk's calculation by hand, of one paycheck and of a run, and a model that deals out one cent at a time. These rest on tests alone:

- **Reading and writing.** That covers reading the JSON, writing the JSON and the report, the exit codes, and which reason, paycheck or order a refusal names. The statement's amounts are read back from both outputs, on generated paychecks and tables.
- **Pay periods.** Each kind of period reads its own row of a table, and has the right number of weeks.
- **Carrying a run forward.** A sound run is accepted, and a period's totals so far are kept rightly. When the next period opens, unpaid support joins the balance, the usual installment is due again, and those totals go back to 0.
- **A run's lists.** The ledger and the orders that aren't in force are sorted by rank and id, and each of the latter has the right date. How a run's orders are listed changes nothing in it.
- **The finer points of sharing.** When a reach is used up, a narrower reach does no better than a wider one, allowing for [odd cents](NOTES.md#ranks-and-sharing). An order whose reach the higher ranks have used up changes nothing for any other. Odd cents go to the orders that NOTES.md says.
- **The finer points of closing out.** A usual payment is, to the odd cent, what the order would get if its rank's rules had no `close_out`. When money is short, a payment leaves a small balance only if the order's cap or reach is used up, and a remainder takes every cent that its own reach and its rank's wider ones can spare.
- **What the worksheet quotes.** Its figures for a shared shortage are those of the orders that shared it, and it tells what went before an order's turn from what went to its equals. It names the first of two formulas that protect the same.

The input's own limits, such as that no amount is negative, are checked at run time. So is the arithmetic of the worksheet, the report and the JSON, where a `Statement` that didn't come from `decide` could cause a crash.
