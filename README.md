# Orders against a paycheck

Decides how much each support order, tax levy and creditor receives from one paycheck. You supply the pay, the deductions, the orders and your jurisdiction's tables. It returns the remittances, the take-home pay, and a worksheet for every order that went short.

No law is built in, and the figures in examples/tables.json are only an illustration.

## The command

    stet build
    tmp/main examples/tables.json examples/paycheck.json

prints

    Paycheck, weekly
      Gross pay      1,000.00
      Deductions      -260.00
      Net pay          740.00
      Withheld        -198.00
      Fees              -2.00
      Take-home pay    540.00

    Remittances
      Order  Payee                      Send  Current  Overdue  Balance left   Fee
      CS-1   State Disbursement Unit  135.00   110.00    25.00      1,175.00  2.00
      CV-2   Acme Finance              63.00     0.00    63.00        437.00  0.00

    Worksheet for CV-2 (creditor, rank 2), to Acme Finance
      Gross pay                              1,000.00
      Deduction: tax                          -200.00
      Disposable earnings                      800.00
      Protected: 75% of disposable earnings   -600.00
      Within reach                             200.00
      Overdue: 500.00 due, 63.00 paid, 437.00 short
        300.00  would cut into the protected earnings
        137.00  didn't fit, since 137.00 was taken before its turn

Add `--json` for [the same as JSON](examples/statement.json), and give `-` to read the paycheck from standard input. It exits with 1 if it refuses the input, 2 for a wrong command line or a file that it can't read, and 3 if the output couldn't be written.

## The library

`decide` in src/statement.stet takes plain values and reads no files. It returns a `Statement`, or fails with a `Refusal`. `worksheet_of` in src/worksheet.stet explains a statement's shortfalls, src/report.stet writes both as text, and src/formats.stet has the JSON.

```stet
import ./order { Order }
import ./pay { Deduction, Pay }
import ./statement { decide }
import ./tables { Rule, Tables }

test "a creditor gets a quarter of disposable earnings" {
  var tables = Tables { sharing: :pro_rata, rules: Map() }
  tables.rules["creditor"] = Rule { kind: :creditor, subtract: [:tax], protect: [:percent(75)] }
  pay = Pay { period: :weekly, gross: 1000, deductions: [Deduction { kind: :tax, amount: 200 }] }
  order = Order { id: "CV-2", payee: "Acme", rank: 1, rule: "creditor", balance: 500 }

  statement = decide(pay, [order], tables)
  expect statement.remittances[0].amount == 200 and statement.take_home == 600
}
```

## How it decides

1. An order's rule gives its *disposable earnings*, and the part of them that's *protected*. The rest, up to net pay, is the order's *reach*.
2. Ranks are served from 1 up. All that's been taken already counts against an order's reach.
3. Within a rank, current support comes first, then overdue amounts, and then the employer's fees.
4. Orders of one rank share a shortage pro rata or equally. If that would take some past their own reach, they share what they can reach, and the others share the rest.

[NOTES.md](NOTES.md) has the open questions and the finer rules.

## The input

The [paycheck](examples/paycheck.json) has `pay` and `orders`. The pay's `period` is `weekly`, `biweekly`, `semimonthly` or `monthly`. A deduction's `kind` is `tax`, `required` (by law), `health`, `retirement`, `union_dues` or `other`.

| An order's field | Meaning |
|-|-|
| `id`, `payee` | Its name, which no other order has, and who is paid |
| `rank` | 1 is the highest |
| `rule` | The name of a rule in the tables |
| `balance` | All that's overdue: arrears, unpaid tax or a judgment. It may be 0 |
| `installment`, optional | The most of the balance that's due from one paycheck. Without it, all is due |
| `current`, optional | Current support for this pay period |
| `dependents`, optional | How many an exemption allows for |

The [tables](examples/tables.json) have `sharing`, which is `pro_rata` or `equal`, and `rules` by name. Write a rule for each variation, such as a filing status or a second family.

| A rule's field | Meaning |
|-|-|
| `kind` | `support`, `levy` or `creditor` |
| `subtract` | The kinds of deduction that come off gross pay to give disposable earnings |
| `protect` | Formulas. The one that protects the most applies |
| `cap`, optional | `percent_of_disposable` or `percent_of_gross`: the most for one order and its fee, whatever the others take |
| `fee`, optional | What the employer charges the employee for a remittance |

| Formula | It protects |
|-|-|
| `percent` | That much of disposable earnings |
| `minimum_wage` | `hours_per_week` at `hourly`, for each week of the period, and optionally `percent_of_rest` |
| `exemption` | `base`, and `per_dependent` for each dependent, from the pay period's row |
| `brackets` | Each bracket's `percent` of the earnings from its `over` up to the next, from the pay period's row |

## What's proved, and what's tested

Proved of `decide`, for all pay, orders and tables:
- It accepts a paycheck exactly when the deductions fit in gross pay, the ids differ, each order has a known rule with figures for the pay period, only support orders have current support, and what's due and what's protected fit in 64 bits of cents. It always ends, and it never panics or overflows, given the memory.
- Withholdings, fees and take-home pay add up to net pay, to the cent, and none is negative.
- Each payment and fee stays within its order's reach, together with all that was served before it. Among orders that share, the narrower reach counts as served first, so their total may pass it.
- Taking a whole reach still leaves the disposable earnings that every formula in the rule protects, with nothing lost to rounding. Take-home pay can be less than that, by the deductions that the rule doesn't subtract.
- Limits don't stack: everything that's taken fits within the reach of a single order that was paid.
- Each formula and cap comes to just the amount described, and the most protective formula is the one applied.
- No order gets more than its current support, balance, installment or cap allows, and an order that gets nothing costs no fee. Any other fee is charged as far as there's room.
- Adding a lower-ranked order leaves what each higher one receives exactly as it was. The paycheck is still accepted, unless the new order has a mistake of its own or makes the total due too large.
- An order goes short only if its cap stops it, or its whole reach went to higher ranks and orders of its own rank. For current support, no overdue amount of its own rank counts toward that.
- Orders of one rank share a shortage as the tables say, first for current support and then for what's overdue:
  - If they all have one reach, each pro rata share is less than a cent from exact. In equal sharing, no order gets over a cent more than one that goes short.
  - Any two with the same reach are treated alike, whatever the others reach. Pro rata, they get the same part of their asks, to within a cent each.
  - Two with different reaches are treated alike too, unless the narrower reach, or one between the two, is used up.
- How the orders are listed changes nothing that any of them receives, and no fee.

Proved of `worksheet_of`, whenever it returns: each order that went short has an entry, whose losses add up to what it's missing. Each cent is put down to the first limit that stops it, going by the figures of the order's pool.

Only tested:
- That an order with a narrower reach doesn't do better than a wider one of its rank, when a reach is used up. Pro rata, the test allows a cent for each order, as [NOTES.md](NOTES.md) explains.
- Which order gets an odd cent, and which formula is named when two protect the same.
- That a pool's figures, which the worksheet quotes, are those of the orders that shared it.
- That each pay period reads its own row of a table, and has the right number of weeks.
- Which reason a refusal gives.
- Reading the JSON, writing the JSON and the report, and the command's exit codes. The statement's amounts are read back from both, on generated paychecks and tables.

The tests include a clerk's calculation by hand and a model that deals out one cent at a time. The input's own limits, such as no negative amount, are checked at run time. So is the arithmetic of the worksheet and the report, where a `Statement` that didn't come from `decide` could cause a panic.
