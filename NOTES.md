# Notes

## Rules that must always hold
On each paycheck, alone or in a run:
1. Withholdings, fees and take-home pay add up to net pay, to the cent, and take-home pay is never negative.
2. No order, and no fee for it, cuts into the earnings that are protected from that order.
3. No order collects more than is owed, and no overdue payment is more than the balance. Only closing out makes anything due beyond the installment. It adds at most `close_out` in a pay period, and nothing under a rule that has none.
4. Adding a lower-ranked order changes nothing that a higher one receives. If the higher ranks have used up its reach, it changes nothing that any other order receives from that paycheck.
5. Within a rank, current support is served before any overdue amount.
6. Orders of equal rank share a shortage fairly, whichever is listed first. A remainder that falls due on the paycheck shares only with other remainders, and never lowers a usual payment of its rank.
7. An order goes short only when there's nothing more that it may take, and the worksheet says why. It never blames protected earnings for more than is protected of that paycheck.

Over a whole run:

8. For every order, opening balance plus current support due, less what was paid, is the closing balance, to the cent, and never negative.
9. Adding a paycheck at the end never changes an earlier statement.

## Other rules

### Protected earnings and caps
- Protected earnings are rounded up to a cent, and a cap is rounded down. Brackets are added up and rounded once. A minimum wage floor is rounded first, and then the part of the rest.
- A year has 52 weeks, so 30 hours a week is 65 in a semimonthly period and 130 in a monthly one.
- A rule with no formulas protects nothing. If two protect the same, the report names the first.
- No deduction is ever cut to make room for an order, even if that leaves no take-home pay.
- Current support uses an order's cap first, then what's overdue, and then the fee.

### Ranks and sharing
- Rank beats current support: a rank 1 order's arrears come before a rank 2 order's current support. Where the law puts all current support ahead of all arrears, give the support orders one rank.
- Within a rank, support arrears, levies and creditors' debts all share as overdue amounts.
- Orders of equal rank keep their own formulas, so the rank's total can exceed the narrower reach, but never the wider. Arrears may be paid while current support of the same rank goes short, but only from pay that the short order may not take.
- An order with no reach left when its turn comes takes no part in the others' split, and isn't counted among those that asked. That holds too if its own rank's current support used up the reach.
- Pro rata goes by what each order asks of this paycheck, after its installment and its cap. Among remainders, it goes by what each asks beyond that. In equal sharing, what a small order doesn't need goes to the others.
- Pro rata, the odd cents go to the largest fractions. A tie for an odd cent goes to the narrower reach, and then to the id that sorts first.
- Whether a narrower reach is passed is judged on shares that are already rounded. So odd cents may move between reaches, up to about one for each order, even toward the narrower.

### Closing out
- Whether an order is closed out is judged once, on the overdue payment that it would get if none of its rank were. If so, its whole balance is due. If not, only its installment is due.
- A remainder counts against every wider reach of its rank, so it can go short with room in its own, if an equal's usual payment has filled a wider one.
- A remainder that fell due but didn't fit is still due from the period's later paychecks, and counts as usual there. A new period starts from the usual installment.

### Fees
- A rank's fees are charged from the narrowest reach, and then by id. They count against the reach of each lower rank.
- A fee that doesn't fit in its order's reach and cap is cut or waived, and is then forgotten.
- A remainder can leave less room for a fee. One that's sent alone has the usual fee.

### The worksheet
- What "was taken before its turn" is what went to higher ranks and their fees, and for an overdue amount, to its rank's current support, its own included. What narrower reaches of its rank shared apart from it is named separately, but the JSON's `taken` is the two together.
- An overdue shortfall's pool, in the report and the JSON, is that of the usual payments. What it says was asked leaves out any remainder that fell due on this paycheck.

### Runs
- All paychecks have one `period`. The next period ends 7 or 14 days later, or on any day of the next half month or month. Another day of the same half month or month is refused.
- While an order isn't in force, nothing falls due and nothing is collected of its balance. The statement names it even if it's paid off.
- A missed installment doesn't enlarge the next.
- The run's end closes the last period. Until its period closes, unpaid current support isn't in a remittance's balance left.
- An earlier paycheck of the period counts as having protected no more than its disposable earnings. An order's fees count toward what it has taken of its cap.
- The ledger has a line for every order, even one that was never in force, by rank and then id.

### Refusals
- A mistake anywhere refuses the whole paycheck: an unknown field, a fraction of a cent, a negative amount, deductions above gross pay, a repeated id, an unknown rule, current support under a rule that isn't for support, a table with no row for the pay period, or amounts that are too large.
- A mistake anywhere refuses the whole run, even in an order that's never in force, and the message names the paycheck or order. A run's own mistakes are: both `pay` and `paychecks`, no paychecks, an impossible date, mixed periods, a date out of sequence, `ends` before `starts`, and totals that are too large.
- Ids are compared exactly, so two that differ only in case or spaces are two orders. Two orders of a run can't have one id, even if their dates don't overlap.
- An amount is too large if it doesn't fit in 64 bits of cents. A run's totals are a balance, a figure in the ledger, what's due from one paycheck, and a period's gross pay while an order is in force. A remainder counts toward what's due if paying the whole installment would close the order out.
- The report and the refusals count paychecks from 1. A path into the JSON, such as `paychecks[0].gross`, counts from 0.
