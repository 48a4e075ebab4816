# Notes

## Open questions
None.

## Rules that must always hold
The first seven and the last three hold on each paycheck, alone or in a run.
1. Withholdings, fees and take-home pay add up to net pay, to the cent, and take-home pay is never negative.
2. No order, and no fee for it, cuts into the earnings that are protected from that order.
3. No order collects more than is owed on this paycheck, which includes a remainder that's being closed out.
4. Adding a lower-ranked order changes nothing that a higher one receives, anywhere in a run.
5. Within a rank, current support is served before any overdue amount.
6. Orders of equal rank share a shortage fairly, whichever is listed first. Their remainders share apart, after their usual payments.
7. An order goes short only when there's nothing more that it may take, and the worksheet says why.
8. For every order in a run, opening balance plus current support due, less what was paid, is the closing balance, to the cent, and never negative.
9. Adding a paycheck at the end of a run never changes an earlier statement.
10. Closing out never takes more than the order's balance, and adds at most `close_out` to its payments in a pay period.
11. Under a rule with no `close_out`, nothing beyond the installment is ever due.
12. No shortfall blames protected earnings for more than is protected of that paycheck.
13. Adding an order whose reach the higher ranks have used up changes nothing that any other receives from that paycheck.
14. A remainder that falls due on a paycheck never lowers the usual payment of another order of its rank.

## Other rules
- Rank beats current support: a rank 1 order's arrears come before a rank 2 order's current support. Where the law puts all current support ahead of all arrears, give the support orders one rank.
- Orders of equal rank keep their own formulas. One that protects more takes only from the part of the pay that it may reach, and one that protects less may go on into the rest. So the rank's total can exceed the narrower reach, but never the wider.
- An order with no reach left when its turn comes takes no part in the others' split, and isn't counted among those that asked. That holds too if its own rank's current support used up the reach.
- Whether a narrower reach is passed is judged on shares that are already rounded. So odd cents may move between reaches, up to about one for each order, even toward the narrower.
- Fees follow their rank: they come after all of its orders, and count against the reach of each lower rank. A fee that doesn't fit in its order's reach and cap is cut or waived.
- No deduction is ever cut to make room for an order. One that a rule doesn't subtract comes out of the protected earnings, so take-home pay can be less than what's protected, and even nothing.
- Ids are compared exactly, so two that differ only in case or spaces are two orders.
- Protected earnings are rounded up to a cent, and a cap is rounded down. Brackets are added up and rounded once. A minimum wage floor is rounded first, and then the part of the rest.
- A year has 52 weeks, so 30 hours a week is 65 in a semimonthly period and 130 in a monthly one.
- Pro rata goes by what each order asks of this paycheck, after its installment and its cap. Among remainders, it goes by what each asks beyond that. The odd cents go to the largest fractions.
- In equal sharing, what a small order doesn't need goes to the others.
- A tie for an odd cent goes to the narrower reach, and then to the id that sorts first. The fees of one rank are charged in that order too.
- Within a rank, support arrears, levies and creditors' debts all share as overdue amounts.
- Arrears may be paid while current support of the same rank goes short, but only from pay that the short order may not take.
- In the worksheet, what "was taken before its turn" is what went to higher ranks and their fees, and for an overdue amount, to its rank's current support, its own included. What narrower reaches of its rank shared apart from it is named separately, but the JSON's `taken` is the two together.
- Current support uses an order's cap first, then what's overdue, and then the fee.
- Whether an order is closed out is judged once, on the overdue payment that it would get if none of its rank were. If so, its whole balance is due. If not, only its installment is due.
- A remainder counts against every wider reach of its rank, so it can go short with room in its own, if an equal's usual payment has filled a wider one.
- An overdue shortfall's pool, in the report and the JSON, is that of the usual payments. What it says was asked leaves out any remainder that fell due on this paycheck.
- A remainder comes before its rank's fees, so it can leave less room for one. One that's sent alone has the usual fee.
- A remittance's balance left doesn't include current support that's unpaid in its own period. A waived fee is forgotten.
- A rule with no formulas protects nothing. If two protect the same, the report names the first.
- A mistake anywhere refuses the whole paycheck: an unknown field, a fraction of a cent, a negative amount, deductions above gross pay, a repeated id, an unknown rule, current support under a rule that isn't for support, a table with no row for the pay period, or amounts too large for 64 bits of cents.
- In judging whether what's due is too large, a remainder counts if paying the whole installment would close the order out.

In a run:
- All paychecks have one `period`. Each `period_end` repeats the one before, or is the next: 7 or 14 days later, or any day of the next half month or month. Another day of the same half month or month is refused.
- An order is in force for each period whose `period_end` is from its `starts` to its `ends`, both included. In any other, nothing falls due, nothing is collected of its balance, and the statement only names it, even if it's paid off.
- `current` and `installment` fall due once a period, and its later paychecks owe what's still unpaid of them. A missed installment doesn't enlarge the next.
- A remainder that fell due but didn't fit is still due from the period's later paychecks, and counts as usual there. A new period starts from the usual installment.
- Overdue payments lower the balance. Current support that's unpaid when its period closes joins it, and the run's end closes the last period.
- A later paycheck in a period protects what the rule protects of the period's pay so far, less what the earlier ones protected, which is at most their disposable earnings.
- Only what's taken from a paycheck counts against its reach, so two paychecks in a period can leave the employee less than one of their sum would.
- A cap is worked out on the period's pay so far, less what the order and its fees have taken in the period. The worksheet's `cap` is what that leaves.
- The ledger has a line for every order, even one that was never in force, by rank and then id.
- A mistake anywhere refuses the whole run, even in an order that's never in force, and the message names the paycheck or order. Beyond a single paycheck's, the mistakes are: both `pay` and `paychecks`, no paychecks, an impossible date, mixed periods, a date out of sequence, `ends` before `starts`, and totals too large.
- Two orders can't have one id, even if their dates don't overlap.
- A total is too large if it doesn't fit in 64 bits of cents. The totals are a balance, a figure in the ledger, what's due from one paycheck, and a period's gross pay while an order is in force.
- The report and the refusals count paychecks from 1. A path into the JSON, such as `paychecks[0].gross`, counts from 0.
