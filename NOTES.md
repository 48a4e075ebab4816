# Notes

## Open questions
- **Does current support come before overdue amounts across ranks?** SPEC.md asks for current support first, and also that a lower rank never reduces a higher one. Both can't hold if a rank 1 order is overdue and a rank 2 order has current support. Here rank wins, and current support comes first within each rank. Where the law puts all current support ahead of all arrears, give the support orders one rank. Otherwise one family's arrears can take the whole reach, while another's current support gets nothing.
- **What if orders of one rank have different protected earnings?** Each keeps its own formula. One that protects more takes only from the part of the pay that it may reach, and one that protects less may go on into the rest. So the rank's total can exceed the narrower reach, but never the wider. Of 800.00, a creditor who reaches 200.00 gets all of it beside a levy of its rank that takes 300.00.
- **How exact must pro rata be across different reaches?** Whether a narrower reach is passed is judged on shares that are already rounded. So odd cents can move between two pools, up to about one for each order, even toward the narrower reach. Two orders whose exact shares were 500.00 got 500.01 and 499.99 in a rank of 10, and 500.49 and 499.51 in a rank of 202. The alternative is to find the pools from exact shares, and give an odd cent only to an order whose reach has room for it. Then the odd cents wouldn't always go to the largest remainders.
- **Where do fees come?** SPEC.md doesn't rank them. Here a rank's fees come after all of its orders, and before the next rank. So a fee never costs its own or a higher rank a cent, and it counts against the reach of each lower one. A fee that doesn't fit in its order's reach and cap is cut or waived.
- **Who bears a deduction that a rule doesn't subtract?** Here it comes out of the protected earnings, so take-home pay can be less than what's protected. But no deduction is ever cut to make room for an order. If net pay runs out first, the worksheet says so, and it's for the clerk to stop the deduction. If no order goes short, nothing warns her: from 1,000.00 less 200.00 of tax and 600.00 for health, a creditor gets 200.00 and the employee nothing. The alternative is to protect take-home pay, which would let a voluntary deduction defeat an order.
- **Are ids that differ only in case or spaces the same order?** Here ids are compared exactly. So an order that's entered as `CS-1` and again with a trailing space is paid twice, and the report shows both under what looks like one id. The alternative is to refuse ids that look alike, which could refuse two real orders.

## Rules that must always hold
1. Withholdings, fees and take-home pay add up to net pay, to the cent, and take-home pay is never negative.
2. No order, and no fee for it, cuts into the earnings that are protected from that order.
3. No order collects more than is owed on this paycheck.
4. Adding a lower-ranked order never reduces what a higher one receives.
5. Within a rank, current support is served before any overdue amount.
6. Orders of equal rank share a shortage fairly, whichever is listed first.
7. An order goes short only when there's nothing more that it may take, and the worksheet says why.

## Other rules
- Protected earnings are rounded up to a cent, and a cap is rounded down. Brackets are added up and rounded once. A minimum wage floor is rounded first, and then the part of the rest.
- A year has 52 weeks, so 30 hours a week is 65 in a semimonthly period and 130 in a monthly one.
- Pro rata goes by what each order asks of this paycheck, after its installment and cap. The odd cents go to the largest remainders.
- In equal sharing, what a small order doesn't need goes to the others.
- A tie for an odd cent goes to the narrower reach, and then to the id that sorts first. The fees of one rank are charged in that order too.
- Within a rank, support arrears, levies and creditors' debts all share as overdue amounts.
- Arrears may be paid while current support of the same rank goes short, but only from pay that the short order may not take.
- In the worksheet, what "was taken before its turn" includes the order's own current support, and what narrower reaches of its rank shared apart from it.
- Current support uses an order's cap first, then what's overdue, and then the fee.
- Nothing is kept between paychecks. Current support that goes unpaid isn't added to the balance left, and a waived fee isn't carried over.
- A rule with no formulas protects nothing. If two protect the same, the report names the first.
- A mistake anywhere refuses the whole paycheck: an unknown field, a fraction of a cent, a negative amount, deductions above gross pay, a repeated id, an unknown rule, current support under a rule that isn't for support, a table with no row for the pay period, or amounts too large for 64 bits of cents.
