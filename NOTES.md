# Notes

## Open questions
- **Does current support come before overdue amounts across ranks?** SPEC.md asks for current support first, and also that a lower rank never reduces a higher one. Both can't hold if a rank 1 order is overdue and a rank 2 order has current support. Here rank wins, and current support comes first within each rank. Where the law puts all current support ahead of all arrears, give the support orders one rank.
- **What if orders of one rank have different protected earnings?** Each keeps its own formula. One that protects more takes only from the part of the pay that it may reach, and one that protects less may go on into the rest. So the rank's total can exceed the narrower reach, but never the wider.
- **Where do fees come?** SPEC.md doesn't rank them. Here a rank's fees come after all of its orders, and before the next rank. So a fee never costs its own or a higher rank a cent, and it counts against the reach of each lower one. A fee that doesn't fit in its order's reach and cap is cut or waived.

## Rules that must always hold
1. Withholdings, fees and take-home pay add up to net pay, to the cent, and take-home pay is never negative.
2. No order, and no fee for it, cuts into the earnings that are protected from that order.
3. No order collects more than is owed on this paycheck.
4. Adding a lower-ranked order never reduces what a higher one receives.
5. Within a rank, current support is served before any overdue amount.
6. Orders of equal rank share a shortage fairly, whichever is listed first.
7. An order goes short only when there's nothing more that it may take, and the worksheet says why.
