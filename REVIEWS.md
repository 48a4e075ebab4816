# Reviews

The owner has since decided all twelve cases below. Cases 1, 3 and 9 were faults, and are mended. The others stand as the program behaves, and README.md warns the clerk of 7, 8 and 10.

## 2027-01-07, at 76d684d: no bug found

Tried, on the built command:
- 20,000 random runs against a separate model in exact fractions, with every formula, cap, period and kind of sharing, several paychecks to a period, dated orders and about 2,500 close-outs. Reaches, fees, take-home pay and ledgers agreed to the cent, and shares to within a cent for each order of the rank.
- About 130 altered inputs: repeated, misspelled and null fields, odd numbers and dates, the largest amounts, other encodings, and files cut short or doubled. Each was read rightly, or refused with a reason.
- Control characters and wide text in names, a link, pipes, its own output as input, and a full or closed output.
- Size: 50 years of weekly pay with 10 orders took 0.4 s, and a year with 2,000 orders 1.6 s. One rank of 10,000 orders with a reach each took 5 s.

### For the owner to decide
These follow the project's own rules, but could hurt or mislead someone. Unless it says otherwise, they use the example tables and weekly pay. The first two add a `close_out` of 5.00 to `creditor`.

1. **Closing out can keep open a debt that would have been finished.** Gross pay is 1,000.00 with 200.00 of tax. Two rank 1 creditors are owed 53.00 (installment 50.00) and 150.00. With no `close_out`, they get 50.00 and 150.00, and the second is finished. With it, they get 52.22 and 147.78, which leaves two small balances, 0.78 and 2.22, where there was one. This is NOTES.md's second open question, which doesn't mention that the other order is left open too. Should a remainder take only what its rank's usual payments leave?
2. **The 3.00 check with a 5.00 fee can still happen.** The same 53.00 debt alone, with paychecks of 267.50 and then 100.00 in one period, gets 50.00, and then 3.00 with a fee of 5.00. This is the first open question. Should the fee be waived on a remainder that's sent alone?
3. **The worksheet blames protected earnings for money that was never earned.** Under a rule with `"protect": []`, with gross pay of 100.00 and a debt of 500.00, it prints "Protected: nothing" and then "400.00 would cut into the protected earnings". Paychecks 2 and 3 of examples/run.txt do the same. The amounts are right, but a clerk can't quote that reason to a payee. Should it say "is more than the unprotected earnings"?
4. **Take-home pay can be nothing.** With gross pay of 1,000.00, 200.00 of tax and 650.00 for retirement, a creditor takes all 150.00 of net pay, while the worksheet shows 600.00 as protected. NOTES.md allows it, since the rule doesn't subtract that deduction. Should the report warn of it?
5. **A mistyped date can charge support twice.** Monthly periods that end on 2027-01-31 and 2027-02-01 are accepted, and a month's support falls due in each. NOTES.md allows any day of the next month. Should a period that short be refused?
6. **A stray space or capital pays a debt twice.** Orders `"A"` and `"a "`, otherwise the same, are each paid 50.00 with a fee. NOTES.md says that ids are compared exactly. Should ids so alike be refused?

Already settled by the owner, and seen as described: two paychecks in a period can leave less than one of their sum. The gap can be large. With rank 1 current support of 110.00, a rank 2 creditor owed 5,000.00 and no deductions, paychecks of 200.00 and 800.00 leave 638.00, and one of 1,000.00 leaves 750.00.

### What's called proved
README.md called it proved of `decide_run` that a new period has the usual installment. That's claimed of one account's step, but no claim says that a run takes that step unchanged. In a scratch copy, `stet prove` still passed when the run gave an installment of 0 in each new period to any order that had been paid (the tests caught it), and when it carried a period's pay so far into the next. The program as committed does both rightly.

## 2027-01-07, at 2881a4a: no bug found

A second look at the same code, where the review above didn't look. Tried:
- The printed worksheet, reworked line by line as a clerk would, on 20,000 random runs. That's about 119,000 worksheets, with 24,000 for a later paycheck and 15,000 shared shortages. All added up, and each share agreed with the pool that's quoted for it.
- The same runs with one thing changed. Adding a paid-off order changed no remittance, and adding an empty paycheck to a period changed no ledger. Starting afresh from a ledger's closing balances gave the same later statements. No order got over `close_out` more in the first period than it did with no `close_out` in the tables. The dates crossed a year's end, a leap day and February 2100.
- About 100 slips in editing a paycheck, a run or the tables, such as lost commas, two formulas in one object, a name repeated by an escape, a field in the wrong place and the files swapped. Each was read as written, or refused with a reason.
- Names with line separators, direction marks, quotes and braces, odd file names, and wrong command lines.
- The library, from a scratch caller: README.md's example, a stale `earlier` given to a run, and the report and JSON of generated values.
- Size: 10,000 ranks, and one rank of 2,000 orders with steeply differing reaches and debts, each took under 0.3 s.

### For the owner to decide
These also follow the project's own rules, and are numbered on from the six above. Unless it says otherwise, they use the example tables and weekly pay, with no deductions.

7. **Closing out arrears can take another order's current support.** Give `support` a `close_out` of 5.00, with gross pay of 250.00. CS1, rank 1, has current 50, balance 29 and installment 25. CS2, rank 2, has current 73. With no `close_out`, nobody is short. With it, CS2 gets 69.00, so it falls 4.00 behind for CS1 to finish early. The ticket says that lower ranks see a remainder as taken, but its case has only a creditor behind. Should a remainder wait when it would cost current support?
8. **The order in which a period's paychecks are listed changes what's taken.** Rank 1 has current support of 300, and a rank 2 creditor is owed 5,000. Wages are 1,000.00 with 200.00 of tax, and a bonus is 500.00 with 100.00. With the wages first, the creditor gets 100.00 and the employee 798.00. With the bonus first, they get 138.00 and 760.00. As one paycheck, they get nothing and 898.00. This comes of the settled rule on two paychecks, but README.md doesn't say that their order matters. Should it tell the clerk which to list first?
9. **An order can be passed over without a word.** In a monthly run for January 31 and February 28, a levy of 900.00 that starts on February 1 and ends on February 26 is never in force. Support of 500.00 that ends on February 27 has nothing due for February. That month's statement says "There's nothing to remit" and "No order went short", and only the ledger's figures show it. Should the report name the orders that it left out?
10. **"Balance left" can be 0.00 when support is still owed.** With gross pay of 125.00 and 25.00 of tax, current support of 110 with a balance of 0 gets 60.00, and the remittance's balance left is 0.00. The worksheet does show 50.00 short. But a single paycheck has no ledger, so a clerk who copies that column to the next payday loses the 50.00. Should the remittance show unpaid support too?
11. **The worksheet never mentions closing out.** Give `creditor` a `close_out` of 5.00, with gross pay of 267.50. A debt of 53.00 gets its whole installment of 50.00, and the worksheet says "53.00 due, 50.00 paid, 3.00 short". Nothing says why more than the installment was due. The ticket keeps the report's form. May it have a line for the remainder?
12. **A percentage written as a fraction is accepted.** With `{"percent": 0.75}` in place of 75 in `creditor`, and gross pay of 1,000.00 with 200.00 of tax, a creditor owed 5,000.00 takes 582.50 in place of 200.00. The worksheet names only the minimum wage formula, which then protects the most, so the slip isn't printed. Should the worksheet show each formula's amount?
