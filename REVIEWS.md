# Reviews

## 2027-01-07, at 76d684d: no bug found

Tried, on the built command:
- 20,000 random runs against a separate model in exact fractions, with every formula, cap, period and kind of sharing, several paychecks to a period, dated orders and about 2,500 close-outs. Reaches, fees, take-home pay and ledgers agreed to the cent, and shares to within a cent for each order of the rank.
- About 130 altered inputs: repeated, misspelled and null fields, odd numbers and dates, the largest amounts, other encodings, and files cut short or doubled. Each was read rightly, or refused with a reason.
- Control characters and wide text in names, a link, pipes, its own output as input, and a full or closed output.
- Size: 50 years of weekly pay with 10 orders took 0.4 s, and a year with 2,000 orders 1.6 s. One rank of 10,000 orders with a reach each took 5 s.

### For the owner to decide
These follow the project's own rules, but could hurt or mislead someone. Unless it says otherwise, they use the example tables and weekly pay. The first two add a `close_out` of 5.00 to `creditor`.

1. **Closing out can keep open a debt that would have been finished.** Gross pay is 1,000.00 with 200.00 of tax. Two rank 1 creditors are owed 53.00 (installment 50.00) and 150.00. With no `close_out`, they get 50.00 and 150.00, and the second is finished. With it, they get 52.22 and 147.78, which leaves two small balances, 0.78 and 2.22, where there was one. This is NOTES.md's second open question, which doesn't mention that the other order is left open too. Should a remainder take only what its rank's usual payments leave?
2. **The 3.00 check with a 5.00 fee can still happen.** The same 53.00 debt alone, with paychecks of 267.50 and then 100.00 in one period, gets 50.00, and then 3.00 with a fee of 5.00. This is the first open question. Should the fee be waived on a remainder that's sent alone?
3. **The worksheet blames protected earnings for money that was never earned.** Under a rule with `"protect": []`, with gross pay of 100.00 and a debt of 500.00, it prints "Protected: nothing" and then "400.00 would cut into the protected earnings". Paychecks 2 and 3 of examples/run.txt do the same. The amounts are right, but a clerk can't quote that reason to a payee. Should it say "is more than the unprotected earnings"?
4. **Take-home pay can be nothing.** With gross pay of 1,000.00, 200.00 of tax and 650.00 for retirement, a creditor takes all 150.00 of net pay, while the worksheet shows 600.00 as protected. NOTES.md allows it, since the rule doesn't subtract that deduction. Should the report warn of it?
5. **A mistyped date can charge support twice.** Monthly periods that end on 2027-01-31 and 2027-02-01 are accepted, and a month's support falls due in each. NOTES.md allows any day of the next month. Should a period that short be refused?
6. **A stray space or capital pays a debt twice.** Orders `"A"` and `"a "`, otherwise the same, are each paid 50.00 with a fee. NOTES.md says that ids are compared exactly. Should ids so alike be refused?

Already settled by the owner, and seen as described: two paychecks in a period can leave less than one of their sum. The gap can be large. With rank 1 current support of 110.00, a rank 2 creditor owed 5,000.00 and no deductions, paychecks of 200.00 and 800.00 leave 638.00, and one of 1,000.00 leaves 750.00.

### What's called proved
README.md called it proved of `decide_run` that a new period has the usual installment. That's claimed of one account's step, but no claim says that a run takes that step unchanged. In a scratch copy, `stet prove` still passed when the run gave an installment of 0 in each new period to any order that had been paid (the tests caught it), and when it carried a period's pay so far into the next. The program as committed does both rightly.
