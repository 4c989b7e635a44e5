# Reviews

## 2027-01-09, at 8493d2b (credits)

**No bug found.**

### What was tried
- 6,000 random descriptions agreed, word for word, with a second model written for this review. They had amounts from cents to billions, any percentage, bills that repeat, leap years, gaps between years, family sizes, accounts and credits.
- 15,000 damaged or cut-short copies of the examples each gave a report or a plain refusal with no numbers. None crashed.
- README.md's three examples print what it shows.
- The largest amounts, credits and intervals; CRLF, a byte-order mark and UTF-16; line breaks hidden in comments; people called `family`, `May` and `every`; the same file twice, a link, a pipe, a full disk, and the report as input.
- 50,000 families took 3.6 s, 100,000 bills among 10,000 people 1.3 s, and 500 plans 0.2 s.

### For the owner to decide
Each of these follows the ticket, README.md or NOTES.md, but could hurt a user. The worst is first.

1. **A counter that one plan spells differently gets no credit, which can change the winner.** Plans A ($100 a month) and B ($110) each have a $1,000 deductible, and then pay everything. Ann has `credit Ann $400 toward deductible` and a $2,000 bill, and A costs the least, by $120. If A calls its counter `Deductible`, it ignores the credit, and "B costs the least, $280.00 less than A". The only sign is a missing line in A's statement, and `--brief` has none. Should counters that differ only in case be refused, as kinds of care are? Should the comparison say that a plan ignored a credit?
2. **A credit for part of a limit for life also fills that counter's yearly limit.** A plan pays 100% toward `counter cap: $1,000 per person, $5,000 per person for life`. Ann used $3,000 in earlier years, written as `credit Ann $3,000 toward cap`. Her first bill, for $800, then falls wholly on the family, though she has used nothing this year and has $2,000 left for life. Giving the two limits separate counters avoids it, but README.md doesn't say so. Should it, or should a credit be able to say `for life`?
3. **A misspelled `care` line changes costs with no warning.** Add `care drug` to the example plans, and give one person `drug $310 every month` from January. Silver costs $3,864, where with `drugs` it costs $2,340. README.md names this gap.
4. **One person's credit can put more toward the family's limit than their own limit would let them.** This is NOTES.md's open question. In README.md's first example, `credit Ann $1,200 toward deductible` leaves Bo $300 of deductible to pay, and Basic beats Full at $3,560. If the family got only the $1,000 that Ann's limit takes, Bo would pay $500, and Basic would lose at $3,720.
5. **A credit that does nothing is still shown.** With the example plans, `credit Ann $35 toward copay` prints "Credit for Ann: $35.00 toward copay", and her next bill pays the whole $35 copay, since that limit is per bill.

### Also noticed
- NOTES.md says that invisible characters in a name are dropped. The direction marks U+200E and U+200F, which pasted text can have, are refused as "a control character", with the line and column, even in a note. No page says that control characters are refused.
- Reading slows with the square of the number of kinds of care. With three plans that each list half of them, 10,000 kinds took 0.6 s and 70,000 took 54 s. A broker is unlikely to write so many.
