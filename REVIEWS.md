# Reviews

## 2027-01-09, at 8493d2b (credits)

**No bug found.**

### What was tried
- 6,000 random descriptions agreed, word for word, with a second model written for this review. They had amounts from cents to billions, any percentage, bills that repeat, leap years, gaps between years, family sizes, accounts and credits.
- 15,000 damaged or cut-short copies of the examples each gave a report or a plain refusal with no numbers. None crashed.
- README.md's three examples print what it shows.
- The largest amounts, credits and intervals; CRLF, a byte-order mark and UTF-16; line breaks hidden in comments; people called `family`, `May` and `every`; the same file twice, a link, a pipe, a full disk, and the report as input.
- 50,000 families took 3.6 s, 100,000 bills among 10,000 people 1.3 s, and 500 plans 0.2 s.

### For the owner to decide
Each of these follows the ticket, README.md or NOTES.md, but could hurt a user. The worst is first.

1. **A counter that one plan spells differently gets no credit, which can change the winner.** Plans A ($100 a month) and B ($110) each have a $1,000 deductible, and then pay everything. Ann has `credit Ann $400 toward deductible` and a $2,000 bill, and A costs the least, by $120. If A calls its counter `Deductible`, it ignores the credit, and "B costs the least, $280.00 less than A". The only sign is a missing line in A's statement, and `--brief` has none. Should counters that differ only in case be refused, as kinds of care are? Should the comparison say that a plan ignored a credit?
2. **A credit for part of a limit for life also fills that counter's yearly limit.** A plan pays 100% toward `counter cap: $1,000 per person, $5,000 per person for life`. Ann used $3,000 in earlier years, written as `credit Ann $3,000 toward cap`. Her first bill, for $800, then falls wholly on the family, though she has used nothing this year and has $2,000 left for life. Giving the two limits separate counters avoids it, but README.md doesn't say so. Should it, or should a credit be able to say `for life`?
3. **A misspelled `care` line changes costs with no warning.** Add `care drug` to the example plans, and give one person `drug $310 every month` from January. Silver costs $3,864, where with `drugs` it costs $2,340. README.md names this gap.
4. **One person's credit can put more toward the family's limit than their own limit would let them.** This is NOTES.md's open question. In README.md's first example, `credit Ann $1,200 toward deductible` leaves Bo $300 of deductible to pay, and Basic beats Full at $3,560. If the family got only the $1,000 that Ann's limit takes, Bo would pay $500, and Basic would lose at $3,720.
5. **A credit that does nothing is still shown.** With the example plans, `credit Ann $35 toward copay` prints "Credit for Ann: $35.00 toward copay", and her next bill pays the whole $35 copay, since that limit is per bill.

### Also noticed
- NOTES.md says that invisible characters in a name are dropped. The direction marks U+200E and U+200F, which pasted text can have, are refused as "a control character", with the line and column, even in a note. No page says that control characters are refused.
- Reading slows with the square of the number of kinds of care. With three plans that each list half of them, 10,000 kinds took 0.6 s and 70,000 took 54 s. A broker is unlikely to write so many.

## 2027-01-09, at 9c9c131 (a second look)

**No bug found.** The code is the same as in the review above, so this one looked elsewhere.

### What was tried
- 1,000 random descriptions, each run in ways that have to agree. Shuffling the plans, families and `care` lines between two files changed no statement or overtake. `--plan` and `--family` printed just what deleting the others does, and `--brief` just dropped the statements. One day's bills stayed in the order written.
- 5,000 slips at a known line, among comments, blank lines and mixed line endings, were each refused with that file and line.
- About 40 things that a broker might type, such as `$5 000`, `$5k`, curly quotes, `until Mar 5 2028` and `plan premium $100 a month`. Also wide letters and emoji in the tables, and bills that repeat in 2100, 2400 and 9999.
- About 30 odd command lines, and a file that isn't UTF-8.
- The report was the same on a terminal, through a non-blocking pipe, and when its reader paused for 90 s or its input for 70 s. A file that was being replaced gave the old report or the new one, in each of 300 runs.
- 20 plans for 2,000 families took 4.8 s, and 2,000 plans for one family 1.8 s. 100 plans over 80 years of daily bills took 2.6 s and 2 GB.

### For the owner to decide
Each of these follows README.md and NOTES.md, but lets a slip change a cost with no warning. The worst is first. The five points above are still open.

1. **A stage that no money can ever reach is accepted, if it repeats the counters of a stage above it.** In README.md's first example, copy the deductible's list to the next line: `stage coinsurance: family pays 20% toward deductible, out-of-pocket; plan pays 80%`. Money leaves the first stage only when one of those two is full, so no bill ever pays coinsurance. Basic falls from $3,720 to $2,700, and "Full costs the least" becomes "Basic costs the least, $900.00 less than Full". An unreachable stage is a mistake today only when the one above names no counter. Should it also be one when it names every counter of an earlier stage in its list?
2. **A mistyped comma on a `people` line makes a smaller family.** With the example plans and one bill, `Mar 5 Ann hospital $12,000`, Silver costs $9,000 for `people Ann, Bo, Cy`. For `people Ann, Bo.Cy`, or with the full-width comma of a Chinese or Japanese keyboard, it costs $7,560, at the premium for two. It's caught only if Bo or Cy has a bill or a credit, and `--brief` shows neither the people nor how many there are. It's the same harm as `Kid#1`, which is now refused. Should the comparison give the family's size, or should such names be refused?
3. **A counter's line for a larger family drops the limits that it doesn't repeat.** In README.md's first example, add `counter out-of-pocket for 2 or more: $4,000 per family` to Basic, meaning to add a family limit. Ann loses her own limit of $2,000, and Basic's cost rises from $3,720 to $4,520. README.md says that the largest size "replaces the others", and the example Bronze relies on that. Should README.md say outright that a limit which is to stay has to be written again?

### Also noticed
- Joining two files with `cat` puts the second one's byte-order mark, if it has one, in the middle. That line is refused, but with a message that doesn't fit what the user sees: a comment at the start of its line gets "a comment after other words needs a space on each side of its #". Naming both files on the command line works.
- "After" names `premiums` on the 1st of a month even when both plans' premiums are $0.
