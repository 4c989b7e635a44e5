# Notes

## Open questions
None.

## Rules that must always hold
1. The family's share and the plan's share add up to each bill exactly, and neither is negative. Each part of a bill is shared by its stage's percentages, to the nearest cent.
2. Every bill is paid once, by the stages for its care. Each counter that those stages name has a limit at every family size.
3. A limit that's reached partway through a bill takes effect at that cent. The rest of the bill goes to the next stage.
4. Money advances only the counters that its clause or its credit names, only for the person, family, year or bill that it belongs to, and never beyond a limit. So a credit `for life` never moves a yearly limit.
5. Where a counter has matching limits for a person and a family, the family's reading is never more than its people's readings added up.
6. The limits reached and the year-end readings agree with the parts and the credits that the statement shows.
7. A credit isn't a bill. Nobody pays it, the account included, it's never listed as reaching a limit, and it changes a cost only through how the bills are split.
8. Every cent deposited in an account is paid out, lost or left, and the balance is never negative.
9. At no date has an account paid more in a year than the family's share so far of that year's bills that it's for.
10. Every time that one plan overtakes another is reported, and no other.
11. The plans that are named as costing the least do, and the last cost so far is the cost in the table.
12. A description with a mistake in it is refused with its file and line, and never gives numbers. Besides a misspelled name, that covers:
    - two kinds of care, or a credit's counter and any plan's, that differ only in upper and lower case;
    - a `#` outside a note or a comment that neither begins its line nor stands alone, so that no other text is dropped as a comment;
    - a year that isn't exactly four digits, from 1000 to 9999;
    - a stage that names every counter that an earlier stage in its list names;
    - a person's name with anything but letters and their marks, digits, `-`, `_`, `'` and `’`.

## Other rules that a user would notice
Neither SPEC.md nor README.md gives these.

### Writing a description
- Names and keywords are case-sensitive. A month is written as `Mar` or `March`.
- In a name, invisible characters are dropped, any run of spaces is one space, and it doesn't matter how an accent was typed. That holds in the options too.
- Two stages may share a name, and a person may be called `family`.
- In a person's name, a mark has to be on a letter, so an accent by itself isn't a person. A digit is 0 to 9 in any script, so `²` and `Ⅲ` are mistakes.
- Case is as Unicode has it, so `fuß` clashes with `fuss`, since both are `FUSS` in capitals, and the ligature `ﬁ` clashes with `fi`. Turkish capitals count too, so `ilaç` clashes with `İlaç` and `aşı` with `AŞI`, but `sıra` and `sira` are different names.
- Quotes in the name of a plan or a family don't make a note, so `plan "Option #1"` is a mistake. A tab or a no-break space beside a `#` counts as a space.
- An amount has no cents or two digits of them, and any commas are in their usual places. A percentage has at most two decimal places, with a digit on each side of any point. Neither has an extra zero in front, so `$0,100` and `05%` are mistakes.
- A counter that no stage names is a mistake, and so is a plan with no premium or with no stages for some kind of care.

### Which mistake is reported
- Only one mistake is reported, and it isn't always the earliest, since every file's headings and `care` lines are checked first, along with most misplaced `#`s, and a credit's counters are checked against the plans last. It's reported even if it's in a plan or a family that the options leave out.
- Of two kinds of care that differ only in case, the later is reported, taking the files in the order given.
- If a stage names every counter of several earlier stages, the message names the first of them.
- If a plan has no deposit, and has both `account only for` and `account carries over`, the earlier line is reported.

### Paying
- The bills of one day are paid in the order that they're written.
- A monthly bill that begins on the 31st falls on the last day of each shorter month.
- A stage that names a full counter takes nothing, even if the clause that names it pays 0%.
- A counter that both of a stage's clauses name counts the whole of that stage's money.
- A listed year has its twelve premiums and its deposits even if it has no bills. A year that isn't listed costs nothing, adds nothing to an account, and loses nothing from it.
- Costs so far, and limits for life, run on across all of a family's years. Years that are alternatives to each other have to be written as separate families.
- A cost leaves out the employer's part of the premium, and taxes.
- Deposits can be too large to add up even if the account never keeps them. Credits never are, since each limit stops when it's full.

### The report
- A credit's line names a counter even if the credit doesn't move it, as when the credit is for $0, or the counter is full or only has a limit per bill, or the credit is `for life` and this plan gives the counter no limit for life at this family's size.
- In an account's table, a deposit makes at most one `payback` row, however many bills it's for. A bill's row names the whole bill, without its note.
- "After" joins all that it names with "and", as in `premiums and payback and Ann's $400.00 office bill`. A third plan's payback isn't named.
