# Notes

## Open questions
None.

## Rules that must always hold
1. The family's share and the plan's share add up to each bill exactly, and neither is negative.
2. A limit that's reached partway through a bill takes effect at that cent. The rest of the bill goes to the next stage.
3. Money advances only the counters that its clause or its credit names, and only for the person, family, year or bill that it belongs to.
4. No counter ever goes beyond its limit, even by a credit.
5. Each part of a bill is shared by its stage's percentages, to the nearest cent.
6. Every time that one plan overtakes another is reported, and no other.
7. A description with a mistake in it, such as a misspelled name, is refused with its file and line. It never gives numbers.
8. Every bill is paid once, by the stages for its care. Each counter that those stages name has a limit at every family size.
9. The limits reached and the year-end readings agree with the parts and the credits that the statement shows. Only a bill's part is listed as reaching a limit.
10. The plans that are named as costing the least do, and the last cost so far is the cost in the table.
11. No two kinds of care differ only in upper and lower case.
12. Text is dropped as a comment only after a `#` that begins its line, apart from white space, or that stands alone.
13. A year is written with exactly four digits, from 1000 to 9999.
14. Every cent deposited in an account is paid out, lost or left, and the balance is never negative.
15. At no date has an account paid more in a year than the family's share so far of that year's bills that it's for.
16. A comparison in which no plan has an account prints nothing about accounts: no table, column or word.
17. A credit isn't a bill. Nobody pays it, the account included, and it changes a cost only through how the bills are split.
18. A family with no credit gets a report that credits have no part in: no line, blank line or amount.
19. Where a counter has matching limits for a person and a family, the family's reading is never more than its people's readings added up.
20. A credit `for life` never moves a yearly limit.
21. No stage names every counter that an earlier stage in its list names.
22. No plan has a counter that differs only in upper and lower case from one that a credit names.
23. A person's name has only letters with their marks, digits, `-`, `_`, `'` and `’`.

## Other rules that a user would notice
- A plan's cost is the family's premiums plus its share of the bills, less what its account paid. Money that's left in the account doesn't lower it. The employer's part of the premium, and taxes, are left out.
- Overtaking is judged at the end of a day. A plan overtakes another when it has cost less so far, and it had cost more the last time that the two differed. Drawing level isn't overtaking, and nor is leading from the start.
- In each part of a bill, the family's share is rounded to the nearest cent, and a half cent goes to that share. The plan pays the rest.
- A stage ends at the cent of the bill that's nearest to the exact point where a counter fills. With $100 of room at 20%, that's $500.00 of the bill, though rounding would already make the share of $499.98 come to $100.
- The broker writes the years, which are calendar years. Nothing is drawn at random.
- Two stages may share a name, and a person may be called `family`.
- Bills are paid in order of date, and those of one day in the order that they're written.
- Twelve premiums are charged for each listed year, even one with no bills. A year that isn't listed costs nothing.
- Deposits arrive in each listed year, even one with no bills. A year that isn't listed adds nothing to an account, and loses nothing from it.
- Deposits are judged too large by themselves, and not together with the premiums and bills. A family's deposits over all its years have to fit in about $92 quadrillion, even if the account never keeps them.
- An account's payment counts on its own date, so a payback can make a cost so far fall. What's still owed after December's deposit is never paid back.
- A deposit makes at most one `payback` row, however many bills it's for. A bill's row names the whole bill, without its note.
- "After" joins all that it names with "and", as in `premiums and payback and Ann's $400.00 office bill`. A third plan's payback isn't named.
- If a plan has no deposit, and has both `account only for` and `account carries over`, the earlier line is reported.
- A credit's line names a counter even if the credit doesn't move it, as when the credit is for $0, or the counter is full or only has a limit per bill, or the credit is `for life` and this plan gives the counter no limit for life at this family's size.
- Credits are never too large to add up, since each limit stops when it's full.
- Costs so far, and limits for life, run on across all of a family's years. Years that are alternatives to each other have to be written as separate families.
- A monthly bill that begins on the 31st falls on the last day of each shorter month.
- A stage that names a full counter takes nothing, even if the clause that names it pays 0%.
- A limit is listed as reached just by the part that fills it, so a limit of $0 never is.
- A counter that both of a stage's clauses name counts the whole of that stage's money.
- A counter that no stage names, a stage that no money can get to because the one above names no counter, and a plan with no premium or with no stages for some kind of care are all mistakes.
- If a stage names every counter of several earlier stages, the message names the first of them.
- An amount has no cents or two digits of them, and any commas are in their usual places. A percentage has at most two decimal places, with a digit on each side of any point. Neither has an extra zero in front, so `$0,100` and `05%` are mistakes.
- Of two kinds of care that differ only in case, the later is reported, taking the files in the order given. Turkish capitals count too, so `ilaç` clashes with `İlaç` and `aşı` with `AŞI`, but `sıra` and `sira` are different names.
- Case is as Unicode has it, so `fuß` clashes with `fuss`, since both are `FUSS` in capitals. So does a name with the ligature `ﬁ` and the same name with `fi`.
- Names and keywords are case-sensitive. A month is written as `Mar` or `March`.
- In a name, invisible characters are dropped, any run of spaces is one space, and it doesn't matter how an accent was typed. That holds in the options too.
- In a person's name, a mark has to be on a letter, so an accent by itself isn't a person. A digit is 0 to 9 in any script, so `²` and `Ⅲ` are mistakes.
- Quotes in the name of a plan or a family don't make a note, so `plan "Option #1"` is a mistake. A tab or a no-break space beside a `#` counts as a space.
- Only one mistake is reported, and it isn't always the earliest, since every file's headings and `care` lines are checked first, along with most misplaced `#`s, and a credit's counters are checked against the plans last. It's reported even if it's in a plan or a family that the options leave out.
- Plans that tie are all named as costing the least. The amount saved is against the next cheapest plan.
