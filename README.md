# Who Pays Which Part

`whopays` is a command for a benefits broker who has to tell an employer which health plan would cost different families less. In plain text files, you describe each plan as stages that split a bill, and each family as a list of bills that you make up. Nothing is drawn at random. The command prints who paid each part of each bill, what each plan cost each family, and when one plan overtook another.

Its arithmetic is proved, while reading the files and printing the report are only tested. [What's proved, and what's tested](#whats-proved-and-whats-tested) says exactly what that covers.

## A first example

The file examples/lee.txt describes two plans and one family:

```
care office, hospital

plan Basic
  premium $100 a month
  counter deductible:    $1,000 per person, $1,500 per family
  counter out-of-pocket: $2,000 per person
  for anything else
    stage deductible:  family pays 100% toward deductible, out-of-pocket
    stage coinsurance: family pays 20% toward out-of-pocket; plan pays 80%
    stage covered:     plan pays 100%

plan Full
  premium $300 a month
  for anything else
    stage covered: plan pays 100%

family Lee
  people Ann, Bo
  year 2027
    Mar 5  Ann  hospital  $10,000
    Jun 9  Bo   office    $600
```

From the top of this project, build the command with Stet, and run it on that file:

    stet build -o tmp/whopays
    tmp/whopays examples/lee.txt

It prints these tables, among others:

```
Lee under Basic, 2027
---------------------
Date   Who  Care            Bill  Stage           Family       Plan  Limit reached
Mar 5  Ann  hospital  $10,000.00  deductible   $1,000.00      $0.00  deductible (Ann)
                                  coinsurance  $1,000.00  $4,000.00  out-of-pocket (Ann)
                                  covered          $0.00  $4,000.00
Jun 9  Bo   office       $600.00  deductible     $500.00      $0.00  deductible (family)
                                  coinsurance     $20.00     $80.00
Total                 $10,600.00               $2,520.00  $8,080.00

Lee: what each plan costs
=========================
Plan    Premiums  Share of bills  Cost to family   Plan paid
Full   $3,600.00           $0.00       $3,600.00  $10,600.00
Basic  $1,200.00       $2,520.00       $3,720.00   $8,080.00

Date         Became cheaper       Cost so far    Against  After
Mar 5, 2027  Full overtook Basic      $900.00  $2,300.00  Ann's $10,000.00 hospital bill

Full costs the least, $120.00 less than Basic.
```

## Running it

Give the command any number of files. It runs every family in them under every plan. The other two files in examples/ have three fuller plans and three families:

    tmp/whopays examples/plans.txt examples/families.txt
    tmp/whopays examples/plans.txt examples/families.txt --brief
    tmp/whopays examples/plans.txt examples/families.txt --family Parks --plan Silver --plan Gold

`--family` and `--plan` limit the report to those that you name. `--brief` leaves out the bill-by-bill statements, with their credits and their accounts' tables.

The exit code is 1 for a mistake in a description or an unknown name in an option, 2 for a wrong command line or a file that can't be read, and 3 if the output couldn't be written. If a pipe's reader stops early, as `head` does, it ends quietly with 141.

## The language

Each line says one thing. Indentation is only for the reader. Plans, families and `care` lines may be in any order, in any number of files. The name of a plan or a family may have spaces, and every other name is one word.

| Line | Meaning |
|-|-|
| `care office, drugs` | The kinds of care that a bill can be for. |
| `plan NAME` | Begins a plan. |
| `premium $100 a month` | What the family pays on the 1st of each month. |
| `account $1,000 a year` or `account $150 a month` | What the employer deposits in the family's health account. |
| `account only for office, drugs` | The account pays for no other kinds of care. |
| `account carries over` or `account carries over up to $500` | What's kept of the balance at the end of a year. |
| `counter NAME: $1,000 per person, $1,500 per family` | A counter, with one or more limits. It goes above the stages that name it. |
| `for office, drugs` or `for anything else` | Begins the stages for those kinds of care. |
| `stage NAME: family pays 20% toward A, B; plan pays 80% toward C` | A stage, with a clause for each payer. `toward` is optional. If there's just one clause, the other payer pays the rest. |
| `family NAME` | Begins a family. |
| `people Ann, Bo` | Who is in it. This goes above the bills and credits. |
| `year 2027` | Begins a calendar year, which is written with exactly four digits, from 1000 to 9999. There may be several, in order. |
| `Mar 5 Ann office $180 "a note"` | A bill. The note is optional. |
| `Mar 5 Ann drugs $40 every 2 weeks until Jun 30` | A bill that repeats, by days, weeks or months, as in `every month`. With no `until`, it goes on to the end of its year. |
| `credit Ann $400 toward A, B` | What Ann had already put toward those counters when the year began. |
| `credit Ann $3,000 toward A, B for life` | The same, for just their limits for life. |

**Comments.** A `#` begins a comment where nothing but white space comes before it on its line. It also does where it stands alone, with white space just before it, and white space or the end of the line just after it. Inside a bill's quoted note, or a comment, it's ordinary text. Anywhere else it's a mistake, as in `Kid#1` or `plan Option #1`. It's never part of a name, so `plan Option # 1` is a plan called Option.

**Control characters.** A control character other than a tab is a mistake anywhere on a line, even in a note or a comment. That includes the direction marks U+200E and U+200F, which pasted text can have. They aren't dropped as invisible.

**People.** A person's name may have only letters of any alphabet with their accents and other marks, digits, `-`, `_`, `'` and `’`. Invisible characters are dropped first. Anything else is a mistake at the `people` line, so that `Bo.Cy` can't pass for one person and get a smaller family's premium. Two names that are run together, as in `BoCy` or `Bo-Cy`, can't be caught. The rule is for people's names alone.

**Kinds of care.** The very same name may be declared on several lines. Two names that differ only in upper and lower case, such as `office` and `Office`, are a mistake, in any alphabet and even in different files. No other slip on a `care` line can be caught. If one file declares `drug` and the plans say `drugs`, those are two kinds, and the bills for `drug` go to `for anything else` with no warning.

**Stages.** A bill enters the first stage for its kind of care. A stage takes the bill until *any* counter that it names is full, and the rest goes on to the next stage. Each payer's money advances just the counters in that payer's clause. The last stage names no counter, so it takes whatever is left. A stage is a mistake if it names every counter that some earlier stage in its list names, in any order and in either clause, since no money could get to it. One that only the limits' amounts keep empty is accepted.

**Limits.** A limit is `per bill`, `per person`, `per family`, `per person for life` or `per family for life`. Those that are `per person` or `per family` start again each year. A counter is full for a bill once any of its limits is. So a copay is a counter with a limit `per bill`, and a cap on benefits is a counter that the plan pays toward. examples/plans.txt has both.

**Rounding.** In each part of a bill, the family's share is rounded to the nearest cent, and a half cent goes to that share. The plan pays the rest. A stage ends at the cent of the bill that's nearest to the exact point where a counter fills. With $100 of room at 20%, that's $500.00 of the bill, though rounding would already make the share of $499.98 come to $100.

**Family sizes.** Later lines can give larger families other terms, as in `premium $260 a month for 2 or more`, `account $150 a month for 2 or more` and `counter deductible for 2 or more: $7,000 per family`. The largest size that fits replaces the others. A counter's line for a larger family replaces *all* of that counter's limits, so a limit that is to stay has to be written again. If you add `counter out-of-pocket for 2 or more: $4,000 per family` to Basic, Ann loses her own limit of $2,000, unless that line also says `$2,000 per person`.

**Overtaking.** A plan's cost is its premiums plus the family's share of the bills, less what its account paid. It overtakes another plan when its cost so far is the lower of the two at the end of a day, and was the higher the last time that they differed. So drawing level isn't overtaking, and nor is leading from the start.

NOTES.md has the rules that must always hold, and some smaller details.

## Health accounts

An employer can pair a plan with an account that pays the family's share. Add these lines to Basic, in examples/lee.txt:

```
  account $400 a month
  account only for hospital
  account carries over up to $500
```

Each year's statement then ends with a table of the account, and the comparison comes out the other way:

```
Date    Account                              In        Out    Balance
Jan 1   deposit                         $400.00               $400.00
Feb 1   deposit                         $400.00               $800.00
Mar 1   deposit                         $400.00             $1,200.00
Mar 5   Ann's $10,000.00 hospital bill           $1,200.00      $0.00
Apr 1   deposit                         $400.00               $400.00
Apr 1   payback                                    $400.00      $0.00
May 1   deposit                         $400.00               $400.00
May 1   payback                                    $400.00      $0.00
Jun 1   deposit                         $400.00               $400.00
Jul 1   deposit                         $400.00               $800.00
Aug 1   deposit                         $400.00             $1,200.00
Sep 1   deposit                         $400.00             $1,600.00
Oct 1   deposit                         $400.00             $2,000.00
Nov 1   deposit                         $400.00             $2,400.00
Dec 1   deposit                         $400.00             $2,800.00
Dec 31  lost                                     $2,300.00    $500.00

Lee: what each plan costs
=========================
Plan    Premiums  Share of bills  Account paid  Cost to family   Plan paid  Left in account
Basic  $1,200.00       $2,520.00     $2,000.00       $1,720.00   $8,080.00          $500.00
Full   $3,600.00           $0.00         $0.00       $3,600.00  $10,600.00            $0.00

Date         Became cheaper       Cost so far    Against  After
Mar 5, 2027  Full overtook Basic      $900.00  $1,100.00  Ann's $10,000.00 hospital bill
Apr 1, 2027  Basic overtook Full      $800.00  $1,200.00  premiums and payback

Basic costs the least, $1,880.00 less than Full.
```

**Describing it.** An `account` line may go wherever a premium may. A plan with an account needs a deposit, even if it's $0, and one family size may have a yearly deposit and another a monthly one. `only for` and `carries over` are optional. Each may be given once, and applies to every size.

**Paying.** Each family has one account under the plan, which begins empty. In each listed year, a yearly deposit arrives on January 1, and a monthly one on the 1st of each month, before that day's bills. The stages split a bill as they would with no account, so the counters advance just the same. The account then pays as much of the family's share as its balance allows. What it lacked the money for is paid back from later deposits of the same year, as each arrives. It never pays for an earlier year's bill, or for care that `only for` leaves out.

**The end of a year.** After December 31's bills, the balance is lost, even in the last year. `account carries over` keeps all of it, and `up to` keeps at most that amount. What's kept opens the next listed year.

**Cost.** Each payment lowers the plan's cost on its own date, so a cost so far can fall. "Left in account" is what's kept after the last year, and doesn't lower the cost. That column and "Account paid" are there only if a plan that's being compared has an account.

## Credits

A new insurer may give credit for what a family paid toward its old deductible, and a family may have used part of a limit for life already. Add this line below `year 2027`, in examples/lee.txt:

```
    credit Ann $400 toward deductible, out-of-pocket
```

Ann then has $600 of her deductible left to pay, and the family's share falls from $2,520 to $2,120:

```
Lee under Basic, 2027
---------------------
Credit for Ann: $400.00 toward deductible, out-of-pocket

Date   Who  Care            Bill  Stage           Family       Plan  Limit reached
Mar 5  Ann  hospital  $10,000.00  deductible     $600.00      $0.00  deductible (Ann)
                                  coinsurance  $1,000.00  $4,000.00  out-of-pocket (Ann)
                                  covered          $0.00  $4,400.00
Jun 9  Bo   office       $600.00  deductible     $500.00      $0.00  deductible (family)
                                  coinsurance     $20.00     $80.00
Total                 $10,600.00               $2,120.00  $8,480.00

Counter            Limit              At the end of 2027
deductible     $1,000.00  per person  Ann $1,000.00 (full), Bo $500.00
deductible     $1,500.00  per family  $1,500.00 (full)
out-of-pocket  $2,000.00  per person  Ann $2,000.00 (full), Bo $520.00
```

**Counting.** A credit may be anywhere among its year's bills, and counts before all of them. Several add up. Under every plan, it advances each counter that it names, for that person and for the family. It lasts for that year under a yearly limit, and from then on under a limit for life. Limits per bill are untouched.

**For life.** What was used in earlier years shouldn't fill this year's limits, so end its line with `for life`, after the last counter, as in `credit Ann $3,000 toward cap for life`. It then advances only the limits for life, of every counter that it names, and its line in the statement ends with `for life` too. A credit without those words advances both kinds of limit.

**More than there's room for.** A limit stops when it's full. A counter's `per family` limit gets only as much of a credit as that person's `per person` limit had room for, and `per family for life` only what `per person for life` had room for. So a credit of $1,200 toward Basic's deductible would leave both Ann and the family at $1,000, though its line would still say $1,200. Without the matching personal limit, the family's gets the whole credit, until it's full. Yearly limits and limits for life don't hold each other back.

**Cost.** A credit isn't a bill, and nobody pays it, not even an account. It changes a cost only through how the bills are split. That can raise the cost, as when it uses up part of a cap on benefits.

**In the statement.** A plan ignores a name that isn't one of its counters. So each line under the heading names just that plan's counters, and is left out if there are none. The year-end readings include credits, but "Limit reached" lists only what a bill fills.

**Mistakes.** A credit is refused if it's above the family's first `year`, is for an unknown person, lists a counter twice, or names one that no plan in the files has. A credit `for life` is refused if it names a counter to which no plan gives a limit for life, at any family size. A plan that `--plan` leaves out still counts for these.

**Spelling.** A credit is also refused if any plan has a counter that differs from one of the credit's names only in upper and lower case, judged as for kinds of care. Counters that no credit names may differ in that way. No other spelling is guessed at. If one plan says `out-of-pocket` and another `out_of_pocket`, a credit toward the first does nothing under the second plan, with no warning, so have the credit name both.

## What's proved, and what's tested

In short, the arithmetic is proved, for every plan and family. The two shares of a bill add up to it exactly, a limit takes effect at its cent, and no counter goes beyond its limit. An account loses track of no cent. The plan that's named as the cheapest is the cheapest, and no overtake is missed or made up.

Reading your files, refusing their mistakes and laying out the report are only tested. So the proofs begin with the plans and families as they've been read, and end with the amounts and names that are handed over to be printed. They cover the runs that finish, and don't rule out a crash.

`stet prove` checks the proofs, and `stet test --scripts` runs the tests. The lists below give the details.

**Proved of each bill:**

- The family's and the plan's shares add up to it exactly, and no share is negative.
- Each part is shared by its stage's percentages, to the nearest cent, and a half cent goes to the family's share.
- A stage takes the bill up to the point where a counter that it names fills, to the nearest cent. It passes money on to the next stage only if such a counter is exactly full.
- Each counter advances by exactly the money whose clause names it, and never goes beyond its limit.
- The limits that a part lists as reached are exactly those that had room before it, and none after it.

**Proved of a family under a plan:**

- Every bill is paid once, in order of date, in its own year, and by the stages that the plan holds for its care.
- A limit counts just the credits and bills that its words cover: one person's or the whole family's, for one year or for life. It stops when it's full. A limit per bill begins empty for each bill.
- Where a counter has matching limits for a person and a family, the family's counts just what its people's have counted, until it's full. So its reading is never more than theirs added up.
- A credit `for life` never moves a yearly limit, and no credit moves a limit per bill.
- A bill finds each limit where the earlier bills and credits left it. A year's credits count before its first bill.
- Each year ends with a reading of what every limit has counted, apart from limits per bill. The bills alone never put more toward a limit than it allows.
- The premium, the deposit and the limits are those for the largest size that fits the family. No limit is there twice. At every size, each counter that a stage names has a limit.
- No stage names every counter that an earlier one for the same care names. That no other stage is refused as one that can't get money is only tested.
- Each of the family's years is from 1000 to 9999.
- A plan's cost is twelve premiums for each year, plus the family's share of every bill, less what the account paid. No credit is a part of that sum, and no year costs less than its premiums.

**Proved of an account:**

- Every cent deposited is paid out, lost or left. Each balance is the one before it, with that row's money added or taken away, so none is negative. No row is for $0.
- At no date has it paid more in a year than the family's share so far of that year's bills that it's for.
- By the end of each date it has paid all of that share, or else all that it has had that year, which is what was carried over and the deposits so far.
- It begins empty, and gets the plan's deposits in each listed year. It keeps just what the plan lets it carry over, and that opens the next listed year. "Left in account" is what the last year kept.
- Under a plan with no account, nothing is deposited or paid.

**Proved of a comparison:**

- The plans are ranked by cost. Those named as costing the least are exactly those that no other costs less than, and the amount saved is the difference from the next cheapest.
- A cost so far is the premiums and shares up to the end of its date, less what the account had paid by then, and the last one is the plan's whole cost.
- Every date on which one plan overtook another is found, and no other, with both plans' costs so far, in order of date. None is listed twice, given that the plans have different names. That the reader refuses two plans with one name is only tested.

**Only tested:**

- Reading the descriptions, and refusing their mistakes. That includes where a comment begins, kinds of care or credited counters that differ only in case, what a person's name may have, how a year is written, which `for` line a kind of care gets, the dates of a bill that repeats, the order of one day's bills, and whether any plan has a credit's counters, with a limit for life if it needs one.
- Which credits a statement shows, and which of their counters it names.
- The order and dates of an account's rows, and how one day's payments are divided between a payback and that day's bills.
- Choosing plans and families by the options, and running each chosen family under each chosen plan.
- All that's printed: putting each amount and name in its cell, the "After" column, which columns the cost table has, and the exit codes.

The tests invent plans and families, write them down, run the command, and compare every word that it prints with a slow model that pays a cent at a time (src/model.tests). Those descriptions have small amounts, and no mistakes, comments or bills that repeat. Such things have tests of their own, as do `--plan`, `--family` and the exit codes. The tests of the whole command are in src/main.tests and, by subject, in src/end_to_end/.

Four scripts run the built command on large inputs. test/bills_add_up.sh checks that each of 264,000 printed bills adds up, test/deposits_are_accounted_for.sh that 9,000 years of deposits do, test/credits_count_up_to_limits.sh that 90,000 credits are counted, and test/family_readings_follow_people.sh that a family's readings follow its people's for 9,000 years.

**Checked on each run:** a run is refused if a family's premiums and bills under a plan come to more than about $92 quadrillion, or if its deposits alone do. It's proved that this check refuses those totals and no smaller ones.
