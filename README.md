# Who Pays Which Part

`whopays` compares health plans over made-up years. You describe each plan as stages that split a bill, and each family as a list of invented bills. It prints who paid each part of each bill, what each plan cost each family, and when one plan overtook another.

    stet build -o tmp/whopays
    tmp/whopays examples/plans.txt examples/families.txt
    tmp/whopays examples/*.txt --brief
    tmp/whopays examples/*.txt --family Parks --plan Silver --plan Gold

`--brief` leaves out the bill-by-bill statements. The exit code is 1 for a mistake in a description or an unknown name in an option, 2 for a wrong command line or a file that can't be read, and 3 if the output couldn't be written. If a pipe's reader stops early, as `head` does, it ends quietly with 141.

## An example

```
care office, hospital

plan Basic
  premium $100 a month
  counter deductible:    $1,000 per person, $1,500 per family
  counter out-of-pocket: $2,000 per person
  for anything else
    stage deductible:  family pays 100% toward deductible, out-of-pocket
    stage coinsurance: family pays 20% toward out-of-pocket; plan pays 80%
    stage covered:     plan pays 100%

plan Full
  premium $300 a month
  for anything else
    stage covered: plan pays 100%

family Lee
  people Ann, Bo
  year 2027
    Mar 5  Ann  hospital  $10,000
    Jun 9  Bo   office    $600
```

Saved in a file and given to `whopays`, that prints these tables, among others:

```
Lee under Basic, 2027
---------------------
Date   Who  Care            Bill  Stage           Family       Plan  Limit reached
Mar 5  Ann  hospital  $10,000.00  deductible   $1,000.00      $0.00  deductible (Ann)
                                  coinsurance  $1,000.00  $4,000.00  out-of-pocket (Ann)
                                  covered          $0.00  $4,000.00
Jun 9  Bo   office       $600.00  deductible     $500.00      $0.00  deductible (family)
                                  coinsurance     $20.00     $80.00
Total                 $10,600.00               $2,520.00  $8,080.00

Lee: what each plan costs
=========================
Plan    Premiums  Share of bills  Cost to family   Plan paid
Full   $3,600.00           $0.00       $3,600.00  $10,600.00
Basic  $1,200.00       $2,520.00       $3,720.00   $8,080.00

Date         Became cheaper       Cost so far    Against  After
Mar 5, 2027  Full overtook Basic      $900.00  $2,300.00  Ann's $10,000.00 hospital bill

Full costs the least, $120.00 less than Basic.
```

## The language

Each line says one thing. Indentation is only for the reader. Plans, families and `care` lines may be in any order, in any number of files. The name of a plan or a family may have spaces, and every other name is one word.

| Line | Meaning |
|-|-|
| `care office, drugs` | The kinds of care that a bill can be for. |
| `plan NAME` | Begins a plan. |
| `premium $100 a month` | What the family pays on the 1st of each month. |
| `counter NAME: $1,000 per person, $1,500 per family` | A counter, with one or more limits. It goes above the stages that name it. |
| `for office, drugs` or `for anything else` | Begins the stages for those kinds of care. |
| `stage NAME: family pays 20% toward A, B; plan pays 80% toward C` | A stage, with a clause for each payer. `toward` is optional. If there's just one clause, the other payer pays the rest. |
| `family NAME` | Begins a family. |
| `people Ann, Bo` | Who is in it. This goes above the bills. |
| `year 2027` | Begins a calendar year, which is written with exactly four digits, from 1000 to 9999. There may be several, in order. |
| `Mar 5 Ann office $180 "a note"` | A bill. The note is optional. |
| `Mar 5 Ann drugs $40 every 2 weeks until Jun 30` | A bill that repeats, by days, weeks or months, as in `every month`. With no `until`, it goes on to the end of its year. |

**Comments.** A `#` begins a comment where nothing but white space comes before it on its line. It also does where it stands alone, with white space just before it, and white space or the end of the line just after it. Inside a bill's quoted note, or a comment, it's ordinary text. Anywhere else it's a mistake, as in `Kid#1` or `plan Option #1`. It's never part of a name, so `plan Option # 1` is a plan called Option.

**Kinds of care.** The very same name may be declared on several lines. Two names that differ only in upper and lower case, such as `office` and `Office`, are a mistake, in any alphabet and even in different files. No other slip on a `care` line can be caught. If one file declares `drug` and the plans say `drugs`, those are two kinds, and the bills for `drug` go to `for anything else` with no warning.

**Stages.** A bill enters the first stage for its kind of care. A stage takes the bill until *any* counter that it names is full, and the rest goes on to the next stage. Each payer's money advances just the counters in that payer's clause. The last stage names no counter, so it takes whatever is left.

**Limits.** A limit is `per bill`, `per person`, `per family`, `per person for life` or `per family for life`. Those that are `per person` or `per family` start again each year. A counter is full for a bill once any of its limits is. So a copay is a counter with a limit `per bill`, and a cap on benefits is a counter that the plan pays toward. examples/plans.txt has both.

**Family sizes.** Later lines can give larger families other terms, as in `premium $260 a month for 2 or more` and `counter deductible for 2 or more: $7,000 per family`. The largest size that fits replaces the others.

**Overtaking.** A plan's cost is its premiums plus the family's share of the bills. It overtakes another plan on the day that its cost so far becomes the lower of the two, after being the higher.

NOTES.md has the rules for rounding, and other details.

## What's proved, and what's tested

The proofs begin with the plans and families as they've been read, and end with the amounts and names that are handed over to be printed. They cover the runs that finish, and don't rule out a crash.

**Proved of each bill:**

- The family's and the plan's shares add up to it exactly, and no share is negative.
- Each part is shared by its stage's percentages, to the nearest cent, and a half cent goes to the family's share.
- A stage never runs past the cent at which a counter that it names fills. It leaves something for the next stage only at such a cent, and that counter is then exactly full.
- Each counter advances by exactly the money whose clause names it, and never goes beyond its limit.
- The limits that a part lists as reached are exactly those that had room before it, and none after it.

**Proved of a family under a plan:**

- Every bill is paid once, in order of date, in its own year, and by the stages that the plan holds for its care.
- The room that a bill finds under a limit is that limit, less what earlier bills put toward it for the same person, family or year, as the limit's words say. A limit per bill always begins empty.
- Each year ends with a reading of every limit that outlasts a bill, which equals the money that the statement shows going toward it.
- The premium and the limits are those for the largest size that fits the family. No limit is there twice. At every size, each counter that a stage names has a limit.
- Each of the family's years is from 1000 to 9999.
- A plan's cost is twelve premiums for each year, plus the family's share of every bill.

**Proved of a comparison:**

- The plans are ranked by cost. Those named as costing the least are exactly those that no other costs less than, and the amount saved is the difference from the next cheapest.
- A cost so far is the premiums and shares up to the end of its date, and the last one is the plan's whole cost.
- Every date on which one plan overtook another is found, and no other, with both plans' costs so far, in order of date. None is listed twice, given that the plans have different names. That the reader refuses two plans with one name is only tested.

**Only tested:**

- Reading the descriptions, and refusing their mistakes. That includes where a comment begins, kinds of care that differ only in case, how a year is written, which `for` line a kind of care gets, the dates of a bill that repeats, and the order of one day's bills.
- Choosing plans and families by the options, and running each chosen family under each chosen plan.
- All that's printed: putting each amount and name in its cell, the "After" column, and the exit codes.

For those, the tests invent plans and families, write them down, run the command, and compare every word that it prints with a slow model that pays a cent at a time (src/model.tests). test/large.sh checks that each of 264,000 printed bills adds up.

**Checked on each run:** a family's premiums and bills have to be small enough to add up, which means less than about $92 quadrillion. It's proved that a plan and a family that have been read are refused only if they aren't.
