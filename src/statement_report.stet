// Prints a statement: the credits, who paid each part of each bill, where the counters ended the
// year, and what went through the account.
import time { Date }
import unicode { Align }
import ./accounts { Cause, Entry }
import ./costs { totals_in }
import ./families { Bill, Credit, Family }
import ./ledger { Part }
import ./money { Money, show }
import ./readings { Reading }
import ./splits { Split }
import ./stages { Limit }
import ./statements { Statement, YearStatement }

const bill_headings: List<Text> = [
  "Date", "Who", "Care", "Bill", "Stage", "Family", "Plan", "Limit reached",
]

const bill_alignments: List<Align> = [:left, :left, :left, :right, :left, :right, :right]

pub fn text(family: Family, statement: Statement) -> Text {
  var out = ""
  for year in statement.years {
    out += heading("{family.name} under {statement.plan}, {year.number}", "-")
    out += credit_lines(family, year.credits)
    out += if year.splits.is_empty() { "No bills.\n" } else { bill_table(family, statement, year) }
    out += "\n{counter_table(family, year)}"
    out += account_table(family, year.account)
  }

  out
}

pub fn heading(title: Str, rule: Str) -> Text {
  "{title}\n{rule.repeat(unicode.display_width(title))}\n"
}

// As in Mar 5.
pub fn month_and_day(date: Date) -> Text {
  "{time.month_names[date.month - 1].first_bytes(3)} {date.day}"
}

// As in Ann's $400.00 office bill.
pub fn bill_name(family: Family, bill: Bill) -> Text {
  "{family.people[bill.person]}'s {show(bill.amount)} {bill.care} bill"
}

fn credit_lines(family: Family, credits: [Credit]) -> Text {
  if credits.is_empty() { return "" }
  var out = ""
  for Credit { person, amount, counters, is_for_life, .. } in credits {
    out += "Credit for {family.people[person]}: {show(amount)} toward {counters.join(", ")}"
    out += if is_for_life { " for life\n" } else { "\n" }
  }

  out + "\n"
}

fn bill_table(family: Family, statement: Statement, year: YearStatement) -> Text {
  var rows: List<List<Text>> = [bill_headings]
  for split in year.splits {
    rows.append(bill_rows(family.people[split.bill.person], split))
  }

  totals = totals_in(statement, year)
  rows.push(["Total", "", "", show(totals.billed()), "", show(totals.family), show(totals.plan)])
  unicode.format_table(rows, bill_alignments)
}

// A row for each stage that took some of the bill. Only the first describes the bill.
fn bill_rows(person: Str, split: Split) -> List<List<Text>> {
  bill = split.bill
  care = if bill.note.is_empty() { bill.care } else { "{bill.care}: {bill.note}" }
  about: List<Text> = [month_and_day(bill.date), person, care, show(bill.amount)]
  var rows = List<List<Text>>()
  for part in split.parts {
    if part.amount() == 0 { continue }
    start = if rows.is_empty() { about } else { about.map(_ => Text("")) }
    rows.push(start + part_cells(person, part))
  }

  if rows.is_empty() { [about] } else { rows }
}

fn part_cells(person: Str, part: Part) -> List<Text> {
  reached = part.filled.map(limit => "{limit.counter} ({holder(limit, person)})").join(", ")
  [part.stage.name, show(part.shares.family), show(part.shares.plan), reached]
}

// Says which of a counter's limits this is.
fn holder(limit: Limit, person: Str) -> Text {
  match limit.scope {
    :per_bill => "this bill"
    :per_person => person
    :per_family => "family"
    :per_person_for_life => "{person}, for life"
    :per_family_for_life => "family, for life"
  }
}

fn counter_table(family: Family, year: YearStatement) -> Text {
  if year.readings.is_empty() { return "" }
  var rows: List<List<Text>> = [["Counter", "Limit", "", "At the end of {year.number}"]]
  for reading in year.readings {
    limit = reading.limit
    rows.push([limit.counter, show(limit.amount), limit.scope.words, totals_text(family, reading)])
  }

  unicode.format_table(rows, [Align.left, Align.right]) + "\n"
}

fn totals_text(family: Family, reading: Reading) -> Text {
  if reading.limit.scope is not :per_person | :per_person_for_life {
    return total_text(reading.totals[0], reading.limit)
  }

  List
    .filled_by(family.people.size, person => {
      "{family.people[person]} {total_text(reading.totals[person], reading.limit)}"
    })
    .join(", ")
}

fn total_text(total: Money, limit: Limit) -> Text {
  if total == limit.amount { "{show(total)} (full)" } else { show(total) }
}

fn account_table(family: Family, entries: [Entry]) -> Text {
  if entries.is_empty() { return "" }
  var rows: List<List<Text>> = [["Date", "Account", "In", "Out", "Balance"]]
  for Entry { date, cause, amount, balance } in entries {
    in_and_out: List<Text> = if cause.is_money_in() {
      [show(amount), ""]
    } else {
      ["", show(amount)]
    }

    rows.push([month_and_day(date), cause_text(family, cause)] + in_and_out + [show(balance)])
  }

  unicode.format_table(rows, [Align.left, Align.left, Align.right, Align.right, Align.right]) + "\n"
}

fn cause_text(family: Family, cause: Cause) -> Text {
  match cause {
    :carried_over => "carried over"
    :deposit => "deposit"
    :payback => "payback"
    :bill(bill) => bill_name(family, bill)
    :lost => "lost"
  }
}
