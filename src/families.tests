import unicode

// Reads a family's lines, which are given with | between them. The heading is line 1.
fn family(body: Str) -> Family {
  text = "family Test\n" + body.replace("|", "\n")
  all_lines = lines.split("test", text)
  care: List<Text> = ["office", "hospital"]
  read("Test", all_lines[0], all_lines[1..], care).family
}

fn mistake(body: Str) -> Text {
  _ = family(body) catch e { return "{e.line}: {e.message}" }
  "no mistake"
}

fn bill_mistake(bill: Str) -> Text { mistake("people Ann|year 2027|{bill}") }

test "bills are sorted by date, and a day's bills keep their order" {
  parks = family("""
    people Ann, Bo
    year 2027
      December 31 Ann office $1
      Mar 5 Bo hospital $12,000 "room #4"  # a comment
      Mar 5 Ann office $0
    year 2028
    """)
  expect parks.people == ["Ann", "Bo"]
  expect parks.years.map(year => (Int(year.number), year.bills.size)) == [(2027, 3), (2028, 0)]
  expect parks.years[0].bills.map(b => "{b.date} {b.person} {b.care} {b.amount} {b.note}") == [
    "2027-03-05 1 hospital 12000.00 room #4",
    "2027-03-05 0 office 0.00 ",
    "2027-12-31 0 office 1.00 ",
  ]
}

test "mistakes in people and years" {
  expect mistake("year 2027") == `1: this family needs a "people" line`
  expect mistake("people Ann") == `1: this family needs a "year" line`
  expect mistake("people Ann|people Bo") == "3: this family's people are already listed"
  expect mistake("people Ann, Bo, Ann") == `2: "Ann" is listed twice`
  expect mistake("people Ann Lee") == "2: expected the end of the line"
  expect mistake("people Ann|Mar 5 Ann office $1") == `3: a bill goes below a "year" line`
  expect mistake("year -1") == "2: expected a year, such as 2027"
  expect mistake("year 10000") == "2: a year has exactly four digits, from 1000 to 9999"
  expect mistake("year 99999999999999999999") == "2: this number is too large"
  expect bill_mistake(each("year 2026", "year 2027"))
    == "4: the years have to be in order, and this one isn't after 2027"
}

// The people on this line, or none if the line is refused.
fn people_in(listed: Str) -> List<Text>? {
  some(family("people {listed}|year 2027").people) catch e {
    expect (listed, e.line) == (listed, 2)
    none
  }
}

test "of all characters, just those of a name can join two names into one person" {
  set_time_limit(120s)
  for code in 0..=0x10FFFF {
    c = Char.of(u32(code)) else continue
    if c is '\n' | '|' { continue }  // These two end the line, in this file's tests.
    category = unicode.category(c).label
    expected: List<Text>? = if c == ',' {
      ["Bo", "Cy"]
    } else if c.is_unsafe_to_print() {
      none
    } else if unicode.is_default_ignorable(c) {
      ["BoCy"]
    } else if category[0] is 'L' | 'M' or category == "Nd" or c is '-' | '_' | '\'' | '’' {
      [unicode.nfc("Bo{c}Cy")]
    } else {
      none
    }

    expect (code, people_in("Bo{c}Cy")) == (code, expected)
  }
}

test "each person's name is checked from end to end, and a mark has to be on a letter" {
  slip = each(".Bo", "Bo.", ".", "\u{301}", "\u{200B}\u{301}Bo", "Bo-\u{301}", "Bo2\u{301}")
  expect people_in(each("{slip}, Ann", "Ann, {slip}")) is none
  expect people_in("2, -, q\u{301}\u{323}") == ["2", "-", "q\u{323}\u{301}"]
}

test "of all numbers of up to five digits, just 1000 to 9999 with no zero in front are years" {
  for width in 1..=5 {
    for number in 0..10.pow(width) {
      written = number.zero_pad(width)
      year = some(Int(family("people Ann|year {written}").years[0].number)) catch _ { none }
      expected = if width == 4 and number >= 1000 { some(number) } else { none }
      expect (written, year) == (written, expected)
    }
  }
}

test "mistakes in bills" {
  expect bill_mistake("Feb 29 Ann office $1") == "4: February 2027 has no day 29"
  expect bill_mistake("Feb 1 Anne office $1") == `4: "Anne" isn't a person in this family (try Ann)`
  expect bill_mistake("Feb 1 Ann spa $1") == `4: "spa" isn't a kind of care (try office, hospital)`
  expect bill_mistake(`Feb 1 Ann office $1 "flu`) == "4: this quote is never closed"
  expect bill_mistake("5 Mar Ann office $1")
    == "4: a line of a family begins with people, year, credit, or a date such as Mar 5"
}

test "credits may be anywhere among a year's bills, and keep their order" {
  parks = family("""
    people Ann, Bo
    year 2027
      credit Bo $1,200.50 toward maximum, deductible  # a comment
      Mar 5 Ann office $1
      credit Ann $0 toward deductible
    year 2028
    year 2029
      credit Ann $7 toward maximum
    """)
  expect parks.years.map(year => year.bills.size) == [1, 0, 0]
  expect parks.years.map(year => year.credits) == [
    [
      Credit { year: 2027, person: 1, amount: 1200.50, counters: ["maximum", "deductible"] },
      Credit { year: 2027, person: 0, amount: 0, counters: ["deductible"] },
    ],
    [],
    [Credit { year: 2029, person: 0, amount: 7, counters: ["maximum"] }],
  ]
}

test "a credit may end with \"for life\", and either word may still name a counter" {
  (written, counters, is_for_life) = each<(Text, List<Text>, Bool)>(
    ("a, b for life  # a comment", ["a", "b"], true),
    ("for, life", ["for", "life"], false),
    ("life, for for life", ["life", "for"], true),
  )
  expect family("people Ann|year 2027|credit Ann $1 toward {written}").years[0].credits
    == [Credit { year: 2027, person: 0, amount: 1, counters, is_for_life }]
}

test "mistakes in credits" {
  expect mistake("people Ann|credit Ann $1 toward a|year 2027")
    == `3: a credit goes below a "year" line`
  expect bill_mistake("credit Bo $1 toward a") == `4: "Bo" isn't a person in this family (try Ann)`
  expect bill_mistake("credit Ann $1 toward a, b, a") == `4: "a" is listed twice`
  expect bill_mistake("credit Ann {each("1", "-$1", "$-1")} toward a")
    == "4: expected an amount, such as $1,500 or $19.99"
  expect bill_mistake("credit Ann $1") == `4: expected "toward"`
  expect bill_mistake("credit Ann $1 toward{each("", " a,")}")
    == "4: expected the name of a counter"
  expect bill_mistake("credit Ann $1 toward a {each("b", "every month", `"note"`)}")
    == "4: expected the end of the line"
  expect bill_mistake(
    "credit Ann $1 toward {each("for life", "a, for life", "a for", "a for life, b")}"
  ) == "4: expected the end of the line"
}

fn dates(start: Str, repeats: Str) -> Text {
  family("people Ann|year 2027|{start} Ann office $5 {repeats}|year 2028").years
    .flat_map(year => year.bills.map(bill => "{bill.date.month}/{bill.date.day}"))
    .join(" ")
}

expect dates("Oct 5", "every month") == "10/5 11/5 12/5"
expect dates("Dec 30", `"a note" every day`) == "12/30 12/31"
expect dates("Jan 31", "every month until Apr 30") == "1/31 2/28 3/31 4/30"
expect dates("Jan 1", "every 2 weeks until Feb 11") == "1/1 1/15 1/29"
expect dates("Jan 1", "every 6 months") == "1/1 7/1"
expect dates("Jan 1", "every week until Jan 1") == "1/1"
expect dates("Jan 1", "every 9223372036854775807 {each("days", "weeks", "months")}") == "1/1"

test "repeats agree with a walk through a leap year" {
  (period, count, start) = (each(Period.all), each(1, 2, 5), each(0, 28, 30, 59, 365))
  year = Date { year: 2028, month: 1, day: 1 }.through(Date { year: 2028, month: 12, day: 31 })
  first = year[start]
  var expected = List<Date>()
  for days, date in year[start..] {
    is_month_end = date == year[365] or year[start + days + 1].day == 1
    is_due = match period {
      :day => days % count == 0
      :week => days % (7 * count) == 0
      :month => (date.month - first.month) % count == 0
        and (date.day == first.day or (date.day < first.day and is_month_end))
    }

    if is_due { expected.push(date) }
  }

  bill =
    "{time.month_names[first.month - 1]} {first.day} Ann office $5 every {count} {period.name}s"
  expect family("people Ann|year 2028|{bill}").years[0].bills.map(b => b.date) == expected
}

test "repeats stop at the end of the calendar" {
  expect family("people Ann|year 9999|Dec 30 Ann office $5 every day").years[0].bills.size == 2
}

test "mistakes in repeats" {
  bill = "Mar 5 Ann office $1 every"
  expect bill_mistake("{bill} year")
    == "4: expected day, week, month, or an interval such as 2 weeks"
  expect bill_mistake("{bill} 0 days") == "4: an interval has to be at least 1"
  expect bill_mistake("{bill} 2 years") == "4: expected days, weeks or months"
  expect bill_mistake("{bill} week until 5") == "4: expected a date, such as Jun 30"
  expect bill_mistake("{bill} week until Mar 4")
    == "4: this is before the first bill, and repeats end with their year"
}
