// A family and its made-up years of bills, and how one is read from its lines.
import time { Date }
import unicode
import ./known_counters { KnownCounters }
import ./lines { Line }
import ./money { Money }
import ./stages { Limit }

// `person` is a position in the family's people. `note` is empty if the bill has none.
pub data Bill { date: Date, person: Size, care: Text, amount: Money, note: Text = "" }

// What a person had already put toward some counters when the year began. Nobody pays it.
pub data Credit {
  year: time.Year,
  person: Size,
  amount: Money,
  counters: List<Text>,
  is_for_life: Bool = false,
}

pub fn Credit.counts_toward(self, limit: Limit) -> Bool {
  @counters.has(limit.counter) and match limit.scope {
    :per_bill => false
    :per_person | :per_family => not @is_for_life
    :per_person_for_life | :per_family_for_life => true
  }
}

// The credits, and the bills of one day, are in the order that they were written.
pub data Year { number: time.Year, credits: List<Credit>, bills: List<Bill> }

pub type Family {
  pub readonly name: Text,
  pub readonly people: List<Text>,
  pub readonly years: List<Year>,
}
  claim @people.size > 0 and @years.size > 0 and are_in_order(@years)
  claim every year in @years { 1000 <= year.number <= 9999 }
  claim every year in @years { year.has_own_bills(@people.size) and year.is_by_date() }
  claim every year in @years { year.has_own_credits(@people.size) }

pub fn Family.bills_on(self, date: Date) -> [Bill] {
  claim every bill in result {
    bill.date == date and any year in @years { year.bills.has(bill) }
  }

  claim every year in @years {
    every bill in year.bills {
      if bill.date == date { result.has(bill) }
    }
  }

  year = @years.first_where(each_year => each_year.number == date.year) else return []
  bills = year.bills[..]
  bills[
    bills.partition_point(bill => bill.date < date)..bills.partition_point(
      bill => bill.date <= date
    )
  ]
}

// A family whose credits can't be checked until all the plans have been read. `counter_places`
// points at each counter of each credit in turn, for a mistake that's found then.
pub type Draft { family: Family, counter_places: List<Line> }

// Returns the family, once each of its credits has been checked.
pub fn Draft.finish(take self, known: KnownCounters) -> Family {
  var checked = 0
  for year in @family.years {
    for credit in year.credits {
      for counter in credit.counters {
        known.check(counter, credit.is_for_life, @counter_places[checked])
        checked += 1
      }
    }
  }

  @family
}

// Reads the lines below `heading`. `care` lists all the kinds of care.
pub fn read(name: Str, heading: Line, body: [Line], care: [Text]) -> Draft {
  from body

  var people = List<Text>(), years = List<Year>(), counter_places = List<Line>()
  for source in body {
    invariant are_in_order(years) and every year in years { year.has_own_bills(people.size) }
    invariant every year in years { year.has_own_credits(people.size) }

    var line = copy source
    if line.eat("people") {
      if not people.is_empty() { fail line.mistake("this family's people are already listed") }
      people = line.names("a person", refuse_stray_character)
    } else if line.eat("year") {
      years.push(read_year(edit line, after: years.last()?.number))
    } else if eat_month(edit line) is some(month) {
      edit year = years.last() else fail line.mistake("a bill goes below a \"year\" line")
      bill = read_bill(edit line, read_day(edit line, year.number, month), people, care)
      dates = if line.eat("every") { read_repeats(edit line, bill.date) } else { [bill.date] }
      for date in dates { year.bills.push(Bill { ..bill, date }) }
    } else if line.eat("credit") {
      edit year = years.last() else fail line.mistake("a credit goes below a \"year\" line")
      (credit, starts) = read_credit(edit line, year.number, people)
      year.credits.push(credit)
      for start in starts { counter_places.push(line.back_at(start)) }
    } else {
      fail line.mistake(
        "a line of a family begins with people, year, credit, or a date such as Mar 5"
      )
    }

    line.expect_end()
  }

  if people.is_empty() { fail heading.mistake("this family needs a \"people\" line") }
  if years.is_empty() { fail heading.mistake("this family needs a \"year\" line") }
  for edit year in years { year.bills.sort_by(bill => bill.date) }
  Draft { family: Family { name, people, years }, counter_places }
}

fn refuse_stray_character(name: Str, place: Line) {
  if stray_character(name) is some(c) {
    fail place.mistake(
      "\"{name}\" has \"{c}\" (U+{Int(c).hex(4).upper_ascii()}), but a person's name has only letters with their marks, digits, -, _, ' and ’"
    )
  }
}

// Returns the first character that a person's name may not have. It could be a mistyped comma,
// which would make the family smaller.
fn stray_character(name: Str) -> Char? {
  var is_in_letter = false
  for c in name.chars {
    is_mark = unicode.category(c) is :nonspacing_mark | :spacing_mark | :enclosing_mark
    is_in_letter = unicode.is_letter(c) or (is_mark and is_in_letter)
    if not is_in_letter and not unicode.is_digit(c) and c is not '-' | '_' | '\'' | '’' { return c }
  }

  none
}

fn read_year(edit line: Line, after: Int?) -> Year {
  claim if succeeds { result.credits.is_empty() and result.bills.is_empty() }
  claim if succeeds and after is some(previous) { result.number > previous }

  number = line.year()
  if after is some(previous) and number <= previous {
    fail line.mistake("the years have to be in order, and this one isn't after {previous}")
  }

  Year { number, credits: [], bills: [] }
}

// What follows "credit": Ann $400 toward deductible, cap for life. Returns the credit, and where
// each of its counters begins.
fn read_credit(edit line: Line, year: time.Year, people: [Text]) -> (Credit, List<Size>) {
  claim if succeeds { result.0.year == year and result.0.person < people.size }

  person = line.choice("a person in this family", people)
  amount = line.money()
  line.expect_words("toward")
  var starts = List<Size>()
  counters = line.names("a counter", (_, place) => starts.push(place.start))
  (Credit { year, person, amount, counters, is_for_life: line.eat("for life") }, starts)
}

// Consumes the name of a month, in full or as its first three letters.
fn eat_month(edit line: Line) -> time.Month? {
  for index, name in time.month_names {
    if line.eat(name) or line.eat(name.first_bytes(3)) { return index + 1 }
  }

  none
}

fn read_day(edit line: Line, year: time.Year, month: time.Month) -> Date {
  claim if succeeds { result.year == year and result.month == month }

  day = line.whole_number("a day of the month")
  Date.of(year, month, day)
    else fail line.mistake("{time.month_names[month - 1]} {year} has no day {day}")
}

// What follows the date: Ann hospital $12,000 "broken leg"
fn read_bill(edit line: Line, date: Date, people: [Text], care: [Text]) -> Bill {
  claim if succeeds { result.date == date and result.person < people.size }

  person = line.choice("a person in this family", people)
  kind = care[line.choice("a kind of care", care)]
  amount = line.money()
  Bill { date, person, care: kind, amount, note: line.quoted() else "" }
}

type Period = day | week | month

// What follows "every": 2 weeks until Jun 30. Returns all the dates, beginning with `first`.
fn read_repeats(edit line: Line, first: Date) -> List<Date> {
  claim if succeeds {
    every date in result { date.year == first.year }
  }

  (count, period) = read_interval(edit line)
  last = if line.eat("until") {
    read_last_date(edit line, first)
  } else {
    Date { year: first.year, month: 12, day: 31 }
  }

  // Each date is counted from the first, so that Jan 31 leads to Feb 28 and then to Mar 31.
  var dates = List<Date>(), periods = 0
  while period.after(first, periods) is some(date) and date <= last {
    dates.push(date)
    periods += count
  }

  dates
}

// Returns none if that's beyond the end of the calendar.
fn Period.after(self, start: Date, count: Int) -> Date? {
  claim if count >= 0 and result is some(date) { date >= start }

  match self {
    :day => start.plus_days(count)
    :week => start.plus_days(try count.checked_mul(7))
    :month => start.plus_months(count)
  }
}

fn read_interval(edit line: Line) -> (Int, Period) {
  claim if succeeds { result.0 > 0 }

  for period in Period.all {
    if line.eat(period.name) { return (1, period) }
  }

  count = line.whole_number("day, week, month, or an interval such as 2 weeks")
  if count == 0 { fail line.mistake("an interval has to be at least 1") }
  for period in Period.all {
    if line.eat(period.name) or line.eat("{period.name}s") { return (count, period) }
  }

  fail line.mistake("expected days, weeks or months")
}

fn read_last_date(edit line: Line, first: Date) -> Date {
  claim if succeeds { result.year == first.year }

  month = eat_month(edit line) else fail line.mistake("expected a date, such as Jun 30")
  last = read_day(edit line, first.year, month)
  if last < first {
    fail line.mistake("this is before the first bill, and repeats end with their year")
  }

  last
}

// The rest of this file gives the terms that the claims use.

spec fn are_in_order(years: [Year]) -> Bool {
  every later in 0..years.size {
    every earlier in 0..later { years[earlier].number < years[later].number }
  }
}

// Whether each bill is dated in this year, and is for one of the family's people.
pub spec fn Year.has_own_bills(self, people: Int) -> Bool {
  every bill in @bills { bill.date.year == @number and bill.person < people }
}

spec fn Year.has_own_credits(self, people: Int) -> Bool {
  every credit in @credits { credit.year == @number and credit.person < people }
}

spec fn Year.is_by_date(self) -> Bool {
  every later in 0..@bills.size {
    every earlier in 0..later { @bills[earlier].date <= @bills[later].date }
  }
}
