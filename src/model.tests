// A slow, plain version of the whole report, which shares no code with the program. It pays a cent
// at a time, and works out every total from the history. Its lines have single spaces, and there
// are no blank lines or underlines.
import time { Date }
import ./invented { Account, Bill, Credit, Family, Limit, Plan, Stage, World, dollars, short_date }

// One payer's part of the bill with this number.
data Payment { number: Int, bill: Bill, is_family: Bool, toward: List<Text>, cents: Int }

// The cents of a credit that one limit took.
data Advance { credit: Credit, limit: Limit, cents: Int }

// Money that went into the account, or out of it if `cents` is negative.
data Movement { date: Date, label: Text, cents: Int }

// One family under one plan.
data Run {
  plan: Plan,
  family: Family,
  history: List<Payment> = [],
  advances: List<Advance> = [],
  movements: List<Movement> = [],
  lines: List<Text> = [],
}

pub fn report(world: World, is_brief: Bool) -> List<Text> {
  var lines = List<Text>(), overview = List<Text>()
  for family in world.families {
    runs = world.plans.map(plan => run_of(plan, family))
    if not is_brief { lines.append(runs.flat_map(run => run.lines)) }
    lines.append(comparison(family, runs))
    overview.push("{family.name} {runs.map(run => dollars(run.cost())).join(" ")} {winners(runs)}")
  }

  if world.families.size > 1 and world.plans.size > 1 {
    lines.push("What each plan costs each family")
    lines.push("Family {world.plans.map(plan => plan.name).join(" ")} Costs the least")
    lines.append(overview)
  }

  lines.map(single_spaced)
}

// Brings a printed report to the same form.
pub fn plain_lines(printed: Str) -> List<Text> {
  printed.lines().filter(line => not line.trim_chars(ascii_set("-=")).is_empty()).map(single_spaced)
}

fn single_spaced(line: Str) -> Text { line.words().list().join(" ") }

fn for_size<T: Copy>(tiers: [T?], family: Family) -> T {
  tiers.first_items(family.people.size).filter_map(tier => tier).last() else never
}

fn Run.limits(self) -> List<Limit> { @plan.counters.flat_map(tiers => for_size(tiers, @family)) }

fn Run.counted(self, limit: Limit, number: Int, person: Str, year: Int) -> Int {
  credited = @advances
    .filter(
      advance => advance.limit == limit and match limit.scope {
        "per person" => advance.credit.person == person and advance.credit.year == year
        "per family" => advance.credit.year == year
        "per person for life" => advance.credit.person == person
        else => true
      }
    )
    .sum(advance => advance.cents)
  credited
    + @history
      .filter(
        payment => payment.toward.has(limit.counter) and match limit.scope {
          "per bill" => payment.number == number
          "per person" => payment.bill.person == person and payment.bill.date.year == year
          "per family" => payment.bill.date.year == year
          "per person for life" => payment.bill.person == person
          else => true
        }
      )
      .sum(payment => payment.cents)
}

fn Run.rooms(self, number: Int, bill: Bill) -> List<Int> {
  @limits().map(limit => limit.cents - @counted(limit, number, bill.person, bill.date.year))
}

// The first and the last year to count.
data Span { first: Int = 0, last: Int = 9999 }

fn Run.paid(self, by_family: Bool, span: Span = Span {}) -> Int {
  @history
    .filter(p => p.is_family == by_family and span.first <= p.bill.date.year <= span.last)
    .sum(p => p.cents)
}

fn Run.premium(self) -> Int { for_size(@plan.premiums, @family) }

fn Run.premiums(self) -> Int { 12 * @family.years.size * @premium() }

fn Run.cost(self) -> Int {
  @premiums() + @paid(by_family: true) - @account_paid(_ => true)
}

fn Run.balance(self) -> Int { @movements.sum(movement => movement.cents) }

fn Run.account_paid(self, is_counted: fn(Date) -> Bool) -> Int {
  -@movements.sum(m => if m.cents < 0 and m.label != "lost" and is_counted(m.date) {
    m.cents
  } else {
    0
  })
}

fn Run.paid_back_on(self, date: Date) -> Bool {
  @movements.any(movement => movement.label == "payback" and movement.date == date)
}

fn run_of(plan: Plan, family: Family) -> Run {
  var run = Run { plan, family }
  for year in family.years {
    run.lines.push("{family.name} under {plan.name}, {year}")
    for credit in family.credits {
      if credit.year == year { run.give(credit) }
    }

    if family.bills.any(bill => bill.date.year == year) {
      run.lines.push("Date Who Care Bill Stage Family Plan Limit reached")
      for number, bill in family.bills.sorted_by(each_bill => each_bill.date) {
        if bill.date.year == year { run.pay(number, bill) }
      }

      billed = family.bills.sum(bill => if bill.date.year == year { bill.cents } else { 0 })
      shares = [true, false].map(by_family => dollars(run.paid(by_family, Span {
        first: year,
        last: year,
      })))

      run.lines.push("Total {dollars(billed)} {shares.join(" ")}")
    } else {
      run.lines.push("No bills.")
    }

    run.lines.append(run.readings(year))
    if plan.account is some(account) { run.lines.append(run.keep_account(account, year)) }
  }

  run
}

// Each limit takes the credit a cent at a time, while it isn't full. A limit for the family also
// stops at the room that the person had under the limit with the same words for a person.
fn Run.give(edit self, credit: Credit) {
  named = credit.counters.filter(counter => @plan.has_counter(counter))
  if named.is_empty() { return }
  ending = if credit.is_for_life { " for life" } else { "" }
  @lines.push(
    "Credit for {credit.person}: {dollars(credit.cents)} toward {named.join(", ")}{ending}"
  )
  rooms = @limits().map(limit => {
    (limit, limit.cents - @counted(limit, -1, credit.person, credit.year))
  })

  for limit in @limits() {
    if limit.scope == "per bill" or not named.has(limit.counter) { continue }
    if credit.is_for_life and not limit.scope.ends_with("for life") { continue }
    scopes = [limit.scope, limit.scope.replace("family", "person")]
    stops = rooms.filter(((other, _)) => other.counter == limit.counter and scopes.has(other.scope))
    var cents = 0
    while cents < credit.cents and stops.all(((_, room)) => cents < room) { cents += 1 }
    @advances.push(Advance { credit, limit, cents })
  }
}

// A stage takes one more cent unless a counter would be full before the middle of that cent.
fn takes_more(stage: Stage, counter: Str, room: Int, taken: Int) -> Bool {
  rate = match (stage.family.has(counter), stage.plan.has(counter)) {
    (false, false) => return true
    (true, false) => stage.rate
    (false, true) => 10_000 - stage.rate
    (true, true) => 10_000
  }

  room > 0 and (2 * taken + 1) * rate <= 2 * room * 10_000
}

fn Run.pay(edit self, number: Int, bill: Bill) {
  care = if bill.note.is_empty() { bill.care } else { "{bill.care}: {bill.note}" }
  var start = "{short_date(bill.date)} {bill.person} {care} {dollars(bill.cents)}"
  var unpaid = bill.cents
  if unpaid == 0 { @lines.push(start) }
  limits = @limits()
  stages = copy if bill.care == "office" { @plan.office } else { @plan.other }
  for stage in stages {
    before = @rooms(number, bill)
    var taken = 0
    while taken < unpaid
        and every at, limit in limits { takes_more(stage, limit.counter, before[at], taken) } {
      taken += 1
    }

    if taken == 0 { continue }
    unpaid -= taken
    share = (taken * stage.rate + 5000) / 10_000
    @history.push(Payment { number, bill, is_family: true, toward: stage.family, cents: share })
    @history.push(Payment {
      number,
      bill,
      is_family: false,
      toward: stage.plan,
      cents: taken - share,
    })

    var reached = List<Text>()
    for at, room in @rooms(number, bill) {
      if room == 0 and before[at] > 0 {
        reached.push("{limits[at].counter} ({holder(limits[at], bill)})")
      }
    }

    @lines.push(
      "{start} {stage.name} {dollars(share)} {dollars(taken - share)} {reached.join(", ")}"
    )
    start = ""
  }
}

fn holder(limit: Limit, bill: Bill) -> Text {
  limit.scope
    .replace("per bill", "this bill")
    .replace("per person", bill.person)
    .replace("per ", "")
    .replace(" for", ", for")
}

fn Run.readings(self, year: Int) -> List<Text> {
  rows = @limits().filter(limit => limit.scope != "per bill").map(limit => {
    totals = @family.people.map(person => {
      cents = @counted(limit, -1, person, year)
      (person, "{dollars(cents)}{if cents == limit.cents { " (full)" } else { "" }}")
    })

    shown = if limit.scope.contains("person") {
      totals.map(total => "{total.0} {total.1}").join(", ")
    } else {
      totals[0].1
    }

    "{limit.counter} {dollars(limit.cents)} {limit.scope} {shown}"
  })

  if rows.is_empty() { [] } else { ["Counter Limit At the end of {year}"] + rows }
}

// Walks through every day of the year, and returns the account's table.
fn Run.keep_account(edit self, account: Account, year: time.Year) -> List<Text> {
  deposit = for_size(account.deposits, @family)
  bills = @family.bills.sorted_by(bill => bill.date)
  last_day = Date { year, month: 12, day: 31 }
  var rows = List<Text>(), unpaid = 0
  if @balance() > 0 {
    rows.push("Jan 1 carried over {dollars(@balance())} {dollars(@balance())}")
  }

  for date in Date { year, month: 1, day: 1 }.through(last_day) {
    if date.day == 1 and (deposit.is_monthly or date.month == 1) {
      rows.append(@move(date, "deposit", deposit.cents))
      repaid = @affordable(unpaid)
      rows.append(@move(date, "payback", -repaid))
      unpaid -= repaid
    }

    for number, bill in bills {
      if bill.date != date { continue }
      if not account.only_for.is_empty() and not account.only_for.has(bill.care) { continue }
      share = @history.sum(p => if p.is_family and p.number == number { p.cents } else { 0 })
      cents = @affordable(share)
      rows.append(@move(date, "{bill.person}'s {dollars(bill.cents)} {bill.care} bill", -cents))
      unpaid += share - cents
    }
  }

  kept = if account.carries_over { @affordable(account.most_kept else @balance()) } else { 0 }
  rows.append(@move(last_day, "lost", kept - @balance()))
  if rows.is_empty() { [] } else { ["Date Account In Out Balance"] + rows }
}

// How many of the wanted cents the account has.
fn Run.affordable(self, wanted: Int) -> Int {
  balance = @balance()
  var cents = 0
  while cents < wanted and cents < balance { cents += 1 }
  cents
}

// Returns the movement's row, if it has one.
fn Run.move(edit self, date: Date, label: Str, cents: Int) -> List<Text> {
  if cents == 0 { return [] }
  @movements.push(Movement { date, label, cents })
  ["{short_date(date)} {label} {dollars(cents.abs())} {dollars(@balance())}"]
}

fn comparison(family: Family, runs: [Run]) -> List<Text> {
  ranked = runs.sorted_by(run => run.cost())
  has_account = runs.any(run => run.plan.account is not none)
  var lines: List<Text> = [
    "{family.name}: what each plan costs",
    if has_account {
      "Plan Premiums Share of bills Account paid Cost to family Plan paid Left in account"
    } else {
      "Plan Premiums Share of bills Cost to family Plan paid"
    },
  ]
  for run in ranked {
    var amounts: List<Int> = [
      run.premiums(),
      run.paid(by_family: true),
      run.cost(),
      run.paid(by_family: false),
    ]
    if has_account {
      amounts.insert(2, run.account_paid(_ => true))
      amounts.push(run.balance())
    }

    lines.push("{run.plan.name} {amounts.map(dollars).join(" ")}")
  }

  if family.years.size > 1 {
    lines.push("Cost in {ranked.map(run => run.plan.name).join(" ")}")
    for year in family.years {
      costs = ranked.map(
        run => dollars(
          12 * run.premium()
            + run.paid(by_family: true, Span { first: year, last: year })
            - run.account_paid(date => date.year == year)
        )
      )
      lines.push("{year} {costs.join(" ")}")
    }
  }

  if runs.size == 1 { return lines }
  saving = ranked[1].cost() - ranked[0].cost()
  lines + overtakes(family, runs) + [
    if saving == 0 {
      "{winners(runs)} tie for the least, at {dollars(ranked[0].cost())}."
    } else {
      "{winners(runs)} costs the least, {dollars(saving)} less than {ranked[1].plan.name}."
    },
  ]
}

fn winners(runs: [Run]) -> Text {
  runs
    .filter(run => runs.all(other => run.cost() <= other.cost()))
    .map(run => run.plan.name)
    .join(" and ")
}

// Walks through every day of the family's years.
fn overtakes(family: Family, runs: [Run]) -> List<Text> {
  var rows = List<Text>()
  var costs = runs.map(_ => 0)
  var was_dearer = runs.map(_ => runs.map(_ => false))
  for date in family.years.flat_map(year => Date { year, month: 1, day: 1 }.through(Date {
    year,
    month: 12,
    day: 31,
  })) {
    if date.day != 1 and not family.bills.any(bill => bill.date == date) { continue }
    for at, run in runs {
      if date.day == 1 { costs[at] += run.premium() }
      costs[at] += run.history.sum(p => if p.is_family and p.bill.date == date {
        p.cents
      } else {
        0
      })

      costs[at] -= run.account_paid(day => day == date)
    }

    for a in 0..runs.size {
      for b in 0..runs.size {
        if costs[a] < costs[b] and was_dearer[a][b] {
          change = "{runs[a].plan.name} overtook {runs[b].plan.name} {dollars(costs[a])} {dollars(costs[b])}"
          after = paid_on(date, family, runs[a].paid_back_on(date) or runs[b].paid_back_on(date))
          rows.push("{short_date(date)}, {date.year} {change} {after}")
        }

        if costs[a] != costs[b] { was_dearer[a][b] = costs[a] > costs[b] }
      }
    }
  }

  if rows.is_empty() {
    ["No plan overtook another."]
  } else {
    ["Date Became cheaper Cost so far Against After"] + rows
  }
}

fn paid_on(date: Date, family: Family, paid_back: Bool) -> Text {
  monthly = if paid_back { "premiums and payback" } else { "premiums" }
  bills = match family.bills.filter(bill => bill.date == date) {
    [] => return monthly
    [bill] => "{bill.person}'s {dollars(bill.cents)} {bill.care} bill"
    several => "{several.size} bills for {dollars(several.sum(bill => bill.cents))}"
  }

  if date.day == 1 { "{monthly} and {bills}" } else { bills }
}
