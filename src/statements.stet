// What happens to one family's bills under one plan.
import time
import ./account_terms { AccountTerms }
import ./accounts { Entry }
import ./families { Bill, Credit, Family, Year }
import ./ledger { Ledger, Meter, Occasion, Room }
import ./money { Money }
import ./plans { Plan }
import ./splits { Split }
import ./stages { Limit, Stages }

// Where a limit stood at the end of a year: a total for each person, or one for the family.
pub data Reading { limit: Limit, totals: List<Money> }

// `credits` name just the counters that the plan has. `account` is empty if the plan has none, or
// if no money was in it.
pub type YearStatement {
  pub readonly number: time.Year,
  pub readonly credits: List<Credit>,
  pub readonly splits: List<Split>,
  pub readonly readings: List<Reading>,
  pub readonly account: List<Entry>,
}
  // The family never makes money from its account, so a year costs at least its premiums.
  claim @account_cents() <= @family_cents()

  // The family never gets nearer to a limit than its people, taken together, have brought it.
  claim are_backed_by_people(@readings)

pub data Statement {
  plan: Text,
  monthly_premium: Money,
  has_account: Bool,
  years: List<YearStatement>,
}

pub data TooLarge { family: Text, plan: Text }

pub fn run(plan: Plan, family: Family) -> Statement {
  claim if succeeds {
    result.plan == plan.name and result.monthly_premium == plan.monthly_premium(family.people.size)
  }

  // Only amounts that are too large to add up are refused.
  claim fails
    == (cents_at_stake(family, plan.monthly_premium(family.people.size)) > Int.max_value()
      or cents_deposited(plan.account_terms(family.people.size), family.years.size)
        > Int.max_value())

  // Every bill is paid once, in its own year and in order.
  claim if succeeds { lists_bills_of(result.years, family.years) }

  // Each is split by the stages for its care, with the room that the credits so far and the bills
  // before it left.
  claim if succeeds {
    pay_in_turn(
      result.years,
      family.years,
      plan,
      plan.limits(family.people.size),
      family.people.size,
    )
  }

  // Each year ends with the money that the credits and bills so far have put toward each limit.
  claim if succeeds {
    end_with_readings(
      result.years,
      family.years,
      plan.limits(family.people.size),
      family.people.size,
    )
  }

  // The account begins empty, and each year opens with what the one before it kept.
  claim if succeeds {
    result.has_account == (plan.account_terms(family.people.size) is not none)
      and keep_account(result.years, plan.account_terms(family.people.size))
  }

  // Every cent deposited is paid out, lost or left.
  claim if succeeds {
    cents_deposited(plan.account_terms(family.people.size), family.years.size)
      == cents_accounted_for(result.years)
  }

  monthly_premium = plan.monthly_premium(family.people.size)
  account_terms = plan.account_terms(family.people.size)
  if not can_add_up(family, monthly_premium) or not can_add_up_deposits(family, account_terms) {
    fail TooLarge { family: family.name, plan: plan.name }
  }

  limits = plan.limits(family.people.size)
  var books = Books { counters: Ledger(limits), people: family.people.size }
  var years = List<YearStatement>()
  for done, year in family.years {
    invariant books.counters.limits() == limits and books.paid == all_splits(years)
    invariant books.people == family.people.size
    invariant years.size == done and books.credited == all_credits(family.years[..done])
    invariant end_with_readings(years, family.years, limits, family.people.size)
    invariant keep_account(years, account_terms)
    invariant cents_deposited(account_terms, done) == cents_accounted_for(years)

    books.credit_all(year.credits)
    splits = books.pay_all(plan, year.bills)
    readings = books.read_meters(year.number)
    account = if account_terms is some(terms) {
      accounts.run_year(terms, year.number, opening: kept_after(years), splits)
    } else {
      []
    }

    credits = credits_under(plan, year.credits)
    years.push(YearStatement { number: year.number, credits, splits, readings, account })
  }

  Statement { plan: plan.name, monthly_premium, has_account: account_terms is not none, years }
}

// Leaves out the counters that the plan doesn't have, and any credit that has no others.
fn credits_under(plan: Plan, credits: [Credit]) -> List<Credit> {
  known = plan.counter_names()
  credits
    .map(credit => Credit { ..credit, counters: credit.counters.filter(name => known.has(name)) })
    .filter(credit => not credit.counters.is_empty())
}

// What's in the account after these years.
fn kept_after(years: [YearStatement]) -> Money {
  claim result.units == cents_left(years)

  last = years.last() else return 0
  accounts.closing_balance(last.account)
}

// Whether all the premiums and bills together fit in an amount. If so, every cost does too.
fn can_add_up(family: Family, monthly_premium: Money) -> Bool {
  claim result == (cents_at_stake(family, monthly_premium) <= Int.max_value())

  var cents = i128(monthly_premium.units) * 12 * family.years.size
  for year in family.years {
    for bill in year.bills { cents += bill.amount.units }
  }

  cents <= Int.max_value()
}

// Whether all the deposits together fit in an amount. If so, every balance does too.
fn can_add_up_deposits(family: Family, account_terms: AccountTerms?) -> Bool {
  claim result == (cents_deposited(account_terms, family.years.size) <= Int.max_value())

  terms = account_terms else return true
  cents_a_year = match terms.deposit {
    :yearly(amount) => i128(amount.units)
    :monthly(amount) => i128(amount.units) * 12
  }

  cents_a_year * family.years.size <= Int.max_value()
}

// A family's counters, part of the way through its bills.
type Books {
  counters: Ledger,
  people: Size,
  bill_number: Size = 0,
  credited: ProofOnly<List<Credit>> = proof_only([]),
  paid: ProofOnly<List<Split>> = proof_only([]),
}
  // No bill that's still to come has been counted yet.
  claim every meter in @counters.meters {
    every number: Int {
      if number > @bill_number { meter.total(:bill(number)) == 0 }
    }
  }

  // Each counter is where the credits and bills so far have put it, and it lacks none of the bills'
  // money.
  claim every meter in @counters.meters {
    every person: Size {
      every year: time.Year {
        standing(meter, person, year)
            == counted(@credited, @paid, @counters.limits(), @people, meter.limit, person, year)
          and from_bills(@paid, meter.limit, person, year) <= standing(meter, person, year)
      }
    }
  }

fn Books.credit_all(edit self, credits: [Credit]) {
  proved require every credit in credits { credit.person < @people }
  claim @credited == old @credited + credits and @paid == old @paid
  claim @counters.limits() == (old @counters).limits() and @people == old @people

  for credit in credits { @credit(credit) }
}

fn Books.credit(edit self, credit: Credit) {
  proved require credit.person < @people
  claim @credited == old @credited + [credit] and @paid == old @paid
  claim @counters.limits() == (old @counters).limits() and @people == old @people

  occasion = Occasion { bill_number: @bill_number, person: credit.person, year: credit.year }
  @counters.credit(credit, occasion)
  @credited = proof_only(@credited + [credit])
}

fn Books.pay_all(edit self, plan: Plan, bills: [Bill]) -> List<Split> {
  proved require plan.has_limits_in(@counters.limits())
  proved require every bill in bills { bill.person < @people }
  claim result.map(split => split.bill) == bills and @paid == old @paid + result
  claim @counters.limits() == (old @counters).limits() and @people == old @people
  claim @credited == old @credited
  claim are_paid_in_turn(result, @credited, old @paid, plan, @counters.limits(), @people)

  var splits = List<Split>()
  for bill in bills { splits.push(@pay(plan.stages_for(bill.care), bill)) }

  splits
}

fn Books.pay(edit self, stages: Stages, bill: Bill) -> Split {
  // A stage whose counter had no meter would never end, and would take the whole bill.
  proved require every stage in stages { stage.has_limits_in(@counters.limits()) }
  proved require bill.person < @people
  claim result.bill == bill and @paid == old @paid + [result] and @credited == old @credited
  claim @counters.limits() == (old @counters).limits() and @people == old @people
  claim ledger.is_split_by(
    result.parts,
    bill.amount,
    stages,
    rooms_left(@credited, old @paid, @counters.limits(), @people, bill),
  )

  @bill_number += 1
  occasion = Occasion { bill_number: @bill_number, person: bill.person, year: bill.date.year }
  prove @counters.rooms(occasion) == rooms_left(@credited, @paid, @counters.limits(), @people, bill)
  split = Split(bill, @counters.pay(stages, occasion, bill.amount))
  prove fits(split, @credited, @paid, @counters.limits(), @people)
  @paid = proof_only(@paid + [split])
  split
}

fn Books.read_meters(self, year: time.Year) -> List<Reading> {
  proved require plans.have_own_scopes(@counters.limits())
  claim are_readings(result, @credited, @paid, @counters.limits(), year, @people)
  claim are_backed_by_people(result)

  var readings = List<Reading>()
  for done, meter in @counters.meters {
    invariant readings.map(reading => reading.limit)
      == @counters.limits()[..done].filter(limit => limit.scope != :per_bill)
    invariant every reading in readings {
      reading.is_right(@credited, @paid, @counters.limits(), year, @people)
    }

    prove every person: Size {
      standing(meter, person, year)
        == counted(@credited, @paid, @counters.limits(), @people, meter.limit, person, year)
    }

    totals = match meter.limit.scope {
      :per_bill => continue
      :per_person => List.filled_by(@people, person => meter.total(:person_in_year(person, year)))
      :per_family => [meter.total(:family_in_year(year))]
      :per_person_for_life => List.filled_by(@people, person => meter.total(:person(person)))
      :per_family_for_life => [meter.total(:family)]
    }

    readings.push(Reading { limit: meter.limit, totals })
  }

  proof right_readings_are_backed(readings, @credited, @paid, @counters.limits(), year, @people)
  readings
}

// `family` and `plan` are their shares of the bills. `account` is what it paid of the family's.
pub data Totals { premiums: Money, family: Money, plan: Money, account: Money = 0 }

// All that the family pays.
pub fn Totals.cost(self) -> Money { @premiums + @family - @account }

pub fn Totals.billed(self) -> Money { @family + @plan }

pub fn Statement.totals_in(self, year: YearStatement) -> Totals {
  claim result.premiums.units == 12 * @monthly_premium.units
  claim result.family.units == year.family_cents()
  claim result.family.units + result.plan.units == year.billed_cents()
  claim result.account.units == year.account_cents()

  // So the year's total of bills, and its cost, are right as they're printed.
  claim result.billed().units == year.billed_cents()
  claim result.cost().units
    == 12 * @monthly_premium.units + year.family_cents() - year.account_cents()

  Totals {
    premiums: @monthly_premium * 12,
    family: year.splits.sum(each_split => each_split.family_pays()),
    plan: year.splits.sum(each_split => each_split.plan_pays()),
    account: accounts.paid(year.account),
  }
}

pub fn Statement.totals(self) -> Totals {
  claim result.premiums.units == 12 * @monthly_premium.units * @years.size
  claim result.family.units == @years.sum(year => year.family_cents())
  claim result.family.units + result.plan.units == @years.sum(year => year.billed_cents())
  claim result.account.units == @years.sum(year => year.account_cents())

  yearly = @years.map(year => @totals_in(year))
  Totals {
    premiums: yearly.sum(totals => totals.premiums),
    family: yearly.sum(totals => totals.family),
    plan: yearly.sum(totals => totals.plan),
    account: yearly.sum(totals => totals.account),
  }
}

// What the plan costs the family over all of its years.
pub fn Statement.cost(self) -> Money {
  claim result.units == @cost_in_cents()

  @totals().cost()
}

pub fn Statement.left_in_account(self) -> Money {
  claim result.units == cents_left(@years)

  kept_after(@years)
}

// The rest of this file gives the terms that the claims use.

// A plan's cost is twelve premiums for each year, plus the family's share of every bill, less what
// the account paid.
pub spec fn Statement.cost_in_cents(self) -> Int {
  @years.sum(year => 12 * @monthly_premium.units + year.family_cents() - year.account_cents())
}

pub spec fn YearStatement.family_cents(self) -> Int { @splits.sum(split => split.family_cents()) }

pub spec fn YearStatement.account_cents(self) -> Int { accounts.paid_cents(@account) }

spec fn YearStatement.billed_cents(self) -> Int { @splits.sum(split => split.bill.amount.units) }

spec fn cents_at_stake(family: Family, monthly_premium: Money) -> Int {
  12 * monthly_premium.units * family.years.size
    + family.years.sum(year => year.bills.sum(bill => bill.amount.units))
}

spec fn cents_deposited(account_terms: AccountTerms?, years: Int) -> Int {
  if account_terms is some(terms) { terms.deposit.cents_in_first(12) * years } else { 0 }
}

spec fn cents_left(years: [YearStatement]) -> Int {
  if years.size == 0 { 0 } else { accounts.cents_left(years[years.size - 1].account) }
}

// All that the account has paid out or lost, and what it has left.
spec fn cents_accounted_for(years: [YearStatement]) -> Int {
  years.sum(year => year.account_cents() + accounts.cents_for(year.account, :lost))
    + cents_left(years)
}

spec fn keep_account(years: [YearStatement], account_terms: AccountTerms?) -> Bool {
  every at, year in years {
    if account_terms is some(terms) {
      accounts.follow_terms(year.account, terms, year.number, cents_left(years[..at]), year.splits)
        and accounts.never_overpay(year.account, terms, year.splits)
    } else {
      year.account.is_empty()
    }
  }
}

spec fn all_credits(years: [Year]) -> [Credit] { years.flat_map(year => year.credits) }

spec fn all_splits(years: [YearStatement]) -> [Split] { years.flat_map(year => year.splits) }

spec fn lists_bills_of(years: [YearStatement], described: [Year]) -> Bool {
  years.size == described.size and every at, year in years {
    year.number == described[at].number
      and year.splits.map(split => split.bill) == described[at].bills
  }
}

// A year's bills come after all of its credits, and before any of a later year's.
spec fn pay_in_turn(
  years: [YearStatement],
  described: [Year],
  plan: Plan,
  limits: [Limit],
  people: Int,
) -> Bool {
  years.size <= described.size and every at, year in years {
    are_paid_in_turn(
      year.splits,
      all_credits(described[..=at]),
      all_splits(years[..at]),
      plan,
      limits,
      people,
    )
  }
}

spec fn are_paid_in_turn(
  splits: [Split],
  credits: [Credit],
  earlier: [Split],
  plan: Plan,
  limits: [Limit],
  people: Int,
) -> Bool {
  every at, split in splits {
    ledger.is_split_by(
      split.parts,
      split.bill.amount,
      plan.stages_of(split.bill.care),
      rooms_left(credits, earlier + splits[..at], limits, people, split.bill),
    )
  }
}

spec fn end_with_readings(
  years: [YearStatement],
  described: [Year],
  limits: [Limit],
  people: Int,
) -> Bool {
  years.size <= described.size and every at, year in years {
    are_readings(
      year.readings,
      all_credits(described[..=at]),
      all_splits(years[..=at]),
      limits,
      year.number,
      people,
    )
  }
}

// Whether there's a reading for each limit that outlasts a bill, and each is right.
spec fn are_readings(
  readings: [Reading],
  credits: [Credit],
  splits: [Split],
  limits: [Limit],
  year: Int,
  people: Int,
) -> Bool {
  readings.map(reading => reading.limit) == limits.filter(limit => limit.scope != :per_bill)
    and every reading in readings { reading.is_right(credits, splits, limits, year, people) }
}

// Whether it's what these credits and bills put toward its limit. No total is beyond the limit, and
// none lacks a cent that a bill put there.
spec fn Reading.is_right(
  self,
  credits: [Credit],
  splits: [Split],
  limits: [Limit],
  year: Int,
  people: Int,
) -> Bool {
  @totals.size == (if @limit.scope is :per_person | :per_person_for_life { people } else { 1 })
    and every person, total in @totals {
      total.units == counted(credits, splits, limits, people, @limit, person, year)
        and from_bills(splits, @limit, person, year) <= total.units
        and total <= @limit.amount
    }
}

// Whether no reading for the family is more than its people's matching readings added up.
spec fn are_backed_by_people(readings: [Reading]) -> Bool {
  every whole in readings {
    every own in readings {
      if whole.limit.counter == own.limit.counter
          and (whole.limit.scope, own.limit.scope) is (:per_family, :per_person)
            | (:per_family_for_life, :per_person_for_life) {
        whole.totals.sum(total => total.units) <= own.totals.sum(total => total.units)
      }
    }
  }
}

// The room that the credits and the earlier bills leave this one under each limit.
spec fn rooms_left(
  credits: [Credit],
  earlier: [Split],
  limits: [Limit],
  people: Int,
  bill: Bill,
) -> [Room] {
  limits.map(limit => Room {
    limit,
    cents: limit.amount.units
      - counted(credits, earlier, limits, people, limit, bill.person, bill.date.year),
  })
}

// The cents that a new bill for this person in this year finds on the meter.
spec fn standing(meter: Meter, person: Size, year: time.Year) -> Int {
  if meter.limit.scope == :per_bill { return 0 }
  meter.total(Occasion { bill_number: 0, person, year }.account(meter.limit.scope)).units
}

// The cents that these credits and bills put toward a limit, as it stands for one person in one
// year. A family's limit that has a match for one person counts just what its people's have
// counted.
spec fn counted(
  credits: [Credit],
  splits: [Split],
  limits: [Limit],
  people: Int,
  limit: Limit,
  person: Int,
  year: Int,
) -> Int {
  if limits.first_where(other => other.is_personal_match(limit)) is some(own) {
    min(counted_for_all(credits, splits, own, people, year), limit.amount.units)
  } else {
    counted_alone(credits, splits, limit, person, year)
  }
}

spec fn counted_for_all(
  credits: [Credit],
  splits: [Split],
  own: Limit,
  people: Int,
  year: Int,
) -> Int {
  range_list(0, people).sum(person => counted_alone(credits, splits, own, person, year))
}

// A limit that no other holds back counts all of its credits and bills, until it's full.
spec fn counted_alone(
  credits: [Credit],
  splits: [Split],
  limit: Limit,
  person: Int,
  year: Int,
) -> Int {
  min(
    from_credits(credits, limit, person, year) + from_bills(splits, limit, person, year),
    limit.amount.units,
  )
}

spec fn from_credits(credits: [Credit], limit: Limit, person: Int, year: Int) -> Int {
  credits.sum(credit => {
    is_counted = credit.counters.has(limit.counter) and match limit.scope {
      :per_bill => false
      :per_person => credit.person == person and credit.year == year and not credit.is_for_life
      :per_family => credit.year == year and not credit.is_for_life
      :per_person_for_life => credit.person == person
      :per_family_for_life => true
    }

    if is_counted { credit.amount.units } else { 0 }
  })
}

spec fn from_bills(splits: [Split], limit: Limit, person: Int, year: Int) -> Int {
  splits.sum(split => {
    is_counted = match limit.scope {
      :per_bill => false
      :per_person => split.bill.person == person and split.bill.date.year == year
      :per_family => split.bill.date.year == year
      :per_person_for_life => split.bill.person == person
      :per_family_for_life => true
    }

    if is_counted { ledger.total_toward(split.parts, limit.counter) } else { 0 }
  })
}

// A credit changes the people's total just by what it changes for its own person.
proof fn credit_is_for_one_person(
  credits: [Credit],
  splits: [Split],
  credit: Credit,
  own: Limit,
  people: Int,
  year: Int,
) {
  about counted_for_all(credits + [credit], splits, own, people, year)

  require credit.person < people and own.scope is :per_person | :per_person_for_life

  claim counted_for_all(credits + [credit], splits, own, people, year)
      - counted_for_all(credits, splits, own, people, year)
    == counted_alone(credits + [credit], splits, own, credit.person, year)
      - counted_alone(credits, splits, own, credit.person, year)

  sum_differs_at(
    range_list(0, people),
    credit.person,
    person => counted_alone(credits + [credit], splits, own, person, year),
    person => counted_alone(credits, splits, own, person, year),
  )
}

// A bill changes the people's total just by what it changes for its own person.
proof fn bill_is_for_one_person(
  credits: [Credit],
  splits: [Split],
  split: Split,
  own: Limit,
  people: Int,
  year: Int,
) {
  require split.bill.person < people and own.scope is :per_person | :per_person_for_life

  claim counted_for_all(credits, splits + [split], own, people, year)
      - counted_for_all(credits, splits, own, people, year)
    == counted_alone(credits, splits + [split], own, split.bill.person, year)
      - counted_alone(credits, splits, own, split.bill.person, year)

  sum_differs_at(
    range_list(0, people),
    split.bill.person,
    person => counted_alone(credits, splits + [split], own, person, year),
    person => counted_alone(credits, splits, own, person, year),
  )
}

// Whether the bill puts no more toward any limit than the credits and earlier bills left room for.
spec fn fits(
  split: Split,
  credits: [Credit],
  earlier: [Split],
  limits: [Limit],
  people: Int,
) -> Bool {
  every limit in limits {
    ledger.total_toward(split.parts, limit.counter)
      <= limit.amount.units
        - counted(credits, earlier, limits, people, limit, split.bill.person, split.bill.date.year)
  }
}

// A bill that stays within every limit adds all of its money to each that covers it.
proof fn bill_is_counted_in_full(
  credits: [Credit],
  splits: [Split],
  split: Split,
  limits: [Limit],
  people: Int,
  limit: Limit,
  person: Int,
  year: Int,
) {
  about counted(credits, splits + [split], limits, people, limit, person, year)

  require split.bill.person < people
    and limits.has(limit)
    and fits(split, credits, splits, limits, people)

  claim counted(credits, splits + [split], limits, people, limit, person, year)
    == counted(credits, splits, limits, people, limit, person, year)
      + from_bills([split], limit, person, year)

  added = from_bills([split], limit, person, year)
  prove ledger.total_toward(split.parts, limit.counter) >= 0
  prove 0
    <= added
    <= limit.amount.units - counted(credits, splits, limits, people, limit, person, year)
  if limits.first_where(other => other.is_personal_match(limit)) is some(own) {
    prove limits.has(own) and limits.first_where(other => other.is_personal_match(own)) is none
    prove counted_alone(credits, splits + [split], own, split.bill.person, year)
      == counted_alone(credits, splits, own, split.bill.person, year) + added
    bill_is_for_one_person(credits, splits, split, own, people, year)
    prove counted_for_all(credits, splits + [split], own, people, year)
      == counted_for_all(credits, splits, own, people, year) + added
  }
}

// No counter has two limits with one scope, so the match that `counted` finds is the only one.
proof fn right_readings_are_backed(
  readings: [Reading],
  credits: [Credit],
  splits: [Split],
  limits: [Limit],
  year: Int,
  people: Int,
) {
  require plans.have_own_scopes(limits)
    and are_readings(readings, credits, splits, limits, year, people)
  claim are_backed_by_people(readings)
}
