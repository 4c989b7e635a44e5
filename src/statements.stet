// Runs a family under a plan, year by year, and gives the statement of what happened.
import time
import ./account_terms { AccountTerms, cents_deposited }
import ./accounts { Entry }
import ./books { Books }
import ./families { Credit, Family, Year }
import ./histories { History, are_paid_in_turn }
import ./large_amounts
import ./money { Money }
import ./plans { Plan }
import ./readings { Reading, are_backed_by_people, are_readings }
import ./splits { Split }

// `credits` name just the counters that the plan has. `account` is empty if the plan has none, or
// if no money was in it.
pub type YearStatement {
  pub readonly number: time.Year,
  pub readonly credits: List<Credit>,
  pub readonly splits: List<Split>,
  pub readonly readings: List<Reading>,
  pub readonly account: List<Entry>,
}
  // The family never makes money from its account, so a year costs at least its premiums.
  claim @account_cents() <= @family_cents()

  // The family never gets nearer to a limit than its people, taken together, have brought it.
  claim are_backed_by_people(@readings)

pub data Statement {
  plan: Text,
  monthly_premium: Money,
  has_account: Bool,
  years: List<YearStatement>,
}

pub fn run(plan: Plan, family: Family) -> Statement {
  claim if succeeds {
    result.plan == plan.name and result.monthly_premium == plan.monthly_premium(family.people.size)
  }

  // Only amounts that are too large to add up are refused.
  claim fails == large_amounts.are_too_large(plan, family)

  // Every bill is paid once, in its own year and in order.
  claim if succeeds { lists_bills_of(result.years, family.years) }

  spec start = histories.empty(plan.limits(family.people.size), family.people.size)

  // Each is split by the stages for its care, with the room that the credits so far and the bills
  // before it left.
  claim if succeeds { have_right_splits(result.years, family.years, plan, start) }

  // Each year ends with the money that the credits and bills so far have put toward each limit.
  claim if succeeds { have_right_readings(result.years, family.years, start) }

  // The account begins empty, and each year opens with what the one before it kept.
  claim if succeeds {
    result.has_account == (plan.account_terms(family.people.size) is not none)
      and have_right_accounts(result.years, plan.account_terms(family.people.size))
  }

  // Every cent deposited is paid out, lost or left.
  claim if succeeds {
    cents_deposited(plan.account_terms(family.people.size), family.years.size)
      == cents_accounted_for(result.years)
  }

  large_amounts.refuse(plan, family)

  monthly_premium = plan.monthly_premium(family.people.size)
  account_terms = plan.account_terms(family.people.size)
  var books = Books(plan.limits(family.people.size), family.people.size)
  var years = List<YearStatement>()
  for done, year in family.years {
    invariant years.size == done
      and books.history == history_after(start, family.years[..done], years)
    invariant have_right_readings(years, family.years, start)
    invariant have_right_accounts(years, account_terms)
    invariant cents_deposited(account_terms, done) == cents_accounted_for(years)

    books.credit_all(year.credits)
    splits = books.pay_all(plan, year.bills)
    readings = books.read_meters(year.number)
    account = if account_terms is some(terms) {
      accounts.run_year(terms, year.number, opening: kept_after(years), splits)
    } else {
      []
    }

    credits = credits_under(plan, year.credits)
    years.push(YearStatement { number: year.number, credits, splits, readings, account })
  }

  Statement { plan: plan.name, monthly_premium, has_account: account_terms is not none, years }
}

// Leaves out the counters that the plan doesn't have, and any credit that has no others.
fn credits_under(plan: Plan, credits: [Credit]) -> List<Credit> {
  known = plan.counter_names()
  credits
    .map(credit => Credit { ..credit, counters: credit.counters.filter(name => known.has(name)) })
    .filter(credit => not credit.counters.is_empty())
}

// What's in the account after these years.
fn kept_after(years: [YearStatement]) -> Money {
  claim result.units == cents_left(years)

  last = years.last() else return 0
  accounts.closing_balance(last.account)
}

pub fn Statement.left_in_account(self) -> Money {
  claim result.units == cents_left(@years)

  kept_after(@years)
}

// The rest of this file gives the terms that the claims use.

pub spec fn YearStatement.family_cents(self) -> Int { @splits.sum(split => split.family_cents()) }

pub spec fn YearStatement.account_cents(self) -> Int { accounts.paid_cents(@account) }

spec fn cents_left(years: [YearStatement]) -> Int {
  if years.size == 0 { 0 } else { accounts.cents_left(years[years.size - 1].account) }
}

// All that the account has paid out or lost, and what it has left.
spec fn cents_accounted_for(years: [YearStatement]) -> Int {
  years.sum(year => year.account_cents() + accounts.cents_for(year.account, :lost))
    + cents_left(years)
}

spec fn have_right_accounts(years: [YearStatement], account_terms: AccountTerms?) -> Bool {
  every at, year in years {
    if account_terms is some(terms) {
      accounts.follow_terms(year.account, terms, year.number, cents_left(years[..at]), year.splits)
        and accounts.never_overpay(year.account, terms, year.splits)
    } else {
      year.account.is_empty()
    }
  }
}

// The history once these years have had their credits, and these their bills.
spec fn history_after(start: History, credited: [Year], paid: [YearStatement]) -> History {
  History {
    ..start,
    credits: credited.flat_map(year => year.credits),
    splits: paid.flat_map(year => year.splits),
  }
}

spec fn lists_bills_of(years: [YearStatement], described: [Year]) -> Bool {
  years.size == described.size and every at, year in years {
    year.number == described[at].number
      and year.splits.map(split => split.bill) == described[at].bills
  }
}

// A year's bills come after all of its credits, and before any of a later year's.
spec fn have_right_splits(
  years: [YearStatement],
  described: [Year],
  plan: Plan,
  start: History,
) -> Bool {
  years.size <= described.size and every at, year in years {
    are_paid_in_turn(year.splits, history_after(start, described[..=at], years[..at]), plan)
  }
}

spec fn have_right_readings(years: [YearStatement], described: [Year], start: History) -> Bool {
  years.size <= described.size and every at, year in years {
    are_readings(year.readings, history_after(start, described[..=at], years[..=at]), year.number)
  }
}
