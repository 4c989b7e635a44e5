// What each plan had cost a family so far, day by day.
import time { Date }
import ./accounts
import ./costs { cost_in_cents }
import ./money { Dollars, Money }
import ./splits { Split }
import ./statements { Statement, YearStatement }

// The day of each month on which premiums are paid.
pub const premium_day = 1

// `days` are those that have a premium or a bill. For each plan, `costs` has what it had cost the
// family by the end of each of them.
pub data RunningCosts { days: List<Date>, costs: List<List<Money>> }

// Takes the family's statement under each plan.
pub fn of(family_statements: [Statement]) -> RunningCosts {
  claim are_in_order(result.days) and result.costs.size == family_statements.size

  // Every plan's costs are for the same days, and nothing is paid on any other day.
  claim every at, statement in family_statements {
    follow(result.costs[at], result.days, statement)
  }

  // The last cost so far is the plan's whole cost.
  claim every at, statement in family_statements {
    cents_after(result.costs[at], result.days.size) == cost_in_cents(statement)
  }

  all_payments = family_statements.map(payments_in)
  days = payment_days(all_payments)
  RunningCosts { days, costs: all_payments.map(payments => add_up(payments, days)) }
}

// What the account pays is a negative amount.
data Payment { date: Date, amount: Dollars }

// Returns the premiums, the family's shares and the account's payments, by date.
fn payments_in(statement: Statement) -> List<Payment> {
  claim every date: Date { paid_by(result, date) == cost_by(statement, date) }
  claim total(result) == cost_in_cents(statement) and are_by_date(result)

  var payments = List<Payment>()
  for done, year in statement.years {
    invariant every date: Date {
      paid_by(payments, date)
        == statement.years[..done].sum(y => year_cost_by(y, statement.monthly_premium, date))
    }

    payments.append(payments_in_year(year, statement.monthly_premium))
  }

  payments.sort_by(payment => payment.date)
  payments
}

fn payments_in_year(year: YearStatement, premium: Money) -> List<Payment> {
  claim every date: Date { paid_by(result, date) == year_cost_by(year, premium, date) }
  claim total(result) == 12 * premium.units + year.family_cents() - year.account_cents()

  var payments = List<Payment>()
  for month in 1..13 {
    invariant every date: Date {
      paid_by(payments, date) == premium.units * min(month - 1, months_begun(year.number, date))
    }

    invariant total(payments) == (month - 1) * premium.units

    payments.push(Payment {
      date: Date { year: year.number, month, day: premium_day },
      amount: premium,
    })
  }

  for done, split in year.splits {
    invariant every date: Date {
      paid_by(payments, date)
        == premium.units * months_begun(year.number, date) + shares_by(year.splits[..done], date)
    }

    invariant total(payments) == 12 * premium.units + year.splits[..done].sum(s => s.family_cents())

    payments.push(Payment { date: split.bill.date, amount: split.family_pays() })
  }

  for done, entry in year.account {
    invariant every date: Date {
      paid_by(payments, date)
        == premium.units * months_begun(year.number, date)
          + shares_by(year.splits, date)
          - accounts.cents_paid_by(year.account[..done], date)
    }

    invariant total(payments)
      == 12 * premium.units + year.family_cents() - accounts.paid_cents(year.account[..done])

    if entry.cause.is_payment() {
      payments.push(Payment { date: entry.date, amount: -Dollars(entry.amount) })
    }
  }

  payments
}

fn payment_days(all_payments: [List<Payment>]) -> List<Date> {
  claim are_in_order(result)
  claim every payments in all_payments {
    every payment in payments { result.has(payment.date) }
  }

  var days = List<Date>()
  for payments in all_payments {
    for payment in payments {
      if days.last() != payment.date { days.push(payment.date) }
    }
  }

  days.sort()
  days.dedup()
  days
}

// Returns what had been paid by the end of each day.
fn add_up(payments: [Payment], days: [Date]) -> List<Money> {
  proved require are_by_date(payments) and are_in_order(days)
  proved require every payment in payments { days.has(payment.date) }
  claim result.size == days.size
  claim every date: Date {
    cents_after(result, days_through(days, date)) == paid_by(payments, date)
  }

  claim cents_after(result, days.size) == total(payments)

  var costs = List<Money>(), so_far: Dollars = 0, next = 0
  for done, day in days {
    invariant every at in 0..next { done > 0 and payments[at].date <= days[done - 1] }
    invariant costs.size == done
      and every at, cost in costs { cost.units == paid_by(payments, days[at]) }

    while next < payments.size and payments[next].date <= day {
      invariant 0 <= next <= payments.size and so_far.units == total(payments[..next])

      so_far += payments[next].amount
      next += 1
    }

    proof paid_by_is_a_prefix(payments, next, day)
    costs.push(so_far)
  }

  prove every date: Date {
    cents_after(costs, days_through(days, date)) == paid_by(payments, date)
  } by {
    nothing_is_paid_between(payments, days, date)
  }

  proof if days.size > 0 {
    paid_by_is_a_prefix(payments, payments.size, days[days.size - 1])
  }

  costs
}

// The rest of this file gives the terms that the claims use.

// What the plan had cost the family by the end of a date: a premium for each month that had begun,
// and its share of the bills so far, less what the account had paid.
pub spec fn cost_by(statement: Statement, date: Date) -> Int {
  statement.years.sum(year => year_cost_by(year, statement.monthly_premium, date))
}

spec fn year_cost_by(year: YearStatement, premium: Money, date: Date) -> Int {
  premium.units * months_begun(year.number, date)
    + shares_by(year.splits, date)
    - accounts.cents_paid_by(year.account, date)
}

spec fn months_begun(year: Int, date: Date) -> Int {
  if date.year < year { 0 } else if date.year == year { date.month } else { 12 }
}

spec fn shares_by(splits: [Split], date: Date) -> Int {
  splits.sum(split => if split.bill.date <= date { split.family_cents() } else { 0 })
}

// Whether the costs on these days give the statement's cost so far on every date of the calendar.
pub spec fn follow(costs: [Money], days: [Date], statement: Statement) -> Bool {
  costs.size == days.size and every date: Date {
    cents_after(costs, days_through(days, date)) == cost_by(statement, date)
  }
}

// The cost once this many of the days have passed.
pub spec fn cents_after(costs: [Money], days: Int) -> Int {
  if 0 < days <= costs.size { costs[days - 1].units } else { 0 }
}

// How many of the days are on or before the date.
pub spec fn days_through(days: [Date], date: Date) -> Int {
  claim 0 <= result <= days.size
  claim if are_in_order(days) {
    every at, day in days { (at < result) == (day <= date) }
  }

  last = days.last() else return 0
  if last <= date { days.size } else { days_through(days[..days.size - 1], date) }
}

pub spec fn are_in_order(days: [Date]) -> Bool {
  every later in 0..days.size {
    every earlier in 0..later { days[earlier] < days[later] }
  }
}

spec fn are_by_date(payments: [Payment]) -> Bool {
  every later in 0..payments.size {
    every earlier in 0..later { payments[earlier].date <= payments[later].date }
  }
}

spec fn total(payments: [Payment]) -> Int { payments.sum(payment => payment.amount.units) }

spec fn paid_by(payments: [Payment], date: Date) -> Int {
  payments.sum(payment => if payment.date <= date { payment.amount.units } else { 0 })
}

proof fn paid_by_is_a_prefix(payments: [Payment], count: Int, date: Date) {
  require 0 <= count <= payments.size
  require every at, payment in payments { (at < count) == (payment.date <= date) }
  claim paid_by(payments, date) == total(payments[..count])
}

proof fn nothing_is_paid_between(payments: [Payment], days: [Date], date: Date) {
  require are_in_order(days) and every payment in payments { days.has(payment.date) }
  claim paid_by(payments, date)
    == if days_through(days, date) == 0 {
      0
    } else {
      paid_by(payments, days[days_through(days, date) - 1])
    }
}
