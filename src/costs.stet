// Adds up a statement: what the premiums and the bills came to, and what the plan cost the family.
import ./accounts
import ./money { Money }
import ./statements { Statement, YearStatement }

// `family` and `plan` are their shares of the bills. `account` is what it paid of the family's.
pub data Totals { premiums: Money, family: Money, plan: Money, account: Money = 0 }

// All that the family pays.
pub fn Totals.cost(self) -> Money { @premiums + @family - @account }

pub fn Totals.billed(self) -> Money { @family + @plan }

pub fn totals_in(statement: Statement, year: YearStatement) -> Totals {
  claim result.premiums.units == 12 * statement.monthly_premium.units
  claim result.family.units == year.family_cents()
  claim result.family.units + result.plan.units == billed_cents(year)
  claim result.account.units == year.account_cents()

  // So the year's total of bills, and its cost, are right as they're printed.
  claim result.billed().units == billed_cents(year)
  claim result.cost().units
    == 12 * statement.monthly_premium.units + year.family_cents() - year.account_cents()

  Totals {
    premiums: statement.monthly_premium * 12,
    family: year.splits.sum(each_split => each_split.family_pays()),
    plan: year.splits.sum(each_split => each_split.plan_pays()),
    account: accounts.paid(year.account),
  }
}

pub fn totals_of(statement: Statement) -> Totals {
  claim result.premiums.units == 12 * statement.monthly_premium.units * statement.years.size
  claim result.family.units == statement.years.sum(year => year.family_cents())
  claim result.family.units + result.plan.units == statement.years.sum(year => billed_cents(year))
  claim result.account.units == statement.years.sum(year => year.account_cents())

  yearly = statement.years.map(year => totals_in(statement, year))
  Totals {
    premiums: yearly.sum(totals => totals.premiums),
    family: yearly.sum(totals => totals.family),
    plan: yearly.sum(totals => totals.plan),
    account: yearly.sum(totals => totals.account),
  }
}

// What the plan costs the family over all of its years.
pub fn cost_of(statement: Statement) -> Money {
  claim result.units == cost_in_cents(statement)

  totals_of(statement).cost()
}

// The rest of this file gives the terms that the claims use.

// A plan's cost is twelve premiums for each year, plus the family's share of every bill, less what
// the account paid.
pub spec fn cost_in_cents(statement: Statement) -> Int {
  statement.years.sum(
    year => 12 * statement.monthly_premium.units + year.family_cents() - year.account_cents()
  )
}

spec fn billed_cents(year: YearStatement) -> Int {
  year.splits.sum(split => split.bill.amount.units)
}
