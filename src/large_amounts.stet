// Refuses a run whose amounts are too large to add up, so that no later sum can overflow.
import ./account_terms { AccountTerms, cents_deposited }
import ./families { Family }
import ./money { Money }
import ./plans { Plan }

pub data TooLarge { family: Text, plan: Text }

pub fn refuse(plan: Plan, family: Family) {
  claim fails == are_too_large(plan, family)

  if not can_add_up(family, plan.monthly_premium(family.people.size))
      or not can_add_up_deposits(family, plan.account_terms(family.people.size)) {
    fail TooLarge { family: family.name, plan: plan.name }
  }
}

// Whether all the premiums and bills together fit in an amount. If so, every cost does too.
fn can_add_up(family: Family, monthly_premium: Money) -> Bool {
  claim result == (cents_at_stake(family, monthly_premium) <= Int.max_value())

  var cents = i128(monthly_premium.units) * 12 * family.years.size
  for year in family.years {
    for bill in year.bills { cents += bill.amount.units }
  }

  cents <= Int.max_value()
}

// Whether all the deposits together fit in an amount. If so, every balance does too.
fn can_add_up_deposits(family: Family, account_terms: AccountTerms?) -> Bool {
  claim result == (cents_deposited(account_terms, family.years.size) <= Int.max_value())

  terms = account_terms else return true
  cents_a_year = match terms.deposit {
    :yearly(amount) => i128(amount.units)
    :monthly(amount) => i128(amount.units) * 12
  }

  cents_a_year * family.years.size <= Int.max_value()
}

// The rest of this file gives the terms that the claims use.

pub spec fn are_too_large(plan: Plan, family: Family) -> Bool {
  cents_at_stake(family, plan.monthly_premium(family.people.size)) > Int.max_value()
    or cents_deposited(plan.account_terms(family.people.size), family.years.size) > Int.max_value()
}

spec fn cents_at_stake(family: Family, monthly_premium: Money) -> Int {
  12 * monthly_premium.units * family.years.size
    + family.years.sum(year => year.bills.sum(bill => bill.amount.units))
}
