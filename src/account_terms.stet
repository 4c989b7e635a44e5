// What a plan says about the health account that the employer pairs with it.
import time { Date }
import ./money { Money }

// A yearly deposit arrives on January 1, and a monthly one on the 1st of each month.
pub type Deposit = yearly(Money) | monthly(Money)

// How much of the balance is kept at the end of a year.
pub type CarryOver = nothing | all | up_to(Money)

// The terms for a family of some size. `only_for` is none if the account pays for any care.
pub data AccountTerms { deposit: Deposit, only_for: List<Text>?, carry_over: CarryOver }

pub fn AccountTerms.is_for(self, care: Str) -> Bool {
  claim result == if @only_for is some(kinds) { kinds.has(care) } else { true }

  kinds = @only_for else return true
  kinds.has(care)
}

pub fn Deposit.in_month(self, month: time.Month) -> Money {
  claim result.units == @cents_in_first(month) - @cents_in_first(month - 1)

  match self {
    :yearly(amount) => if month == 1 { amount } else { 0 }
    :monthly(amount) => amount
  }
}

pub fn CarryOver.kept_of(self, balance: Money) -> Money {
  claim result.units == @cents_kept_of(balance.units)

  match self {
    :nothing => 0
    :all => balance
    :up_to(most) => min(balance, most)
  }
}

// The rest of this file gives the terms that the claims use.

// What has been deposited once this many of a year's months have begun.
pub spec fn Deposit.cents_in_first(self, months: Int) -> Int {
  match self {
    :yearly(amount) => if months > 0 { amount.units } else { 0 }
    :monthly(amount) => months * amount.units
  }
}

// What a year's deposits have come to by the end of a date.
pub spec fn Deposit.cents_by(self, year: Int, date: Date) -> Int {
  if date.year < year {
    0
  } else {
    @cents_in_first(if date.year == year { date.month } else { 12 })
  }
}

pub spec fn CarryOver.cents_kept_of(self, cents: Int) -> Int {
  match self {
    :nothing => 0
    :all => cents
    :up_to(most) => min(cents, most.units)
  }
}

// What this many years of deposits come to, which is nothing if there's no account.
pub spec fn cents_deposited(account_terms: AccountTerms?, years: Int) -> Int {
  if account_terms is some(terms) { terms.deposit.cents_in_first(12) * years } else { 0 }
}
