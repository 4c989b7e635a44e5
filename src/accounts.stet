// A family's health account, through one year: what goes in, what it pays, and what's kept.
import time { Date }
import ./account_terms { AccountTerms }
import ./families { Bill }
import ./money { Money }
import ./statements { Split }

pub type Cause = carried_over | deposit | payback | bill(Bill) | lost

pub fn Cause.is_money_in(self) -> Bool { self is :carried_over | :deposit }

// Whether the money went toward the family's share of its bills.
pub fn Cause.is_payment(self) -> Bool { self is :payback | :bill(_) }

// Money that went in or out, and the balance that it left.
pub data Entry { date: Date, cause: Cause, amount: Money, balance: Money }

// Returns the year's entries, in the order that they happen. `opening` is what the year before
// kept, and `splits` are this year's bills, by date.
pub fn run_year(
  terms: AccountTerms,
  year: time.Year,
  opening: Money,
  splits: [Split],
) -> List<Entry> {
  var account = Account { terms, today: Date { year, month: 1, day: 1 } }
  account.record(:carried_over, opening)
  account.receive_deposit()
  for split in splits {
    if not terms.is_for(split.bill.care) { continue }
    account.advance_to(split.bill.date)
    account.pay(split)
  }

  account.advance_to(Date { year, month: 12, day: 31 })
  account.record(:lost, account.balance - terms.carry_over.kept_of(account.balance))
  account.entries
}

// What these entries paid toward the family's share of its bills.
pub fn paid(entries: [Entry]) -> Money {
  claim result.units == paid_cents(entries)

  entries.sum(entry => if entry.cause.is_payment() { entry.amount } else { 0 })
}

// What's kept after a year with these entries.
pub fn closing_balance(entries: [Entry]) -> Money { entries.last()?.balance else 0 }

// An account, part of the way through a year. `owed` is what it has lacked the money for, and
// hasn't yet paid back.
type Account {
  terms: AccountTerms,
  today: Date,
  entries: List<Entry> = [],
  balance: Money = 0,
  owed: Money = 0,
}

fn Account.record(edit self, take cause: Cause, amount: Money) {
  if amount == 0 { return }
  if cause.is_money_in() { @balance += amount } else { @balance -= amount }
  @entries.push(Entry { date: @today, cause, amount, balance: @balance })
}

// Moves on to a date of the same year, with the deposits that arrive up to and on it.
fn Account.advance_to(edit self, date: Date) {
  while @today.month < date.month {
    @today = Date { year: @today.year, month: @today.month + 1, day: 1 }
    @receive_deposit()
  }

  @today = date
}

fn Account.receive_deposit(edit self) {
  @record(:deposit, @terms.deposit.in_month(@today.month))
  payback = min(@owed, @balance)
  @record(:payback, payback)
  @owed -= payback
}

fn Account.pay(edit self, split: Split) {
  share = split.family_pays()
  payment = min(share, @balance)
  @record(:bill(split.bill), payment)
  @owed += share - payment
}

// The rest of this file gives the terms that the claims use.

pub spec fn Entry.cents_paid(self) -> Int {
  if @cause is :payback | :bill(_) { @amount.units } else { 0 }
}

pub spec fn paid_cents(entries: [Entry]) -> Int { entries.sum(entry => entry.cents_paid()) }

pub spec fn cents_paid_by(entries: [Entry], date: Date) -> Int {
  entries.sum(entry => if entry.date <= date { entry.cents_paid() } else { 0 })
}
