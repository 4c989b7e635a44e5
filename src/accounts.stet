// A family's health account, through one year: what goes in, what it pays, and what's kept.
import time { Date }
import ./account_terms { AccountTerms }
import ./families { Bill }
import ./money { Money }
import ./splits { Split }

pub type Cause = carried_over | deposit | payback | bill(Bill) | lost

pub fn Cause.is_money_in(self) -> Bool { self is :carried_over | :deposit }

// Whether the money went toward the family's share of its bills.
pub fn Cause.is_payment(self) -> Bool { self is :payback | :bill(_) }

// Money that went in or out, and the balance that it left.
pub data Entry { date: Date, cause: Cause, amount: Money, balance: Money }

// Returns the year's entries, in the order that they happen. `opening` is what the year before
// kept, and `splits` are this year's bills, by date.
pub fn run_year(
  terms: AccountTerms,
  year: time.Year,
  opening: Money,
  splits: [Split],
) -> List<Entry> {
  proved require are_by_date_in(splits, year)
  claim follow_terms(result, terms, year, opening.units, splits)
  claim never_overpay(result, terms, splits)
  claim paid_cents(result) <= splits.sum(split => split.family_cents())

  var account = Account { terms, today: Date { year, month: 1, day: 1 } }
  account.record(:carried_over, opening)
  account.receive_deposit()
  for done, split in splits {
    invariant account.terms == terms and account.today.year == year
    invariant account.is_up_to_date() and account.seen == splits[..done]
    invariant cents_for(account.entries, :carried_over) == opening.units
    invariant if done < splits.size { account.today <= splits[done].bill.date }

    account.advance_to(split.bill.date)
    account.pay(split)
  }

  account.advance_to(Date { year, month: 12, day: 31 })

  // These steps make the proof quicker and steadier.
  prove cents_due_by(splits, terms, account.today) <= splits.sum(split => split.family_cents())
  prove every date: Date {
    has_paid_all_it_can(account.entries, terms, year, opening.units, splits, date)
  }

  account.record(:lost, account.balance - terms.carry_over.kept_of(account.balance))
  account.entries
}

// What these entries paid toward the family's share of its bills.
pub fn paid(entries: [Entry]) -> Money {
  claim result.units == paid_cents(entries)

  entries.sum(entry => if entry.cause.is_payment() { entry.amount } else { 0 })
}

// What's kept after a year with these entries.
pub fn closing_balance(entries: [Entry]) -> Money {
  claim result.units == cents_left(entries)

  entries.last()?.balance else 0
}

// An account, part of the way through a year. `owed` is what it has lacked the money for, and
// hasn't yet paid back.
type Account {
  terms: AccountTerms,
  today: Date,
  entries: List<Entry> = [],
  balance: Money = 0,
  owed: Money = 0,
  seen: ProofOnly<List<Split>> = proof_only([]),
}

fn Account.record(edit self, take cause: Cause, amount: Money) {
  proved require show_balances(@entries) and @balance.units == cents_left(@entries)
  claim show_balances(@entries) and @balance.units == cents_left(@entries)

  if amount == 0 { return }
  if cause.is_money_in() { @balance += amount } else { @balance -= amount }
  @entries.push(Entry { date: @today, cause, amount, balance: @balance })
}

// Moves on to a date of the same year, with the deposits that arrive up to and on it.
fn Account.advance_to(edit self, date: Date) {
  proved require @is_up_to_date() and @today <= date and @today.year == date.year
  claim @is_up_to_date() and @today == date and @goes_on_from(old self) and @seen == old @seen

  while @today.month < date.month {
    invariant @is_up_to_date() and @today <= date and @today.year == date.year

    @begin_next_month()
  }

  @today = date
}

fn Account.begin_next_month(edit self) {
  proved require @is_up_to_date() and @today.month < 12
  claim @is_up_to_date() and @goes_on_from(old self) and @seen == old @seen
  claim @today.year == old @today.year and @today.month == old @today.month + 1 and @today.day == 1

  @today = Date { year: @today.year, month: @today.month + 1, day: 1 }
  @receive_deposit()
}

fn Account.receive_deposit(edit self) {
  proved require show_balances(@entries) and @balance.units == cents_left(@entries)

  @record(:deposit, @terms.deposit.in_month(@today.month))
  payback = min(@owed, @balance)
  @record(:payback, payback)
  @owed -= payback
}

fn Account.pay(edit self, split: Split) {
  proved require @is_up_to_date() and split.bill.date == @today
  claim @is_up_to_date() and @today == old @today and @goes_on_from(old self)
  claim @seen == old @seen + [split]

  @seen = proof_only(@seen + [split])
  if not @terms.is_for(split.bill.care) { return }
  share = split.family_pays()
  payment = min(share, @balance)
  @record(:bill(split.bill), payment)
  @owed += share - payment
}

// The rest of this file gives the terms that the claims use.

// Whether these are the right entries for a year that opened with this many cents.
pub spec fn follow_terms(
  entries: [Entry],
  terms: AccountTerms,
  year: Int,
  opening: Int,
  splits: [Split],
) -> Bool {
  deposits = terms.deposit.cents_in_first(12)
  unspent = opening + deposits - paid_cents(entries)
  show_balances(entries)
    and cents_for(entries, :carried_over) == opening
    and cents_for(entries, :deposit) == deposits
    // What isn't spent is kept, as far as the terms allow, and the rest is lost.
    and cents_left(entries) == terms.carry_over.cents_kept_of(unspent)
    and cents_for(entries, :lost) == unspent - cents_left(entries)
    and every date: Date {
      has_paid_all_it_can(entries, terms, year, opening, splits, date)
    }
}

// Whether, by the end of the date, the account has paid either all that was due, or all that it
// had.
spec fn has_paid_all_it_can(
  entries: [Entry],
  terms: AccountTerms,
  year: Int,
  opening: Int,
  splits: [Split],
  date: Date,
) -> Bool {
  cents_paid_by(entries, date)
    == min(opening + terms.deposit.cents_by(year, date), cents_due_by(splits, terms, date))
}

// Whether the account has at no date paid more than the family's share of the bills that it's for.
pub spec fn never_overpay(entries: [Entry], terms: AccountTerms, splits: [Split]) -> Bool {
  every date: Date {
    cents_paid_by(entries, date) <= cents_due_by(splits, terms, date)
  }
}

// The family's share, up to the end of a date, of the bills that the account is for.
spec fn cents_due_by(splits: [Split], terms: AccountTerms, date: Date) -> Int {
  splits.sum(split => if split.bill.date <= date and terms.is_for(split.bill.care) {
    split.family_cents()
  } else {
    0
  })
}

// Whether each entry moves some money, and its balance is the one before it, with that money added
// or taken away. A balance is Money, so none is negative.
spec fn show_balances(entries: [Entry]) -> Bool {
  every at, entry in entries {
    entry.amount > 0 and entry.balance.units == cents_left(entries[..at]) + entry.cents_added()
  }
}

spec fn Entry.cents_added(self) -> Int {
  if @cause is :carried_over | :deposit { @amount.units } else { -@amount.units }
}

pub spec fn cents_left(entries: [Entry]) -> Int {
  if entries.size == 0 { 0 } else { entries[entries.size - 1].balance.units }
}

pub spec fn cents_for(entries: [Entry], cause: Cause) -> Int {
  entries.sum(entry => if entry.cause == cause { entry.amount.units } else { 0 })
}

pub spec fn Entry.cents_paid(self) -> Int {
  if @cause is :payback | :bill(_) { @amount.units } else { 0 }
}

pub spec fn paid_cents(entries: [Entry]) -> Int { entries.sum(entry => entry.cents_paid()) }

pub spec fn cents_paid_by(entries: [Entry], date: Date) -> Int {
  entries.sum(entry => if entry.date <= date { entry.cents_paid() } else { 0 })
}

pub spec fn are_by_date_in(splits: [Split], year: Int) -> Bool {
  (every split in splits { split.bill.date.year == year })
    and every at in 1..splits.size { splits[at - 1].bill.date <= splits[at].bill.date }
}

// Whether the entries are right for the deposits up to today, and the bills that have been seen.
spec fn Account.is_up_to_date(self) -> Bool {
  opening = cents_for(@entries, :carried_over)
  deposits = @terms.deposit.cents_in_first(@today.month)
  spent = paid_cents(@entries)
  show_balances(@entries)
    and @balance.units == cents_left(@entries)
    and cents_for(@entries, :deposit) == deposits
    and cents_for(@entries, :lost) == 0
    and @balance.units == opening + deposits - spent
    and (@balance == 0 or @owed == 0)
    and every date: Date {
      if date < @today {
        has_paid_all_it_can(@entries, @terms, @today.year, opening, @seen, date)
      } else {
        cents_paid_by(@entries, date) == spent
          and cents_due_by(@seen, @terms, date) == spent + @owed.units
      }
    }
}

spec fn Account.goes_on_from(self, earlier: Account) -> Bool {
  @terms == earlier.terms
    and cents_for(@entries, :carried_over) == cents_for(earlier.entries, :carried_over)
}
