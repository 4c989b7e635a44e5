// What happens to one family's bills under one plan.
import time
import ./families { Bill, Family, Year }
import ./ledger { Ledger, Occasion, Part }
import ./money { Money }
import ./plans { Plan }
import ./stages { Limit, Stages }

// A bill and its parts, one for each stage.
pub type Split { pub readonly bill: Bill, pub readonly parts: List<Part> }
  // The family's and the plan's shares add up to the bill exactly.
  claim @parts.sum(part => part.shares.family) + @parts.sum(part => part.shares.plan)
    == @bill.amount

pub fn Split.family_pays(self) -> Money { @parts.sum(part => part.shares.family) }

pub fn Split.plan_pays(self) -> Money { @parts.sum(part => part.shares.plan) }

// Where a limit stood at the end of a year: a total for each person, or one for the family.
pub data Reading { limit: Limit, totals: List<Money> }

pub data YearStatement { number: time.Year, splits: List<Split>, readings: List<Reading> }

pub data Statement { plan: Text, monthly_premium: Money, years: List<YearStatement> }

pub data TooLarge { family: Text, plan: Text }

pub fn run(plan: Plan, family: Family) -> Statement {
  monthly_premium = plan.monthly_premium(family.people.size)
  if not can_add_up(family, monthly_premium) {
    fail TooLarge { family: family.name, plan: plan.name }
  }

  var counters = Ledger(plan.limits(family.people.size))
  var years = List<YearStatement>(), bill_number = 0
  for year in family.years {
    var splits = List<Split>()
    for bill in year.bills {
      bill_number += 1
      splits.push(split(edit counters, plan.stages_for(bill.care), bill, bill_number))
    }

    readings = read_meters(counters, year, family.people.size)
    years.push(YearStatement { number: year.number, splits, readings })
  }

  Statement { plan: plan.name, monthly_premium, years }
}

// Whether all the premiums and bills together fit in an amount. If so, every other total does too.
fn can_add_up(family: Family, monthly_premium: Money) -> Bool {
  var cents = i128(monthly_premium.units) * 12 * family.years.size
  for year in family.years {
    for bill in year.bills { cents += bill.amount.units }
  }

  cents <= Int.max_value()
}

fn split(edit counters: Ledger, stages: Stages, bill: Bill, bill_number: Int) -> Split {
  occasion = Occasion { bill_number, person: bill.person, year: bill.date.year }
  Split { bill, parts: counters.pay(stages, occasion, bill.amount) }
}

fn read_meters(counters: Ledger, year: Year, people: Size) -> List<Reading> {
  counters.meters.filter_map(meter => {
    totals = match meter.limit.scope {
      :per_bill => return none
      :per_person =>
        List.filled_by(people, person => meter.total(:person_in_year(person, year.number)))
      :per_family => [meter.total(:family_in_year(year.number))]
      :per_person_for_life => List.filled_by(people, person => meter.total(:person(person)))
      :per_family_for_life => [meter.total(:family)]
    }

    Reading { limit: meter.limit, totals }
  })
}

// `family` and `plan` are their shares of the bills.
pub data Totals { premiums: Money, family: Money, plan: Money }

// All that the family pays.
pub fn Totals.cost(self) -> Money { @premiums + @family }

pub fn Totals.billed(self) -> Money { @family + @plan }

pub fn Statement.totals_in(self, year: YearStatement) -> Totals {
  Totals {
    premiums: @monthly_premium * 12,
    family: year.splits.sum(each_split => each_split.family_pays()),
    plan: year.splits.sum(each_split => each_split.plan_pays()),
  }
}

pub fn Statement.totals(self) -> Totals {
  yearly = @years.map(year => @totals_in(year))
  Totals {
    premiums: yearly.sum(totals => totals.premiums),
    family: yearly.sum(totals => totals.family),
    plan: yearly.sum(totals => totals.plan),
  }
}
