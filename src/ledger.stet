// One family's counters under one plan, and the splitting of each bill by them.
import ./money { Money, Shares }
import ./stages { Limit, Scope, Stage, Stages }

// All that the counters need to know about a bill, apart from its amount. Each bill has its own
// number, and a person is known by their position in the family.
pub data Occasion { bill_number: Int, person: Size, year: Int }

// What a limit keeps a total for. A new year or a new bill opens a new account, so nothing is ever
// reset.
pub type Account =
  | bill(Int)
  | person_in_year(person: Size, year: Int)
  | family_in_year(Int)
  | person(Size)
  | family

pub fn Occasion.account(self, scope: Scope) -> Account {
  match scope {
    :per_bill => :bill(@bill_number)
    :per_person => :person_in_year(@person, @year)
    :per_family => :family_in_year(@year)
    :per_person_for_life => :person(@person)
    :per_family_for_life => :family
  }
}

// What has been counted against one limit.
pub type Meter { pub readonly limit: Limit, totals: Map<Account, Money> }
  // No counter ever goes beyond its limit.
  claim every _, total in @totals { total <= @limit.amount }

pub fn Meter.total(self, account: Account) -> Money { @totals.get(account) else 0 }

fn Meter.room(self, occasion: Occasion) -> Money {
  @limit.amount - @total(occasion.account(@limit.scope))
}

// Returns how much of `amount` this meter lets the stage take.
fn Meter.allows(self, stage: Stage, occasion: Occasion, amount: Money) -> Money {
  if not stage.names(@limit.counter) { return amount }
  money.portion_that_fits(amount, stage.percent_toward(@limit.counter), @room(occasion))
}

fn Meter.advance(edit self, occasion: Occasion, amount: Money) {
  proved require amount <= @room(occasion)

  account = occasion.account(@limit.scope)
  @totals[account] = @total(account) + amount
}

// What one stage took of a bill, and the limits that it reached by doing so.
pub data Part { stage: Frozen<Stage>, shares: Shares, filled: List<Limit> }

pub fn Part.amount(self) -> Money { @shares.family + @shares.plan }

pub type Ledger { pub readonly meters: List<Meter> }

pub fn Ledger.new(limits: [Limit]) -> Ledger {
  Ledger { meters: limits.map(limit => Meter { limit, totals: Map() }) }
}

// Returns how much of `amount` the stage can take before a counter that it names is full.
fn Ledger.portion_for(self, stage: Stage, occasion: Occasion, amount: Money) -> Money {
  var portion = amount
  for meter in @meters {
    portion = min(portion, meter.allows(stage, occasion, amount))
  }

  portion
}

// Lets one stage take what it can of `amount`.
fn Ledger.run_stage(edit self, stage: Frozen<Stage>, occasion: Occasion, amount: Money) -> Part {
  shares = money.share_out(@portion_for(stage, occasion, amount), stage.family_percent)
  var filled = List<Limit>()
  for edit meter in @meters {
    counted = stage.amount_toward(meter.limit.counter, shares)
    if counted == 0 { continue }
    meter.advance(occasion, counted)
    if meter.room(occasion) == 0 { filled.push(meter.limit) }
  }

  Part { stage, shares, filled }
}

// Passes a bill through the stages in order. Returns a part for each stage, which is empty if the
// stage took nothing.
pub fn Ledger.pay(edit self, stages: Stages, occasion: Occasion, amount: Money) -> List<Part> {
  var parts = List<Part>(), unpaid = amount
  for stage in stages {
    part = @run_stage(stage, occasion, unpaid)
    unpaid -= part.amount()
    parts.push(part)
  }

  parts
}
