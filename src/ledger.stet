// One family's counters under one plan, and the splitting of each bill by them.
import ./families { Credit }
import ./money { Money, Shares }
import ./stages { Limit, Scope, Stage, Stages }

// Whose money is being counted, and when. A person is known by their position in the family. Each
// bill has its own number, from 1 up, and only a limit per bill looks at it.
pub data Occasion { bill_number: Int, person: Size, year: Int }

// The occasion of a credit, or of a look at the counters between bills. Its number is no bill's.
// That's safe because neither has anything to do with a limit per bill.
pub fn Occasion.without_bill(person: Size, year: Int) -> Occasion {
  Occasion { bill_number: 0, person, year }
}

// What a limit keeps a total for. A new year or a new bill opens a new bucket, so nothing is ever
// reset.
pub type Bucket =
  | bill(Int)
  | person_in_year(person: Size, year: Int)
  | family_in_year(Int)
  | person(Size)
  | family

pub fn Occasion.bucket(self, scope: Scope) -> Bucket {
  match scope {
    :per_bill => :bill(@bill_number)
    :per_person => :person_in_year(@person, @year)
    :per_family => :family_in_year(@year)
    :per_person_for_life => :person(@person)
    :per_family_for_life => :family
  }
}

// Two occasions meet in a bucket just when the limit's words say that they should.
pub proof fn buckets_follow_scopes(a: Occasion, b: Occasion) {
  claim (a.bucket(:per_bill) == b.bucket(:per_bill)) == (a.bill_number == b.bill_number)
  claim (a.bucket(:per_person) == b.bucket(:per_person))
    == (a.person == b.person and a.year == b.year)
  claim (a.bucket(:per_family) == b.bucket(:per_family)) == (a.year == b.year)
  claim (a.bucket(:per_person_for_life) == b.bucket(:per_person_for_life)) == (a.person == b.person)
  claim a.bucket(:per_family_for_life) == b.bucket(:per_family_for_life)
}

// What has been counted against one limit.
pub type Meter { pub readonly limit: Limit, totals: Map<Bucket, Money> }
  // No counter ever goes beyond its limit.
  claim every _, total in @totals { total <= @limit.amount }

pub fn Meter.total(self, bucket: Bucket) -> Money { @totals.get(bucket) else 0 }

fn Meter.room(self, occasion: Occasion) -> Money {
  @limit.amount - @total(occasion.bucket(@limit.scope))
}

// Returns how much of `amount` this meter lets the stage take.
fn Meter.allows(self, stage: Stage, occasion: Occasion, amount: Money) -> Money {
  if not stage.names(@limit.counter) { return amount }
  money.portion_that_fits(amount, stage.percent_toward(@limit.counter), @room(occasion))
}

fn Meter.advance(edit self, occasion: Occasion, amount: Money) {
  proved require amount <= @room(occasion)
  claim has_advanced(old self, self, occasion, amount.units)

  bucket = occasion.bucket(@limit.scope)
  @totals[bucket] = @total(bucket) + amount
}

// What one stage took of a bill, and the limits that it reached by doing so.
pub data Part { stage: Frozen<Stage>, shares: Shares, filled: List<Limit> }

pub fn Part.amount(self) -> Money { @shares.family + @shares.plan }

pub type Ledger { pub readonly meters: List<Meter> }

pub fn Ledger.new(limits: [Limit]) -> Ledger {
  claim result.limits() == limits
  claim every meter in result.meters {
    every bucket: Bucket { meter.total(bucket) == 0 }
  }

  Ledger { meters: limits.map(limit => Meter { limit, totals: Map() }) }
}

// Returns how much of `amount` the stage can take before a counter that it names is full.
fn Ledger.portion_for(self, stage: Stage, occasion: Occasion, amount: Money) -> Money {
  claim result <= amount
  claim every meter in @meters { result <= meter.allows(stage, occasion, amount) }
  claim result == amount or any meter in @meters { result == meter.allows(stage, occasion, amount) }

  var portion = amount
  for meter in @meters {
    portion = min(portion, meter.allows(stage, occasion, amount))
  }

  portion
}

// Advances each counter by the money whose clause names it. Returns the limits that this reached.
fn Ledger.count(edit self, stage: Stage, occasion: Occasion, shares: Shares) -> List<Limit> {
  proved require every meter in @meters {
    named_money(stage, shares, meter.limit.counter) <= meter.room(occasion).units
  }

  claim @meters.size == old @meters.size
  claim every at, before in old @meters {
    has_advanced(before, @meters[at], occasion, named_money(stage, shares, before.limit.counter))
  }

  claim result == limits_filled(stage, shares, (old self).rooms(occasion))

  var filled = List<Limit>()
  for edit meter in @meters {
    counted = stage.amount_toward(meter.limit.counter, shares)
    if counted == 0 { continue }
    meter.advance(occasion, counted)
    if meter.room(occasion) == 0 { filled.push(meter.limit) }
  }

  filled
}

// Lets one stage take what it can of `amount`.
fn Ledger.run_stage(edit self, stage: Frozen<Stage>, occasion: Occasion, amount: Money) -> Part {
  claim result.stage == stage and result.amount() <= amount
  claim result.is_due(amount.units, (old self).rooms(occasion))
  claim if stage.is_unlimited() { result.amount() == amount }
  claim @meters.size == old @meters.size
  claim every at, before in old @meters {
    has_advanced(before, @meters[at], occasion, result.cents_toward(before.limit.counter))
  }

  shares = money.share_out(@portion_for(stage, occasion, amount), stage.family_percent)
  Part { stage, shares, filled: @count(stage, occasion, shares) }
}

// Passes a bill through the stages in order. Returns a part for each stage, which is empty if the
// stage took nothing.
pub fn Ledger.pay(edit self, stages: Stages, occasion: Occasion, amount: Money) -> List<Part> {
  claim is_split_by(result, amount, stages, (old self).rooms(occasion))

  // Each counter advances by just the money whose clause names it.
  claim @meters.size == old @meters.size
  claim every at, before in old @meters {
    has_advanced(before, @meters[at], occasion, total_toward(result, before.limit.counter))
  }

  var parts = List<Part>(), unpaid = amount
  for stage in stages {
    invariant @rooms(occasion) == rooms_after((old self).rooms(occasion), parts)
    invariant unpaid.units == amount.units - total_paid(parts)
    invariant every at, part in parts {
      part.stage == stages[at]
        and part.is_due(
          amount.units - total_paid(parts[..at]),
          rooms_after((old self).rooms(occasion), parts[..at]),
        )
    }

    part = @run_stage(stage, occasion, unpaid)
    unpaid -= part.amount()
    parts.push(part)
  }

  parts
}

// Returns how much of a person's credit gets to this limit. The family's limit gets only what the
// person's matching one has room for.
fn Ledger.passed_to(self, limit: Limit, occasion: Occasion, amount: Money) -> Money {
  own = @meters.first_where(meter => meter.limit.is_personal_match(limit)) else return amount
  min(amount, own.room(occasion))
}

// Advances the limits that the credit counts toward. Each stops when it's full.
pub fn Ledger.credit(edit self, credit: Credit, occasion: Occasion) {
  claim @meters.size == old @meters.size
  claim every at, before in old @meters {
    has_advanced(before, @meters[at], occasion, (old self).credit_due(before, credit, occasion))
  }

  // A credit for life never moves a yearly limit.
  claim every at, before in old @meters {
    if credit.is_for_life and before.limit.scope is :per_person | :per_family {
      has_advanced(before, @meters[at], occasion, 0)
    }
  }

  // No credit moves a limit per bill, so the occasion's bill number makes no difference.
  claim every at, before in old @meters {
    if before.limit.scope == :per_bill { has_advanced(before, @meters[at], occasion, 0) }
  }

  // These are all worked out first, since they depend on the room from before the credit.
  advances: List<Money> = @meters.map(meter => {
    if not credit.counts_toward(meter.limit) { return 0 }
    min(@passed_to(meter.limit, occasion, credit.amount), meter.room(occasion))
  })

  for at, edit meter in @meters {
    if advances[at] > 0 { meter.advance(occasion, advances[at]) }
  }
}

// The rest of this file gives the terms that the claims use.

// Whether the stages split the amount into these parts, when their limits began with this room.
pub spec fn is_split_by(
  parts: [Part],
  amount: Money,
  stages: [Frozen<Stage>],
  rooms: [Room],
) -> Bool {
  // The family's and the plan's shares add up to the bill exactly.
  total_paid(parts) == amount.units and parts.size == stages.size and every at, part in parts {
    part.stage == stages[at]
      and part.is_due(amount.units - total_paid(parts[..at]), rooms_after(rooms, parts[..at]))
  }
}

// Whether this is what its stage should take of the `unpaid` cents.
spec fn Part.is_due(self, unpaid: Int, rooms: [Room]) -> Bool {
  follows_percentages(self)
    // No stage runs past the cent at which a counter that it names fills.
    and every room in rooms { @stays_within(room.limit.counter, room.cents) }
    // It leaves something for the next stage only at such a cent.
    and (@amount().units == unpaid
      or any room in rooms { @ends_by_filling(room.limit.counter, room.cents) })
    // It lists the limits that it filled, and no others.
    and @filled == limits_filled(@stage, @shares, rooms)
}

spec fn total_paid(parts: [Part]) -> Int {
  parts.sum(part => part.shares.family.units + part.shares.plan.units)
}

// The cents of these shares whose clause names the counter.
spec fn named_money(stage: Stage, shares: Shares, counter: Text) -> Int {
  (if stage.family_toward.has(counter) { shares.family.units } else { 0 })
    + (if stage.plan_toward.has(counter) { shares.plan.units } else { 0 })
}

spec fn Part.cents_toward(self, counter: Text) -> Int { named_money(@stage, @shares, counter) }

pub spec fn total_toward(parts: [Part], counter: Text) -> Int {
  parts.sum(part => part.cents_toward(counter))
}

// How many more cents a limit can count.
pub spec data Room { limit: Limit, cents: Int }

pub spec fn Ledger.limits(self) -> [Limit] { @meters.map(meter => meter.limit) }

pub spec fn Ledger.rooms(self, occasion: Occasion) -> [Room] {
  @meters.map(meter => Room { limit: meter.limit, cents: meter.room(occasion).units })
}

spec fn rooms_after(rooms: [Room], parts: [Part]) -> [Room] {
  rooms.map(room => Room { ..room, cents: room.cents - total_toward(parts, room.limit.counter) })
}

// The limits that had some room before these shares, and have none after them.
spec fn limits_filled(stage: Stage, shares: Shares, rooms: [Room]) -> [Limit] {
  rooms
    .filter(room => 0 < room.cents == named_money(stage, shares, room.limit.counter))
    .map(room => room.limit)
}

spec fn Part.is_bound_by(self, counter: Text) -> Bool {
  @stage.family_toward.has(counter) or @stage.plan_toward.has(counter)
}

spec fn Part.stays_within(self, counter: Text, room: Int) -> Bool {
  if @is_bound_by(counter) {
    not money.is_past_filling(@amount(), @stage.percent_toward(counter), room)
  }
}

spec fn Part.ends_by_filling(self, counter: Text, room: Int) -> Bool {
  @is_bound_by(counter)
    and @cents_toward(counter) == room
    and money.is_filling_point(@amount(), @stage.percent_toward(counter), room)
}

// The cents of a credit that the meter should take.
spec fn Ledger.credit_due(self, meter: Meter, credit: Credit, occasion: Occasion) -> Int {
  if credit.counts_toward(meter.limit) {
    min(@passed_to(meter.limit, occasion, credit.amount).units, meter.room(occasion).units)
  } else {
    0
  }
}

// Whether the occasion's bucket went up by `cents`, and nothing else changed.
spec fn has_advanced(before: Meter, after: Meter, occasion: Occasion, cents: Int) -> Bool {
  after.limit == before.limit and every bucket: Bucket {
    after.total(bucket).units
      == before.total(bucket).units
        + if bucket == occasion.bucket(before.limit.scope) { cents } else { 0 }
  }
}

spec fn follows_percentages(part: Part) -> Bool {
  money.is_rounded_half_up(part.shares.family, part.stage.family_percent, part.amount())
}
