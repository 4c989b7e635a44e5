// The stages that split a bill, and the limits that end them.
import ./money { Money, Percent, Shares }

// Who a limit is kept for, and for how long.
pub table Scope       | words: Str {
  per_bill            | "per bill"
  per_person          | "per person"
  per_family          | "per family"
  per_person_for_life | "per person for life"
  per_family_for_life | "per family for life"
}

// A counter can have several limits, such as $1,500 per person and $3,000 per family. Money that
// goes toward the counter counts against all of them.
pub data Limit { counter: Text, amount: Money, scope: Scope }

pub fn Limit.is_for_life(self) -> Bool { @scope is :per_person_for_life | :per_family_for_life }

// Whether this is the limit for one person that matches `whole`, a limit for the family.
pub fn Limit.is_personal_match(self, whole: Limit) -> Bool {
  @counter == whole.counter and match whole.scope {
    :per_family => @scope == :per_person
    :per_family_for_life => @scope == :per_person_for_life
    :per_bill | :per_person | :per_person_for_life => false
  }
}

// A stage has a clause for the family and one for the plan, and each names the counters that its
// money advances. The stage takes a bill until any counter that it names is full.
pub data Stage {
  name: Text,
  family_percent: Percent,
  family_toward: List<Text> = [],
  plan_toward: List<Text> = [],
}

// Nothing can end the last stage, so every cent of a bill finds a payer.
pub type Stages = List<Frozen<Stage>> where it.size > 0 and it[it.size - 1].is_unlimited()

pub fn Stage.is_unlimited(self) -> Bool { @family_toward.is_empty() and @plan_toward.is_empty() }

pub fn Stage.names(self, counter: Str) -> Bool {
  @family_toward.has(counter) or @plan_toward.has(counter)
}

pub fn Stage.names_all_counters_of(self, other: Stage) -> Bool {
  claim result == every counter in other.counters() { @counters().has(counter) }

  other.family_toward.all(counter => @names(counter))
    and other.plan_toward.all(counter => @names(counter))
}

// Whether each counter that the stage names has one of these limits. If one had none, nothing would
// end the stage.
pub spec fn Stage.has_limits_in(self, limits: [Limit]) -> Bool {
  every counter in @counters() {
    any limit in limits { limit.counter == counter }
  }
}

pub spec fn Stage.counters(self) -> [Text] { @family_toward + @plan_toward }

// How much of the money that passes through this stage advances the counter.
pub fn Stage.percent_toward(self, counter: Str) -> Percent {
  // The ledger's claims use this to say where a counter fills, so it needs a claim of its own.
  claim result.units == match (@family_toward.has(counter), @plan_toward.has(counter)) {
    (true, true) => money.whole
    (true, false) => @family_percent.units
    (false, true) => money.whole - @family_percent.units
    (false, false) => 0
  }

  from_family: Percent = if @family_toward.has(counter) { @family_percent } else { 0 }
  from_plan: Percent = if @plan_toward.has(counter) { 100 - @family_percent } else { 0 }
  from_family + from_plan
}

// How far these shares advance the counter.
pub fn Stage.amount_toward(self, counter: Str, shares: Shares) -> Money {
  from_family: Money = if @family_toward.has(counter) { shares.family } else { 0 }
  from_plan: Money = if @plan_toward.has(counter) { shares.plan } else { 0 }
  from_family + from_plan
}
