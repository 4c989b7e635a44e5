// A benefit plan, and the terms that it gives a family of some size.
part plan_reader

import ./account_terms { AccountTerms, CarryOver, Deposit }
import ./money { Money }
import ./stages { Limit, Stage, Stages }

pub type Plan {
  pub readonly name: Text,
  premiums: List<Tier<Money>>,
  account: AccountOffer,
  counters: Counters,
  stages_by_care: Map<Text, Stages>,
}
  claim @premiums.size > 0 and are_in_order(@premiums)
  claim are_in_order(@account.deposits)
  claim every counter, tiers in @counters { defines(counter, tiers) }
  claim every _, stages in @stages_by_care { name_only(stages, @counters) }
  claim every _, stages in @stages_by_care { can_all_be_reached(stages) }

// Terms for families of at least this many people.
type Tier<T> { least_people: Int, terms: T }

// All of one counter's limits, for families of some size.
type LimitTier = Tier<List<Limit>>

// Each counter's name, with its limits by family size.
type Counters = Map<Text, List<LimitTier>>

// What a plan's `account` lines say. If there are no deposits, the plan has no account.
type AccountOffer {
  deposits: List<Tier<Deposit>> = [],
  only_for: List<Text>? = none,
  carry_over: CarryOver = :nothing,
}

fn terms_for<T: Copy>(tiers: [Tier<T>], people: Size) -> T {
  proved require are_in_order(tiers)
  claim any tier in tiers {
    is_largest_that_fits(tier, tiers, people) and result == tier.terms
  }

  tier = tiers.last_where(each_tier => each_tier.least_people <= people)
    else panic("the first tier is for one person, and no family is smaller")
  tier.terms
}

pub fn Plan.monthly_premium(self, people: Size) -> Money {
  claim any tier in @premiums {
    is_largest_that_fits(tier, @premiums, people) and result == tier.terms
  }

  terms_for(@premiums, people)
}

// Returns none if the plan has no account.
pub fn Plan.account_terms(self, people: Size) -> AccountTerms? {
  claim (result is none) == @account.deposits.is_empty()
  claim if result is some(terms) {
    terms.only_for == @account.only_for
      and terms.carry_over == @account.carry_over
      and any tier in @account.deposits {
        is_largest_that_fits(tier, @account.deposits, people) and terms.deposit == tier.terms
      }
  }

  if @account.deposits.is_empty() { return none }
  AccountTerms {
    deposit: terms_for(@account.deposits, people),
    only_for: @account.only_for,
    carry_over: @account.carry_over,
  }
}

pub fn Plan.limits(self, people: Size) -> List<Limit> {
  // At every family size, each counter that a stage names has a limit.
  claim @has_limits_in(result)

  // The limits are just those of each counter's largest tier that fits.
  claim every _, tiers in @counters {
    every limit in terms_for(tiers, people) { result.has(limit) }
  }

  claim every limit in result {
    @counters.get(limit.counter) is some(tiers) and terms_for(tiers, people).has(limit)
  }

  // None is there twice, which would double its row in a statement.
  claim have_own_scopes(result)

  var limits = List<Limit>()
  for _, tiers in @counters {
    invariant have_own_scopes(limits) and every limit in limits { not _rest.has(limit.counter) }

    limits.append(terms_for(tiers, people))
  }

  limits
}

// A plan has the same counters at every family size.
pub fn Plan.counter_names(self) -> List<Text> { @counters.keys() }

// The counters that have a limit for life at some family size.
pub fn Plan.counters_with_limit_for_life(self) -> List<Text> {
  @counters.filter_map((counter, tiers) => {
    if tiers.any(tier => tier.terms.any(limit => limit.is_for_life())) {
      some(counter)
    } else {
      none
    }
  })
}

pub fn Plan.stages_for(self, care: Str) -> read Stages {
  claim result == @stages_of(care)

  @stages_by_care.get(care) else panic("plans and bills are read with the same kinds of care")
}

// The rest of this file gives the terms that the claims use.

pub spec fn Plan.stages_of(self, care: Str) -> [Frozen<Stage>] { @stages_by_care.get(care) else [] }

pub spec fn Plan.has_limits_in(self, limits: [Limit]) -> Bool {
  every _, stages in @stages_by_care {
    every stage in stages { stage.has_limits_in(limits) }
  }
}

// Whether the tiers begin at one person, and go up.
spec fn are_in_order<T>(tiers: [Tier<T>]) -> Bool {
  (tiers.size == 0 or tiers[0].least_people == 1) and every later in 0..tiers.size {
    every earlier in 0..later { tiers[earlier].least_people < tiers[later].least_people }
  }
}

spec fn is_largest_that_fits<T>(tier: Tier<T>, tiers: [Tier<T>], people: Int) -> Bool {
  tier.least_people <= people and every other in tiers {
    other.least_people <= tier.least_people or other.least_people > people
  }
}

// Whether the tiers give this counter some limits at every family size, each with its own scope,
// and no other counter any.
spec fn defines(counter: Text, tiers: [LimitTier]) -> Bool {
  tiers.size > 0 and are_in_order(tiers) and every tier in tiers {
    tier.terms.size > 0
      and have_own_scopes(tier.terms)
      and every limit in tier.terms { limit.counter == counter }
  }
}

// Whether no counter has two limits with the same scope.
pub spec fn have_own_scopes(limits: [Limit]) -> Bool {
  every later in 0..limits.size {
    every earlier in 0..later {
      limits[earlier].counter != limits[later].counter
        or limits[earlier].scope != limits[later].scope
    }
  }
}

spec fn name_only(stages: [Frozen<Stage>], counters: Counters) -> Bool {
  every stage in stages {
    every counter in stage.counters() { counters.has(counter) }
  }
}

// Whether each stage can find every earlier one ended, by a counter that doesn't end it too.
spec fn can_all_be_reached(stages: [Frozen<Stage>]) -> Bool {
  every later in 0..stages.size {
    every earlier in 0..later {
      any counter in stages[earlier].counters() { not stages[later].counters().has(counter) }
    }
  }
}
