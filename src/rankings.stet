// Which of the plans cost a family the least, and by how much. Each function takes the family's
// statement under each plan.
import ./costs { cost_in_cents, cost_of }
import ./money { Money }
import ./statements { Statement }

// Puts the cheapest first.
pub fn rank(family_statements: [Statement]) -> List<Statement> {
  claim is_permutation(result, family_statements) and are_ranked(result)

  family_statements.sorted_by(statement => cost_of(statement))
}

// Returns the plans that cost the least, which are several if they tie.
pub fn cheapest(family_statements: [Statement]) -> List<Text> {
  claim result == unbeaten(family_statements)

  costs = family_statements.map(statement => cost_of(statement))
  least = costs.min() else return []
  prove every at, statement in family_statements { costs[at].units == cost_in_cents(statement) }

  var plans = List<Text>()
  for at, statement in family_statements {
    invariant plans
      == family_statements[..at].filter(s => is_unbeaten(s, family_statements)).map(s => s.plan)

    if costs[at] == least { plans.push(statement.plan) }
  }

  plans
}

pub type Verdict =
  | tie(plans: List<Text>, cost: Money)
  | win(plan: Text, saving: Money, runner_up: Text)

pub fn verdict(ranked: [Statement]) -> Verdict {
  require ranked.size > 1
  proved require are_ranked(ranked)
  claim match result {
    :tie(plans, cost) => plans == unbeaten(ranked)
      and plans.size > 1
      and every statement in ranked {
        if is_unbeaten(statement, ranked) { cost_in_cents(statement) == cost.units }
      }

    // The saving is against the next cheapest plan, so it's never overstated against any.
    :win(plan, saving, runner_up) => unbeaten(ranked) == [plan]
      and saving > 0
      and plan == ranked[0].plan
      and runner_up == ranked[1].plan
      and saving.units == cost_in_cents(ranked[1]) - cost_in_cents(ranked[0])
      and every other in ranked[1..] {
        cost_in_cents(other) >= cost_in_cents(ranked[0]) + saving.units
      }
  }

  least = cost_of(ranked[0])
  winners = cheapest(ranked)
  if winners.size > 1 { return :tie(winners, least) }
  :win(winners[0], cost_of(ranked[1]) - least, ranked[1].plan)
}

// The rest of this file gives the terms that the claims use.

pub spec fn are_ranked(ranked: [Statement]) -> Bool {
  every later in 0..ranked.size {
    every earlier in 0..later {
      cost_in_cents(ranked[earlier]) <= cost_in_cents(ranked[later])
    }
  }
}

spec fn is_unbeaten(statement: Statement, all: [Statement]) -> Bool {
  every other in all { cost_in_cents(statement) <= cost_in_cents(other) }
}

// The plans that no other costs less than.
pub spec fn unbeaten(all: [Statement]) -> [Text] {
  all.filter(statement => is_unbeaten(statement, all)).map(statement => statement.plan)
}
