import random
import ./ledger { Ledger, Occasion }

fn mistake(body: Str) -> Text {
  _ = plan(body) catch e { return "{e.line}: {e.message}" }
  "no mistake"
}

// The mistake in a plan whose line 5 is this stage.
fn stage_mistake(stage: Str) -> Text {
  mistake("premium $0 a month|counter c: $5 per bill|for anything else|stage s: {stage}")
}

test "mistakes in premiums and counters" {
  expect mistake("") == `1: this plan needs a premium, even if it's "premium $0 a month"`
  expect mistake("premium $1 a year") == `2: expected "a month"`
  expect mistake("premium $1 a month each") == "2: expected the end of the line"
  expect mistake("premium $1 a month|premium $2 a month") == "3: this plan already has a premium"
  expect mistake("deductible $5")
    == "2: a line of a plan begins with premium, account, counter, for or stage"
  expect mistake("counter: $5 per bill") == "2: expected the name of a counter"
  expect mistake("counter c $5 per bill") == `2: expected ":"`
  expect mistake("counter c: $5") == `2: expected "per bill", "per person" or "per family"`
  expect mistake("counter c: $5 per bill, $6 per bill")
    == "2: this counter already has a limit per bill"
  expect mistake("counter c: $5 per bill|counter c: $6 per family")
    == `3: this plan already has a counter called "c"`
  expect stage_mistake("plan pays 100%") == `3: no stage pays toward "c"`
}

test "each kind of care needs exactly one list of stages" {
  expect mistake("for ofice") == `2: "ofice" isn't a kind of care (try office, hospital)`
  expect mistake("for office|for hospital, office") == "3: this plan already has stages for office"
  expect mistake("for anything else|for anything else")
    == "3: this plan already has stages for anything else"
  expect mistake("premium $0 a month|for office") == "3: this needs at least one stage below it"
  expect mistake("premium $0 a month|for office|stage s: plan pays 100%")
    == `1: this plan needs stages "for hospital" or "for anything else"`
}

test "stages for anything else are checked even if no care is left for them" {
  expect mistake(
    "premium $0 a month|for office, hospital|stage s: plan pays 100%|for anything else"
  ) == "5: this needs at least one stage below it"
}

test "stages have to place every cent once" {
  expect mistake("stage s: plan pays 100%")
    == `2: a stage goes below a "for" line, which says what care it's for`
  expect stage_mistake("family pays 20% toward c")
    == "5: who pays once this stage ends? Add a last stage that names no counter"
  expect stage_mistake("family pays 20%|stage t: plan pays 100%")
    == "6: no money gets here, since the stage above names no counter to end it"
  expect stage_mistake(each("family pays 20%; plan pays 70%", "family pays 20%; family pays 80%"))
    == `5: to make up the whole bill, this has to be "plan pays 80%"`
  expect stage_mistake("employer pays 20%") == `5: expected "family pays" or "plan pays"`
  expect stage_mistake("family pays 20% toward d") == `5: "d" isn't a counter of this plan (try c)`
}

const four_counters: List<Text> = ["a", "b", "c", "d"]

// Whether the last of these stages gets any of a bill, for some choice of which counters are full.
fn can_get_money(stages: [Frozen<Stage>]) -> Bool {
  ended: Stages = stages + [Frozen.of(Stage { name: "rest", family_percent: 0 })]
  for choice in 0..16 {
    var counters = Ledger(List.filled_by(4, at => Limit {
      counter: four_counters[at],
      amount: if (choice >> at) & 1 == 0 { 0 } else { 100 },
      scope: :per_bill,
    }))

    parts = counters.pay(ended, Occasion { bill_number: 0, person: 0, year: 2027 }, 1)
    if parts[stages.size - 1].amount() > 0 { return true }
  }

  false
}

// Names one to three counters, in any order, each in either clause or both.
fn draw_stage(edit rng: random.Rng, name: Str) -> Stage {
  var stage = Stage { name, family_percent: 50 }, shuffled = copy four_counters
  rng.shuffle(edit shuffled)
  for counter in shuffled.first_items(1 + rng.below(3)) {
    payers = rng.below(3)
    if payers != 0 { stage.family_toward.push(counter) }
    if payers != 1 { stage.plan_toward.push(counter) }
  }

  stage
}

fn toward(counters: [Text]) -> Text {
  if counters.is_empty() { "" } else { " toward {counters.join(", ")}" }
}

test "a stage is refused just if no limits could let money get to it" (seed: u64) {
  var rng = random.new(seed), accepted = List<Frozen<Stage>>()

  // The limits of $0 keep every drawn stage empty. Neither they nor the other list make a mistake.
  var body = "premium $0 a month|{four_counters.map(c => "counter {c}: $0 per bill|").join("")}"
  body += "for office|stage s: plan pays 100% toward a|stage t: plan pays 100% toward b, c, d"
  body += "|stage u: plan pays 100%|for hospital"
  for number in 0..8 {
    stage = Frozen.of(draw_stage(edit rng, "s{number}"))
    clauses =
      "family pays 50%{toward(stage.family_toward)}; plan pays 50%{toward(stage.plan_toward)}"
    longer = "{body}|stage {stage.name}: {clauses}"
    found = mistake("{longer}|stage last: plan pays 100%")
    if can_get_money(accepted + [stage]) {
      expect found == "no mistake"
      accepted.push(stage)
      body = longer
    } else {
      cause = accepted.first_where(earlier => not can_get_money([earlier, stage]))
        else panic("no one stage is the cause")
      expect found
        == "{12 + accepted.size}: no money gets here, since this stage names every counter that ends the stage \"{cause.name}\""
    }
  }
}

test "tiers begin with one for everybody, and go up" {
  expect mistake("premium $1 a month for 2 or more")
    == `2: first give a premium with no "for", which smaller families will get`
  expect mistake("counter c: $1 per bill|counter c for 1 or more: $2 per bill")
    == "3: the sizes have to go up, and this one isn't above 1"
  expect mistake("premium $1 a month|premium $2 a month for 2") == `3: expected "or more"`
}

test "a counter can't be left without a limit at any family size" {
  expect mistake("counter c:") == "2: expected an amount, such as $1,500 or $19.99"
  expect mistake("counter c: $1 per bill|counter c for 2 or more:")
    == "3: expected an amount, such as $1,500 or $19.99"
  expect mistake("counter c for 2 or more: $1 per bill")
    == `2: first give a counter called "c" with no "for", which smaller families will get`
  expect mistake("for office|stage s: family pays 100% toward c|counter c: $1 per bill")
    == `3: "c" isn't a counter of this plan (none is declared)`
}

test "mistakes in deposits" {
  expect mistake(each("account", "account 500 a year", "account carry over", "account only office"))
    == `2: expected an amount such as $1,000, "only for" or "carries over"`
  expect mistake("account $1,00 a year") == "2: expected an amount, such as $1,500 or $19.99"
  expect mistake("account $1 a week") == `2: expected "a year" or "a month"`
  expect mistake("account $1 a year|account $2 a month")
    == "3: this plan already has an account deposit"
  expect mistake("account $1 a year for 2 or more")
    == `2: first give an account deposit with no "for", which smaller families will get`
  expect mistake(
    "account $1 a year|account $2 a year for 3 or more|account $3 a month for 3 or more"
  ) == "4: the sizes have to go up, and this one isn't above 3"
}

test "mistakes in an account's other terms" {
  expect mistake("account only for ofice")
    == `2: "ofice" isn't a kind of care (try office, hospital)`
  expect mistake("account only for office, office") == `2: "office" is listed twice`
  expect mistake("account only for") == "2: expected the name of a kind of care"
  expect mistake("account only for office|account only for hospital")
    == "3: this plan already says what its account is only for"
  expect mistake("account carries over{each("", " up to $0")}|account carries over up to $5")
    == "3: this plan already says that its account carries over"
  expect mistake("account carries over up to") == "2: expected an amount, such as $1,500 or $19.99"
  expect mistake("account carries over for 2 or more") == "2: expected the end of the line"
}

test "an account with no deposit is a mistake at its first line" {
  (only, carries) = ("account only for office", "account carries over")
  expect mistake("{covered}|{each(only, carries, "{only}|{carries}", "{carries}|{only}")}")
    == `5: this account needs a deposit, such as "account $1,000 a year"`
}
