// Invents plans and families, and writes them down as a broker would. All amounts are in cents,
// and are small, so that limits fill, costs tie and rounding matters.
import random { Rng }
import time { Date }

pub data Limit { counter: Text, cents: Int, scope: Text }

// `rate` is the family's share, out of 10,000.
pub data Stage { name: Text, rate: Int, family: List<Text>, plan: List<Text> }

pub data Deposit { cents: Int, is_monthly: Bool }

// `deposits` are by family size, as premiums are. `only_for` is empty if there's no such line.
// `most_kept` only matters if it carries over.
pub data Account {
  deposits: List<Deposit?>,
  only_for: List<Text>,
  carries_over: Bool,
  most_kept: Int?,
}

// `premiums` and each counter's limits are by family size, from 1. None means no line for it.
pub data Plan {
  name: Text,
  premiums: List<Int?>,
  counters: List<List<List<Limit>?>>,
  office: List<Stage>,
  other: List<Stage>,
  account: Account?,
}

pub data Bill { date: Date, person: Text, care: Text, cents: Int, note: Text }

pub data Credit {
  year: time.Year,
  person: Text,
  cents: Int,
  counters: List<Text>,
  is_for_life: Bool,
}

// The bills are in the order that they're written, which isn't by date.
pub data Family {
  name: Text,
  people: List<Text>,
  years: List<time.Year>,
  bills: List<Bill>,
  credits: List<Credit>,
}

pub data World { plans: List<Plan>, families: List<Family> }

const counters: List<Text> = ["a", "b", "c"]
const kinds_of_care: List<Text> = ["office", "drugs", "hospital"]

const scopes: List<Text> = [
  "per bill",
  "per person",
  "per family",
  "per person for life",
  "per family for life",
]

fn pick<T: Copy>(edit rng: Rng, choices: [T]) -> T { choices[rng.below(choices.size)] }

// Returns one or more of the choices, in any order.
fn pick_some(edit rng: Rng, choices: [Text], most: Int) -> List<Text> {
  var picked = copy choices
  rng.shuffle(edit picked)
  picked.truncate(1 + rng.below(most))
  picked
}

pub fn world(seed: u64) -> World {
  var rng = random.new(seed)
  plans = List.filled_by(1 + rng.below(4), at => invent_plan(edit rng, "Plan {9 - at}"))
  families = List.filled_by(1 + rng.below(2), at => invent_family(edit rng, "The {at}s", plans))
  World { plans, families }
}

pub fn Plan.has_counter(self, name: Str) -> Bool {
  @counters.any(tiers => tiers[0] is some(limits) and limits[0].counter == name)
}

// At any family size.
fn Plan.has_limit_for_life(self, name: Str) -> Bool {
  @counters.any(tiers => tiers.any(tier => {
    tier is some(limits) and limits.any(l => l.counter == name and l.scope.ends_with("for life"))
  }))
}

fn invent_plan(edit rng: Rng, name: Str) -> Plan {
  (office, other) = (invent_stages(edit rng, "o"), invent_stages(edit rng, "x"))
  named = counters.filter(c => (office + other).any(s => s.family.has(c) or s.plan.has(c)))
  Plan {
    name,
    premiums: List.filled_by(3, at => if at == 0 or rng.below(2) == 0 {
      some(Int(rng.below(6)))
    } else {
      none
    }),
    counters: named.map(counter => List.filled_by(3, at => {
      if at == 0 or rng.below(3) == 0 { some(invent_limits(edit rng, counter)) } else { none }
    })),
    office,
    other,
    account: if rng.below(2) == 0 { some(invent_account(edit rng)) } else { none },
  }
}

fn invent_account(edit rng: Rng) -> Account {
  Account {
    deposits: List.filled_by(3, at => {
      if at == 0 or rng.below(3) == 0 { some(invent_deposit(edit rng)) } else { none }
    }),
    only_for: if rng.below(2) == 0 { pick_some(edit rng, kinds_of_care, 3) } else { [] },
    carries_over: rng.below(3) != 0,
    most_kept: pick<Int?>(edit rng, [none, none, 0, 10, 60]),
  }
}

fn invent_deposit(edit rng: Rng) -> Deposit {
  is_monthly = rng.below(3) != 0
  Deposit { cents: pick(edit rng, [0, 1, 4, 10, 25]) * if is_monthly { 1 } else { 10 }, is_monthly }
}

fn invent_limits(edit rng: Rng, counter: Str) -> List<Limit> {
  pick_some(edit rng, scopes, 3)
    .map(scope => Limit { counter, cents: pick(edit rng, [0, 1, 7, 20, 20, 45, 90]), scope })
}

fn invent_stages(edit rng: Rng, prefix: Str) -> List<Stage> {
  last = rng.below(4)
  var stages = List<Stage>()
  while stages.size <= last {
    var stage = Stage {
      name: "{prefix}{stages.size}",
      rate: pick(edit rng, [0, 1250, 2000, 3333, 5000, 9999, 10_000]),
      family: [],
      plan: [],
    }

    if stages.size < last {
      payers = rng.below(3)
      if payers != 0 { stage.family = pick_some(edit rng, counters, 2) }
      if payers != 1 { stage.plan = pick_some(edit rng, counters, 2) }
    }

    // One that names all of an earlier stage's counters would be a mistake, so it's drawn again.
    named = Set.of(stage.family + stage.plan)
    if not stages.any(earlier => (earlier.family + earlier.plan).all(c => named.has(c))) {
      stages.push(stage)
    }
  }

  stages
}

fn invent_family(edit rng: Rng, name: Str, plans: [Plan]) -> Family {
  people = pick_some(edit rng, ["Ann", "Bo", "Cy", "Di"], 4)
  years = pick<List<time.Year>>(edit rng, [[2027], [2027, 2028], [2026, 2028, 2029]])
  bills = List.filled_by(rng.below(14), _ => Bill {
    date: Date {
      year: pick(edit rng, years),
      month: pick(edit rng, [1, 2, 5, 12]),
      day: pick(edit rng, [1, 2, 28]),
    },
    person: pick(edit rng, people),
    care: pick(edit rng, kinds_of_care),
    cents: if rng.below(10) == 0 { 0 } else { rng.below(120) },
    note: pick<Text>(edit rng, ["", "", "sore knee"]),
  })

  declared = counters.filter(counter => plans.any(plan => plan.has_counter(counter)))
  with_limit_for_life =
    counters.filter(counter => plans.any(plan => plan.has_limit_for_life(counter)))
  has_credits = not declared.is_empty() and rng.below(2) == 0
  credits = List.filled_by(if has_credits { 1 + rng.below(5) } else { 0 }, _ => {
    is_for_life = not with_limit_for_life.is_empty() and rng.below(3) == 0
    Credit {
      year: pick(edit rng, years),
      person: pick(edit rng, people),
      cents: pick(edit rng, [0, 1, 3, 7, 13, 20, 50]),
      counters: pick_some(edit rng, if is_for_life { with_limit_for_life } else { declared }, 3),
      is_for_life,
    }
  })

  Family { name, people, years, bills, credits }
}

pub fn dollars(cents: Int) -> Text { "${cents / 100}.{(cents % 100).zero_pad(2)}" }

pub fn short_date(date: Date) -> Text {
  "{"JanFebMarAprMayJunJulAugSepOctNovDec"[3 * date.month - 3..3 * date.month]} {date.day}"
}

pub fn World.description(self) -> Text {
  blocks = @plans.map(plan_text) + @families.map(family_text)
  "{blocks.join("")}care {kinds_of_care.join(", ")}\n"
}

fn plan_text(plan: Plan) -> Text {
  var text = "plan {plan.name}\n"
  for at, premium in plan.premiums {
    if premium is some(cents) {
      text += "premium {dollars(cents)} a month{size_text(at + 1)}\n"
    }
  }

  if plan.account is some(account) { text += account_text(account) }
  for tiers in plan.counters {
    for at, tier in tiers {
      limits = tier else continue
      terms = limits.map(limit => "{dollars(limit.cents)} {limit.scope}").join(", ")
      text += "counter {limits[0].counter}{size_text(at + 1)}: {terms}\n"
    }
  }

  text += "for anything else\n{plan.other.map(stage_text).join("")}"
  text + "for office\n{plan.office.map(stage_text).join("")}"
}

// One of the optional lines goes above the deposits, and the other below.
fn account_text(account: Account) -> Text {
  var text = ""
  if not account.only_for.is_empty() { text += "account only for {account.only_for.join(", ")}\n" }
  for at, tier in account.deposits {
    deposit = tier else continue
    period = if deposit.is_monthly { "month" } else { "year" }
    text += "account {dollars(deposit.cents)} a {period}{size_text(at + 1)}\n"
  }

  if not account.carries_over { return text }
  cents = account.most_kept else return "{text}account carries over\n"
  "{text}account carries over up to {dollars(cents)}\n"
}

fn size_text(people: Int) -> Text {
  if people == 1 { "" } else { " for {people} or more" }
}

// Uses each way of writing a stage: one clause for either payer, or both in either order.
fn stage_text(stage: Stage) -> Text {
  family = clause_text("family", stage.rate, stage.family)
  plan = clause_text("plan", 10_000 - stage.rate, stage.plan)
  clauses = match (stage.rate < 3000, stage.family.is_empty(), stage.plan.is_empty()) {
    (true, true, _) => plan
    (true, false, _) => "{plan}; {family}"
    (false, _, true) => family
    (false, _, false) => "{family}; {plan}"
  }

  "stage {stage.name}: {clauses}\n"
}

fn clause_text(payer: Str, rate: Int, toward: [Text]) -> Text {
  clause = "{payer} pays {rate / 100}.{(rate % 100).zero_pad(2)}%"
  if toward.is_empty() { clause } else { "{clause} toward {toward.join(", ")}" }
}

fn family_text(family: Family) -> Text {
  var text = "family {family.name}\npeople {family.people.join(", ")}\n"
  for year in family.years {
    text += "year {year}\n"
    bills = family.bills.filter(bill => bill.date.year == year)
    credits = family.credits.filter(credit => credit.year == year)

    // Bills and credits take turns, for as long as there are both.
    for at in 0..max(bills.size, credits.size) {
      if bills.get(at) is some(bill) { text += bill_text(bill) }
      if credits.get(at) is some(credit) { text += credit_text(credit) }
    }
  }

  text
}

fn bill_text(bill: Bill) -> Text {
  note = if bill.note.is_empty() { "" } else { " \"{bill.note}\"" }
  "{short_date(bill.date)} {bill.person} {bill.care} {dollars(bill.cents)}{note}\n"
}

fn credit_text(credit: Credit) -> Text {
  ending = if credit.is_for_life { " for life" } else { "" }
  "credit {credit.person} {dollars(credit.cents)} toward {credit.counters.join(", ")}{ending}\n"
}
