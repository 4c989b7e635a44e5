// Reads a plan from its lines, and refuses their mistakes. It's a part of plans, so that nothing
// else can build a Plan.
part of plans

import ./lines { Line }
import ./money { Percent }
import ./stages { Scope }

// A plan whose lines are still being read. It keeps some of them, to point at a mistake later.
type Draft {
  premiums: List<Tier<Money>> = [],
  account: AccountOffer = AccountOffer {},
  first_account_line: Line? = none,
  counters: Counters = Map(),
  counter_lines: Map<Text, Line> = Map(),
  rules: List<Rule> = [],
}
  claim are_in_order(@premiums) and are_in_order(@account.deposits)
  claim every counter, tiers in @counters { defines(counter, tiers) }
  claim every rule in @rules {
    name_only(rule.stages, @counters) and can_all_be_reached(rule.stages)
  }

// A `for` line and its stages. `care` is none for "anything else".
type Rule { care: List<Text>?, stages: List<Frozen<Stage>> = [], last_line: Line }

// Reads the lines below `heading`. `care` lists all the kinds of care.
pub fn read(name: Str, heading: Line, body: [Line], care: [Text]) -> Plan {
  claim if succeeds {
    every kind in care { result.stages_by_care.has(kind) }
  }

  var draft = Draft {}
  for source in body {
    var line = copy source
    if line.eat("premium") {
      draft.read_premium(edit line)
    } else if line.eat("account") {
      draft.read_account(edit line, care)
    } else if line.eat("counter") {
      draft.read_counter(edit line)
    } else if line.eat("for") {
      draft.read_rule(edit line, care)
    } else if line.eat("stage") {
      draft.read_stage(edit line)
    } else {
      fail line.mistake("a line of a plan begins with premium, account, counter, for or stage")
    }

    line.expect_end()
  }

  if draft.premiums.is_empty() {
    fail heading.mistake("this plan needs a premium, even if it's \"premium $0 a month\"")
  }

  if draft.account.deposits.is_empty() and draft.first_account_line is some(line) {
    fail line.mistake("this account needs a deposit, such as \"account $1,000 a year\"")
  }

  stages_by_care = draft.stages_by_care(heading, care)
  draft.refuse_unused_counters()
  Plan {
    name,
    premiums: draft.premiums,
    account: draft.account,
    counters: draft.counters,
    stages_by_care,
  }
}

// premium $250 a month for 2 or more
fn Draft.read_premium(edit self, edit line: Line) {
  terms = line.money()
  line.expect_words("a month")
  least_people = read_least_people(edit line, "a premium", @premiums)
  @premiums.push(Tier { least_people, terms })
}

// What follows "account": only for hospital, drugs; carries over up to $500; or a deposit.
fn Draft.read_account(edit self, edit line: Line, care: [Text]) {
  if @first_account_line is none { @first_account_line = line }
  if line.eat("only for") {
    if @account.only_for is not none {
      fail line.mistake("this plan already says what its account is only for")
    }

    @account.only_for = line.choices("a kind of care", care)
  } else if line.eat("carries over") {
    if @account.carry_over != :nothing {
      fail line.mistake("this plan already says that its account carries over")
    }

    @account.carry_over = if line.eat("up to") { :up_to(line.money()) } else { :all }
  } else {
    terms = read_deposit(edit line)
    least_people = read_least_people(edit line, "an account deposit", @account.deposits)
    @account.deposits.push(Tier { least_people, terms })
  }
}

// $150 a month
fn read_deposit(edit line: Line) -> Deposit {
  var ahead = copy line
  if not ahead.eat_symbol("$") {
    fail line.mistake("expected an amount such as $1,000, \"only for\" or \"carries over\"")
  }

  amount = line.money()
  if line.eat("a year") { return :yearly(amount) }
  if line.eat("a month") { return :monthly(amount) }
  fail line.mistake("expected \"a year\" or \"a month\"")
}

// counter deductible for 2 or more: $1,500 per person, $3,000 per family
fn Draft.read_counter(edit self, edit line: Line) {
  counter = line.name("a counter")
  @counter_lines[counter] = line
  earlier = @counters.get(counter) else []
  least_people = read_least_people(edit line, "a counter called \"{counter}\"", earlier)
  line.expect_symbol(":")
  tier = Tier { least_people, terms: read_limits(edit line, counter) }
  @counters.get_or_insert(counter, []).push(tier)
}

// Reads "for 2 or more" if it's there, and checks that it can follow the earlier tiers.
fn read_least_people<T>(edit line: Line, what: Str, earlier: [Tier<T>]) -> Int {
  claim if succeeds {
    if earlier.last() is some(last) { result > last.least_people } else { result == 1 }
  }

  if not line.eat("for") {
    if not earlier.is_empty() { fail line.mistake("this plan already has {what}") }
    return 1
  }

  previous = earlier.last()
    else fail line.mistake("first give {what} with no \"for\", which smaller families will get")
  least_people = line.whole_number("a number of people, as in \"for 2 or more\"")
  if least_people <= previous.least_people {
    fail line.mistake("the sizes have to go up, and this one isn't above {previous.least_people}")
  }

  line.expect_words("or more")
  least_people
}

fn read_limits(edit line: Line, counter: Str) -> List<Limit> {
  claim if succeeds {
    result.size > 0
      and have_own_scopes(result)
      and every limit in result { limit.counter == counter }
  }

  var limits = List<Limit>()
  loop {
    amount = line.money()
    scope = read_scope(edit line)
    if limits.any(limit => limit.scope == scope) {
      fail line.mistake("this counter already has a limit {scope.words}")
    }

    limits.push(Limit { counter, amount, scope })
    if not line.eat_symbol(",") { return limits }
  }
}

fn read_scope(edit line: Line) -> Scope {
  // In reverse, so that "per person for life" is tried before "per person".
  for scope in reverse Scope.all {
    if line.eat(scope.words) { return scope }
  }

  fail line.mistake("expected \"per bill\", \"per person\" or \"per family\"")
}

// for hospital, imaging
fn Draft.read_rule(edit self, edit line: Line, all_care: [Text]) {
  if line.eat("anything else") {
    if @rules.any(rule => rule.care is none) {
      fail line.mistake("this plan already has stages for anything else")
    }

    @rules.push(Rule { care: none, last_line: line })
    return
  }

  care = line.choices("a kind of care", all_care)
  for kind in care {
    if @rules.any(rule => rule.lists(kind)) {
      fail line.mistake("this plan already has stages for {kind}")
    }
  }

  @rules.push(Rule { care, last_line: line })
}

fn Rule.lists(self, kind: Str) -> Bool { @care is some(kinds) and kinds.has(kind) }

// stage coinsurance: family pays 20% toward out-of-pocket; plan pays 80% toward yearly-maximum
fn Draft.read_stage(edit self, edit line: Line) {
  counters = @counters.keys()
  edit rule = @rules.last()
    else fail line.mistake("a stage goes below a \"for\" line, which says what care it's for")
  if rule.stages.last() is some(previous) and previous.is_unlimited() {
    fail line.mistake("no money gets here, since the stage above names no counter to end it")
  }

  rule.last_line = line
  name = line.name("a stage")
  line.expect_symbol(":")
  first = read_clause(edit line, counters)
  second = if line.eat_symbol(";") {
    read_other_clause(edit line, counters, first)
  } else {
    first.rest()
  }

  (family, plan) = if first.payer == :family { (first, second) } else { (second, first) }
  stage = Stage {
    name,
    family_percent: family.percent,
    family_toward: family.toward,
    plan_toward: plan.toward,
  }

  // Money leaves a stage only when one of its counters is full, which would stop this one too.
  if rule.stages.first_where(each_stage => stage.names_all_counters_of(each_stage))
      is some(earlier) {
    fail rule.last_line.mistake(
      "no money gets here, since this stage names every counter that ends the stage \"{earlier.name}\""
    )
  }

  rule.stages.push(Frozen.of(stage))
}

type Payer = family | plan
type Clause { payer: Payer, percent: Percent, toward: List<Text> }

// What a stage's only clause leaves unsaid: the other payer pays the rest, toward nothing.
fn Clause.rest(self) -> Clause {
  Clause {
    payer: if @payer == :family { :plan } else { :family },
    percent: 100 - @percent,
    toward: [],
  }
}

fn read_clause(edit line: Line, counters: [Text]) -> Clause {
  claim if succeeds {
    every counter in result.toward { counters.has(counter) }
  }

  payer: Payer = if line.eat("family pays") {
    :family
  } else if line.eat("plan pays") {
    :plan
  } else {
    fail line.mistake("expected \"family pays\" or \"plan pays\"")
  }

  percent = line.percent()
  toward = if line.eat("toward") { line.choices("a counter of this plan", counters) } else { [] }
  Clause { payer, percent, toward }
}

fn read_other_clause(edit line: Line, counters: [Text], first: Clause) -> Clause {
  claim if succeeds {
    every counter in result.toward { counters.has(counter) }
  }

  start = line
  clause = read_clause(edit line, counters)
  rest = first.rest()
  if clause.payer != rest.payer or clause.percent != rest.percent {
    percent = rest.percent.text().without_trailing_zeros()
    fail start.mistake(
      "to make up the whole bill, this has to be \"{rest.payer.name} pays {percent}%\""
    )
  }

  clause
}

fn Draft.stages_by_care(self, heading: Line, care: [Text]) -> Map<Text, Stages> {
  claim if succeeds {
    every kind in care { result.has(kind) }
  }

  claim if succeeds {
    every _, stages in result { name_only(stages, @counters) and can_all_be_reached(stages) }
  }

  // This checks every rule, even an "anything else" that has no care left for it.
  for rule in @rules { _ = rule.finished_stages() }

  var stages_by_care = Map<Text, Stages>()
  for kind in care {
    rule = @rules.first_where(each_rule => each_rule.lists(kind))
      else @rules.first_where(each_rule => each_rule.care is none)
      else fail heading.mistake("this plan needs stages \"for {kind}\" or \"for anything else\"")
    stages_by_care[kind] = rule.finished_stages()
  }

  stages_by_care
}

fn Rule.finished_stages(self) -> Stages {
  if @stages.is_empty() {
    fail @last_line.mistake("this needs at least one stage below it")
  }

  Stages.of(@stages) else fail @last_line.mistake(
    "who pays once this stage ends? Add a last stage that names no counter"
  )
}

// A limit that no money can reach is most likely one that was left out of a clause.
fn Draft.refuse_unused_counters(self) {
  for counter, line in @counter_lines {
    if not @rules.any(rule => rule.stages.any(stage => stage.names(counter))) {
      fail line.mistake("no stage pays toward \"{counter}\"")
    }
  }
}
