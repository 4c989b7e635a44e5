// Reads a plan's lines, which are given with | between them. The heading is line 1.
fn plan(body: Str) -> Plan {
  text = "plan Test\n" + body.replace("|", "\n")
  all_lines = lines.split("test", text)
  care: List<Text> = ["office", "hospital"]
  read("Test", all_lines[0], all_lines[1..], care)
}

test "a plan has its premium, its limits and the stages for each kind of care" {
  silver = plan("""
    premium $250.50 a month
    counter deductible: $1,500 per person, $3,000 per family
    counter benefit: $9 per person for life, $8 per family for life, $7 per bill
    counter copay: $6 per bill
    for anything else
      stage first: family pays 100% toward copay
      stage second: plan pays 87.5% toward benefit; family pays 12.5% toward deductible, benefit
      stage third: family pays 100%
    for office
      stage free: plan pays 100%
    """)
  expect silver.monthly_premium(1) == 250.50
  expect silver.limits(1) == [
    Limit { counter: "deductible", amount: 1500, scope: :per_person },
    Limit { counter: "deductible", amount: 3000, scope: :per_family },
    Limit { counter: "benefit", amount: 9, scope: :per_person_for_life },
    Limit { counter: "benefit", amount: 8, scope: :per_family_for_life },
    Limit { counter: "benefit", amount: 7, scope: :per_bill },
    Limit { counter: "copay", amount: 6, scope: :per_bill },
  ]
  expect silver.stages_for("office") == [Frozen.of(Stage { name: "free", family_percent: 0 })]
  expect silver.stages_for("hospital").map(stage => stage.name) == ["first", "second", "third"]
  expect silver.stages_for("hospital")[1] == Frozen.of(Stage {
    name: "second",
    family_percent: 12.5,
    family_toward: ["deductible", "benefit"],
    plan_toward: ["benefit"],
  })
}

test "a family gets the largest tier that it's big enough for" {
  tiered = plan("""
    premium $100 a month
    premium $200 a month for 2 or more
    premium $300 a month for 4 or more
    counter c: $1 per person, $2 per bill
    counter c for 3 or more: $5 per family
    for anything else
      stage first: family pays 100% toward c
      stage then: plan pays 100%
    """)
  expect [1, 2, 3, 4, 9].map(people => tiered.monthly_premium(people)) == [100, 200, 200, 300, 300]
  expect tiered.limits(2).map(limit => limit.amount) == [1, 2]
  expect tiered.limits(3) == [Limit { counter: "c", amount: 5, scope: :per_family }]
}

const covered = "premium $0 a month|for anything else|stage s: plan pays 100%"

test "an account's deposit goes by family size, and its other terms are for every size" {
  saver = plan("""
    account carries over up to $500
    account $1,000 a year
    premium $0 a month
    for anything else
      account $150 a month for 3 or more
      stage s: plan pays 100%
    account only for hospital
    """)
  small = AccountTerms { deposit: :yearly(1000), only_for: ["hospital"], carry_over: :up_to(500) }
  expect saver.account_terms(each(1, 2)) == small
  expect saver.account_terms(each(3, 9)) == AccountTerms { ..small, deposit: :monthly(150) }
}

test "an account is optional, and so are its other terms" {
  expect plan(covered).account_terms(1) is none
  expect plan("{covered}|account $0 a year").account_terms(1)
    == AccountTerms { deposit: :yearly(0), only_for: none, carry_over: :nothing }
  expect plan("{covered}|account $5 a year|account carries over").account_terms(1)
    == AccountTerms { deposit: :yearly(5), only_for: none, carry_over: :all }
}
