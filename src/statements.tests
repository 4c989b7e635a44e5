import ./descriptions { Source }

// The statement of a plan with this one limit, up to which the family pays, for two $60 bills a
// year for Ann and one for Bo.
fn statement(limit: Str, premium: Str = "$10 a month", amount: Str = "$60") -> Statement {
  bills = "Jan 1 Ann office {amount}\nJan 2 Bo office {amount}\nJan 3 Ann office {amount}"
  text = """
    care office
    plan Test
      premium {premium}
      counter deductible: {limit}
      for office
        stage first: family pays 100% toward deductible
        stage then: plan pays 100%
    family Lee
      people Ann, Bo
      year 2027
      {bills}
      year 2028
      {bills}
    """
  description = descriptions.read([Source { name: "test", text }])
  run(description.plans[0], description.families[0])
}

// What the family paid of each bill, in whole dollars.
fn family_pays(limit: Str) -> List<Int> {
  statement(limit).years
    .flat_map(year => year.splits.map(each_split => each_split.family_pays().to_int(:down)))
}

expect family_pays("$25 per bill") == [25, 25, 25, 25, 25, 25]
expect family_pays("$100 per person") == [60, 60, 40, 60, 60, 40]
expect family_pays("$100 per family") == [60, 40, 0, 60, 40, 0]
expect family_pays("$130 per person for life") == [60, 60, 60, 10, 60, 0]
expect family_pays("$200 per family for life") == [60, 60, 60, 20, 0, 0]

expect family_pays("$50 per bill, $70 per person, $200 per family for life")
  == [50, 50, 20, 50, 30, 0]

test "each year ends with a reading of every limit that outlasts a bill" {
  years = statement(
    "$50 per bill, $70 per person, $500 per family, $500 per person for life, $200 per family for life"
  ).years
  expect "{years[0].readings.map(r => r.totals)}"
    == "[[70.00, 50.00], [120.00], [70.00, 50.00], [120.00]]"
  expect "{years[1].readings.map(r => r.totals)}"
    == "[[50.00, 30.00], [80.00], [120.00, 80.00], [200.00]]"
}

test "a year costs twelve premiums and the family's share of its bills" {
  lee = statement("$100 per person")
  totals = lee.totals_in(lee.years[0])
  expect totals == Totals { premiums: 120, family: 160, plan: 20 }
  expect totals.cost() == 280 and totals.billed() == 180
}

test "amounts that are too large to add up are refused" {
  huge = "$20,000,000,000,000,000"
  expect statement("$1 per bill", premium: "{huge} a month") fails TooLarge {
    family: "Lee",
    plan: "Test",
  }

  expect statement("$1 per bill", amount: huge) fails TooLarge { family: "Lee", plan: "Test" }
}

test "a statement uses the terms for the family's size" {
  lee = statement(
    "$100 per person\ncounter deductible for 2 or more: $70 per family",
    premium: "$10 a month\npremium $25 a month for 2 or more\npremium $40 a month for 3 or more",
  )
  expect lee.totals() == Totals { premiums: 600, family: 140, plan: 220 }
}
