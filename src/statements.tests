import ./costs { Totals, totals_in, totals_of }
import ./large_amounts { TooLarge }
import ./runs

// The statement of a plan with this one limit, up to which the family pays, for two $60 bills a
// year for Ann and one for Bo. `credits` are lines at the end of the first year.
fn statement(
  limit: Str,
  premium: Str = "$10 a month",
  amount: Str = "$60",
  credits: Str = "",
) -> Statement {
  bills = "Jan 1 Ann office {amount}\nJan 2 Bo office {amount}\nJan 3 Ann office {amount}"
  text = """
    care office
    plan Test
      premium {premium}
      counter deductible: {limit}
      for office
        stage first: family pays 100% toward deductible
        stage then: plan pays 100%
    plan Other
      premium $0 a month
      counter other: $1 per person
      for office
        stage first: family pays 100% toward other
        stage then: plan pays 100%
    family Lee
      people Ann, Bo
      year 2027
      {bills}
      {credits}
      year 2028
      {bills}
    """
  runs.of(text).statements[0]
}

// What the family paid of each bill, in whole dollars.
fn family_pays(limit: Str, credits: Str = "") -> List<Int> {
  statement(limit, credits: credits).years
    .flat_map(year => year.splits.map(each_split => each_split.family_pays().to_int(:down)))
}

expect family_pays("$25 per bill") == [25, 25, 25, 25, 25, 25]
expect family_pays("$100 per person") == [60, 60, 40, 60, 60, 40]
expect family_pays("$100 per family") == [60, 40, 0, 60, 40, 0]
expect family_pays("$130 per person for life") == [60, 60, 60, 10, 60, 0]
expect family_pays("$200 per family for life") == [60, 60, 60, 20, 0, 0]

expect family_pays("$50 per bill, $70 per person, $200 per family for life")
  == [50, 50, 20, 50, 30, 0]

test "each year ends with a reading of every limit that outlasts a bill" {
  years = statement(
    "$50 per bill, $70 per person, $500 per family, $500 per person for life, $200 per family for life"
  ).years
  expect "{years[0].readings.map(r => r.totals)}"
    == "[[70.00, 50.00], [120.00], [70.00, 50.00], [120.00]]"
  expect "{years[1].readings.map(r => r.totals)}"
    == "[[50.00, 30.00], [80.00], [120.00, 80.00], [200.00]]"
}

test "a year costs twelve premiums and the family's share of its bills" {
  lee = statement("$100 per person")
  totals = totals_in(lee, lee.years[0])
  expect totals == Totals { premiums: 120, family: 160, plan: 20 }
  expect totals.cost() == 280 and totals.billed() == 180
}

test "amounts that are too large to add up are refused" {
  huge = "$20,000,000,000,000,000"
  expect statement("$1 per bill", premium: "{huge} a month") fails TooLarge {
    family: "Lee",
    plan: "Test",
  }

  expect statement("$1 per bill", amount: huge) fails TooLarge { family: "Lee", plan: "Test" }
}

test "a statement uses the terms for the family's size" {
  lee = statement(
    "$100 per person\ncounter deductible for 2 or more: $70 per family",
    premium: "$10 a month\npremium $25 a month for 2 or more\npremium $40 a month for 3 or more",
  )
  expect totals_of(lee) == Totals { premiums: 600, family: 140, plan: 220 }
}

test "a credit comes before its year's bills, and lasts as long as the limit does" {
  credits = each(
    "credit Bo $70 toward deductible",
    "credit Bo $30 toward other, deductible\ncredit Bo $40 toward deductible\ncredit Ann $9 toward other",
  )
  expect family_pays("$100 per bill", credits) == [60, 60, 60, 60, 60, 60]
  expect family_pays("$100 per person", credits) == [60, 30, 40, 60, 60, 40]
  expect family_pays("$100 per family", credits) == [30, 0, 0, 60, 40, 0]
  expect family_pays("$150 per person for life", credits) == [60, 60, 60, 30, 20, 0]
  expect family_pays("$300 per family for life", credits) == [60, 60, 60, 50, 0, 0]
}

test "a credit fills each limit no further than it goes, and no bill is said to reach it" {
  year = statement(
    "$100 per person, $150 per family, $110 per person for life, $500 per family for life",
    credits: "credit Ann $120 toward deductible",
  ).years[0]
  expect "{year.readings.map(r => r.totals)}"
    == "[[100.00, 50.00], [150.00], [110.00, 50.00], [160.00]]"
  expect year.splits.map(split => split.parts[0].filled.map(limit => limit.scope))
    == [[], [:per_family], []]
}

test "credits are never too large to add up" {
  largest = "$92,233,720,368,547,758.07"
  lee = statement(
    "{largest} per family for life",
    credits: "credit Ann {largest} toward deductible\n".repeat(3),
  )
  expect "{lee.years[1].readings[0].totals}" == "[92233720368547758.07]"
  expect totals_of(lee) == Totals { premiums: 240, family: 0, plan: 360 }
}
