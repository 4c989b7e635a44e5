// The plans and families that the tests of several subjects share. Each plan has its own name.

// With `full_plan("$300")` and `two_bills`, this makes examples/lee.txt.
pub const basic_plan = """
  care office, hospital

  plan Basic
    premium $100 a month
    counter deductible:    $1,000 per person, $1,500 per family
    counter out-of-pocket: $2,000 per person
    for anything else
      stage deductible:  family pays 100% toward deductible, out-of-pocket
      stage coinsurance: family pays 20% toward out-of-pocket; plan pays 80%
      stage covered:     plan pays 100%

  """

// A copay for the office, and a deductible for other care.
pub const mixed_plan = """
  care office, hospital
  plan Mixed
    premium $100 a month
    counter copay: $30 per bill
    counter deductible: $1,000 per person, $1,500 per family
    counter maximum: $2,000 per person
    for office
      stage copay: family pays 100% toward copay, maximum
      stage covered: plan pays 100%
    for anything else
      stage deductible: family pays 100% toward deductible, maximum
      stage coinsurance: family pays 20% toward maximum; plan pays 80%
      stage covered: plan pays 100%
  """

// Covers nothing but the office, and costs more for three people.
pub const visit_plan = """
  care office, hospital
  plan Visit
    premium $100 a month
    premium $200 a month for 3 or more
    counter copay: $30 per bill
    for office
      stage copay: family pays 100% toward copay
      stage covered: plan pays 100%
    for anything else
      stage uncovered: family pays 100%

  """

// Pays every bill in full. It declares no care, so it goes beside another plan.
pub fn full_plan(premium: Str) -> Text {
  """
    plan Full
      premium {premium} a month
      for anything else
        stage covered: plan pays 100%

    """
}

pub const no_bills = """
  family Cy
    people Cy
    year 2027
  """

pub const one_visit = """
  family Lee
    people Ann
    year 2027
      Mar 5 Ann office $100

  """

pub const two_bills = """
  family Lee
    people Ann, Bo
    year 2027
      Mar 5  Ann  hospital  $10,000
      Jun 9  Bo   office    $600

  """

pub const four_bills = """
  family Lee
    people Ann, Bo
    year 2027
      Feb 2 Ann office $100
      Mar 5 Ann hospital $10,000 "leg"
      Jun 9 Bo hospital $600.03
      Jul 1 Bo office $0
    year 2028
  """

// This has every form of line. A ^ marks each word that the writer is free to choose.
pub const every_form = """
  plan ^Silver
  premium $100 a month
  premium $150.50 a month for 2 or more
  account $1,000 a year
  account $90 a month for 2 or more
  account only for hospital
  account carries over up to $500
  counter cap : $9 per bill , $90 per person , $200 per family for life
  counter cap for 2 or more : $900 per family
  for office , hospital
  stage ^first : family pays 12.5% toward cap ; plan pays 87.5% toward cap
  stage ^last : plan pays 100%
  for anything else
  stage ^all : family pays 100%
  family ^Lee
  people Ann
  year 2027
  Mar 5 Ann office $1,180 "note" every 2 weeks until June 30
  credit Ann $40.50 toward cap
  credit Ann $7 toward cap for life
  April 6 Ann hospital $1 every month
  """
