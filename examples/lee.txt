care office, hospital

plan Basic
  premium $100 a month
  counter deductible:    $1,000 per person, $1,500 per family
  counter out-of-pocket: $2,000 per person
  for anything else
    stage deductible:  family pays 100% toward deductible, out-of-pocket
    stage coinsurance: family pays 20% toward out-of-pocket; plan pays 80%
    stage covered:     plan pays 100%

plan Full
  premium $300 a month
  for anything else
    stage covered: plan pays 100%

family Lee
  people Ann, Bo
  year 2027
    Mar 5  Ann  hospital  $10,000
    Jun 9  Bo   office    $600
