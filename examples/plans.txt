# Three invented health plans.
care checkup, office, drugs, hospital, therapy

# Cheap each month. A family shares one deductible, with no smaller one for each person.
plan Bronze
  premium $90 a month
  premium $260 a month for 2 or more

  counter deductible: $3,500 per person
  counter deductible for 2 or more: $7,000 per family
  counter out-of-pocket: $7,500 per person, $12,000 per family

  for checkup
    stage free: plan pays 100%
  for anything else
    stage deductible:  family pays 100% toward deductible, out-of-pocket
    stage coinsurance: family pays 30% toward out-of-pocket; plan pays 70%
    stage covered:     plan pays 100%

plan Silver
  premium $160 a month
  premium $330 a month for 2 or more
  premium $450 a month for 3 or more

  counter deductible:    $1,500 per person, $3,000 per family
  counter out-of-pocket: $5,000 per person, $9,000 per family
  counter copay:         $35 per bill
  counter therapy-cap:   $1,000 per person

  for checkup
    stage free: plan pays 100%
  for office, drugs
    stage copay:   family pays 100% toward copay, out-of-pocket
    stage covered: plan pays 100%

  # Past the cap, therapy isn't covered, and doesn't count toward the out-of-pocket limit.
  for therapy
    stage shared:      family pays 20% toward out-of-pocket; plan pays 80% toward therapy-cap
    stage covered:     plan pays 100% toward therapy-cap
    stage not-covered: family pays 100%
  for anything else
    stage deductible:  family pays 100% toward deductible, out-of-pocket
    stage coinsurance: family pays 20% toward out-of-pocket; plan pays 80%
    stage covered:     plan pays 100%

plan Gold
  premium $280 a month
  premium $560 a month for 2 or more
  premium $760 a month for 3 or more

  counter deductible:    $500 per person, $1,000 per family
  counter out-of-pocket: $2,000 per person, $4,000 per family
  counter copay:         $15 per bill

  for checkup
    stage free: plan pays 100%
  for office, drugs, therapy
    stage copay:   family pays 100% toward copay, out-of-pocket
    stage covered: plan pays 100%
  for anything else
    stage deductible:  family pays 100% toward deductible, out-of-pocket
    stage coinsurance: family pays 10% toward out-of-pocket; plan pays 90%
    stage covered:     plan pays 100%
