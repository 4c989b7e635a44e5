// How the command splits bills: the limits for a family's size, rounding, and bills that repeat.
import server/scenarios { CommandResult }
import ../main { run_on }
import ./samples { basic_plan }

test "a counter's line for a larger family replaces all of its limits" with scenarios {
  plans = basic_plan.replace(
    "  for anything else",
    "  counter out-of-pocket for 2 or more: $4,000 per family\n  for anything else",
  )
  families = """
    family Solo
      people Ann
      year 2027
        Mar 5  Ann  hospital  $10,000

    family Lee
      people Ann, Bo
      year 2027
        Mar 5  Ann  hospital  $10,000
        Jun 9  Bo   office    $600
    """
  expect run_on(plans, families) == CommandResult {
    stdout: """
      Solo under Basic, 2027
      ----------------------
      Date   Who  Care            Bill  Stage           Family       Plan  Limit reached
      Mar 5  Ann  hospital  $10,000.00  deductible   $1,000.00      $0.00  deductible (Ann)
                                        coinsurance  $1,000.00  $4,000.00  out-of-pocket (Ann)
                                        covered          $0.00  $4,000.00
      Total                 $10,000.00               $2,000.00  $8,000.00

      Counter            Limit              At the end of 2027
      deductible     $1,000.00  per person  Ann $1,000.00 (full)
      deductible     $1,500.00  per family  $1,000.00
      out-of-pocket  $2,000.00  per person  Ann $2,000.00 (full)

      Solo: what each plan costs
      ==========================
      Plan    Premiums  Share of bills  Cost to family  Plan paid
      Basic  $1,200.00       $2,000.00       $3,200.00  $8,000.00

      Lee under Basic, 2027
      ---------------------
      Date   Who  Care            Bill  Stage           Family       Plan  Limit reached
      Mar 5  Ann  hospital  $10,000.00  deductible   $1,000.00      $0.00  deductible (Ann)
                                        coinsurance  $1,800.00  $7,200.00
      Jun 9  Bo   office       $600.00  deductible     $500.00      $0.00  deductible (family)
                                        coinsurance     $20.00     $80.00
      Total                 $10,600.00               $3,320.00  $7,280.00

      Counter            Limit              At the end of 2027
      deductible     $1,000.00  per person  Ann $1,000.00 (full), Bo $500.00
      deductible     $1,500.00  per family  $1,500.00 (full)
      out-of-pocket  $4,000.00  per family  $3,320.00

      Lee: what each plan costs
      =========================
      Plan    Premiums  Share of bills  Cost to family  Plan paid
      Basic  $1,200.00       $3,320.00       $4,520.00  $7,280.00


      """,
  }
}

test "a half cent goes to the family's share, and a stage ends at the nearest cent" with scenarios {
  plans = """
    care drugs, hospital

    plan Odd
      premium $0 a month
      counter out-of-pocket: $100 per person
      for drugs
        stage halves: family pays 50%
      for anything else
        stage coinsurance: family pays 30% toward out-of-pocket
        stage covered:     plan pays 100%
    """
  families = """
    family Lee
      people Ann
      year 2027
        Feb 1  Ann  drugs     $10.01
        Mar 5  Ann  hospital  $900
    """
  expect run_on(plans, families) == CommandResult {
    stdout: """
      Lee under Odd, 2027
      -------------------
      Date   Who  Care         Bill  Stage         Family     Plan  Limit reached
      Feb 1  Ann  drugs      $10.01  halves         $5.01    $5.00
      Mar 5  Ann  hospital  $900.00  coinsurance  $100.00  $233.33  out-of-pocket (Ann)
                                     covered        $0.00  $566.67
      Total                 $910.01               $105.01  $805.00

      Counter          Limit              At the end of 2027
      out-of-pocket  $100.00  per person  Ann $100.00 (full)

      Lee: what each plan costs
      =========================
      Plan  Premiums  Share of bills  Cost to family  Plan paid
      Odd      $0.00         $105.01         $105.01    $805.00


      """,
  }
}

test "repeating bills are paid by date, and one day's in the order that they're written"
    with scenarios {
  plans = """
    care drugs, therapy

    plan Small
      premium $10 a month
      counter deductible: $150 per family
      for anything else
        stage deductible: family pays 100% toward deductible
        stage covered:    plan pays 100%
    """
  families = """
    family Lee
      people Ann, Bo
      year 2028
        Feb 15  Bo   therapy  $50  every 2 weeks until Mar 14
        Jan 31  Ann  drugs    $40  every month until April 30
    """
  expect run_on(plans, families) == CommandResult {
    stdout: """
      Lee under Small, 2028
      ---------------------
      Date    Who  Care        Bill  Stage        Family     Plan  Limit reached
      Jan 31  Ann  drugs     $40.00  deductible   $40.00    $0.00
      Feb 15  Bo   therapy   $50.00  deductible   $50.00    $0.00
      Feb 29  Bo   therapy   $50.00  deductible   $50.00    $0.00
      Feb 29  Ann  drugs     $40.00  deductible   $10.00    $0.00  deductible (family)
                                     covered       $0.00   $30.00
      Mar 14  Bo   therapy   $50.00  covered       $0.00   $50.00
      Mar 31  Ann  drugs     $40.00  covered       $0.00   $40.00
      Apr 30  Ann  drugs     $40.00  covered       $0.00   $40.00
      Total                 $310.00              $150.00  $160.00

      Counter       Limit              At the end of 2028
      deductible  $150.00  per family  $150.00 (full)

      Lee: what each plan costs
      =========================
      Plan   Premiums  Share of bills  Cost to family  Plan paid
      Small   $120.00         $150.00         $270.00    $160.00


      """,
  }
}
