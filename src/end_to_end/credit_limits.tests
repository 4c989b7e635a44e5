// How far a credit moves each kind of limit: a person's or the family's, for a year or for life.
import server/scenarios { CommandResult }
import ../main { refusal, run_on }
import ./samples { basic_plan, full_plan, two_bills }

const capped = """
  care braces

  plan Dental
    premium $10 a month
    counter deductible: $50 per person
    counter cap: $1,000 per person, $5,000 per person for life
    for anything else
      stage deductible:  family pays 100% toward deductible
      stage covered:     plan pays 100% toward cap
      stage not-covered: family pays 100%

  """

test "a credit beyond Ann's deductible doesn't lower Bo's" with scenarios {
  report =
    run_on(basic_plan + full_plan("$300"), "{two_bills}credit Ann $1,200 toward deductible").stdout
  expect report.contains("Credit for Ann: $1,200.00 toward deductible\n")
  expect report.contains("Basic  $1,200.00       $2,520.00       $3,720.00")
  expect report.contains("Full costs the least, $120.00 less than Basic.")
}

test "the family gets only as much of each credit as the person had room for" with scenarios {
  gold = """
    care hospital

    plan Gold
      premium $760 a month
      counter deductible:    $500 per person, $1,000 per family
      counter out-of-pocket: $2,000 per person, $4,000 per family
      for anything else
        stage deductible:  family pays 100% toward deductible, out-of-pocket
        stage coinsurance: family pays 10% toward out-of-pocket; plan pays 90%
        stage covered:     plan pays 100%
    """
  families = """
    family Lee
      people Ann, Bo, Cy
      year 2027
        credit Ann $1,500 toward deductible, out-of-pocket
        credit Ann $3,000 toward out-of-pocket
        Mar 5   Bo  hospital  $12,000
        Sep 14  Cy  hospital  $2,400
    """
  expect run_on(gold, families) == CommandResult {
    stdout: """
      Lee under Gold, 2027
      --------------------
      Credit for Ann: $1,500.00 toward deductible, out-of-pocket
      Credit for Ann: $3,000.00 toward out-of-pocket

      Date    Who  Care            Bill  Stage           Family        Plan  Limit reached
      Mar 5   Bo   hospital  $12,000.00  deductible     $500.00       $0.00  deductible (Bo), deductible (family)
                                         coinsurance  $1,150.00  $10,350.00
      Sep 14  Cy   hospital   $2,400.00  coinsurance    $240.00   $2,160.00
      Total                  $14,400.00               $1,890.00  $12,510.00

      Counter            Limit              At the end of 2027
      deductible       $500.00  per person  Ann $500.00 (full), Bo $500.00 (full), Cy $0.00
      deductible     $1,000.00  per family  $1,000.00 (full)
      out-of-pocket  $2,000.00  per person  Ann $2,000.00 (full), Bo $1,650.00, Cy $240.00
      out-of-pocket  $4,000.00  per family  $3,890.00

      Lee: what each plan costs
      =========================
      Plan   Premiums  Share of bills  Cost to family   Plan paid
      Gold  $9,120.00       $1,890.00      $11,010.00  $12,510.00


      """,
  }
}

test "a credit goes on counting under a limit for life, and leaves a limit per bill alone"
    with scenarios {
  dental = """
    care braces

    plan Dental
      premium $30 a month
      counter benefit: $400 per bill, $1,000 per person, $1,500 per person for life
      for anything else
        stage shared:      plan pays 50% toward benefit
        stage not-covered: family pays 100%
    """
  families = """
    family Diaz
      people Cy, Di
      year 2027
        credit Cy $300 toward benefit
        Apr 1  Cy  braces  $1,000  every 6 months
      year 2028
        credit Di $250 toward benefit
      year 2029
        Apr 1  Cy  braces  $1,000  every 6 months
    """
  expect run_on(dental, families) == CommandResult {
    stdout: """
      Diaz under Dental, 2027
      -----------------------
      Credit for Cy: $300.00 toward benefit

      Date   Who  Care         Bill  Stage           Family     Plan  Limit reached
      Apr 1  Cy   braces  $1,000.00  shared         $400.00  $400.00  benefit (this bill)
                                     not-covered    $200.00    $0.00
      Oct 1  Cy   braces  $1,000.00  shared         $300.00  $300.00  benefit (Cy)
                                     not-covered    $400.00    $0.00
      Total               $2,000.00               $1,300.00  $700.00

      Counter      Limit                       At the end of 2027
      benefit  $1,000.00  per person           Cy $1,000.00 (full), Di $0.00
      benefit  $1,500.00  per person for life  Cy $1,000.00, Di $0.00

      Diaz under Dental, 2028
      -----------------------
      Credit for Di: $250.00 toward benefit

      No bills.

      Counter      Limit                       At the end of 2028
      benefit  $1,000.00  per person           Cy $0.00, Di $250.00
      benefit  $1,500.00  per person for life  Cy $1,000.00, Di $250.00

      Diaz under Dental, 2029
      -----------------------
      Date   Who  Care         Bill  Stage           Family     Plan  Limit reached
      Apr 1  Cy   braces  $1,000.00  shared         $400.00  $400.00  benefit (this bill)
                                     not-covered    $200.00    $0.00
      Oct 1  Cy   braces  $1,000.00  shared         $100.00  $100.00  benefit (Cy, for life)
                                     not-covered    $800.00    $0.00
      Total               $2,000.00               $1,500.00  $500.00

      Counter      Limit                       At the end of 2029
      benefit  $1,000.00  per person           Cy $500.00, Di $0.00
      benefit  $1,500.00  per person for life  Cy $1,500.00 (full), Di $250.00

      Diaz: what each plan costs
      ==========================
      Plan     Premiums  Share of bills  Cost to family  Plan paid
      Dental  $1,080.00       $2,800.00       $3,880.00  $1,200.00

      Cost in     Dental
      2027     $1,660.00
      2028       $360.00
      2029     $1,860.00


      """,
  }
}

test "yearly limits and limits for life don't hold back each other's credits" with scenarios {
  dental = """
    care braces

    plan Dental
      premium $10 a month
      counter deductible: $900 per family
      counter cap: $1,000 per person, $1,800 per family, $2,000 per person for life, $3,500 per family for life
      for anything else
        stage deductible:  family pays 100% toward deductible
        stage covered:     plan pays 100% toward cap
        stage not-covered: family pays 100%
    """
  families = """
    family Lee
      people Ann, Bo
      year 2027
        credit Ann $1,200 toward cap, deductible
        Mar 5  Bo  braces  $900
      year 2028
        credit Ann $950 toward cap
        Mar 5  Bo  braces  $2,000
    """
  expect run_on(dental, families) == CommandResult {
    stdout: """
      Lee under Dental, 2027
      ----------------------
      Credit for Ann: $1,200.00 toward cap, deductible

      Date   Who  Care       Bill  Stage         Family     Plan  Limit reached
      Mar 5  Bo   braces  $900.00  covered        $0.00  $800.00  cap (family)
                                   not-covered  $100.00    $0.00
      Total               $900.00               $100.00  $800.00

      Counter         Limit                       At the end of 2027
      deductible    $900.00  per family           $900.00 (full)
      cap         $1,000.00  per person           Ann $1,000.00 (full), Bo $800.00
      cap         $1,800.00  per family           $1,800.00 (full)
      cap         $2,000.00  per person for life  Ann $1,200.00, Bo $800.00
      cap         $3,500.00  per family for life  $2,000.00

      Lee under Dental, 2028
      ----------------------
      Credit for Ann: $950.00 toward cap

      Date   Who  Care         Bill  Stage           Family     Plan  Limit reached
      Mar 5  Bo   braces  $2,000.00  deductible     $900.00    $0.00  deductible (family)
                                     covered          $0.00  $700.00  cap (family, for life)
                                     not-covered    $400.00    $0.00
      Total               $2,000.00               $1,300.00  $700.00

      Counter         Limit                       At the end of 2028
      deductible    $900.00  per family           $900.00 (full)
      cap         $1,000.00  per person           Ann $950.00, Bo $700.00
      cap         $1,800.00  per family           $1,650.00
      cap         $2,000.00  per person for life  Ann $2,000.00 (full), Bo $1,500.00
      cap         $3,500.00  per family for life  $3,500.00 (full)

      Lee: what each plan costs
      =========================
      Plan    Premiums  Share of bills  Cost to family  Plan paid
      Dental   $240.00       $1,400.00       $1,640.00  $1,500.00

      Cost in     Dental
      2027       $220.00
      2028     $1,420.00


      """,
  }
}

test "a credit for life leaves this year's limit alone" with scenarios {
  families = """
    family Lee
      people Ann
      year 2027
        credit Ann $3,000 toward cap for life
        Mar 5  Ann  braces  $800
      year 2028
        credit Ann $500 toward cap for life
        credit Ann $100 toward cap
        Mar 5  Ann  braces  $1,000
    """
  expect run_on(capped, families) == CommandResult {
    stdout: """
      Lee under Dental, 2027
      ----------------------
      Credit for Ann: $3,000.00 toward cap for life

      Date   Who  Care       Bill  Stage       Family     Plan  Limit reached
      Mar 5  Ann  braces  $800.00  deductible  $50.00    $0.00  deductible (Ann)
                                   covered      $0.00  $750.00
      Total               $800.00              $50.00  $750.00

      Counter         Limit                       At the end of 2027
      deductible     $50.00  per person           Ann $50.00 (full)
      cap         $1,000.00  per person           Ann $750.00
      cap         $5,000.00  per person for life  Ann $3,750.00

      Lee under Dental, 2028
      ----------------------
      Credit for Ann: $500.00 toward cap for life
      Credit for Ann: $100.00 toward cap

      Date   Who  Care         Bill  Stage         Family     Plan  Limit reached
      Mar 5  Ann  braces  $1,000.00  deductible    $50.00    $0.00  deductible (Ann)
                                     covered        $0.00  $650.00  cap (Ann, for life)
                                     not-covered  $300.00    $0.00
      Total               $1,000.00               $350.00  $650.00

      Counter         Limit                       At the end of 2028
      deductible     $50.00  per person           Ann $50.00 (full)
      cap         $1,000.00  per person           Ann $750.00
      cap         $5,000.00  per person for life  Ann $5,000.00 (full)

      Lee: what each plan costs
      =========================
      Plan    Premiums  Share of bills  Cost to family  Plan paid
      Dental   $240.00         $400.00         $640.00  $1,400.00

      Cost in   Dental
      2027     $170.00
      2028     $470.00


      """,
  }
}

test "a credit for life is shown, and moves nothing, under a plan with no limit for life"
    with scenarios {
  plans = """
    care braces

    plan Yearly
      premium $10 a month
      counter cap: $1,000 per person
      for braces
        stage covered:     plan pays 100% toward cap
        stage not-covered: family pays 100%

    plan Lifetime
      premium $5 a month
      counter cap: $3,500 per person for life
      for braces
        stage covered:     plan pays 100% toward cap
        stage not-covered: family pays 100%
    """
  families = """
    family Lee
      people Ann
      year 2027
        credit Ann $3,000 toward cap for life
        Mar 5  Ann  braces  $800
    """
  expect run_on(plans, families) == CommandResult {
    stdout: """
      Lee under Yearly, 2027
      ----------------------
      Credit for Ann: $3,000.00 toward cap for life

      Date   Who  Care       Bill  Stage    Family     Plan  Limit reached
      Mar 5  Ann  braces  $800.00  covered   $0.00  $800.00
      Total               $800.00            $0.00  $800.00

      Counter      Limit              At the end of 2027
      cap      $1,000.00  per person  Ann $800.00

      Lee under Lifetime, 2027
      ------------------------
      Credit for Ann: $3,000.00 toward cap for life

      Date   Who  Care       Bill  Stage         Family     Plan  Limit reached
      Mar 5  Ann  braces  $800.00  covered        $0.00  $500.00  cap (Ann, for life)
                                   not-covered  $300.00    $0.00
      Total               $800.00               $300.00  $500.00

      Counter      Limit                       At the end of 2027
      cap      $3,500.00  per person for life  Ann $3,500.00 (full)

      Lee: what each plan costs
      =========================
      Plan      Premiums  Share of bills  Cost to family  Plan paid
      Yearly     $120.00           $0.00         $120.00    $800.00
      Lifetime    $60.00         $300.00         $360.00    $500.00

      Date         Became cheaper            Cost so far  Against  After
      Mar 5, 2027  Yearly overtook Lifetime       $30.00  $315.00  Ann's $800.00 braces bill

      Yearly costs the least, $240.00 less than Lifetime.


      """,
  }
}

test "a credit for life is refused if one of its counters has no limit for life" with scenarios {
  families = """
    family Lee
      people Ann
      year 2027
        credit Ann $3,000 toward cap, deductible for life
    """
  mistake = refusal(1, `families.txt:4:35: "deductible" has no limit for life in any plan`)
  expect run_on(capped, families) == mistake
  expect run_on(capped, "{families}\nfamily Cy\npeople Cy\nyear 2027", "--family Cy") == mistake
}
