// What the command prints for credits, and which it refuses. credit_limits.tests has how far a
// credit moves each kind of limit.
import server/scenarios { CommandResult }
import ../main { refusal, run_on }
import ./samples { basic_plan }

const copay_plan = """

  plan Copay
    premium $150 a month
    counter copay:         $50 per bill
    counter out-of-pocket: $3,000 per family
    for anything else
      stage copay:   family pays 100% toward copay, out-of-pocket
      stage covered: plan pays 100%

  """

const two_spellings = """
  care hospital

  plan A
    premium $100 a month
    counter Deductible: $1,000 per person
    for anything else
      stage deductible: family pays 100% toward Deductible
      stage covered:    plan pays 100%

  plan B
    premium $110 a month
    counter deductible: $1,000 per person
    for anything else
      stage deductible: family pays 100% toward deductible
      stage covered:    plan pays 100%

  """

test "a credit is shown under the heading, and leaves the bills less room" with scenarios {
  families = """
    family Lee
      people Ann, Bo
      year 2027
        credit Ann $400 toward deductible, out-of-pocket
        Mar 5  Ann  hospital  $10,000
        Jun 9  Bo   office    $600
    """
  expect run_on(basic_plan, families) == CommandResult {
    stdout: """
      Lee under Basic, 2027
      ---------------------
      Credit for Ann: $400.00 toward deductible, out-of-pocket

      Date   Who  Care            Bill  Stage           Family       Plan  Limit reached
      Mar 5  Ann  hospital  $10,000.00  deductible     $600.00      $0.00  deductible (Ann)
                                        coinsurance  $1,000.00  $4,000.00  out-of-pocket (Ann)
                                        covered          $0.00  $4,400.00
      Jun 9  Bo   office       $600.00  deductible     $500.00      $0.00  deductible (family)
                                        coinsurance     $20.00     $80.00
      Total                 $10,600.00               $2,120.00  $8,480.00

      Counter            Limit              At the end of 2027
      deductible     $1,000.00  per person  Ann $1,000.00 (full), Bo $500.00
      deductible     $1,500.00  per family  $1,500.00 (full)
      out-of-pocket  $2,000.00  per person  Ann $2,000.00 (full), Bo $520.00

      Lee: what each plan costs
      =========================
      Plan    Premiums  Share of bills  Cost to family  Plan paid
      Basic  $1,200.00       $2,120.00       $3,320.00  $8,480.00


      """,
  }
}

test "credits add up, and each plan shows just its own counters" with scenarios {
  families = """
    family Lee
      people Ann, Bo
      year 2027
        Jan 1  Ann  office  $200
        credit Ann $700 toward out-of-pocket, deductible
        Feb 2  Bo   office  $900
        credit Ann $300 toward deductible
        credit Bo $120.50 toward deductible
      year 2028
        Jan 1  Ann  office  $200
    """
  expect run_on(basic_plan + copay_plan, families) == CommandResult {
    stdout: """
      Lee under Basic, 2027
      ---------------------
      Credit for Ann: $700.00 toward out-of-pocket, deductible
      Credit for Ann: $300.00 toward deductible
      Credit for Bo: $120.50 toward deductible

      Date   Who  Care         Bill  Stage         Family     Plan  Limit reached
      Jan 1  Ann  office    $200.00  coinsurance   $40.00  $160.00
      Feb 2  Bo   office    $900.00  deductible   $379.50    $0.00  deductible (family)
                                     coinsurance  $104.10  $416.40
      Total               $1,100.00               $523.60  $576.40

      Counter            Limit              At the end of 2027
      deductible     $1,000.00  per person  Ann $1,000.00 (full), Bo $500.00
      deductible     $1,500.00  per family  $1,500.00 (full)
      out-of-pocket  $2,000.00  per person  Ann $740.00, Bo $483.60

      Lee under Basic, 2028
      ---------------------
      Date   Who  Care       Bill  Stage        Family   Plan  Limit reached
      Jan 1  Ann  office  $200.00  deductible  $200.00  $0.00
      Total               $200.00              $200.00  $0.00

      Counter            Limit              At the end of 2028
      deductible     $1,000.00  per person  Ann $200.00, Bo $0.00
      deductible     $1,500.00  per family  $200.00
      out-of-pocket  $2,000.00  per person  Ann $200.00, Bo $0.00

      Lee under Copay, 2027
      ---------------------
      Credit for Ann: $700.00 toward out-of-pocket

      Date   Who  Care         Bill  Stage     Family       Plan  Limit reached
      Jan 1  Ann  office    $200.00  copay     $50.00      $0.00  copay (this bill)
                                     covered    $0.00    $150.00
      Feb 2  Bo   office    $900.00  copay     $50.00      $0.00  copay (this bill)
                                     covered    $0.00    $850.00
      Total               $1,100.00           $100.00  $1,000.00

      Counter            Limit              At the end of 2027
      out-of-pocket  $3,000.00  per family  $800.00

      Lee under Copay, 2028
      ---------------------
      Date   Who  Care       Bill  Stage    Family     Plan  Limit reached
      Jan 1  Ann  office  $200.00  copay    $50.00    $0.00  copay (this bill)
                                   covered   $0.00  $150.00
      Total               $200.00           $50.00  $150.00

      Counter            Limit              At the end of 2028
      out-of-pocket  $3,000.00  per family  $50.00

      Lee: what each plan costs
      =========================
      Plan    Premiums  Share of bills  Cost to family  Plan paid
      Basic  $2,400.00         $723.60       $3,123.60    $576.40
      Copay  $3,600.00         $150.00       $3,750.00  $1,150.00

      Cost in      Basic      Copay
      2027     $1,723.60  $1,900.00
      2028     $1,400.00  $1,850.00

      Date         Became cheaper        Cost so far    Against  After
      Feb 2, 2027  Copay overtook Basic      $400.00    $723.60  Bo's $900.00 office bill
      Sep 1, 2027  Basic overtook Copay    $1,423.60  $1,450.00  premiums

      Basic costs the least, $626.40 less than Copay.


      """,
  }
}

test "the account doesn't pay a credit, and --brief doesn't show one" with scenarios {
  description =
    basic_plan.replace("a month", "a month\naccount $500 a year\naccount carries over") + copay_plan
  families = """
    family Plain
      people Ann
      year 2027
        Mar 5  Ann  hospital  $2,000

    family Credited
      people Ann
      year 2027
        credit Ann $900 toward deductible
        Mar 5  Ann  hospital  $2,000
    """
  expect run_on(description, families, "--brief") == CommandResult {
    stdout: """
      Plain: what each plan costs
      ===========================
      Plan    Premiums  Share of bills  Account paid  Cost to family  Plan paid  Left in account
      Copay  $1,800.00          $50.00         $0.00       $1,850.00  $1,950.00            $0.00
      Basic  $1,200.00       $1,200.00       $500.00       $1,900.00    $800.00            $0.00

      Date         Became cheaper        Cost so far    Against  After
      Mar 5, 2027  Copay overtook Basic      $500.00  $1,000.00  Ann's $2,000.00 hospital bill

      Copay costs the least, $50.00 less than Basic.

      Credited: what each plan costs
      ==============================
      Plan    Premiums  Share of bills  Account paid  Cost to family  Plan paid  Left in account
      Basic  $1,200.00         $480.00       $480.00       $1,200.00  $1,520.00           $20.00
      Copay  $1,800.00          $50.00         $0.00       $1,850.00  $1,950.00            $0.00

      No plan overtook another.

      Basic costs the least, $650.00 less than Copay.

      What each plan costs each family
      ================================
      Family        Basic      Copay  Costs the least
      Plain     $1,900.00  $1,850.00  Copay
      Credited  $1,200.00  $1,850.00  Basic

      """,
  }
}

test "a credit may be toward a counter of a plan that the options leave out" with scenarios {
  families = """
    family Lee
      people Ann
      year 2027
        credit Ann $400 toward deductible
        Mar 5  Ann  office  $200
    """
  expect run_on(basic_plan + copay_plan, families, "--plan Copay") == CommandResult {
    stdout: """
      Lee under Copay, 2027
      ---------------------
      Date   Who  Care       Bill  Stage    Family     Plan  Limit reached
      Mar 5  Ann  office  $200.00  copay    $50.00    $0.00  copay (this bill)
                                   covered   $0.00  $150.00
      Total               $200.00           $50.00  $150.00

      Counter            Limit              At the end of 2027
      out-of-pocket  $3,000.00  per family  $50.00

      Lee: what each plan costs
      =========================
      Plan    Premiums  Share of bills  Cost to family  Plan paid
      Copay  $1,800.00          $50.00       $1,850.00    $150.00


      """,
  }
}

test "a mistake in a credit is refused at its own line" with scenarios {
  lee = """
    family Lee
      people Ann
      year 2027
        credit Ann $400 toward out-of-pocket, deductable
        Mar 5  Ann  office  $200
    """
  early = """
    family Lee
      people Ann
      credit Ann $400 toward deductible
      year 2027
        Mar 5  Ann  office  $200
    """
  stranger = """
    family Lee
      people Ann
      year 2027
        credit Ann $100 toward deductible
        credit Bo $400 toward deductible
    """
  misspelled = refusal(
    1,
    `families.txt:4:43: "deductable" isn't a counter of any plan (try deductible, out-of-pocket, copay)`,
  )
  expect run_on(basic_plan + copay_plan, lee) == misspelled
  expect run_on(basic_plan + copay_plan, "{lee}\nfamily Cy\npeople Cy\nyear 2027", "--family Cy")
    == misspelled
  expect run_on(basic_plan + copay_plan, lee.replace("deductable", "out-of-pocket"))
    == refusal(1, `families.txt:4:43: "out-of-pocket" is listed twice`)
  expect run_on(basic_plan + copay_plan, early)
    == refusal(1, `families.txt:3:3: a credit goes below a "year" line`)
  expect run_on(basic_plan + copay_plan, stranger)
    == refusal(1, `families.txt:5:12: "Bo" isn't a person in this family (try Ann)`)
}

test "a credit is refused if a plan spells its counter with other capitals" with scenarios {
  families = """
    family Lee
      people Ann
      year 2027
        credit Ann $400 toward deductible
        Mar 5  Ann  hospital  $2,000
    """
  expect run_on(two_spellings, families, each("--brief", "--plan B")) == refusal(
    1,
    `families.txt:4:28: "deductible" differs from "Deductible" only in upper and lower case, so spell them the same`,
  )
  expect run_on(two_spellings.replace("Deductible", "deductible"), families).stdout
    .contains("A costs the least, $120.00 less than B.")
}
