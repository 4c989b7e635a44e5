// What the command prints for plans that have a health account.
import server/scenarios { CommandResult }
import ../main { refusal, run_on }
import ./samples { full_plan }

// The account's lines begin at line 5.
fn saver(account: [Str]) -> Text {
  """
    care office, hospital

    plan Saver
      premium $100 a month
      {account.join("\n  ")}
      counter deductible: $2,000 per family
      for anything else
        stage deductible: family pays 100% toward deductible
        stage shared: family pays 10%

    """
}

const three_bills = """
  family Lee
    people Ann
    year 2027
      Mar 5 Ann office $400
      Jun 9 Ann hospital $2,000
      Jul 2 Ann office $100
  """

test "a year's statement ends with what went through the account" with scenarios {
  description = saver(["account $1,000 a year"]) + full_plan("$200")
  expect run_on(description, three_bills) == CommandResult {
    stdout: """
      Lee under Saver, 2027
      ---------------------
      Date   Who  Care           Bill  Stage          Family     Plan  Limit reached
      Mar 5  Ann  office      $400.00  deductible    $400.00    $0.00
      Jun 9  Ann  hospital  $2,000.00  deductible  $1,600.00    $0.00  deductible (family)
                                       shared         $40.00  $360.00
      Jul 2  Ann  office      $100.00  shared         $10.00   $90.00
      Total                 $2,500.00              $2,050.00  $450.00

      Counter         Limit              At the end of 2027
      deductible  $2,000.00  per family  $2,000.00 (full)

      Date   Account                               In      Out    Balance
      Jan 1  deposit                        $1,000.00           $1,000.00
      Mar 5  Ann's $400.00 office bill                 $400.00    $600.00
      Jun 9  Ann's $2,000.00 hospital bill             $600.00      $0.00

      Lee under Full, 2027
      --------------------
      Date   Who  Care           Bill  Stage    Family       Plan  Limit reached
      Mar 5  Ann  office      $400.00  covered   $0.00    $400.00
      Jun 9  Ann  hospital  $2,000.00  covered   $0.00  $2,000.00
      Jul 2  Ann  office      $100.00  covered   $0.00    $100.00
      Total                 $2,500.00            $0.00  $2,500.00

      Lee: what each plan costs
      =========================
      Plan    Premiums  Share of bills  Account paid  Cost to family  Plan paid  Left in account
      Saver  $1,200.00       $2,050.00     $1,000.00       $2,250.00    $450.00            $0.00
      Full   $2,400.00           $0.00         $0.00       $2,400.00  $2,500.00            $0.00

      Date         Became cheaper       Cost so far    Against  After
      Jun 9, 2027  Full overtook Saver    $1,200.00  $1,640.00  Ann's $2,000.00 hospital bill
      Nov 1, 2027  Saver overtook Full    $2,150.00  $2,200.00  premiums

      Saver costs the least, $150.00 less than Full.


      """,
  }
}

test "monthly deposits pay the family back, which can put a plan ahead" with scenarios {
  description = saver(["account $150 a month"]) + full_plan("$200")
  families = """
    family Lee
      people Ann
      year 2027
        Feb 10 Ann hospital $1,000
        Nov 1 Ann office $900
    """
  expect run_on(description, families) == CommandResult {
    stdout: """
      Lee under Saver, 2027
      ---------------------
      Date    Who  Care           Bill  Stage          Family   Plan  Limit reached
      Feb 10  Ann  hospital  $1,000.00  deductible  $1,000.00  $0.00
      Nov 1   Ann  office      $900.00  deductible    $900.00  $0.00
      Total                  $1,900.00              $1,900.00  $0.00

      Counter         Limit              At the end of 2027
      deductible  $2,000.00  per family  $1,900.00

      Date    Account                             In      Out  Balance
      Jan 1   deposit                        $150.00           $150.00
      Feb 1   deposit                        $150.00           $300.00
      Feb 10  Ann's $1,000.00 hospital bill           $300.00    $0.00
      Mar 1   deposit                        $150.00           $150.00
      Mar 1   payback                                 $150.00    $0.00
      Apr 1   deposit                        $150.00           $150.00
      Apr 1   payback                                 $150.00    $0.00
      May 1   deposit                        $150.00           $150.00
      May 1   payback                                 $150.00    $0.00
      Jun 1   deposit                        $150.00           $150.00
      Jun 1   payback                                 $150.00    $0.00
      Jul 1   deposit                        $150.00           $150.00
      Jul 1   payback                                 $100.00   $50.00
      Aug 1   deposit                        $150.00           $200.00
      Sep 1   deposit                        $150.00           $350.00
      Oct 1   deposit                        $150.00           $500.00
      Nov 1   deposit                        $150.00           $650.00
      Nov 1   Ann's $900.00 office bill               $650.00    $0.00
      Dec 1   deposit                        $150.00           $150.00
      Dec 1   payback                                 $150.00    $0.00

      Lee under Full, 2027
      --------------------
      Date    Who  Care           Bill  Stage    Family       Plan  Limit reached
      Feb 10  Ann  hospital  $1,000.00  covered   $0.00  $1,000.00
      Nov 1   Ann  office      $900.00  covered   $0.00    $900.00
      Total                  $1,900.00            $0.00  $1,900.00

      Lee: what each plan costs
      =========================
      Plan    Premiums  Share of bills  Account paid  Cost to family  Plan paid  Left in account
      Saver  $1,200.00       $1,900.00     $1,800.00       $1,300.00      $0.00            $0.00
      Full   $2,400.00           $0.00         $0.00       $2,400.00  $1,900.00            $0.00

      Date          Became cheaper       Cost so far    Against  After
      Feb 10, 2027  Full overtook Saver      $400.00    $900.00  Ann's $1,000.00 hospital bill
      May 1, 2027   Saver overtook Full      $750.00  $1,000.00  premiums and payback

      Saver costs the least, $1,100.00 less than Full.


      """,
  }
}

test "the account's table shows what's lost, and what's carried over a gap in the years"
    with scenarios {
  description =
    saver(["account carries over up to $300", "account $500 a year", "account only for hospital"])
  families = """
    family Lee
      people Ann
      year 2027
        Mar 5 Ann office $400
        Dec 31 Ann hospital $50.25
      year 2029
        Jan 1 Ann hospital $1,000 "fall"
      year 2030
    """
  expect run_on(description, families) == CommandResult {
    stdout: """
      Lee under Saver, 2027
      ---------------------
      Date    Who  Care         Bill  Stage        Family   Plan  Limit reached
      Mar 5   Ann  office    $400.00  deductible  $400.00  $0.00
      Dec 31  Ann  hospital   $50.25  deductible   $50.25  $0.00
      Total                  $450.25              $450.25  $0.00

      Counter         Limit              At the end of 2027
      deductible  $2,000.00  per family  $450.25

      Date    Account                          In      Out  Balance
      Jan 1   deposit                     $500.00           $500.00
      Dec 31  Ann's $50.25 hospital bill            $50.25  $449.75
      Dec 31  lost                                 $149.75  $300.00

      Lee under Saver, 2029
      ---------------------
      Date   Who  Care                 Bill  Stage          Family   Plan  Limit reached
      Jan 1  Ann  hospital: fall  $1,000.00  deductible  $1,000.00  $0.00
      Total                       $1,000.00              $1,000.00  $0.00

      Counter         Limit              At the end of 2029
      deductible  $2,000.00  per family  $1,000.00

      Date   Account                             In      Out  Balance
      Jan 1  carried over                   $300.00           $300.00
      Jan 1  deposit                        $500.00           $800.00
      Jan 1  Ann's $1,000.00 hospital bill           $800.00    $0.00

      Lee under Saver, 2030
      ---------------------
      No bills.

      Counter         Limit              At the end of 2030
      deductible  $2,000.00  per family  $0.00

      Date    Account       In      Out  Balance
      Jan 1   deposit  $500.00           $500.00
      Dec 31  lost              $200.00  $300.00

      Lee: what each plan costs
      =========================
      Plan    Premiums  Share of bills  Account paid  Cost to family  Plan paid  Left in account
      Saver  $3,600.00       $1,450.25       $850.25       $4,200.00      $0.00          $300.00

      Cost in      Saver
      2027     $1,600.00
      2029     $1,400.00
      2030     $1,200.00


      """,
  }
}

test "a plan's cost is less what its account paid, and not what's left in it" with scenarios {
  description = saver([
    "account $0 a year",
    "account $600 a year for 2 or more",
    "account $100 a month for 3 or more",
    "account carries over",
  ]) + full_plan("$200")
  families = """
    family One
      people Ann
      year 2027
        Mar 5 Ann office $300
    family Two
      people Ann, Bo
      year 2027
        Mar 5 Ann office $300
      year 2028
        Mar 5 Bo office $100
    family Four
      people Ann, Bo, Cy, Di
      year 2027
        Dec 20 Cy hospital $1,500
      year 2028
    """
  expect run_on(description, families, "--brief") == CommandResult {
    stdout: """
      One: what each plan costs
      =========================
      Plan    Premiums  Share of bills  Account paid  Cost to family  Plan paid  Left in account
      Saver  $1,200.00         $300.00         $0.00       $1,500.00      $0.00            $0.00
      Full   $2,400.00           $0.00         $0.00       $2,400.00    $300.00            $0.00

      No plan overtook another.

      Saver costs the least, $900.00 less than Full.

      Two: what each plan costs
      =========================
      Plan    Premiums  Share of bills  Account paid  Cost to family  Plan paid  Left in account
      Saver  $2,400.00         $400.00       $400.00       $2,400.00      $0.00          $800.00
      Full   $4,800.00           $0.00         $0.00       $4,800.00    $400.00            $0.00

      Cost in      Saver       Full
      2027     $1,200.00  $2,400.00
      2028     $1,200.00  $2,400.00

      No plan overtook another.

      Saver costs the least, $2,400.00 less than Full.

      Four: what each plan costs
      ==========================
      Plan    Premiums  Share of bills  Account paid  Cost to family  Plan paid  Left in account
      Saver  $2,400.00       $1,500.00     $1,200.00       $2,700.00      $0.00        $1,200.00
      Full   $4,800.00           $0.00         $0.00       $4,800.00  $1,500.00            $0.00

      Cost in      Saver       Full
      2027     $1,500.00  $2,400.00
      2028     $1,200.00  $2,400.00

      No plan overtook another.

      Saver costs the least, $2,100.00 less than Full.

      What each plan costs each family
      ================================
      Family      Saver       Full  Costs the least
      One     $1,500.00  $2,400.00  Saver
      Two     $2,400.00  $4,800.00  Saver
      Four    $2,700.00  $4,800.00  Saver

      """,
  }
}

test "an account in a plan that the options leave out adds no columns" with scenarios {
  description = saver(["account $1,000 a year"]) + full_plan("$200")
  expect run_on(description, three_bills, "--brief --plan Full") == CommandResult {
    stdout: """
      Lee: what each plan costs
      =========================
      Plan   Premiums  Share of bills  Cost to family  Plan paid
      Full  $2,400.00           $0.00       $2,400.00  $2,500.00


      """,
  }
}

test "a mistake in an account is refused at its own line" with scenarios {
  expect run_on(saver(["account carries over"]) + full_plan("$200"), three_bills)
    == refusal(1, `plans.txt:5:3: this account needs a deposit, such as "account $1,000 a year"`)
  expect run_on(
    saver(["account $500 a year", "account $50 a month"]) + full_plan("$200"),
    three_bills,
  ) == refusal(1, "plans.txt:6:22: this plan already has an account deposit")
  expect run_on(
    saver(["account $500 a year", "account only for hospitl"]) + full_plan("$200"),
    three_bills,
  ) == refusal(1, `plans.txt:6:20: "hospitl" isn't a kind of care (try office, hospital)`)
  expect run_on(saver(["account $90,000,000,000,000,000 a month"]), three_bills)
    == refusal(1, "the amounts for Lee under Saver are too large to add up")
}
