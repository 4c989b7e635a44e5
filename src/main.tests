// These tests run the real main on a simulated machine.
import server/scenarios { CommandResult, run_command }
import ./invented
import ./model
import ./end_to_end/samples { four_bills, full_plan, mixed_plan, no_bills }

// Runs a test's commands on a machine that starts with these files.
pub fn with_files(files: [(Str, [u8])], scene: fn()) {
  scenarios.run(main, autostart: false, files: files, scene)
}

// Runs one command, on a machine that has just plans.txt and families.txt.
pub fn run_on(plans_text: Str, families_text: Str, options: Str = "") -> CommandResult {
  var outcome = CommandResult {}
  with_files([("plans.txt", plans_text), ("families.txt", families_text)], () => {
    outcome = run_command("plans.txt families.txt {options}")
  })

  outcome
}

pub fn refusal(exit_code: u8, message: Str) -> CommandResult {
  CommandResult { exit_code, stderr: "whopays: {message}\n" }
}

test "it prints who pays each part" with scenarios {
  with_files([("plans", mixed_plan), ("family", four_bills)], () => {
    expect run_command("plans family") == CommandResult {
      stdout: """
        Lee under Mixed, 2027
        ---------------------
        Date   Who  Care                 Bill  Stage           Family       Plan  Limit reached
        Feb 2  Ann  office            $100.00  copay           $30.00      $0.00  copay (this bill)
                                               covered          $0.00     $70.00
        Mar 5  Ann  hospital: leg  $10,000.00  deductible   $1,000.00      $0.00  deductible (Ann)
                                               coinsurance    $970.00  $3,880.00  maximum (Ann)
                                               covered          $0.00  $4,150.00
        Jun 9  Bo   hospital          $600.03  deductible     $500.00      $0.00  deductible (family)
                                               coinsurance     $20.01     $80.02
        Jul 1  Bo   office              $0.00
        Total                      $10,700.03               $2,520.01  $8,180.02

        Counter         Limit              At the end of 2027
        deductible  $1,000.00  per person  Ann $1,000.00 (full), Bo $500.00
        deductible  $1,500.00  per family  $1,500.00 (full)
        maximum     $2,000.00  per person  Ann $2,000.00 (full), Bo $520.01

        Lee under Mixed, 2028
        ---------------------
        No bills.

        Counter         Limit              At the end of 2028
        deductible  $1,000.00  per person  Ann $0.00, Bo $0.00
        deductible  $1,500.00  per family  $0.00
        maximum     $2,000.00  per person  Ann $0.00, Bo $0.00

        Lee: what each plan costs
        =========================
        Plan    Premiums  Share of bills  Cost to family  Plan paid
        Mixed  $2,400.00       $2,520.01       $4,920.01  $8,180.02

        Cost in      Mixed
        2027     $3,720.01
        2028     $1,200.00


        """,
    }
  })
}

test "a run that can't be made prints no numbers" with scenarios {
  with_files(
    [
      ("plans", mixed_plan),
      ("family", four_bills),
      ("typo", four_bills.replace("Bo office", "Bo ofice")),
      ("huge", mixed_plan.replace("$100 a", "$90,000,000,000,000,000 a")),
      ("care", "care office, hospital"),
    ],
    () => {
      expect run_command("plans typo")
        == refusal(1, `typo:7:14: "ofice" isn't a kind of care (try office, hospital)`)
      expect run_command("huge family")
        == refusal(1, "the amounts for Lee under Mixed are too large to add up")
      expect run_command("plans") == refusal(1, "the files describe no family")
      expect run_command("care family") == refusal(1, "the files describe no plan")
      expect run_command("plans lost") == refusal(2, `"lost": no such file or folder`)
      expect run_command("").exit_code == 2
    },
  )
}

test "the largest total is reported, and a cent more is refused" with scenarios {
  with_files([("plans", mixed_plan)], () => {
    // With $1,200 of premiums under Mixed, this comes to the largest amount.
    largest = "family Di\npeople Di\nyear 2027\nDec 31 Di hospital $92,233,720,368,546,558.07\n"
    scenarios.write_file(
      "none",
      "plan None\npremium $100 a month\nfor anything else\nstage all: family pays 100%",
    )
    scenarios.write_file("largest", largest)
    scenarios.write_file("larger", "{largest}Jan 1 Di office $0.01")
    expect run_command("plans none largest").stdout
      .ends_with("Mixed costs the least, $92,233,720,368,544,558.07 less than None.\n\n")
    expect run_command("plans none larger")
      == refusal(1, "the amounts for Di under Mixed are too large to add up")
  })
}

test "several families end with an overview" with scenarios {
  with_files(
    [("plans", mixed_plan), ("family", four_bills), ("more", full_plan("$150") + no_bills)],
    () => {
      expect run_command("plans family more").stdout.ends_with("""
        What each plan costs each family
        ================================
        Family      Mixed       Full  Costs the least
        Lee     $4,920.01  $3,600.00  Full
        Cy      $1,200.00  $1,800.00  Mixed

        """)
    },
  )
}

test "the overview names every plan in a tie" with scenarios {
  with_files(
    [("plans", mixed_plan), ("family", four_bills), ("more", full_plan("$100") + no_bills)],
    () => {
      expect run_command("plans family more").stdout.ends_with("""
        Lee     $4,920.01  $2,400.00  Full
        Cy      $1,200.00  $1,200.00  Mixed and Full

        """)
    },
  )
}

test "options choose the families, the plans and the detail" with scenarios {
  with_files(
    [("plans", mixed_plan), ("family", four_bills), ("more", full_plan("$150") + no_bills)],
    () => {
      expect run_command("plans family more --family Lee --plan Mixed")
        == run_command("plans family")
      expect run_command("plans family more -p Full -p Mixed") == run_command("plans family more")
      expect run_command("plans family more --brief -f Cy") == CommandResult {
        stdout: """
          Cy: what each plan costs
          ========================
          Plan    Premiums  Share of bills  Cost to family  Plan paid
          Mixed  $1,200.00           $0.00       $1,200.00      $0.00
          Full   $1,800.00           $0.00       $1,800.00      $0.00

          No plan overtook another.

          Mixed costs the least, $600.00 less than Full.


          """,
      }

      expect run_command("plans family more -p Ful")
        == refusal(1, `no plan is called "Ful" (try Mixed, Full)`)
      expect run_command("plans family -f Cy") == refusal(1, `no family is called "Cy" (try Lee)`)
    },
  )
}

const example_plans: [u8] = embed "../examples/plans.txt"
const example_families: [u8] = embed "../examples/families.txt"

// These costs were also worked out by hand.
test "each of the example families is best off with a different plan" with scenarios {
  with_files([("plans.txt", example_plans), ("families.txt", example_families)], () => {
    expect run_command("families.txt plans.txt").stdout.ends_with("""
      Family       Bronze      Silver        Gold  Costs the least
      Maya      $1,287.50   $1,990.00   $3,390.00  Bronze
      Parks    $12,450.00  $11,835.00  $11,860.00  Silver
      Okafors  $21,960.00  $22,060.00  $17,620.00  Gold

      """)
  })
}

test "an account of $1,000 a year with Bronze moves the Parks there from Silver" with scenarios {
  with_account = example_plans.replace("plan Bronze", "plan Bronze\naccount $1,000 a year")
  with_files([("plans.txt", with_account), ("families.txt", example_families)], () => {
    expect run_command("families.txt plans.txt").stdout.ends_with("""
      Family       Bronze      Silver        Gold  Costs the least
      Maya      $1,080.00   $1,990.00   $3,390.00  Bronze
      Parks    $11,450.00  $11,835.00  $11,860.00  Bronze
      Okafors  $19,960.00  $22,060.00  $17,620.00  Gold

      """)
  })
}

test "all that's printed agrees with a plain model" (seed: u64) with scenarios {
  world = invented.world(seed)
  with_files([("world", world.description())], () => {
    for (options, is_brief) in [("", false), ("--brief", true)] {
      run = run_command("world {options}")
      expect (run.exit_code, run.stderr) == (0, "")
      expect model.plain_lines(run.stdout) == model.report(world, is_brief)
    }
  })
}
