// The statements, comparisons and overview that the command prints.
import server/scenarios { CommandResult, run_command }
import ../invented
import ../main { run_on, with_files }
import ../model
import ./samples { four_bills, full_plan, mixed_plan, no_bills }

const readme: [u8] = embed "../../README.md"
const first_example: [u8] = embed "../../examples/lee.txt"
const example_plans: [u8] = embed "../../examples/plans.txt"
const example_families: [u8] = embed "../../examples/families.txt"

test "it prints who pays each part" with scenarios {
  with_files([("plans", mixed_plan), ("family", four_bills)], () => {
    expect run_command("plans family") == CommandResult {
      stdout: """
        Lee under Mixed, 2027
        ---------------------
        Date   Who  Care                 Bill  Stage           Family       Plan  Limit reached
        Feb 2  Ann  office            $100.00  copay           $30.00      $0.00  copay (this bill)
                                               covered          $0.00     $70.00
        Mar 5  Ann  hospital: leg  $10,000.00  deductible   $1,000.00      $0.00  deductible (Ann)
                                               coinsurance    $970.00  $3,880.00  maximum (Ann)
                                               covered          $0.00  $4,150.00
        Jun 9  Bo   hospital          $600.03  deductible     $500.00      $0.00  deductible (family)
                                               coinsurance     $20.01     $80.02
        Jul 1  Bo   office              $0.00
        Total                      $10,700.03               $2,520.01  $8,180.02

        Counter         Limit              At the end of 2027
        deductible  $1,000.00  per person  Ann $1,000.00 (full), Bo $500.00
        deductible  $1,500.00  per family  $1,500.00 (full)
        maximum     $2,000.00  per person  Ann $2,000.00 (full), Bo $520.01

        Lee under Mixed, 2028
        ---------------------
        No bills.

        Counter         Limit              At the end of 2028
        deductible  $1,000.00  per person  Ann $0.00, Bo $0.00
        deductible  $1,500.00  per family  $0.00
        maximum     $2,000.00  per person  Ann $0.00, Bo $0.00

        Lee: what each plan costs
        =========================
        Plan    Premiums  Share of bills  Cost to family  Plan paid
        Mixed  $2,400.00       $2,520.01       $4,920.01  $8,180.02

        Cost in      Mixed
        2027     $3,720.01
        2028     $1,200.00


        """,
    }
  })
}

test "plans that tie for the least are all named, and a dearer one isn't" with scenarios {
  plans = """
    care office

    plan Dear
      premium $70 a month
      for office
        stage covered: plan pays 100%

    plan Low
      premium $10 a month
      for office
        stage all: family pays 100%

    plan High
      premium $50 a month
      for office
        stage shared: family pays 20%
    """
  families = """
    family Diaz
      people Cy
      year 2027

    family The Lees
      people Ann
      year 2027
        Dec 31  Ann  office  $600
    """
  expect run_on(plans, families, "--brief --family 'The Lees'") == CommandResult {
    stdout: """
      The Lees: what each plan costs
      ==============================
      Plan  Premiums  Share of bills  Cost to family  Plan paid
      Low    $120.00         $600.00         $720.00      $0.00
      High   $600.00         $120.00         $720.00    $480.00
      Dear   $840.00           $0.00         $840.00    $600.00

      No plan overtook another.

      Low and High tie for the least, at $720.00.


      """,
  }
}

test "several families end with an overview" with scenarios {
  with_files(
    [("plans", mixed_plan), ("family", four_bills), ("more", full_plan("$150") + no_bills)],
    () => {
      expect run_command("plans family more").stdout.ends_with("""
        What each plan costs each family
        ================================
        Family      Mixed       Full  Costs the least
        Lee     $4,920.01  $3,600.00  Full
        Cy      $1,200.00  $1,800.00  Mixed

        """)
    },
  )
}

test "the overview names every plan in a tie" with scenarios {
  with_files(
    [("plans", mixed_plan), ("family", four_bills), ("more", full_plan("$100") + no_bills)],
    () => {
      expect run_command("plans family more").stdout.ends_with("""
        Lee     $4,920.01  $2,400.00  Full
        Cy      $1,200.00  $1,200.00  Mixed and Full

        """)
    },
  )
}

test "README.md shows its first example's file, and tables that the command prints for it"
    with scenarios {
  blocks = readme.utf8_lossy().split_text("```\n").map(block => Text(block))
  expect blocks[1].bytes == first_example
  with_files([("lee.txt", first_example)], () => {
    printed = run_command("lee.txt").stdout
    for shown in blocks[3].split_text("\n\n") { expect printed.contains(shown) }
  })
}

// These costs were also worked out by hand.
test "each of the example families is best off with a different plan" with scenarios {
  with_files([("plans.txt", example_plans), ("families.txt", example_families)], () => {
    expect run_command("families.txt plans.txt").stdout.ends_with("""
      Family       Bronze      Silver        Gold  Costs the least
      Maya      $1,287.50   $1,990.00   $3,390.00  Bronze
      Parks    $12,450.00  $11,835.00  $11,860.00  Silver
      Okafors  $21,960.00  $22,060.00  $17,620.00  Gold

      """)
  })
}

test "an account of $1,000 a year with Bronze moves the Parks there from Silver" with scenarios {
  with_account = example_plans.replace("plan Bronze", "plan Bronze\naccount $1,000 a year")
  with_files([("plans.txt", with_account), ("families.txt", example_families)], () => {
    expect run_command("families.txt plans.txt").stdout.ends_with("""
      Family       Bronze      Silver        Gold  Costs the least
      Maya      $1,080.00   $1,990.00   $3,390.00  Bronze
      Parks    $11,450.00  $11,835.00  $11,860.00  Bronze
      Okafors  $19,960.00  $22,060.00  $17,620.00  Gold

      """)
  })
}

test "all that's printed agrees with a plain model" (seed: u64) with scenarios {
  world = invented.world(seed)
  with_files([("world", world.description())], () => {
    for (options, is_brief) in [("", false), ("--brief", true)] {
      run = run_command("world {options}")
      expect (run.exit_code, run.stderr) == (0, "")
      expect model.plain_lines(run.stdout) == model.report(world, is_brief)
    }
  })
}
