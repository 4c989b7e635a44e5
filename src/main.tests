// Runs the real main on a simulated machine, and tests its options and exit codes. The tests of
// what it prints are in end_to_end/, by subject.
import server/scenarios { CommandResult, run_command }
import ./end_to_end/samples { four_bills, full_plan, mixed_plan, no_bills }

// Runs a test's commands on a machine that starts with these files.
pub fn with_files(files: [(Str, [u8])], scene: fn()) {
  scenarios.run(main, autostart: false, files: files, scene)
}

// Runs one command, on a machine that has just plans.txt and families.txt.
pub fn run_on(plans_text: Str, families_text: Str, options: Str = "") -> CommandResult {
  var outcome = CommandResult {}
  with_files([("plans.txt", plans_text), ("families.txt", families_text)], () => {
    outcome = run_command("plans.txt families.txt {options}")
  })

  outcome
}

pub fn refusal(exit_code: u8, message: Str) -> CommandResult {
  CommandResult { exit_code, stderr: "whopays: {message}\n" }
}

test "a run that can't be made prints no numbers" with scenarios {
  with_files(
    [
      ("plans", mixed_plan),
      ("family", four_bills),
      ("typo", four_bills.replace("Bo office", "Bo ofice")),
      ("huge", mixed_plan.replace("$100 a", "$90,000,000,000,000,000 a")),
      ("care", "care office, hospital"),
    ],
    () => {
      expect run_command("plans typo")
        == refusal(1, `typo:7:14: "ofice" isn't a kind of care (try office, hospital)`)
      expect run_command("huge family")
        == refusal(1, "the amounts for Lee under Mixed are too large to add up")
      expect run_command("plans") == refusal(1, "the files describe no family")
      expect run_command("care family") == refusal(1, "the files describe no plan")
      expect run_command("plans lost") == refusal(2, `"lost": no such file or folder`)
      expect run_command("").exit_code == 2
    },
  )
}

test "a file that's missing is named, even after one that's fine" with scenarios {
  with_files([("plans.txt", "care office\n\n{full_plan("$300")}")], () => {
    expect run_command("plans.txt lost.txt") == refusal(2, `"lost.txt": no such file or folder`)
  })
}

test "the largest total is reported, and a cent more is refused" with scenarios {
  with_files([("plans", mixed_plan)], () => {
    // With $1,200 of premiums under Mixed, this comes to the largest amount.
    largest = "family Di\npeople Di\nyear 2027\nDec 31 Di hospital $92,233,720,368,546,558.07\n"
    scenarios.write_file(
      "none",
      "plan None\npremium $100 a month\nfor anything else\nstage all: family pays 100%",
    )
    scenarios.write_file("largest", largest)
    scenarios.write_file("larger", "{largest}Jan 1 Di office $0.01")
    expect run_command("plans none largest").stdout
      .ends_with("Mixed costs the least, $92,233,720,368,544,558.07 less than None.\n\n")
    expect run_command("plans none larger")
      == refusal(1, "the amounts for Di under Mixed are too large to add up")
  })
}

test "options choose the families, the plans and the detail" with scenarios {
  with_files(
    [("plans", mixed_plan), ("family", four_bills), ("more", full_plan("$150") + no_bills)],
    () => {
      expect run_command("plans family more --family Lee --plan Mixed")
        == run_command("plans family")
      expect run_command("plans family more -p Full -p Mixed") == run_command("plans family more")
      expect run_command("plans family more --brief -f Cy") == CommandResult {
        stdout: """
          Cy: what each plan costs
          ========================
          Plan    Premiums  Share of bills  Cost to family  Plan paid
          Mixed  $1,200.00           $0.00       $1,200.00      $0.00
          Full   $1,800.00           $0.00       $1,800.00      $0.00

          No plan overtook another.

          Mixed costs the least, $600.00 less than Full.


          """,
      }

      expect run_command("plans family more -p Ful")
        == refusal(1, `no plan is called "Ful" (try Mixed, Full)`)
      expect run_command("plans family -f Cy") == refusal(1, `no family is called "Cy" (try Lee)`)
    },
  )
}
