// The command refuses a mistake at its line, and prints no numbers. Mistakes in accounts, comments,
// credits and names are tested with those subjects.
import server/scenarios { run_command }
import ../main { refusal, run_on, with_files }
import ./samples {
  basic_plan, every_form, four_bills, full_plan, mixed_plan, one_visit, two_bills, visit_plan,
}

const bad_percentage =
  "expected a percentage from 0% to 100%, with at most two decimal places, such as 20% or 0.5%"

const after_deductible =
  `no money gets here, since this stage names every counter that ends the stage "deductible"`

test "a slip in any word is refused with its file and line, and gives no numbers" with scenarios {
  with_files([("care", "care office, hospital"), ("slip", every_form)], () => {
    expect run_command("care slip").exit_code == 0
    lines = every_form.lines()
    for index, line in lines {
      words = line.words().list()
      for at, word in words {
        if word.starts_with("^") { continue }
        slipped = "{words[..at].join(" ")} {word}q {words[at + 1..].join(" ")}"
        scenarios.write_file("slip", every_form.replace(line, slipped))

        // A slip where a name is declared shows at the next line that needs the name.
        expected = match (line, at) {
          ("people Ann", 1) => 18
          (_, 1) if line.starts_with("counter cap :") => 9
          else => index + 1
        }

        run = run_command("care slip")
        expect (slipped, run.exit_code, run.stdout, run.stderr.split(':').list()[..3].join(":"))
          == (slipped, 1, "", "whopays: slip:{expected}")
      }
    }
  })
}

test "a mistake is reported even in a plan that the options leave out" with scenarios {
  wrong = full_plan("$150").replace("100%", "101%")
  expect run_on(wrong + mixed_plan, four_bills, "--plan Mixed")
    == refusal(1, "plans.txt:4:30: {bad_percentage}")
}

test "a credit's counters are checked after the plans, even those of a later file" with scenarios {
  wrong = "care office\n\n{full_plan("$300").replace("100%", "101%")}"
  families = "family Lee\n  people Ann\n  year 2027\n    credit Ann $400 toward deductible\n"
  with_files([("families.txt", families), ("plans.txt", wrong)], () => {
    expect run_command("families.txt plans.txt") == refusal(1, "plans.txt:6:30: {bad_percentage}")
  })
}

test "a direction mark is refused as a control character, even in a note or a comment"
    with scenarios {
  mark = each("\u{200E}", "\u{200F}")
  families = one_visit.replace("$100", each("$100 \"flu{mark}\"", "$100 # fl{mark}"))
  expect run_on("care office\n\n{full_plan("$300")}", families)
    == refusal(1, "families.txt:4:31: there's a control character here")
}

test "a year that has lost a digit is refused" with scenarios {
  for year in ["27", "202", "0202"] {
    expect run_on(visit_plan, one_visit.replace("2027", year))
      == refusal(1, "families.txt:3:8: a year has exactly four digits, from 1000 to 9999")
  }
}

test "a stage that repeats the counters of the one above is refused" with scenarios {
  repeated = basic_plan.replace("20% toward out", "20% toward deductible, out")
  expect run_on(repeated + full_plan("$300"), two_bills, each("", "--plan Full"))
    == refusal(1, "plans.txt:9:5: {after_deductible}")
}

test "a stage that repeats an earlier one's counters across its two clauses is refused"
    with scenarios {
  repeated = """
    care hospital
    plan Repeated
      premium $100 a month
      counter deductible:    $1,000 per person
      counter copay:         $250 per bill
      counter out-of-pocket: $2,000 per person
      for anything else
        stage deductible:  family pays 100% toward deductible, out-of-pocket
        stage copay:       family pays 100% toward copay, out-of-pocket
        stage coinsurance: family pays 20% toward out-of-pocket; plan pays 80% toward deductible
        stage covered:     plan pays 100%
    """
  expect run_on(repeated, "family Lee\npeople Ann\nyear 2027\nMar 5 Ann hospital $10,000")
    == refusal(1, "plans.txt:10:5: {after_deductible}")
}
