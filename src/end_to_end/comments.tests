// Where a # begins a comment, and where the command refuses it.
import server/scenarios { CommandResult, run_command }
import ../main { refusal, run_on, with_files }
import ../model
import ./samples { every_form, one_visit, visit_plan }

const stray_hash = "a comment after other words needs a space on each side of its #"

test "comments are dropped, and a # in a note is printed" with scenarios {
  commented = """
    #made-up bills
    care office, dental
    family Lee # household #4
      ## two children
      people Ann, Bo, bo\t#
      year 2027
        Mar 5 Ann office $100 "room #4" # was $120
        #Apr 1 Ann office $100
        Jun 9 bo dental $80 "tooth#2 # left"

    """
  expect run_on(visit_plan, commented) == CommandResult {
    stdout: """
      Lee under Visit, 2027
      ---------------------
      Date   Who  Care                       Bill  Stage       Family    Plan  Limit reached
      Mar 5  Ann  office: room #4         $100.00  copay       $30.00   $0.00  copay (this bill)
                                                   covered      $0.00  $70.00
      Jun 9  bo   dental: tooth#2 # left   $80.00  uncovered   $80.00   $0.00
      Total                               $180.00             $110.00  $70.00

      Lee: what each plan costs
      =========================
      Plan    Premiums  Share of bills  Cost to family  Plan paid
      Visit  $2,400.00         $110.00       $2,510.00     $70.00


      """,
  }
}

test "a # that wasn't meant as a comment is refused" with scenarios {
  expect run_on(visit_plan, one_visit.replace("people Ann", "people Ann, Kid#1, Kid#2"))
    == refusal(1, "families.txt:2:18: {stray_hash}")
  expect run_on(visit_plan, one_visit.replace("people Ann", "people Ann, Kid #1, Kid #2"))
    == refusal(1, "families.txt:2:19: {stray_hash}")
  expect run_on(visit_plan, one_visit.replace("$100", "$100 #2 every month"))
    == refusal(1, "families.txt:4:27: {stray_hash}")
  expect run_on(visit_plan.replace("Visit", "Option #1"), one_visit)
    == refusal(1, "plans.txt:2:13: {stray_hash}")
}

test "a # anywhere in a line is a comment, a part of a note or a mistake" with scenarios {
  // Quotes in a heading are part of its name, and don't make a note.
  description = "care office, hospital\n{every_form.replace("^Lee", `The "Big" Lees`)}"
  (before, after) = (each("", " "), each("", " "))
  with_files([("plain", description)], () => {
    plain = run_command("plain")
    expect plain.exit_code == 0
    for index, line in description.lines() {
      for at in 0..=line.size {
        (left, right) = ("{line[..at]}{before}", "{after}{line[at..]}")
        marked = "{left}#{right}"
        scenarios.write_file("text", description.replace(line, marked))
        run = run_command("text")
        if line.starts_with("Mar") and left.count("\"") == 1 {
          note = marked.split('"').list()[1].trim()
          expect model.plain_lines(run.stdout)
            == model.plain_lines(plain.stdout.replace("note", note))
        } else if left.is_blank() or (left.ends_with(" ") and "{right} ".starts_with(" ")) {
          // Without its comment, the line may be incomplete, and then it's the same mistake.
          scenarios.write_file("text", description.replace(line, left))
          expect (marked, run) == (marked, run_command("text"))
        } else {
          expect (marked, run)
            == (marked, refusal(1, "text:{index + 1}:{left.size + 1}: {stray_hash}"))
        }
      }
    }
  })
}
