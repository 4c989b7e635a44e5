// Which names the command takes to be the same, and which it refuses.
import random { Rng }
import server/scenarios { CommandResult, run_command }
import ../main { refusal, run_on, with_files }
import ./samples { four_bills, full_plan, mixed_plan, one_visit, visit_plan }

// This has every place where a name can be, with brackets around each name.
const every_name = """
  care [café], [cafe]
  plan [Santé Plus]
    premium $1 a month
    counter [dépense]: $5 per person
    counter [dépense] for 2 or more: $7 per person
    for [café]
      stage [début]: family pays 20% toward [dépense]; plan pays 80% toward [dépense]
      stage [été]: plan pays 100%
    for anything else
      stage [été]: family pays 100%
  care [café]
  family [Les Pérez]
    people [José], [Jose], [josé]
    year 2027
      credit [José] $1 toward [dépense]
      Mar 5 [José] [café] $10
      Mar 6 [Jose] [cafe] $20
      Mar 7 [josé] [café] $30
  """

// Returns text that looks just like the name.
fn look_alike(edit rng: Rng, name: Str) -> Text {
  var typed = ""
  for c in name.chars {
    ways: List<Text> = match c {
      'é' => ["é", "e\u{301}", "e\u{200D}\u{301}"]
      ' ' => [" ", "\u{A0}", "\u{202F}", " \u{200B} "]
      else => ["{c}"]
    }

    unseen = ["", "", "", "\u{AD}", "\u{200B}", "\u{2060}", "\u{FE0F}", "\u{FEFF}"]
    typed += unseen[rng.below(unseen.size)]
    typed += ways[rng.below(ways.size)]
  }

  typed + ["", "\u{A0}", "\u{200B}"][rng.below(3)]
}

fn with_look_alikes(edit rng: Rng, marked: Str) -> Text {
  var text = ""
  for piece in marked.split(']') {
    (before, name) = piece.cut('[')
    text += before
    if name is some(plain) { text += look_alike(edit rng, plain) }
  }

  text
}

test "the report depends on how names look, and not on how they were typed" (seed: u64)
    with scenarios {
  var rng = random.new(seed)
  (description, options) = (
    with_look_alikes(edit rng, every_name),
    with_look_alikes(edit rng, "--plan '[Santé Plus]' --family '[Les Pérez]'"),
  )
  with_files(
    [("plain", every_name.replace("[", "").replace("]", "")), ("pasted", description)],
    () => {
      expected = run_command("plain")

      // An accent or a capital still makes a different name.
      expect expected.stdout.contains("José $7.00 (full), Jose $0.00, josé $7.00 (full)")
      expect run_command("pasted {options}") == expected
    },
  )
}

test "a bill goes to the stages for its care, however that name was typed" with scenarios {
  (planned, billed) = each(("caf\u{E9}", "cafe\u{301}"), ("office", "office\u{200B}"))
  families = "care {billed}\n{four_bills.replace("office", billed)}"
  expect run_on(mixed_plan.replace("office", planned), families).stdout
    .contains("copay (this bill)")
}

test "a no-break space doesn't make a different name" with scenarios {
  pasted = full_plan("$150").replace("plan Full", "plan Mixed\u{A0}")
  with_files([("plans", mixed_plan), ("pasted", pasted)], () => {
    expect run_command("plans pasted")
      == refusal(1, `pasted:1:6: there's already a plan called "Mixed"`)
  })
}

test "a kind of care that's declared again with other capitals is refused" with scenarios {
  advice = "only in upper and lower case, so spell them the same"
  expect run_on(visit_plan, "care Office\n{one_visit.replace("office", "Office")}")
    == refusal(1, "families.txt:1:6: \"Office\" differs from \"office\" {advice}")
  expect run_on(visit_plan, "{one_visit}care échographie, ÉCHOGRAPHIE\n", "--brief")
    == refusal(1, "families.txt:5:19: \"ÉCHOGRAPHIE\" differs from \"échographie\" {advice}")
}

test "an invisible character isn't a person, who would raise the premium" with scenarios {
  expect run_on(mixed_plan, four_bills.replace("Ann, Bo", "Ann, Bo, \u{200B}"))
    == refusal(1, "families.txt:2:19: expected the name of a person")
}

test "a mistyped comma on a people line is refused" with scenarios {
  (comma, code) = each((".", "002E"), ("，", "FF0C"))
  by_size = """
    care hospital
    plan Tiered
      premium $330 a month
      premium $450 a month for 3 or more
      for anything else
        stage covered: plan pays 100%
    """
  families = """
    family Lee
      people Ann, Bo{comma}Cy
      year 2027
        Mar 5  Ann  hospital  $12,000
    family Cy
      people Cy
      year 2027
    """
  expect run_on(by_size, families, each("", "--family Cy")) == refusal(
    1,
    "families.txt:2:15: \"Bo{comma}Cy\" has \"{comma}\" (U+{code}), but a person's name has only letters with their marks, digits, -, _, ' and ’",
  )
}

test "people may have names in any alphabet, and a family's name may have a full stop"
    with scenarios {
  // B's premium shows that there are at least five people.
  by_size = """
    care hospital
    plan A
      premium $100 a month
      counter deductible: $1,000 per person
      for anything else
        stage deductible: family pays 100% toward deductible
        stage covered:    plan pays 100%
    plan B
      premium $110 a month
      premium $200 a month for 5 or more
      counter deductible: $1,000 per person
      for anything else
        stage deductible: family pays 100% toward deductible
        stage covered:    plan pays 100%
    """
  families = """
    family St. John
      people Mary-Jo, O'Neil, D’Arcy, José, Kid_2, प्रिया, 美咲
      year 2027
        Mar 5  O'Neil  hospital  $2,000
    """
  expect run_on(by_size, families, "--brief") == CommandResult {
    stdout: """
      St. John: what each plan costs
      ==============================
      Plan   Premiums  Share of bills  Cost to family  Plan paid
      A     $1,200.00       $1,000.00       $2,200.00  $1,000.00
      B     $2,400.00       $1,000.00       $3,400.00  $1,000.00

      No plan overtook another.

      A costs the least, $1,200.00 less than B.


      """,
  }
}
