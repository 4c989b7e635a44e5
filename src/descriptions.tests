import unicode
import ./invented
import ./stages { Scope }

const plan_text = "plan Free\npremium $0 a month\nfor anything else\nstage all: plan pays 100%\n"
const family_text = "family The Parks\npeople Ann\nyear 2027\nMar 5 Ann office $1\n"

fn describe(first: Str, second: Str = "") -> Description {
  read([Source { name: "first", text: first }, Source { name: "second", text: second }])
}

fn mistake(first: Str, second: Str = "") -> Text {
  _ = describe(first, second) catch e { return e.text() }
  "no mistake"
}

test "care may be declared in a later file, and more than once" {
  description = describe("{family_text}{plan_text}", "care office\ncare drugs, office")
  expect description.families.map(family => family.name) == ["The Parks"]
  expect description.plans.map(plan => plan.name) == ["Free"]
  expect description.plans[0].stages_for("drugs").size == 1
}

test "a block ends with its file, or at a care line" {
  expect mistake(family_text, "Mar 6 Ann office $1") == "second:1:1: expected care, plan or family"
  expect mistake("{family_text}care office\n  year 2028")
    == "first:6:3: expected care, plan or family"
}

test "a heading needs a name of its own" {
  expect mistake(plan_text, plan_text) == `second:1:6: there's already a plan called "Free"`
  expect mistake("family # who?") == "first:1:8: expected the name of a family"
}

test "two families can't share a name, but a family and a plan can" {
  expect mistake("care office\n{family_text}", family_text)
    == `second:1:8: there's already a family called "The Parks"`
  expect mistake("care office\n{plan_text}", family_text.replace("The Parks", "Free"))
    == "no mistake"
}

test "a stray clause isn't taken for a heading" {
  expect mistake("{plan_text}  family pays 20%")
    == `first:5:3: this clause has to be on a line that begins "stage NAME:"`
}

fn plan_with(name: Str, counter: Str) -> Text {
  """
    plan {name}
      premium $0 a month
      counter {counter}: $1 per bill
      for anything else
        stage first: family pays 100% toward {counter}
        stage then: plan pays 100%

    """
}

test "each of a credit's counters has to be in some plan, in any of the files" {
  credited = "care office\n{family_text}credit Ann $1 toward cap, copay\n"
  expect mistake(plan_with("A", "cap") + credited, plan_with("B", "copay")) == "no mistake"
  expect mistake(credited, plan_with("A", "cap") + plan_with("B", "Copay") + plan_with("C", "cap"))
    == `first:6:27: "copay" isn't a counter of any plan (try cap, Copay)`
  expect mistake(credited, each("", plan_text))
    == `first:6:22: "cap" isn't a counter of any plan (none is declared)`
}

test "a credit may be for life just if some plan has a limit for life on its counter, at some size" {
  (scope, place) = (each(Scope.all), each(0..4))
  limits = List.filled_by(4, at => if at == place { scope.words } else { "per family" })
  both_plans = [("A", 0), ("B", 2)].map(
    ((name, first)) => plan_with(name, "cap")
      .replace("per bill", "{limits[first]}\ncounter cap for 9 or more: $1 {limits[first + 1]}")
  )

  // Another counter's limit for life is of no help.
  other = plan_with("C", "other").replace("per bill", "per person for life")
  expect mistake(
    "care office\n{family_text}credit Ann $1 toward other, cap for life\n{both_plans[0]}",
    both_plans[1] + other,
  )
    == if scope.words.ends_with("for life") {
      "no mistake"
    } else {
      `first:6:29: "cap" has no limit for life in any plan`
    }
}

test "a credit's unknown counter is reported where it's written, and before any later one" {
  written = """
    care office
    family Lee
      people Ann
      year 2027
        credit Ann $1 toward a, b
        Mar 5 Ann office $1
        credit Ann $1 toward c
      year 2028
        credit Ann $1 toward d,e,  f
    family Diaz
      people Cy
      year 2027
        credit Cy $1 toward g
    """
  places = ["5:26", "5:29", "7:26", "9:26", "9:28", "9:32", "13:25"]
  counters = ["a", "b", "c", "d", "e", "f", "g"]
  at = each(0..counters.size)
  earlier_plans = counters[..at].map(counter => plan_with(counter, counter)).join("")
  expect mistake(written, earlier_plans)
    .starts_with("first:{places[at]}: \"{counters[at]}\" isn't a counter of any plan")
}

test "a credit isn't blamed for a slip in the line that declares its counter" {
  expect mistake(
    "care office\n{family_text}credit Ann $1 toward cap",
    plan_with("A", "cap").replace("counter", "countr"),
  ) == "second:3:3: a line of a plan begins with premium, account, counter, for or stage"
}

test "invented plans and families read back as they were written" (seed: u64) {
  world = invented.world(seed)
  description = describe(world.description())
  expect description.plans.map(plan => plan.name) == world.plans.map(plan => plan.name)
  for at, plan in description.plans {
    for care, stages in Map.of_pairs([
      ("office", world.plans[at].office),
      ("drugs", world.plans[at].other),
    ]) {
      expect plan.stages_for(care)
          .map(s => (s.name, Int(s.family_percent.units), s.family_toward, s.plan_toward))
        == stages.map(s => (s.name, s.rate, s.family, s.plan))
    }
  }

  expect description.families.map(family => family.name)
    == world.families.map(family => family.name)
  for at, family in description.families {
    expect family.years.flat_map(year => year.bills.map(b => invented.Bill {
      date: b.date,
      person: family.people[b.person],
      care: b.care,
      cents: b.amount.units,
      note: b.note,
    })) == world.families[at].bills.sorted_by(bill => bill.date)
  }
}

// Each row spells one name in upper and lower case. Different rows differ in more than that.
const spelling_rows: List<List<Text>> = [
  ["drugs", "Drugs", "DRUGS", "druGs"],
  ["drug", "Drug"],
  ["écho", "Écho", "ÉCHO"],
  ["echo", "ECHO"],
  ["врач", "Врач", "ВРАЧ"],
  ["γιατρός", "Γιατρός", "ΓΙΑΤΡΌΣ"],
  ["fuß", "Fuß", "FUSS", "FUẞ"],
  ["ilaç", "İlaç", "İLAÇ"],
  ["aşı", "Aşı", "AŞI"],
  ["sıra", "Sıra"],
  ["sira", "SİRA"],
  ["b2", "B2"],
  ["b²", "B²"],
  ["药"],
]

fn clash(later: Str, earlier: Str) -> Text {
  "\"{later}\" differs from \"{earlier}\" only in upper and lower case, so spell them the same"
}

test "two kinds of care are refused just if they differ only in case, wherever they're declared" {
  for row in spelling_rows {
    for earlier in row {
      for later in spelling_rows.flat_map(other_row => other_row) {
        found = [
          mistake("care {earlier}, x\n{plan_text}care y, {later}, z"),
          mistake("\n\ncare {earlier}\ncare {earlier}", "care {later}\ncare {earlier}"),
          mistake("care {earlier.pad_end(9)}, x, {later}, y"),
        ]

        expected: List<Text> = if later == earlier {
          ["no mistake", "no mistake", "first:1:20: \"{later}\" is listed twice"]
        } else if row.has(later) {
          ["first:6:9", "second:1:6", "first:1:20"].map(at => "{at}: {clash(later, earlier)}")
        } else {
          ["no mistake", "no mistake", "no mistake"]
        }

        expect (earlier, later, found[..]) == (earlier, later, expected[..])
      }
    }
  }
}

test "no letter of any alphabet makes another kind of care by changing its case" {
  for code in 0..=0x10FFFF {
    letter = Char.of(u32(code)) else continue
    if not unicode.is_upper(letter) and not unicode.is_lower(letter) { continue }
    name = "x{letter}"
    for changed in [unicode.upper(name), unicode.lower(name), "x{unicode.title_char(letter)}"] {
      (earlier, later) = (unicode.nfc(name), unicode.nfc(changed))
      if later == earlier { continue }
      expect mistake("care {name}", "care {changed}") == "second:1:6: {clash(later, earlier)}"
    }
  }
}

test "an invisible character or a separate accent doesn't hide a change of case" {
  expect mistake("care écho", "care E\u{301}c\u{200B}ho") == "second:1:6: {clash("Écho", "écho")}"
}

test "a credit is refused just if some plan has its counter in another case, wherever that is" {
  for row in spelling_rows {
    for credited in row {
      credit = "care office\n{family_text}credit Ann $1 toward x, {credited}\n"
      (matching, unrelated) = (plan_with("A", credited), plan_with("X", "x"))
      for other in spelling_rows.flat_map(other_row => other_row) {
        if other == credited { continue }
        both = matching
          .replace("  for anything", "counter {other}: $1 per bill\nfor anything")
          .replace("toward ", "toward {other}, ")
        found = [
          mistake(credit + matching + unrelated, plan_with("B", other)),
          mistake(credit + plan_with("B", other), unrelated + matching),
          mistake(credit, unrelated + both),
        ]

        expected = if row.has(other) {
          "first:6:25: {clash(credited, other)}"
        } else {
          "no mistake"
        }

        expect (credited, other, found) == (credited, other, [expected, expected, expected])

        // Counters that no credit names may differ as they like.
        expect mistake(credit.replace("x, {credited}", "x"), unrelated + both) == "no mistake"
      }
    }
  }
}

// I is the capital of both i and ı, which are different names.
test "a name that clashes with two others is refused with one of them" {
  expect mistake(each("care i, ı, I", "care ı, i, I")) == "first:1:12: {clash("I", "i")}"

  credit = "care office\n{family_text}credit Ann $1 toward I\n"
  (i, dotless, capital) = (plan_with("A", "i"), plan_with("B", "ı"), plan_with("C", "I"))
  expect mistake(credit, each(i + dotless + capital, capital + i + dotless))
    == "first:6:22: {clash("I", "ı")}"
  expect mistake(credit, dotless + capital + i) == "first:6:22: {clash("I", "i")}"
}

test "other names may differ only in case" {
  description = describe(
    "care office\n{plan_text}{family_text}",
    """
      plan FREE
        premium $0 a month
        counter cap: $1 per bill
        counter Cap: $2 per bill
        for office
          stage all: family pays 100% toward cap, Cap
          stage All: plan pays 100%
      family the parks
        people Office, office
        year 2027
      """,
  )
  expect description.plans.map(plan => plan.name) == ["Free", "FREE"]
  expect description.plans[1].limits(1).map(limit => limit.counter) == ["cap", "Cap"]
  expect description.families.map(family => family.name) == ["The Parks", "the parks"]
  expect description.families[1].people == ["Office", "office"]
}
