// Prints how the plans compare: what each cost a family, and when one overtook another.
import time { Date }
import unicode { Align }
import ./costs { cost_in_cents, cost_of, totals_in, totals_of }
import ./families { Family }
import ./money { Money, show }
import ./overtakes { Overtake }
import ./rankings { Verdict }
import ./running_costs
import ./statement_report { bill_name, heading, month_and_day }
import ./statements { Statement }

// Takes the family's statement under each plan.
pub fn text(family: Family, family_statements: [Statement]) -> Text {
  ranked = rankings.rank(family_statements)
  var sections: List<Text> = [
    heading("{family.name}: what each plan costs", "=") + cost_table(ranked),
  ]
  if family.years.size > 1 { sections.push(year_table(family, ranked)) }
  if ranked.size > 1 {
    sections.push(overtake_table(family, family_statements))
    sections.push("{verdict_text(rankings.verdict(ranked))}\n")
  }

  sections.join("\n") + "\n"
}

// Lines up a column of names and columns of amounts.
fn amounts_table(rows: [List<Text>]) -> Text {
  unicode.format_table(rows, List.filled_by(rows[0].size, at => if at == 0 {
    Align.left
  } else {
    Align.right
  }))
}

fn cost_table(ranked: [Statement]) -> Text {
  has_accounts = ranked.any(statement => statement.has_account)
  var headings: List<Text> = ["Plan", "Premiums", "Share of bills"]
  if has_accounts { headings.push("Account paid") }
  headings.append(["Cost to family", "Plan paid"])
  if has_accounts { headings.push("Left in account") }

  var rows: List<List<Text>> = [headings]
  for statement in ranked {
    totals = totals_of(statement)
    var row: List<Text> = [statement.plan, show(totals.premiums), show(totals.family)]
    if has_accounts { row.push(show(totals.account)) }
    row.append([show(totals.cost()), show(totals.plan)])
    if has_accounts { row.push(show(statement.left_in_account())) }
    rows.push(row)
  }

  amounts_table(rows)
}

fn year_table(family: Family, ranked: [Statement]) -> Text {
  var rows: List<List<Text>> = [["Cost in"]]
  for statement in ranked { rows[0].push(statement.plan) }
  for at, year in family.years {
    var row: List<Text> = ["{year.number}"]
    for statement in ranked {
      row.push(show(totals_in(statement, statement.years[at]).cost()))
    }

    rows.push(row)
  }

  amounts_table(rows)
}

fn overtake_table(family: Family, family_statements: [Statement]) -> Text {
  found = overtakes.find(family_statements)
  if found.is_empty() { return "No plan overtook another.\n" }
  paybacks = payback_days(family_statements)
  var rows: List<List<Text>> = [["Date", "Became cheaper", "Cost so far", "Against", "After"]]
  for Overtake { date, cheaper, dearer } in found {
    has_payback = paybacks.has((cheaper.plan, date)) or paybacks.has((dearer.plan, date))
    rows.push([
      "{month_and_day(date)}, {date.year}",
      "{cheaper.plan} overtook {dearer.plan}",
      show(cheaper.cost_so_far),
      show(dearer.cost_so_far),
      payments_on(date, family, has_payback),
    ])
  }

  unicode.format_table(rows, [Align.left, Align.left, Align.right, Align.right])
}

// Returns each plan's name with each day on which its account paid back.
fn payback_days(family_statements: [Statement]) -> Set<(Text, Date)> {
  var days = Set<(Text, Date)>()
  for statement in family_statements {
    for year in statement.years {
      for entry in year.account {
        if entry.cause is :payback { days.add((statement.plan, entry.date)) }
      }
    }
  }

  days
}

// Says what was paid on a day, as in "premiums and Bo's $900.00 hospital bill".
fn payments_on(date: Date, family: Family, has_payback: Bool) -> Text {
  var payments = List<Text>()
  if date.day == running_costs.premium_day { payments.push("premiums") }
  if has_payback { payments.push("payback") }
  match family.bills_on(date) {
    [] => {}
    [bill] => payments.push(bill_name(family, bill))
    bills => payments.push("{bills.size} bills for {show(bills.sum(bill => bill.amount))}")
  }

  payments.join(" and ")
}

fn verdict_text(verdict: Verdict) -> Text {
  match verdict {
    :tie(plans, cost) => "{plans.join(" and ")} tie for the least, at {show(cost)}."
    :win(plan, saving, runner_up) => "{plan} costs the least, {show(saving)} less than {runner_up}."
  }
}

// A family's line in the overview. `costs` has an amount for each plan.
pub type Outcome { family: Text, costs: List<Money>, cheapest: List<Text> }

pub fn outcome(family: Family, family_statements: [Statement]) -> Outcome {
  claim result.costs.size == family_statements.size
    and every at, cost in result.costs { cost.units == cost_in_cents(family_statements[at]) }
  claim result.cheapest == rankings.unbeaten(family_statements)

  costs = family_statements.map(statement => cost_of(statement))
  Outcome { family: family.name, costs, cheapest: rankings.cheapest(family_statements) }
}

// Sets every family beside every plan.
pub fn overview(plans: [Text], outcomes: [Outcome]) -> Text {
  var rows: List<List<Text>> = [["Family"] + plans + ["Costs the least"]]
  for line in outcomes {
    rows.push([line.family] + line.costs.map(show) + [line.cheapest.join(" and ")])
  }

  alignments = [Align.left] + plans.map(_ => Align.right)
  heading("What each plan costs each family", "=") + unicode.format_table(rows, alignments)
}
