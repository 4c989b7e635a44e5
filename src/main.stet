// whopays [--brief] [--family NAME] [--plan NAME] FILE...
//
// Reads plans and families from the files, and prints who pays each part of each family's bills
// under each plan, and when one plan overtook another.
import cli
import io
import system
import ./comparison_report { Outcome }
import ./descriptions { Source }
import ./large_amounts { TooLarge }
import ./lines { Mistake }
import ./statement_report
import ./statements

// Passes each family's bills through each plan, and prints who pays which part, and when one plan
// overtook another.
data Options {
  files: Files,          // descriptions of plans and families
  families: List<Text>,  // report on just this family
  plans: List<Text>,     // report on just this plan
  brief: Bool,           // print just the comparisons, and not each bill
}

type Files = List<cli.File> where it.size > 0

Options is cli.Cli {
  files as "FILE", families as "-f --family NAME", plans as "-p --plan NAME", brief as "-b --brief"
}

// The files have no mistake in them, but don't have what the run needs.
type Lacking { message: Text }

// The whole report is made before any is printed, so that a failed run prints no numbers.
fn report(options: Options) -> Text {
  sources = options.files.map(file => Source { name: file.text(), text: io.read_text(file.path()) })
  description = descriptions.read(sources)
  plans = select("plan", description.plans, options.plans, plan => plan.name)
  families = select("family", description.families, options.families, family => family.name)

  var out = "", outcomes = List<Outcome>()
  for family in families {
    family_statements = plans.map(plan => statements.run(plan, family))
    if not options.brief {
      for statement in family_statements { out += statement_report.text(family, statement) }
    }

    out += comparison_report.text(family, family_statements)
    outcomes.push(comparison_report.outcome(family, family_statements))
  }

  if families.size > 1 and plans.size > 1 {
    out += comparison_report.overview(plans.map(plan => plan.name), outcomes)
  }

  out
}

// Returns the items that have the names that were typed, or all of them if no name is given.
fn select<T: Copy>(what: Str, items: [T], typed: [Text], name_of: fn(T) -> Text) -> List<T> {
  if items.is_empty() { fail Lacking { message: "the files describe no {what}" } }
  names = items.map(name_of)
  wanted = typed.map(name => lines.standard_name(name))
  if wanted.first_where(name => not names.has(name)) is some(unknown) {
    fail Lacking { message: "no {what} is called \"{unknown}\" (try {names.join(", ")})" }
  }

  items.filter(item => wanted.is_empty() or wanted.has(name_of(item)))
}

fn complain(exit_code: u8, message: Str) -> u8 {
  io.report(exit_code, "whopays: {system.unquoted_line(message)}")
}

fn main() -> u8 {
  options = cli.read<Options>("whopays") catch e { return cli.report(e) }
  text = report(options) catch e {
    return match e {
      Mistake(mistake) => complain(1, mistake.text())
      Lacking(lacking) => complain(1, lacking.message)
      TooLarge(run) =>
        complain(1, "the amounts for {run.family} under {run.plan} are too large to add up")
      io.Error(reason) => complain(2, "{reason}")
    }
  }

  io.with_stdout(add => add(text)) catch e { return complain(3, "the output is incomplete: {e}") }
  0
}
