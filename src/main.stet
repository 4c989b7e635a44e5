// whopays FILE...
//
// Reads plans and families from the files, and prints who pays each part of each family's bills
// under each plan, and when one plan overtook another.
import cli
import io
import system
import ./comparison_report
import ./descriptions { Source }
import ./lines { Mistake }
import ./statement_report
import ./statements { TooLarge }

// Passes each family's bills through each plan, and prints who pays which part.
data Options {
  files: Files,  // descriptions of plans and families
}

type Files = List<cli.File> where it.size > 0

Options is cli.Cli { files as "FILE" }

// The files have no mistake in them, but don't have what the run needs.
type Lacking { message: Text }

// The whole report is made before any is printed, so that a failed run prints no numbers.
fn report(options: Options) -> Text {
  sources = options.files.map(file => Source { name: file.text(), text: io.read_text(file.path()) })
  description = descriptions.read(sources)
  if description.plans.is_empty() { fail Lacking { message: "the files describe no plan" } }
  if description.families.is_empty() { fail Lacking { message: "the files describe no family" } }

  var out = ""
  for family in description.families {
    family_statements = description.plans.map(plan => statements.run(plan, family))
    for statement in family_statements { out += statement_report.text(family, statement) }
    out += comparison_report.text(family, family_statements)
  }

  out
}

fn complain(exit_code: u8, message: Str) -> u8 {
  io.report(exit_code, "whopays: {system.unquoted_line(message)}")
}

fn main() -> u8 {
  options = cli.read<Options>("whopays") catch e { return cli.report(e) }
  text = report(options) catch e {
    return match e {
      Mistake(mistake) => complain(1, mistake.text())
      Lacking(lacking) => complain(1, lacking.message)
      TooLarge(run) =>
        complain(1, "the amounts for {run.family} under {run.plan} are too large to add up")
      io.Error(reason) => complain(2, "{reason}")
    }
  }

  io.with_stdout(add => add(text)) catch e { return complain(3, "the output is incomplete: {e}") }
  0
}
