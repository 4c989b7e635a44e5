// Takes a text to its statements, for the tests of several modules.
import ./descriptions { Source }
import ./families { Family }
import ./statements { Statement }

// The text's first family, and its statement under each of the text's plans.
pub data Run { family: Family, statements: List<Statement> }

pub fn of(text: Str) -> Run {
  description = descriptions.read([Source { name: "test", text }])
  family = description.families[0]
  Run { family, statements: description.plans.map(plan => statements.run(plan, family)) }
}
