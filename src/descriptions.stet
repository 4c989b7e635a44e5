// Reads all the files of a run into plans and families, which share the same kinds of care.
import ./families { CreditLine, Family }
import ./lines { Line }
import ./plans { Plan }
import ./spellings { Spellings, case_clash }

pub data Source { name: Text, text: Text }

pub data Description { plans: List<Plan>, families: List<Family> }

type Subject = plan | family

// A heading, and the lines down to the next heading, `care` line or end of a file.
type Block { subject: Subject, name: Text, heading: Line, body: List<Line> = [] }

// The kinds of care that have been declared.
type Care { kinds: Set<Text> = Set(), spellings: Spellings = Spellings() }

// Maps each name that differs from another only in case to one such other.
fn other_spellings(names: [Text]) -> Map<Text, Text> {
  var spellings = Spellings(), others = Map<Text, Text>()
  for name in names {
    for earlier in spellings.add(name) {
      others[name] = earlier
      others[earlier] = name
    }
  }

  others
}

pub fn read(sources: [Source]) -> Description {
  // The blocks are read last, so that care can be declared anywhere, in any of the files.
  var care = Care {}, blocks = List<Block>()
  for source in sources { outline(source, edit care, edit blocks) }

  kinds = care.kinds.keys()
  var description = Description { plans: [], families: [] }, seen = Set<(Subject, Text)>()
  var credit_lines = List<CreditLine>()
  for Block { subject, name, heading, body } in blocks {
    if not seen.add((subject, name)) {
      fail heading.mistake("there's already a {subject.name} called \"{name}\"")
    }

    match subject {
      :plan => description.plans.push(plans.read(name, heading, body, kinds))
      :family =>
        description.families.push(families.read(name, heading, body, kinds, edit credit_lines))
    }
  }

  check_credits(credit_lines, description.plans)
  description
}

// Each plan ignores a counter or a limit that it doesn't have, so a slip in a credit would quietly
// do nothing.
fn check_credits(credit_lines: [CreditLine], all_plans: [Plan]) {
  known = Set.of(all_plans.flat_map(plan => plan.counter_names())).keys()
  clashes = other_spellings(known)
  lifelong = Set.of(all_plans.flat_map(plan => plan.lifelong_counter_names()))
  for credit in credit_lines {
    var line = copy credit.counters
    _ = line.names("a counter", (counter, place) => {
      _ = place.position_of(counter, "a counter of any plan", known)
      if clashes.get(counter) is some(other) { fail case_clash(place, counter, other) }
      if credit.is_for_life and not lifelong.has(counter) {
        fail place.mistake("\"{counter}\" has no limit for life in any plan")
      }
    })
  }
}

// Adds the file's kinds of care and its blocks to those found so far.
fn outline(source: Source, edit care: Care, edit blocks: List<Block>) {
  from source

  var is_in_block = false
  for written in lines.split(source.name, source.text) {
    var line = copy written
    if line.eat("care") {
      _ = line.names("a kind of care", (kind, place) => care.declare(kind, place))
      line.expect_end()
      is_in_block = false
    } else if eat_subject(edit line) is some(subject) {
      name = line.title("a {subject.name}")
      blocks.push(Block { subject, name, heading: line })
      is_in_block = true
    } else if is_in_block {
      blocks[blocks.size - 1].body.push(written)
    } else {
      fail line.mistake("expected care, plan or family")
    }
  }
}

// If Office were another kind than office, its bills would quietly go to "anything else".
fn Care.declare(edit self, kind: Str, line: Line) {
  if @spellings.add(kind).first() is some(earlier) { fail case_clash(line, kind, earlier) }
  @kinds.add(kind)
}

fn eat_subject(edit line: Line) -> Subject? {
  for subject in Subject.all {
    if line.eat("{subject.name} pays") {
      fail line.mistake("this clause has to be on a line that begins \"stage NAME:\"")
    }

    if line.eat(subject.name) { return subject }
  }

  none
}
