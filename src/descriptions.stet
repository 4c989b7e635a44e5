// Reads all the files of a run into plans and families, which share the same kinds of care.
import ./families { Family }
import ./known_counters { KnownCounters }
import ./lines { Line }
import ./plans { Plan }
import ./spellings { Spellings, case_clash }

pub data Source { name: Text, text: Text }

pub data Description { plans: List<Plan>, families: List<Family> }

type Subject = plan | family

// A heading, and the lines down to the next heading, `care` line or end of a file.
type Block { subject: Subject, name: Text, heading: Line, body: List<Line> = [] }

// The kinds of care that have been declared.
type Care { kinds: Set<Text> = Set(), spellings: Spellings = Spellings() }

pub fn read(sources: [Source]) -> Description {
  // The blocks are read last, so that care can be declared anywhere, in any of the files.
  var care = Care {}, blocks = List<Block>()
  for source in sources { outline(source, edit care, edit blocks) }

  kinds = care.kinds.keys()
  var all_plans = List<Plan>(), drafts = List<families.Draft>(), seen = Set<(Subject, Text)>()
  for Block { subject, name, heading, body } in blocks {
    if not seen.add((subject, name)) {
      fail heading.mistake("there's already a {subject.name} called \"{name}\"")
    }

    match subject {
      :plan => all_plans.push(plans.read(name, heading, body, kinds))
      :family => drafts.push(families.read(name, heading, body, kinds))
    }
  }

  counters = KnownCounters(all_plans)
  var all_families = List<Family>()
  for draft in take drafts { all_families.push(draft.finish(counters)) }

  Description { plans: all_plans, families: all_families }
}

// Adds the file's kinds of care and its blocks to those found so far.
fn outline(source: Source, edit care: Care, edit blocks: List<Block>) {
  from source

  var is_in_block = false
  for written in lines.split(source.name, source.text) {
    var line = copy written
    if line.eat("care") {
      _ = line.names("a kind of care", (kind, place) => care.declare(kind, place))
      line.expect_end()
      is_in_block = false
    } else if eat_subject(edit line) is some(subject) {
      name = line.title("a {subject.name}")
      blocks.push(Block { subject, name, heading: line })
      is_in_block = true
    } else if is_in_block {
      blocks[blocks.size - 1].body.push(written)
    } else {
      fail line.mistake("expected care, plan or family")
    }
  }
}

// If Office were another kind than office, its bills would quietly go to "anything else".
fn Care.declare(edit self, kind: Str, line: Line) {
  if @spellings.add(kind).first() is some(earlier) { fail case_clash(line, kind, earlier) }
  @kinds.add(kind)
}

fn eat_subject(edit line: Line) -> Subject? {
  for subject in Subject.all {
    if line.eat("{subject.name} pays") {
      fail line.mistake("this clause has to be on a line that begins \"stage NAME:\"")
    }

    if line.eat(subject.name) { return subject }
  }

  none
}
