// Reads all the files of a run into plans and families, which share the same kinds of care.
import ./families { Family }
import ./lines { Line }
import ./plans { Plan }

pub data Source { name: Text, text: Text }

pub data Description { plans: List<Plan>, families: List<Family> }

type Subject = plan | family

// A heading, and the lines down to the next heading, `care` line or end of a file.
type Block { subject: Subject, name: Text, heading: Line, body: List<Line> = [] }

pub fn read(sources: [Source]) -> Description {
  // The blocks are read last, so that care can be declared anywhere, in any of the files.
  var care = List<Text>(), blocks = List<Block>()
  for source in sources { outline(source, edit care, edit blocks) }

  var description = Description { plans: [], families: [] }, seen = Set<(Subject, Text)>()
  for Block { subject, name, heading, body } in blocks {
    if not seen.add((subject, name)) {
      fail heading.mistake("there's already a {subject.name} called \"{name}\"")
    }

    match subject {
      :plan => description.plans.push(plans.read(name, heading, body, care))
      :family => description.families.push(families.read(name, heading, body, care))
    }
  }

  description
}

// Adds the file's kinds of care and its blocks to those found so far.
fn outline(source: Source, edit care: List<Text>, edit blocks: List<Block>) {
  from source

  var is_in_block = false
  for written in lines.split(source.name, source.text) {
    var line = copy written
    if line.eat("care") {
      for kind in line.names("a kind of care") { _ = care.push_unique(kind) }
      line.expect_end()
      is_in_block = false
    } else if eat_subject(edit line) is some(subject) {
      name = line.title("a {subject.name}")
      blocks.push(Block { subject, name, heading: line })
      is_in_block = true
    } else if is_in_block {
      blocks[blocks.size - 1].body.push(written)
    } else {
      fail line.mistake("expected care, plan or family")
    }
  }
}

fn eat_subject(edit line: Line) -> Subject? {
  for subject in Subject.all {
    if line.eat("{subject.name} pays") {
      fail line.mistake("this clause has to be on a line that begins \"stage NAME:\"")
    }

    if line.eat(subject.name) { return subject }
  }

  none
}
