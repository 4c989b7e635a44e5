// Finds names that differ only in upper and lower case.
import unicode
import ./lines { Line, Mistake }

// In Turkish, the capital of i is İ, and I is the capital of ı. No one key can match I with both i
// and ı, and still keep those two apart, so a name has a key for each casing.
type Casing = usual | turkish

fn Casing.key(self, name: Str) -> Text {
  match self {
    :usual => unicode.name_key(name)
    :turkish => unicode.name_key(name.replace("İ", "i").replace("I", "ı"))
  }
}

// The names that have been seen. `first` has the earliest of them under each caseless key.
pub type Spellings { first: Map<(Casing, Text), Text> }

pub fn Spellings.new() -> Spellings { Spellings { first: Map() } }

// Returns the earlier names that differ from this one only in case, at most one for each casing.
pub fn Spellings.add(edit self, name: Str) -> List<Text> {
  var others = List<Text>()
  for casing in Casing.all {
    earlier = @first.get_or_insert((casing, casing.key(name)), name)
    if earlier != name { others.push(earlier) }
  }

  others
}

pub fn case_clash(line: Line, name: Str, other: Str) -> Mistake {
  line.mistake(
    "\"{name}\" differs from \"{other}\" only in upper and lower case, so spell them the same"
  )
}
