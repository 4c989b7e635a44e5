// Reads the words, names and numbers on one line of a description, and says where a mistake is.
import scan
import unicode
import ./money { Dollars, Hundredths, Money, Percent }

pub data Mistake { file: Text, line: Int, column: Int, message: Text }

pub fn Mistake.text(self) -> Text { "{@file}:{@line}:{@column}: {@message}" }

// `start` is where the latest thing that was looked for begins, which is where a mistake points.
pub type Line { file: Str, number: Int, scanner: scan.Scanner, pub readonly start: Size = 0 }

const punctuation = ascii_set(",:;#\"$%")
const hash_or_quote = ascii_set("#\"")
const digits = ascii_set("0123456789")

// Returns the lines that have more than a comment on them.
pub fn split(file: Str, text: Str) -> List<Line> {
  var lines = List<Line>()
  for index, source in text.trim_prefix("\u{FEFF}").lines() {
    var line = Line { file, number: index + 1, scanner: scan.new(source) }
    line.refuse_control_characters()
    if not line.is_at_end() { lines.push(line) }
  }

  lines
}

// Names and notes are printed, so they mustn't be able to send commands to a terminal.
fn Line.refuse_control_characters(self) {
  var ahead = copy self
  _ = ahead.scanner.eat_chars_while(c => c == '\t' or not c.is_unsafe_to_print())
  ahead.start = ahead.scanner.offset()
  if not ahead.scanner.is_at_end() { fail ahead.mistake("there's a control character here") }
}

pub fn Line.mistake(self, message: Str) -> Mistake {
  Mistake {
    file: @file,
    line: @number,
    column: scan.position(@scanner.text, @start).column,
    message,
  }
}

// Returns the line with its mistakes pointing at an earlier `start`.
pub fn Line.back_at(self, start: Size) -> Line { Line { ..self, start } }

fn Line.skip_spaces(edit self) {
  _ = @scanner.eat_chars_while(c => c.is_space())
  @start = @scanner.offset()
}

// Whether there's nothing more than a comment left.
fn Line.is_at_end(edit self) -> Bool {
  @skip_spaces()
  @refuse_stray_hash()
  @scanner.peek() is none | some('#')
}

// Refuses the next # unless it begins a comment. Looking ahead puts the blame on the #, and not on
// a word that it cuts short. It stops at a quote, since only a bill's quotes make a note.
fn Line.refuse_stray_hash(self) {
  var ahead = copy self
  _ = ahead.scanner.eat_until_one_of(hash_or_quote)
  ahead.start = ahead.scanner.offset()
  before = ahead.scanner.text_since(0)
  if ahead.scanner.eat("#") and not begins_comment(before, ahead.scanner.rest) {
    fail ahead.mistake("a comment after other words needs a space on each side of its #")
  }
}

// Whether a # begins a comment, given what's on each side of it on its line.
fn begins_comment(before: Str, after: Str) -> Bool {
  (words, space_before) = unicode.split_suffix_where(before, c => c.is_space())
  (space_after, _) = unicode.split_prefix_where(after, c => c.is_space())
  stands_alone = not space_before.is_empty() and (after.is_empty() or not space_after.is_empty())
  words.is_empty() or stands_alone
}

pub fn Line.expect_end(edit self) {
  if not @is_at_end() { fail @mistake("expected the end of the line") }
}

fn is_in_word(c: Char) -> Bool {
  not c.is_space() and not (u8.of(Int(c)) is some(byte) and punctuation.has(byte))
}

// Returns an empty word if there's none here.
fn Line.word(edit self) -> Text {
  @skip_spaces()
  @scanner.eat_chars_while(is_in_word)
}

// Consumes these words if they all come next.
pub fn Line.eat(edit self, phrase: Str) -> Bool {
  @skip_spaces()
  var ahead = copy self
  for wanted in phrase.words() {
    if ahead.word() != wanted { return false }
  }

  @scanner = ahead.scanner
  true
}

pub fn Line.expect_words(edit self, phrase: Str) {
  if not @eat(phrase) { fail @mistake("expected \"{phrase}\"") }
}

pub fn Line.eat_symbol(edit self, symbol: Str) -> Bool {
  @skip_spaces()
  @scanner.eat(symbol)
}

pub fn Line.expect_symbol(edit self, symbol: Str) {
  if not @eat_symbol(symbol) { fail @mistake("expected \"{symbol}\"") }
}

// Pasted text can have invisible characters, other kinds of space, and accents that are characters
// of their own. This gives one spelling to names that differ only in those, and so look the same.
pub fn standard_name(typed: Str) -> Text {
  var visible = ""
  for c in typed.chars {
    if not unicode.is_default_ignorable(c) { visible.push_char(c) }
  }

  unicode.nfc(unicode.words(visible).join(" "))
}

fn Line.as_name(self, typed: Str, what: Str) -> Text {
  name = standard_name(typed)
  if name.is_empty() { fail @mistake("expected the name of {what}") }
  name
}

// Reads one word. `what` says what it's the name of, as in "a counter".
pub fn Line.name(edit self, what: Str) -> Text {
  typed = @word()
  @as_name(typed, what)
}

// The mistake of a name that should have been one of `known`.
pub fn Line.unknown_name(self, name: Str, what: Str, known: [Text]) -> Mistake {
  choices = if known.is_empty() { "none is declared" } else { "try {known.join(", ")}" }
  @mistake("\"{name}\" isn't {what} ({choices})")
}

// Reads a name that has to be one of `known`, and returns its position there.
pub fn Line.choice(edit self, what: Str, known: [Text]) -> Size {
  claim if succeeds { result < known.size }

  name = @name(what)
  known.find(name) else fail @unknown_name(name, what, known)
}

// Reads names with commas between them, none of them twice. Before the next one is read, `visit`
// gets each, with the line as it points at that name.
pub fn Line.names<E>(edit self, what: Str, visit: fn(Str, Line) fails E) -> List<Text> {
  claim if succeeds { result.size > 0 }

  var names = List<Text>()
  loop {
    name = @name(what)
    if names.has(name) { fail @mistake("\"{name}\" is listed twice") }
    visit(name, self)
    names.push(name)
    if not @eat_symbol(",") { return names }
  }
}

// Reads names with commas between them, each of which has to be one of `known`.
pub fn Line.choices(edit self, what: Str, known: [Text]) -> List<Text> {
  claim if succeeds { result.size > 0 }
  claim if succeeds {
    every name in result { known.has(name) }
  }

  @names(what, (name, place) => {
    if not known.has(name) { fail place.unknown_name(name, what, known) }
  })
}

// Reads the rest of the line as a name, which may have spaces in it.
pub fn Line.title(edit self, what: Str) -> Text {
  @skip_spaces()
  typed = @scanner.eat_until('#')
  @refuse_stray_hash()
  @as_name(typed, what)
}

// Reads an amount such as $1,500 or $19.99.
pub fn Line.money(edit self) -> Money {
  has_sign = @eat_symbol("$")
  written = @scanner.eat_chars_while(c => c == ',' or is_in_word(c))
  if not has_sign or not is_well_written(written) {
    fail @mistake("expected an amount, such as $1,500 or $19.99")
  }

  Dollars.read(written.replace(",", "")) else fail @mistake("this amount is too large")
}

// Commas and cents have to be in their usual places, so that $1,50 or $1.500 is never guessed at.
fn is_well_written(amount: Str) -> Bool {
  (dollars, cents) = amount.cut('.')
  plain = dollars.replace(",", "")
  is_whole_part(plain)
    and (dollars == plain or dollars == plain.with_commas())
    and (cents is none or (cents is some(two) and two.size == 2 and is_digits(two)))
}

// A zero in front is most likely what's left of a slip, as in $0,100 for $10,100 or 05% for 0.5%.
fn is_whole_part(text: Str) -> Bool { is_digits(text) and (text == "0" or text[0] != '0') }

fn is_digits(text: Str) -> Bool { not text.is_empty() and text.bytes.all(b => digits.has(b)) }

// Reads a percentage such as 20% or 12.5%.
pub fn Line.percent(edit self) -> Percent {
  written = @word()
  (whole, places) = written.cut('.')
  if is_whole_part(whole)
      and (places is none or (places is some(few) and few.size <= 2 and is_digits(few)))
      and Hundredths.read(written) is some(number)
      and Percent.of(number) is some(percent)
      and @scanner.eat("%") {
    return percent
  }

  fail @mistake(
    "expected a percentage from 0% to 100%, with at most two decimal places, such as 20% or 0.5%"
  )
}

// Reads a number that has only digits. `what` says what it should be, as in "a day of the month".
pub fn Line.whole_number(edit self, what: Str) -> Int {
  claim if succeeds { result >= 0 }

  written = @word()
  if not is_digits(written) { fail @mistake("expected {what}") }
  written.to_int() else fail @mistake("this number is too large")
}

// A year with fewer digits, or a zero in front, has most likely lost one, as in 202 for 2027.
pub fn Line.year(edit self) -> Int {
  claim if succeeds { 1000 <= result <= 9999 }

  year = @whole_number("a year, such as 2027")
  written = @scanner.text_since(@start)
  if written.size == 4 and 1000 <= year <= 9999 { return year }
  fail @mistake("a year has exactly four digits, from 1000 to 9999")
}

// Reads text in double quotes, if that's what comes next.
pub fn Line.quoted(edit self) -> Text? {
  if not @eat_symbol("\"") { return none }
  text = @scanner.eat_until('"').words().list().join(" ")
  if not @scanner.eat("\"") { fail @mistake("this quote is never closed") }
  @refuse_stray_hash()
  text
}
