fn line(text: Str) -> Line { split("test", text)[0] }

fn read_money(text: Str) -> Money {
  var reading = line(text)
  reading.money()
}

fn read_percent(text: Str) -> Percent {
  var reading = line(text)
  reading.percent()
}

expect read_money("$0") == 0
expect read_money("$1500") == 1500
expect read_money("$1,234,567.89 per person") == 1_234_567.89
expect read_money("$92,233,720,368,547,758.07").units == Int.max_value()

expect read_money("$92,233,720,368,547,758.08") fails Mistake {
  message: "this amount is too large",
  ..,
}

test "an amount that could be misread is refused" {
  text =
    each("5", "$", "$ 5", "$-5", "$+5", "$1,50", "$,150", "$1.5", "$1.500", "$.50", "$1e3", "$5k")
  expect read_money(text) fails Mistake {
    column: 1,
    message: "expected an amount, such as $1,500 or $19.99",
    ..,
  }
}

test "an amount reads back as it's shown" (amount: Money) {
  expect read_money(money.show(amount)) == amount
}

expect read_percent("100%") == 100
expect read_percent("12.5%") == 12.5

expect read_percent(each("20", "20 %", "%", "-0%", "1e1%", "100.01%", "33.333%")) fails Mistake {
  ..,
}

test "an amount that has lost a digit or a point is refused" {
  expect read_money(each("$0,100", "$00,000", "$050")) fails Mistake { column: 1, .. }
}

test "a percentage that has lost a digit or a point, or has three places, is refused" {
  expect read_percent(each(".5%", "5.%", "05%", "1.000%")) fails Mistake { column: 1, .. }
}

// Every text of up to this many characters that these can make.
fn all_texts(characters: [Text], most: Int) -> List<Text> {
  if most == 0 { return [""] }
  [Text("")] + all_texts(characters, most - 1).flat_map(text => characters.map(c => "{text}{c}"))
}

// The numbers of up to this many digits that 0 and 1 can make.
fn all_numbers(most: Int) -> List<Int> {
  all_texts(["0", "1"], most).filter_map(text => text.to_int())
}

test "an amount is read just if it's how someone would write that amount" {
  var cents_for = Map<Text, Int>()
  for dollars in all_numbers(8) {
    for start in ["{dollars}", dollars.with_commas()] {
      cents_for[start] = 100 * dollars
      for cents in all_numbers(2) {
        cents_for["{start}.{cents.zero_pad(2)}"] = 100 * dollars + cents
      }
    }
  }

  for text in all_texts(["0", "1", ",", "."], 8) {
    cents = some(Int(read_money("${text}").units)) catch _ { none }
    expect (text, cents) == (text, cents_for.get(text))
  }
}

test "a percentage is read just if it's how someone would write that percentage" {
  var units_for = Map<Text, Int>()
  for units in 0..=10_000 {
    (whole, places) = (units / 100, units % 100)
    units_for["{whole}.{places.zero_pad(2)}"] = units
    if places % 10 == 0 { units_for["{whole}.{places / 10}"] = units }
    if places == 0 { units_for["{whole}"] = units }
  }

  for text in all_texts(["0", "1", ",", "."], 7) {
    units = some(Int(read_percent("{text}%").units)) catch _ { none }
    expect (text, units) == (text, units_for.get(text))
  }
}

test "blank lines and comments are left out, and the rest keep their numbers" {
  expect split("test", "\u{FEFF}# a\r\n\r\n b # c\r\n\t\nd").map(each_line => each_line.number)
    == [3, 5]
}

test "a control character is refused" {
  expect split("test", "fine\nné \u{1b}[2J") fails Mistake { line: 2, column: 4, .. }
}

test "a phrase is eaten whole or not at all" {
  var reading = line("per  person fortnight")
  expect not reading.eat("per person for")
  expect reading.eat("per person")
  expect reading.expect_end() fails Mistake { column: 13, .. }
}

test "names may be in any script, and can't repeat" {
  var reading = line("José,out-of-pocket , 美"), repeating = line("a, b, a")
  expect reading.names("a person", (_, _) => {}) == ["José", "out-of-pocket", "美"]
  expect repeating.names("a person", (_, _) => {}) fails Mistake {
    column: 7,
    message: "\"a\" is listed twice",
    ..,
  }
}

test "a title runs to the comment" {
  var reading = line("The  Parks, 2027 # of four")
  expect reading.title("a family") == "The Parks, 2027"
}

fn read_title(text: Str) -> Text {
  var reading = line(text)
  reading.title("a plan")
}

test "a title is its words up to a lone #, and is refused if one of those has a # in it" {
  for ending in all_texts(["a", "#", "\"", " ", "\t", "\u{A0}"], 6) {
    text = "a{ending}"
    words = unicode.words(text)
    kept = words[..words.find("#") else words.size].join(" ")
    title = some(read_title(text)) catch _ { none }
    expect (text, title) == (text, if kept.contains("#") { none } else { some(kept) })
  }
}

test "a line that begins with # is a comment, whatever follows" {
  indent = each("", "  ", "\t", "\u{A0}", "\u{FEFF}")
  for comment in all_texts(["a", "#", "\"", " "], 4) {
    expect split("test", "{indent}#{comment}\r\n").is_empty()
  }
}
