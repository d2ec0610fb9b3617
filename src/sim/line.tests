fn line() -> Line { Line { number: 3, words: [] } }

test "comments and blank lines are skipped but counted" {
  expect split_lines("# intro\r\n\r\n  seed 4 # lucky")
    == [Line { number: 3, words: ["seed", "4"] }]
}

test "times are whole milliseconds, up to a year" {
  expect line().duration("1.5s") == 1500ms
  expect line().duration("365d") == 365 * 24h
  expect line().duration(each("5", "-1ms", "1500us", "366d")) fails Mistake { line_number: 3, .. }
}

test "percentages run from 0 to 100" {
  expect line().percent("0%") == 0 and line().percent("100%") == 100
  expect line().percent(each("5", "-1%", "101%", "%")) fails Mistake { .. }
}

test "a name can't confuse the report" {
  expect line().name("zürich-2") == "zürich-2"
  expect line().name(each("a,b", "f(x)", "$x", "a{Char(u8(27))}")) fails Mistake { .. }
}

table Piece | text: Str {
  letter    | "a"
  parameter | "$"
  accent    | "é"
  hash      | "#"
}

table Gap | text: Str {
  space   | " "
  tab     | "\t"
  wide    | "   "
}

test "every word before a comment is kept whole" (
  endings: List<(Gap, List<Piece>)>,
  comment: (Gap, List<Piece>)?,
) {
  var source = "call", words: List<Text> = ["call"]
  for (gap, pieces) in endings {
    word = "/{pieces.map(piece => piece.text).join("")}"
    source.add("{gap.text}{word}")
    words.push(word)
  }

  if comment is some((gap, pieces)) {
    source.add("{gap.text}#{pieces.map(piece => piece.text).join("")} more words")
  }

  expect split_lines(source).map(each => each.words.join(" ")) == [words.join(" ")]
}

test "a line may be indented with any kind of space, if it's blank or a comment" {
  expect split_lines("{each("", "\t", "\u{a0}", "\u{3000} ")}{each("", "#", "# a#b c")}") == []
}
