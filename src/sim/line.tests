fn line() -> Line { Line { number: 3, words: [] } }

test "comments and blank lines are skipped but counted" {
  expect split_lines("# intro\r\n\r\n  seed 4 # lucky")
    == [Line { number: 3, words: ["seed", "4"] }]
}

test "times are whole milliseconds, up to a year" {
  expect line().duration("1.5s") == 1500ms
  expect line().duration("365d") == 365 * 24h
  expect line().duration(each("5", "-1ms", "1500us", "366d")) fails Mistake { line_number: 3, .. }
}

test "percentages run from 0 to 100" {
  expect line().percent("0%") == 0 and line().percent("100%") == 100
  expect line().percent(each("5", "-1%", "101%", "%")) fails Mistake { .. }
}

test "a name can't confuse the report" {
  expect line().name("zürich-2") == "zürich-2"
  expect line().name(each("a,b", "f(x)", "$x", "a{Char(u8(27))}")) fails Mistake { .. }
}
