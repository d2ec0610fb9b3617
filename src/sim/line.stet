// One line of a scenario file, and the kinds of word that it can hold.
import time
import ./network { Percent }

// Times are added together, so each has to be far from the largest Duration.
const max_duration = 365 * 24h

pub data Mistake { line_number: Int, message: Text }
pub data Line { number: Int, words: List<Str> }

// Leaves out blank lines, and comments, which begin with a `#` at the start of a word.
pub fn split_lines(text: Str) -> List<Line> {
  var lines = List<Line>()
  for index, source in text.lines() {
    if is_blank_or_comment(source) { continue }
    lines.push(Line { number: index + 1, words: words_before_comment(source) })
  }

  lines
}

// Words are split only at ASCII spaces, so a `#` that's indented with another kind, such as a
// no-break space, isn't at the start of a word. So a whole line is judged before it's split.
fn is_blank_or_comment(source: Str) -> Bool { source.cut('#').0.is_blank() }

fn words_before_comment(source: Str) -> List<Str> {
  var words = source.words().list()
  if words.find_where(word => word.starts_with("#")) is some(comment) { words.truncate(comment) }
  words
}

pub fn Line.mistake(self, take message: Text) -> Mistake {
  Mistake { line_number: @number, message }
}

pub fn is_valid_duration(duration: Duration) -> Bool {
  0s <= duration <= max_duration and duration.round_down(1ms) == duration
}

pub fn Line.duration(self, word: Str) -> Duration {
  if time.parse_duration(word) is some(duration) and is_valid_duration(duration) { return duration }
  fail @mistake("`{word}` isn't a time such as 250ms or 2s, in whole milliseconds up to a year")
}

pub fn Line.percent(self, word: Str) -> Percent {
  if word.strip_suffix("%")?.to_int() is some(number) and 0 <= number <= 100 { return number }
  fail @mistake("`{word}` isn't a whole percentage from 0% to 100%")
}

// The report prints names as they are, so they can't hold its punctuation or control characters.
pub fn Line.name(self, word: Str) -> Text {
  if word.char_list().any(c => c.is_unsafe_to_print() or c is '(' | ')' | ',' | '$') {
    fail @mistake(
      "`{word}` can't be a name or a value: it has one of ( ) , $ or a control character"
    )
  }

  word
}
