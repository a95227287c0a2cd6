// Reads the words of one line, from left to right.
import unicode
import ./days { Day, Span }
import ./money { Amount, Percent }

// What's wrong with the input, in words for the user.
pub data Mistake { message: Text }

pub fn refuse(take message: Text) -> Mistake { Mistake { message } }

// `quoted` has the positions of the words that were in quotes.
pub type Fields { words: List<Text>, quoted: Set<Int>, at: Size = 0 }

pub fn Fields.new(line: Str) -> Fields {
  // What looks like the next line would become part of this one's comment, or of its list.
  if line.trim_end().chars.any(is_line_break) {
    fail Mistake {
      message: "this has a line break that isn't LF or CR LF. Save the file with one of those",
    }
  }

  var words = List<Text>(), quoted = Set<Int>(), rest = unicode.trim(line)
  while not rest.is_empty() and not rest.starts_with("#") {
    (word, after) = first_word(rest)
    if is_straight_quote(rest[0]) { quoted.add(words.size) }
    words.push(word)
    rest = unicode.trim(after)
  }

  Fields { words, quoted }
}

// Returns the word, and what follows it. Quotes count only around a whole word, so that two
// apostrophes can't hide what's between them.
fn first_word(text: Str) -> (Str, Str) {
  if is_straight_quote(text[0]) {
    (word, some(after)) = text[1..].cut(text[0]) else fail stray_quote()
    if after.chars.first() is some(next) and not next.is_space() { fail stray_quote() }
    return (word, after)
  }

  if text.chars.first() is some(opening) and is_curly_quote(opening) {
    fail Mistake {
      message: `put a name in straight double quotes, as in "Lake State", and not in curly ones`,
    }
  }

  (word, after) = unicode.split_prefix_where(text, char => not char.is_space())
  if word.has('"') or word.has('\'') { fail stray_quote() }
  (word, after)
}

fn stray_quote() -> Mistake {
  Mistake {
    message: "a quote isn't closed, or is inside a word. "
      + `Put a name with an apostrophe in double quotes, as in "O'Hara"`,
  }
}

fn is_straight_quote(byte: u8) -> Bool { byte is '"' | '\'' }

fn is_curly_quote(char: Char) -> Bool { char is '\u{2018}'..='\u{201f}' | '\u{ab}' | '\u{bb}' }

fn is_line_break(char: Char) -> Bool {
  char is '\r' | '\u{b}' | '\u{c}' | '\u{85}' | '\u{2028}' | '\u{2029}'
}

pub fn Fields.is_done(self) -> Bool { @at >= @words.size }

pub fn Fields.word(edit self, wanted: Str) -> Text {
  word = @words.get(@at) else fail Mistake { message: "expected {wanted}, but the line ends" }
  if unicode.trim(word).is_empty() { fail unexpected(wanted, word) }
  @at += 1
  word
}

pub fn unexpected(wanted: Str, found: Str) -> Mistake {
  Mistake { message: "expected {wanted}, but found \"{found}\"" }
}

// Whether this word is still to come.
pub fn Fields.has(self, keyword: Str) -> Bool { @words[@at..].any(word => word == keyword) }

// The words still to come that aren't in quotes.
pub fn Fields.unquoted(self) -> List<Text> {
  var found = List<Text>()
  for at in @at..@words.size {
    if not @quoted.has(at) { found.push(@words[at]) }
  }

  found
}

// Takes the next word only if it's this one.
pub fn Fields.accept(edit self, keyword: Str) -> Bool {
  is_next = @words.get(@at) == keyword
  if is_next { @at += 1 }
  is_next
}

pub fn Fields.end(self) {
  if @words.get(@at) is some(word) { fail unexpected("the end of the line", word) }
}

pub fn Fields.amount(edit self) -> Amount {
  wanted = "an amount such as 1,250.00"
  word = @word(wanted)
  money.parse_amount(word) else fail unexpected(wanted, word)
}

pub fn Fields.percent(edit self) -> Percent {
  wanted = "a percentage such as 54.5%, with at most four decimal places"
  word = @word(wanted)
  money.parse_percent(word) else fail unexpected(wanted, word)
}

fn Fields.day(edit self) -> Day {
  wanted = "a date such as 2027-07-01"
  word = @word(wanted)
  days.parse_day(word) else fail unexpected(wanted, word)
}

fn Fields.day_after(edit self, keyword: Str) -> Day {
  wanted = "\"{keyword}\" and a date"
  word = @word(wanted)
  if word != keyword { fail unexpected(wanted, word) }
  @day()
}

fn Fields.last_day(edit self, first: Day) -> Day {
  last = @day_after("to")
  if last < first {
    fail Mistake { message: "{days.date(last)} is before {days.date(first)}" }
  }

  last
}

// Reads `from DATE to DATE` or `on DATE`.
pub fn Fields.span(edit self) -> Span {
  if @accept("on") {
    day = @day()
    return Span { first: day, last: day }
  }

  first = @day_after("from")
  Span { first, last: @last_day(first) }
}

// Reads `from DATE`, which may be followed by `to DATE`.
pub fn Fields.open_span(edit self) -> (Day, Day?) {
  first = @day_after("from")
  (first, if @is_done() { none } else { @last_day(first) })
}
