// Comparing the names of categories and subawards, which people both type and paste.
import unicode

// Two names are the same if they differ only in case, spacing or typography.
pub fn key(name: Str) -> Text {
  // NFKC would make a lone acute, in either of its codes, into a space with an accent on it.
  straightened = name.replace("\u{b4}", "'").replace("\u{1ffd}", "'")
  var plain = ""
  for char in unicode.nfkc(straightened).chars {
    if not unicode.is_default_ignorable(char) { plain.push_char(as_typed(char)) }
  }

  unicode.name_key(unicode.words(plain).join(" "))
}

// Undoes a word processor's curly quotes and dashes, and a keyboard's stand-in for an apostrophe.
fn as_typed(char: Char) -> Char {
  match char {
    '\u{2018}' | '\u{2019}' | '\u{2bb}' | '\u{2bc}' | '`' => '\''
    '\u{201c}' | '\u{201d}' => '"'
    '\u{2010}'..='\u{2015}' | '\u{2212}' => '-'
    else => char
  }
}

const iota_subscript = "\u{345}"

// The keys that a name could be taken for, which is nearly always just its own. But Greek's iota
// subscript is a letter in a key, as it is in capitals, and may also be left off as an accent.
pub fn readings(name: Str) -> List<Text> {
  letters = unicode.nfd(name)
  if not letters.contains(iota_subscript) { return [key(name)] }
  [key(name), key(letters.replace(iota_subscript, ""))]
}

// If two keys have one outline, only their author knows whether they're the same.
pub fn outline(name_key: Str) -> Text { without_accents(without_punctuation(name_key)) }

const dotless_i = '\u{131}'

// The dot on an i is an accent too, which Turkish may leave off. Other scripts keep their marks,
// which may be vowels or make another consonant.
pub fn without_accents(name_key: Str) -> Text {
  var kept = "", takes_accents = false
  for char in unicode.nfd(name_key).chars {
    is_mark = unicode.category(char).label[0] == 'M'
    if not is_mark {
      takes_accents = unicode.script(char) is :latin | :greek | :cyrillic
    }

    if is_mark and takes_accents { continue }
    kept.push_char(if char == dotless_i { 'i' } else { char })
  }

  kept
}

// Spaces go too. Symbols stay, since "equipment<5k" is no slip for "equipment>5k".
pub fn without_punctuation(name_key: Str) -> Text {
  var kept = ""
  for char in name_key.chars {
    if is_letter_digit_or_symbol(char) { kept.push_char(char) }
  }

  kept
}

// The M in a Unicode category's label is for accents and other marks on a letter.
fn is_letter_digit_or_symbol(char: Char) -> Bool {
  unicode.category(char).label[0] is 'L' | 'M' | 'N' | 'S'
}
