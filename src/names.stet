// Comparing the names of categories and subawards, which people both type and paste.
import unicode

// Two names are the same if they differ only in case, spacing or typography.
pub fn key(name: Str) -> Text {
  var plain = ""
  for char in unicode.nfkc(name).chars {
    if not unicode.is_default_ignorable(char) { plain.push_char(as_typed(char)) }
  }

  unicode.name_key(unicode.words(plain).join(" "))
}

// Undoes a word processor's curly quotes and dashes.
fn as_typed(char: Char) -> Char {
  match char {
    '\u{2018}' | '\u{2019}' | '\u{2bb}' | '\u{2bc}' => '\''
    '\u{201c}' | '\u{201d}' => '"'
    '\u{2010}'..='\u{2015}' | '\u{2212}' => '-'
    else => char
  }
}
