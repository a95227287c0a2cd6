// Comparing the names of categories, groups and subawards, which people both type and paste.
//
// Two spellings with one key are one name. Two names with one outline are look-alikes, and only
// their author knows whether they're meant to be the same.
import unicode

pub type Name {
  pub readonly spelling: Text,
  pub readonly key: Text,
  other_keys: Set<Text>,  // what else it could be taken for, which is nearly always nothing
}

const iota_subscript = "\u{345}"

// Greek's iota subscript is a letter in a key, as it is in capitals, and may also be left off as an
// accent.
pub fn Name.new(take spelling: Text) -> Name {
  var other_keys = Set<Text>()
  letters = unicode.nfd(spelling)
  if letters.contains(iota_subscript) { other_keys.add(key(letters.replace(iota_subscript, ""))) }
  Name { key: key(spelling), spelling, other_keys }
}

// The keys that the name could be taken for, beginning with its own.
fn Name.readings(self) -> List<Str> {
  var all: List<Str> = [@key]
  for other in @other_keys { all.push(other) }
  all
}

// Takes in another spelling of the same name, which may have a reading of its own.
pub fn Name.merge(edit self, other: Name) {
  require other.key == @key

  @other_keys.add_all(other.other_keys)
}

pub const look_alike_advice = "Spell them alike, or give it another name"

// Finds the names that another one looks like. Each outline stays with the first name that had it.
pub type LookAlikes { by_outline: Map<Text, Name> = Map() }

pub fn LookAlikes.new() -> LookAlikes { LookAlikes {} }

// Adds the name, and returns an earlier one that looks like it but isn't the same, if there is one.
pub fn LookAlikes.add(edit self, name: Name) -> Name? {
  var look_alike: Name? = none
  for reading in name.readings() {
    first = @by_outline.get_or_insert_by(outline(reading), () => name)
    if first.key != name.key and look_alike is none { look_alike = first }
  }

  look_alike
}

// A name may look like one other name as a whole, or each of its words may look like one.
pub type Likeness = whole(key: Text) | word_by_word

pub fn LookAlikes.likeness_of(self, name: Name) -> Likeness? {
  for reading in name.readings() {
    if @by_outline.get(outline(reading)) is some(other) { return :whole(other.key) }
    if reading.split(' ').all(word => @by_outline.has(outline(word))) { return :word_by_word }
  }

  none
}

// Two names are the same if they differ only in case, spacing or typography.
pub fn key(name: Str) -> Text {
  // NFKC would make a lone acute, in either of its codes, into a space with an accent on it.
  straightened = name.replace("\u{b4}", "'").replace("\u{1ffd}", "'")
  var plain = ""
  for char in unicode.nfkc(straightened).chars {
    if not unicode.is_default_ignorable(char) { plain.push_char(as_typed(char)) }
  }

  unicode.name_key(unicode.words(plain).join(" "))
}

// Undoes a word processor's curly quotes and dashes, and a keyboard's stand-in for an apostrophe.
fn as_typed(char: Char) -> Char {
  match char {
    '\u{2018}' | '\u{2019}' | '\u{2bb}' | '\u{2bc}' | '`' => '\''
    '\u{201c}' | '\u{201d}' => '"'
    '\u{2010}'..='\u{2015}' | '\u{2212}' => '-'
    else => char
  }
}

fn outline(name_key: Str) -> Text { without_accents(without_punctuation(name_key)) }

const dotless_i = '\u{131}'

// The dot on an i is an accent too, which Turkish may leave off. Other scripts keep their marks,
// which may be vowels or make another consonant.
pub fn without_accents(name_key: Str) -> Text {
  var kept = "", takes_accents = false
  for char in unicode.nfd(name_key).chars {
    is_mark = unicode.category(char).label[0] == 'M'
    if not is_mark {
      takes_accents = unicode.script(char) is :latin | :greek | :cyrillic
    }

    if is_mark and takes_accents { continue }
    kept.push_char(if char == dotless_i { 'i' } else { char })
  }

  kept
}

// Spaces go too. Symbols stay, since "equipment<5k" is no slip for "equipment>5k".
pub fn without_punctuation(name_key: Str) -> Text {
  var kept = ""
  for char in name_key.chars {
    if is_letter_mark_number_or_symbol(char) { kept.push_char(char) }
  }

  kept
}

// Unicode's marks are what goes on a letter, such as an accent or a vowel sign.
fn is_letter_mark_number_or_symbol(char: Char) -> Bool {
  unicode.category(char).label[0] is 'L' | 'M' | 'N' | 'S'
}
