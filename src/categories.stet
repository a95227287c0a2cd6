// Decides which categories are refused. Any that isn't excluded earns overhead, so a slip in a name
// or in a list would change the figures with no warning.
import unicode
import ./budget { Item, Year, fringe_category }
import ./fields { refuse }
import ./names { Likeness, LookAlikes, Name }

// What the `exclude`, `eligible` and `cost` lines have said so far. Categories go by their keys.
pub type Categories {
  pub readonly excluded: Set<Text> = Set(),
  pub readonly eligible: Set<Text> = Set(),
  spellings: Map<Text, Name> = Map(),  // All of one category's are merged.
}

// A salary's fringe has a category that no line needs to spell.
pub fn Categories.new() -> Categories {
  var categories = Categories {}
  categories.add_spelling(Name(fringe_category))
  categories
}

pub fn Categories.add_excluded(edit self, category: Name) {
  @excluded.add(category.key)
  @add_spelling(category)
}

pub fn Categories.add_eligible(edit self, category: Name) { @eligible.add(category.key) }

// Whether a category looks like an excluded one can depend on how any line spells either of them.
pub fn Categories.add_spelling(edit self, category: Name) {
  @spellings.get_or_insert_by(category.key, () => category).merge(category)
}

// Refuses a name that can't be a category on any line.
pub fn check_name(category: Name) {
  key = category.key
  if key.has(',') {
    fail refuse("separate categories with spaces, and not with commas")
  }

  if key.has(';') {
    fail refuse("separate categories with spaces, and not with semicolons")
  }

  // Entered as a plain cost, a salary would escape the cap, and a subaward the threshold.
  if names.without_punctuation(key) is "salary" | "salaries" | "subaward" | "subawards" {
    fail refuse("\"{key}\" has its own rules and its own kind of line, so it can't be a category")
  }
}

// Refuses the first of a list's unquoted words that's unlikely to be meant as a category.
pub fn check_unquoted(words: [Text]) {
  if words.first_where(word => is_aside(word)) is some(word) {
    fail refuse(
      "\"{word}\" looks like a date, a limit or a note, and this line only lists categories. "
        + "Begin a note with a space and a #, or put a category in double quotes"
    )
  }
}

// Whether a word in a list was likelier meant to qualify it, or to remark on it.
fn is_aside(word: Str) -> Bool {
  name = names.key(word)
  name is "from" | "to" | "on" | "over" | "under" | "above" | "below"
    or is_shaped_like_a_date(name)
    or name.has('#')
    or not begins_with_letter_or_digit(word)
}

// It needn't be a day that exists.
fn is_shaped_like_a_date(word: Str) -> Bool {
  word.split('-').map(part => part.size) == [4, 2, 2]
    and word.bytes.all(byte => byte.is_digit() or byte == '-')
}

fn begins_with_letter_or_digit(word: Str) -> Bool {
  unicode.trim_where(word, unicode.is_default_ignorable).chars.first() is some(first)
    and (unicode.is_letter(first) or unicode.is_digit(first))
}

// Refuses lists that disagree, and then the first category that's charged and is in doubt. The
// lists may come anywhere, so this has to wait until every line has been read.
pub fn Categories.check(self, years: [Year]) {
  for key in @eligible {
    if @excluded.has(key) { fail refuse("\"{key}\" is both eligible and excluded") }
  }

  exclusions = @exclusions()
  var checked = Set<Text>()
  for index, year in years {
    for item in year.items {
      key = category_of(item) else continue
      if @eligible.has(key) or @excluded.has(key) or not checked.add(key) { continue }
      likeness = exclusions.likeness_of(@spellings[key])
      if @doubt_about(key, likeness) is some(doubt) { fail refuse(doubt.message(index + 1, key)) }
    }
  }
}

// They go in backward, so that if several look alike, a refusal names the last.
fn Categories.exclusions(self) -> LookAlikes {
  var exclusions = LookAlikes()
  for key in reverse @excluded.keys() { _ = exclusions.add(@spellings[key]) }
  exclusions
}

fn category_of(item: Item) -> Str? {
  match item.kind {
    :cost(category) => category
    :salary(_, some(_)) => fringe_category
    :salary(_, none) | :subaward(_) => none
  }
}

// Why a category that's in neither list can't be left to earn overhead.
type Doubt = looks_excluded(Likeness) | fringe_is_mentioned(exclusion: Text) | in_neither_list

// With no eligible list, only an exclusion can cast doubt, and a look-alike is the closer match. An
// eligible list refuses every unlisted category, so it needs no look-alikes. But a mention of
// fringe is still pointed out, since its author believes that fringe is listed already.
fn Categories.doubt_about(self, unlisted: Str, likeness: Likeness?) -> Doubt? {
  if @eligible.is_empty() {
    likeness.map(found => Doubt.looks_excluded(found)) else @doubt_about_fringe(unlisted)
  } else {
    @doubt_about_fringe(unlisted) else :in_neither_list
  }
}

// Only its exact name excludes fringe, though "fringe benefits" was surely meant to.
fn Categories.doubt_about_fringe(self, unlisted: Str) -> Doubt? {
  if unlisted != fringe_category { return none }
  for key in @excluded {
    if names.without_accents(key).contains(fringe_category) { return :fringe_is_mentioned(key) }
  }

  none
}

fn Doubt.message(self, year_number: Int, category: Str) -> Text {
  subject = "year {year_number} has the category \"{category}\""
  match self {
    :looks_excluded(:whole(exclusion)) => {
      "{subject}, which looks like the excluded \"{exclusion}\". {names.look_alike_advice}"
    }
    :looks_excluded(:word_by_word) => {
      "{subject}, which isn't excluded, though each of its words is. "
        + "Put it in double quotes in the exclude line, or give it another name"
    }
    :fringe_is_mentioned(exclusion) => {
      "{subject}, which isn't excluded, though \"{exclusion}\" is. "
        + `Write "exclude fringe" if it earns no overhead. `
        + `If it does, write "eligible fringe", and list the other eligible categories too`
    }
    :in_neither_list => "{subject}, which is neither eligible nor excluded"
  }
}
