table Piece    | written: Str {
  letter       | "a"
  digit        | "5"
  accented     | "\u{e9}"
  hash         | "#"
  dollar       | "$"
  backslash    | `\`
  curly_quote  | "\u{2019}"
  apostrophe   | "'"
  double_quote | `"`
}

table Gap  | written: Str {
  space    | " "
  several  | "  \t"
  no_break | "\u{a0}"
  narrow   | "\u{202f}"
  wide     | "\u{3000}"
}

table Quotes | open: Str  | close: Str {
  bare       | ""         | ""
  double     | `"`        | `"`
  single     | "'"        | "'"
  curly      | "\u{201c}" | "\u{201d}"
  curly_one  | "\u{2018}" | "\u{2019}"
}

data Word { pieces: List<Piece>, quotes: Quotes, gap: Gap }

// It begins with a letter, since a # or a quote there would mean something else. Any quotes around
// it are of another kind than those in it, and have a space to hold together.
fn Word.meant(self) -> Text {
  inside = @pieces.map(piece => piece.written).filter(piece => piece != @quotes.close).join("")
  if @quotes is :bare { "x{inside}" } else { "x {inside}" }
}

fn Word.written(self) -> Text { "{@quotes.open}{@meant()}{@quotes.close}{@gap.written}" }

fn Word.is_well_formed(self) -> Bool {
  match @quotes {
    :bare => not @pieces.has(:apostrophe) and not @pieces.has(:double_quote)
    :double | :single => true
    :curly | :curly_one => false
  }
}

test "a line has just the words that it shows, or is refused for its quotes" (
  words: List<Word>,
  comment: List<Word>?,
) {
  var line = words.map(word => word.written()).join("")
  if comment is some(remarks) { line.add("#" + remarks.map(word => word.written()).join("")) }
  is_well_formed = words.all(word => word.is_well_formed())
  fields = Fields(line) catch _ {
    expect not is_well_formed
    return
  }

  expect fields.words == words.map(word => word.meant())
  expect is_well_formed
}
