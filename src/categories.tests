// Which categories and lists are refused. src/names.tests has what counts as a look-alike.
import ./helpers { opening, proposal_of, verdict }
import ./reader { Reader }

// What a list may hold

test "a later list of categories adds to an earlier one" {
  expect proposal_of("exclude tuition\n{opening}\nexclude equipment").policy.excluded.keys()
    == ["tuition", "equipment"]
  expect verdict("eligible travel\ncost travel Trip 5\neligible supplies") == "accepted"
}

test "a comma can't slip into an excluded category" {
  expect verdict(each("exclude equipment, tuition", "exclude equipment,tuition"))
    == "4: separate categories with spaces, and not with commas"
}

// Words on either side of the rule for what needs quotes in a list of categories.
table Listed  | written: Str               | needs_quotes: Bool {
  word        | "tuition"                  | false
  hyphenated  | "add-on"                   | false
  longer      | "overtime"                 | false
  limit       | "equipment>5k"             | false
  number      | "5200"                     | false
  account     | "5200-100-1"               | false
  long_code   | "2028-01-011"              | false
  lettered    | "fy28-01-01"               | false
  accented    | "\u{e9}quipement"          | false
  okina       | "\u{2bb}ohana"             | false
  han         | "\u{5b66}\u{8cbb}"         | false
  arabic_five | "\u{665}"                  | false
  pasted_word | "\u{200b}rent"             | false
  since       | "from"                     | true
  until       | "TO"                       | true
  one_day     | "oN"                       | true
  over        | "Over"                     | true
  under       | "under"                    | true
  above       | "above"                    | true
  below       | "be\u{ad}low"              | true
  date        | "2028-01-01"               | true
  no_such_day | "2028-02-30"               | true
  pasted_date | "2028\u{2011}01\u{2011}01" | true
  hash_inside | "tuition#2"                | true
  hash_at_end | "tuition#"                 | true
  slashes     | "//"                       | true
  sign        | ">5000"                    | true
  euros       | "\u{20ac}5000"             | true
  numero      | "\u{2116}5"                | true
}

data Entry { listed: Listed, is_quoted: Bool }
type Entries = List<Entry> where 1 <= it.size <= 4

fn Entry.written(self) -> Text {
  if @is_quoted { "\"{@listed.written}\"" } else { @listed.written }
}

fn expect_list_as_meant(keyword: Str, entries: [Entry]) {
  line = "{keyword} {entries.map(entry => entry.written()).join(" ")}"
  if entries.first_where(entry => entry.listed.needs_quotes and not entry.is_quoted)
      is some(first) {
    expect verdict(line).starts_with("4: \"{first.listed.written}\" ")
    return
  }

  meant = Set.of(entries.map(entry => names.key(entry.listed.written)))
  var input = Reader()
  input.read(line)
  expect input.categories.excluded.union(input.categories.eligible) == meant
}

test "a list has just the categories that were meant, or its first other word is named" (
  entries: Entries,
) {
  expect_list_as_meant(each("exclude", "eligible"), entries)
}

test "any word can be a category, in quotes or on a cost line" {
  listed = each(Listed.all)
  expect_list_as_meant("exclude", [Entry { listed, is_quoted: each(false, true) }])
  expect verdict("cost {listed.written} Kit 5") == "accepted"
}

// The eligible list

test "listing the eligible categories catches a misspelled one" {
  lists = "exclude equipment\neligible travel"
  expect verdict("cost Equipment Laser 5\ncost travel Trip 5\n{lists}") == "accepted"
  expect verdict("cost equipmnet Laser 5\n{lists}")
    == `year 1 has the category "equipmnet", which is neither eligible nor excluded`
  expect verdict("{lists} equipment") == `"equipment" is both eligible and excluded`
}

test "a misspelled category is caught in any year" {
  expect verdict("eligible travel\nyear on 2028-01-01\ncost travle Trip 5")
    == `year 2 has the category "travle", which is neither eligible nor excluded`
}

// Near misses for an exclusion

test "a category that only just misses its exclusion is refused" {
  expect verdict("exclude patient care\ncost \"patient care\" Scans 48,000")
    == `year 1 has the category "patient care", which isn't excluded, though each of its words is. `
      + "Put it in double quotes in the exclude line, or give it another name"
  expect verdict("exclude patient-care\ncost \"patient care\" Scans 48,000")
    == `year 1 has the category "patient care", which looks like the excluded "patient-care". `
      + "Spell them alike, or give it another name"
  expect verdict("exclude tuition equipment.\ncost equipment Laser 48,000")
    .contains(`looks like the excluded "equipment."`)
  expect verdict(each("exclude equipment; tuition", "exclude equipment;tuition"))
    == "4: separate categories with spaces, and not with semicolons"
}

test "accents and missing quotes never make an excluded cost eligible" {
  (listed, category) = each(
    ("caf\u{e9} cr\u{e8}me", "cafe creme"),
    ("cafe creme", "caf\u{e9} cr\u{e8}me"),
    ("\u{3c9} \u{3b7}", "\u{1ff3} \u{1fc3}"),
  )
  expect verdict("exclude {listed}\ncost \"{category}\" Kit 5").contains("each of its words is")
}

test "if a category looks like several exclusions, the last is named" {
  expect verdict("exclude add-on add.on add-on\ncost addon Kit 5")
    .contains(`looks like the excluded "add.on"`)
}

test "every spelling of a category counts, whichever line it's on" {
  lines = each(
    "exclude α\ncost αι Kit 5\ncost ᾳ Kit 5",
    "exclude αι\ncost α Kit 5\ncost ᾳ Kit 5",
    "exclude αι ᾳ\ncost α Kit 5",
  )
  expect verdict(lines).contains("looks like the excluded")
}

test "a category that's plainly different, or is listed as eligible, isn't doubted" {
  lines = each(
    "exclude equipment>5k\ncost equipment<5k Scale 900",
    "exclude equipment\ncost \"equipment repair\" Laser 900",
    "exclude equipment rent\neligible \"equipment rent\"\ncost \"equipment rent\" Laser 900",
  )
  expect verdict(lines) == "accepted"
}

test "an accent isn't doubted in a category that's listed as eligible, or isn't excluded" {
  lines = each(
    "exclude r\u{e9}sum\u{e9}\neligible resume\ncost resume Kit 5",
    "cost r\u{e9}sum\u{e9} Kit 5\ncost resume Kit 5",
    "cost salari\u{e9}s Kit 5",
  )
  expect verdict(lines) == "accepted"
}

// Fringe

test "fringe is checked against the lists of categories, once a salary names a group" {
  salary = "salary Ada 5 20% fringe faculty"
  expect verdict("{salary}\neligible travel")
    == `year 1 has the category "fringe", which is neither eligible nor excluded`
  expect verdict("{salary}\nexclude tuition fringe.").contains(`looks like the excluded "fringe."`)
  expect verdict("{salary}\neligible travel\n{each("eligible", "exclude")} Fringe") == "accepted"
  expect verdict("salary Ada 5 20%\nfringe faculty 30% from 2027-01-01\neligible travel")
    == "accepted"
}

// What may be written on either side of "fringe", in the name of a category.
table Affix | written: Str {
  nothing   | ""
  plural    | "s"
  spaced    | " benefits "
  hyphened  | "-staff-"
  joined    | "Employee"
  stop      | "."
}

table FringeSpelling | written: Str {
  lower              | "fringe"
  upper              | "FRINGE"
  accented           | "fring\u{e9}"
  pasted             | "frin\u{ad}ge"
}

table FringeCharge | line: Str {
  by_group         | "salary Ada 5 20% fringe faculty"
  by_cost          | "cost Fringe Ada 5"
  in_a_later_year  | "year on 2028-01-01\ncost fringe Ada 5"
}

test "if an exclusion mentions fringe, fringe earns overhead only when it's listed as eligible" (
  before: Affix,
  spelling: FringeSpelling,
  after: Affix,
  charge: FringeCharge,
) {
  category = "{before.written}{spelling.written}{after.written}"
  lines = "{charge.line}\nexclude tuition \"{category}\" rent"
  if names.key(category) == "fringe" {
    expect verdict(lines) == "accepted"
    return
  }

  expect verdict("{lines}\n{each("", "eligible travel")}").contains("\"{names.key(category)}\"")
  expect proposal_of("{opening}\n{lines}\nexclude fringe").policy.excluded.has("fringe")
  expect not proposal_of("{opening}\n{lines}\neligible fringe").policy.excluded.has("fringe")
}

test "fringe isn't doubted if none is charged, or no exclusion mentions it" {
  lines = each(
    "exclude \"fringe benefits\"\nfringe faculty 30% from 2027-01-01\nsalary Ada 5 20%",
    "exclude \"fringe benefits\"\ncost \"fringe benefits\" Ada 5\ncost travel Trip 5",
    "exclude benefits \"staff ring equipment\"\nsalary Ada 5 20% fringe faculty",
  )
  expect verdict(lines) == "accepted"
}
