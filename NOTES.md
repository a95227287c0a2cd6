# Notes

## Rules that must always hold
1. When a cost is divided by date, its parts add back up to the cent.
2. Every day of a budget year is in exactly one part, and gets the rate that was negotiated for that
   day. Every day of a subaward also gets the threshold that's in force that day. If either is
   missing, the budget is refused.
3. Only the first dollars of a subaward earn overhead. A dollar does just if it leaves the subaward's
   spending since the grant began within the threshold in force. So over the whole grant, no more
   earns overhead than the highest threshold that the subaward was charged under.
4. No salary line is charged at more than the cap times its share of time, and the excess earns no
   overhead. That's to the nearest cent over the line's year, so a part may be over by less than a cent.
5. An excluded cost never earns overhead.
6. The overhead of a part is its eligible spending times its rate, to the nearest cent.
7. A line that can't be understood is refused. It's never skipped or guessed at.
8. Fringe is charged only on salary that's charged and names a group, at that group's rate for those
   days. Fringe on the excess is never charged, and never earns overhead. If no salary names a group,
   the report has no fringe rows, table or columns, and the fringe rates change nothing in it.
9. Naming a group never changes what a salary, a cost or a subaward is charged over its year.
10. Two spellings that differ only in case, accents, apostrophes, punctuation or spaces never give a
    subaward two allowances, hide a group's rate or escape an exclusion, unless that spelling is
    listed as eligible. They're one name, or they're refused.

## Other rules
These are the ones that neither SPEC.md nor README.md gives.

Years and dated terms:
- A fiscal year is named for the calendar year in which it ends, and can't start on February 29.
- There may be gaps between budget years, but no overlaps. A year's lines have to be in its file.
- The dates of rates can't overlap, and nor can those of caps, or of one group's fringe rates.
- When a dated term with an end date runs out, an earlier one with no end date doesn't come back.
- A threshold, or the rate of a group that the year names, divides the year where it starts or runs
  out, as well as where it changes. It does so even on days with no subaward, or when nobody in that
  group is paid. Overhead is rounded in each part, so that can move it.

Salaries and fringe:
- In no part is a person charged at more than they're paid. That decides which part gets an odd cent:
  a salary's running total takes the parts within the cap first, and then any where the pay and the
  capped pay lie between the same two cents. Of those, the earliest are the ones rounded up.
- The refusal for a missing fringe rate names the group, and the earliest day on which any of its
  lines has none.
- The table of salary and fringe has a row for every salary line, with or without a group, and none
  for a `cost fringe` line. It, and the fringe columns of the table of salary above the cap, appear
  once some salary names a group.

Subawards:
- If several lines of one subaward fall in the same part, they use its allowance in the order listed,
  whatever their dates. That changes no total.
- Even a subaward of 0.00 needs a threshold. With no `subaward-threshold` line at all, the refusal
  says so, and names no day.
- Only dated thresholds are shown in the headings of parts, even if there's just one.

Categories:
- Several `exclude` lines add up to one list, and so do several `eligible` lines.
- "salary", "subaward" and their plurals can't be categories, since a cost would skip their rules.
  Punctuation doesn't get round that, but an accent makes another word, such as "salariés". Nor can a
  category have a comma or a semicolon.
- A cost is refused if each word of its category is excluded by itself, or looks like a word that
  is, unless the category is listed as `eligible`.
- Once a salary names a group, `fringe` is checked against the `exclude` and `eligible` lists as a
  cost's category is.
- An exclusion that mentions fringe is doubted even if the fringe comes to 0.00, or the word has an
  accent. If there are several, the first is named.
- An unquoted word in a list is judged as it reads. Invisible characters and the length of a dash
  don't matter, and letters and digits may be in any script. A date's shape is enough, so 2028-02-30
  is refused. Such a word is named ahead of any other bad category on its line.

Names:
- Look-alike groups are refused even if no salary names either, as overlapping rates are.
- Groups' names print as categories do, in lower case, even in a refusal for look-alikes. The words
  and the punctuation that a category can't have are allowed in a group's name, and excluding a
  group's name excludes no fringe.
- Greek's iota subscript is both an accent and, as in capitals, a letter. So "ᾳ" is the same as "αι",
  and looks like "α". An accent that's typed after its letter, as in "u¨", is still an accent.

Words and numbers:
- An amount may have a `$` and commas between its thousands, and can't be negative or have more
  than two decimal places. A percentage needs its `%`, and has at most four decimal places.
- So that totals fit in 64 bits, a rate can be at most 1000%, and a budget's amounts can add up to at
  most 1,000,000,000,000,000.00. Fringe that's worked out from a salary doesn't count toward that.
- Any kind of space separates words, even a no-break one. Straight quotes, double or single, count
  only around a whole word, and are refused elsewhere. So is a word that begins with a curly quote.
  A backslash is an ordinary character, and `` ` `` and `´` never count as quotes.
- Lines end with LF or CR LF. Any other line break within a line, such as a lone CR, is refused.
