# Notes

## Rules that must always hold
1. When a cost is divided by date, its parts add back up to the cent.
2. Every day of a budget year is in exactly one part, and gets the rate that was negotiated for that
   day. Every day of a subaward also gets the threshold that's in force that day. If either is
   missing, the budget is refused.
3. Only the first dollars of a subaward earn overhead. A dollar does just if it leaves the subaward's
   spending since the grant began within the threshold in force. So over the whole grant, no more
   earns overhead than the highest threshold that the subaward was charged under.
4. No salary line is charged at more than the cap times its share of time, and the excess earns no
   overhead.
5. An excluded cost never earns overhead.
6. The overhead of a part is its eligible spending times its rate, to the nearest cent.
7. A line that can't be understood is refused. It's never skipped or guessed at.
8. Fringe is charged only on salary that's charged and names a group, at that group's rate for those
   days. Fringe on the excess is never charged, and never earns overhead. If no salary names a group,
   the report has no fringe rows, table or columns, and the fringe rates change nothing in it.
9. Naming a group never changes what a salary, a cost or a subaward is charged over its year.
10. Two spellings that differ only in case, accents, apostrophes, punctuation or spaces never give a
    subaward two allowances, hide a group's rate or escape an exclusion, unless that spelling is
    listed as eligible. They're one name, or they're refused.

## Other rules
The owner has decided these:
- The `eligible` list is optional. Without it, a misspelled category earns overhead in full.
- Subawards aren't declared, so "Lake State" and "Lake State University" are two subawards.
- Each salary line is judged by itself, since "Postdoc" may be several people. So one name's lines
  may add up to more than 100%, and each has the whole cap.
- Each subaward has one allowance, which doesn't renew from year to year.
- When the threshold rises, spending that was over the old one counts against the new one. When it
  falls, overhead that was already earned stays.
- Salary above the cap is no direct cost.
- A year is divided where a rate, a cap or the threshold changes, even if that's no fiscal year
  boundary.

Thresholds:
- The dates of thresholds can't overlap.
- A year is divided wherever the threshold changes, starts or runs out, even if it has no subaward.
- The refusal for a missing threshold names the earliest day on which any subaward has none, even a
  subaward of 0.00. With no `subaward-threshold` line at all, it says that instead.
- Only dated thresholds are shown in the headings of parts, even if there's just one.

Fringe:
- The dates of fringe rates can't overlap within one group.
- Look-alike groups are refused even if no salary names either, as overlapping rates are.
- Groups' names print as categories do, in lower case, even in a refusal for look-alikes. The words
  and the punctuation that a category can't have are allowed in a group's name, and excluding a
  group's name excludes no fringe.
- The refusal for a missing fringe rate names the group, and the earliest day on which any of its
  lines has none.
- A year is divided wherever the rate of a group that it names changes, starts or runs out, even on
  days when nobody in that group is paid. Overhead is rounded in each part, so that can move it.
- Once a salary names a group, `fringe` is checked against the `exclude` and `eligible` lists as a
  cost's category is.
- An exclusion that mentions fringe is doubted even if the fringe comes to 0.00, or the word has an
  accent. If there are several, the first is named.
- A `cost fringe` line is charged as well, and is left out of the table of salary and fringe.
- That table has a row for every salary line, with or without a group. It, and the fringe columns of
  the table of salary above the cap, appear only if some salary names a group.

The rest:
- A fiscal year is named for the calendar year in which it ends, and can't start on February 29.
- There may be gaps between budget years, but no overlaps. A year's lines have to be in its file.
- When a rate, a cap or a threshold with an end date runs out, an earlier one with no end date
  doesn't come back.
- Rule 4 is applied to the nearest cent over a line's year. A part may be over by less than
  a cent.
- In no part is a person charged at more than they're paid. That decides which part gets an odd cent:
  a salary's running total takes the parts within the cap first, and then any where the pay and the
  capped pay lie between the same two cents. Of those, the earliest are the ones rounded up.
- "salary", "subaward" and their plurals can't be categories, since a cost would skip their rules.
  Punctuation doesn't get round that, but an accent makes another word, such as "salariés". Nor can a
  category have a comma or a semicolon.
- A cost is refused if each word of its category is excluded by itself, or looks like a word that
  is, unless the category is listed as `eligible`.
- Greek's iota subscript is both an accent and, as in capitals, a letter. So "ᾳ" is the same as "αι",
  and looks like "α". An accent that's typed after its letter, as in "u¨", is still an accent.
- An unquoted word in a list is judged as it reads. Invisible characters and the length of a dash
  don't matter, and letters and digits may be in any script. A date's shape is enough, so 2028-02-30
  is refused. Such a word is named ahead of any other bad category on its line.
- Several `exclude` lines add up to one list, and so do several `eligible` lines.
- Two separate subawards to one institution need different names, or they share an allowance.
- If several lines of one subaward fall in the same part, they use its allowance in the order listed,
  whatever their dates. That changes no total.
- An amount may have a `$` and commas between its thousands, and can't be negative or have more
  than two decimal places. A percentage needs its `%`, and has at most four decimal places.
- So that totals fit in 64 bits, a rate can be at most 1000%, and a budget's amounts can add up to at
  most 1,000,000,000,000,000.00. Fringe that's worked out from a salary doesn't count toward that.
- Any kind of space separates words, even a no-break one. Straight quotes, double or single, count
  only around a whole word, and are refused elsewhere. So is a word that begins with a curly quote.
  A backslash is an ordinary character, and `` ` `` and `´` never count as quotes.
- A `#` that begins a word starts a comment.
- Lines end with LF or CR LF. Any other line break within a line, such as a lone CR, is refused.
- Only the first mistake in the input is reported, and no figures are printed.
