# Notes

## Open questions about the spec
- **Should the `eligible` list be required?** It's optional. Without it, a misspelled category, or a
  subaward that's entered as `cost subcontract`, earns overhead in full with no warning. Requiring
  it would catch those, but every office would have to list all of its categories.
- **Should subawards be declared before they're used?** They aren't. So "Lake State" in one year and
  "Lake State University" in the next get an allowance each, with no warning.
- **Should one person's salary lines be limited to 100% of their time?** They aren't, since a name
  such as "Postdoc" may stand for several people. So two lines at 100% are charged twice the cap.
- **Should fringe benefits on salary above the cap be left out too?** They have no rule of their
  own, and are entered as a cost. Whoever enters them has to work them out on the capped salary.
- **Is the subaward allowance one for each subaward, or one for all of them?** It's taken as one for
  each subaward, which doesn't renew from year to year. That's how US federal awards work.
- **Is salary above the cap part of the grant's direct costs?** It's taken not to be. The report
  shows it apart, as a cost that the university has to cover from other funds.
- **What if a rate or a cap changes on a day that isn't a fiscal year boundary?** The budget year is
  divided there too, so that no day is charged on another day's terms.

## Rules that must always hold
1. When a cost is divided by date, its parts add back up to the cent.
2. Every day of a budget year is in exactly one part, and gets the rate that was negotiated for that
   day. If there's none, the budget is refused.
3. Only the first dollars of a subaward earn overhead, and never more than the threshold over the
   whole grant.
4. Nobody's salary is charged at more than the cap times their share of time, and the excess earns
   no overhead.
5. An excluded cost never earns overhead.
6. The overhead of a part is its eligible spending times its rate, to the nearest cent.
7. A line that can't be understood is refused. It's never skipped or guessed at.

## Other rules
- A fiscal year is named for the calendar year in which it ends, and can't start on February 29.
- There may be gaps between budget years, but no overlaps. A year's lines have to be in its file.
- When a rate or a cap with an end date runs out, an earlier one with no end date doesn't come back.
- Rule 4 is applied to the nearest cent over a line's year. A part may be over by less than
  a cent.
- Each salary line is capped by itself.
- In no part is a person charged at more than they're paid. That decides which part gets an odd cent:
  a salary's running total takes the parts within the cap first, and then any where the pay and the
  capped pay lie between the same two cents. Of those, the earliest are the ones rounded up.
- "salary", "subaward" and their plurals can't be categories, since a cost would skip their rules.
  Nor can a category have a comma or a semicolon.
- A cost is refused if its category differs from an excluded one only in punctuation or spaces, or
  if each of its words is excluded by itself, unless the category is listed as `eligible`.
- Two subawards whose names differ only in punctuation or spaces are refused.
- Several `exclude` lines add up to one list, and so do several `eligible` lines.
- Two separate subawards to one institution need different names, or they share an allowance.
- If several lines of one subaward fall in the same part, they use its allowance in the order listed,
  whatever their dates. That changes no total.
- An amount may have a `$` and commas between its thousands, and can't be negative or have more
  than two decimal places. A percentage needs its `%`, and has at most four decimal places.
- So that totals fit in 64 bits, a rate can be at most 1000%, and a budget's amounts can add up to at
  most 1,000,000,000,000,000.00.
- Any kind of space separates words, even a no-break one. Straight quotes, double or single, count
  only around a whole word, and are refused elsewhere. So is a word that begins with a curly quote.
  A backslash is an ordinary character.
- A `#` that begins a word starts a comment.
- Lines end with LF or CR LF. Any other line break within a line, such as a lone CR, is refused.
- Only the first mistake in the input is reported, and no figures are printed.
