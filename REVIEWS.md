# Reviews

## 2027-01-06, at 6af5ea2
Two bugs, both in reading the input. None was found in the arithmetic.

Tried on the built program:
- 3,000 random budgets against a separate model in exact fractions, with dated rates, caps, thresholds
  and fringe, leap days and short years. The parts, lines and grand totals of 2,448 reports agreed,
  and the other 552 budgets were rightly refused. The 16 given cases and both examples run as well.
- Odd amounts, percentages, dates and names, the years 0000 and 9999, and mixed or touching thresholds.
- Byte order marks, line ends and encodings, and a file that's empty, cut short, linked, given twice
  or piped from the program itself.
- The largest amounts, 200,000 lines, 1,000 groups, and terms that change daily. Each took seconds.

Each input below follows these two lines:

    fiscal-year-starts 01-01
    rate 50% from 2027-01-01

### Bug 1: dates on an `exclude` line are taken for categories
    exclude tuition from 2028-01-01
    year from 2027-01-01 to 2027-12-31
    cost tuition Ben 10,000

**Right answer:** a refusal (exit 1). Exclusions can't be dated, and NOTES.md's rule 7 says that a
line that can't be understood is never guessed at. It's a natural line to write, now that rates, caps,
fringe and thresholds are all dated this way. As its author meant it, the overhead is 5,000.00.

**What it did:** exit 0, with tuition excluded in 2027 and an overhead of 0.00. The only sign is
`Excluded categories  tuition, from, 2028-01-01` in the terms, which reads as if the date was obeyed.
The same happens with `from 2026-01-01 to 2026-12-31`, even with an `eligible` list. Dates on an
`eligible` line are accepted too.

### Bug 2: an apostrophe typed as `` ` `` or `´` gives a subaward a second allowance
    subaward-threshold 25,000
    year from 2027-01-01 to 2027-12-31
    subaward "Hawai'i" 30,000
    subaward "Hawai`i" 30,000

**Right answer:** a refusal, since README.md says that subawards whose names differ only in punctuation
are refused. Or else one subaward with 25,000.00 eligible, which is what `"Hawai‘i"` gives. Both marks
are common stand-ins for an apostrophe.

**What it did:** exit 0, with 50,000.00 eligible and an overhead of 25,000.00 in place of 12,500.00.
`"King's"` and `"King´s"` do the same. Other names are affected too:
- With `fringe "dean's staff" 10% from 2026-01-01` and `fringe "dean´s staff" 20% from 2027-01-01`, a
  2027 salary in `"dean's staff"` gets 10%. That's the silently ignored rate that the ticket asked to
  have refused.
- With `exclude "children's care"`, a cost in `"children´s care"` earns overhead in full.

### For the owner to decide
These keep to README.md and NOTES.md, but could hurt a user. Each was tried, and exits with 0.
- **Short budget years can pass the cap.** Make each half of 2028 a budget year, with
  `salary Ada 300,000 100%` and a cap of 225,000. She's charged 225,309.91 for those twelve months,
  since one half is 182/366 of a year and the other is 184/365.
- **A salary or a subaward entered as a cost skips its limit.** `cost wages Ada 300,000` and
  `cost subcontract Lake 100,000` are eligible in full, unless there's an `eligible` list.
- **Fringe can be charged twice,** by a salary's group and by a `cost fringe` line left from before.
- **A group's misspelled rate is ignored.** A new rate for "postdocs" does nothing for "postdoc".
- **Missing quotes can defeat an exclusion,** unless there's an `eligible` list. With
  `exclude patient care`, a cost in `patient-care` earns overhead, though one in `"patient care"` is
  refused. So does `cost patient care 10,000` with `exclude "patient care"`.
- **A file that's cut short can pass for a whole one.** A last line that ends in `12`, for `12,000`,
  is charged 12.00, though it has no line end.
- **A change of threshold,** as NOTES.md asks. After 30,000 under 25,000, a rise to 50,000 ends with
  45,000 eligible. After 40,000 under 50,000, a fall to 25,000 leaves all 40,000 eligible.

The owner has already accepted three more, which behave as NOTES.md says: a misspelled category earns
overhead, "Lake State" and "Lake State University" each get an allowance, and each of one person's
salary lines gets the whole cap.
