# Indirect cost recovery calculator

`overhead` is a command for the people in a university's research office who prepare the budgets of
grant proposals. It reads a multiyear budget and the terms that apply to it, and prints each year's
overhead, with the arithmetic, so that anyone can check it by hand.

A grant's *direct costs* are what the project itself spends, such as salaries, supplies and travel.
*Overhead*, also called indirect costs, is what the university adds for its buildings and its
administration. It's a negotiated percentage of the *eligible* spending, and not all spending counts:
- Some categories, such as equipment and tuition, are excluded.
- A *subaward* is a part of the work that's paid to another institution. Only its first dollars are
  eligible, up to a *threshold*, and that *allowance* is used once across the whole grant.
- The sponsor may set a *salary cap*. Pay above it isn't charged to the grant, and nor is the *fringe*
  on that pay, which is the cost of benefits such as health insurance.

Rates often change with the university's fiscal year, which needn't match the grant's years. So the
program divides each budget year into *parts* by date, and gives each part its own rate.

## Running it
The program is written in Stet. From this folder, these commands build it, write a small budget and
work out its overhead:

    stet build -o tmp/overhead
    cat > tmp/grant.txt <<'END'
    fiscal-year-starts 07-01
    rate 50% from 2026-07-01
    rate 60% from 2027-07-01
    subaward-threshold 25,000
    exclude equipment
    year from 2027-01-01 to 2027-12-31
      cost supplies "Reagents" 3,650
      cost equipment "Microscope" 48,000 on 2027-02-15
      subaward "Lake State" 36,500
    END
    tmp/overhead tmp/grant.txt

In the report, the year is divided on July 1, the microscope earns no overhead, and only the first
25,000 of the subaward does:

    TERMS

      Fiscal year starts   July 1
      Salary cap           none
      Subaward threshold   25,000.00
      Excluded categories  equipment

    YEAR 1: 2027-01-01 to 2027-12-31

    FY2027: 2027-01-01 to 2027-06-30    181 days                                  Charged   Eligible
      Reagents (supplies)               3,650.00 x 181/365                       1,810.00   1,810.00
      Microscope (equipment, excluded)  48,000.00                               48,000.00       0.00
      Lake State (subaward)             36,500.00 x 181/365                     18,100.00  18,100.00
        allowance                       25,000.00 - 18,100.00 = 6,900.00 left
      Direct costs                                                              67,910.00  19,910.00
      Overhead                          19,910.00 x 50%                          9,955.00

    FY2028: 2027-07-01 to 2027-12-31    184 days                                  Charged   Eligible
      Reagents (supplies)               3,650.00 x 184/365                       1,840.00   1,840.00
      Lake State (subaward)             36,500.00 x 184/365                     18,400.00   6,900.00
        allowance                       6,900.00 - 6,900.00 = 0.00 left
      Direct costs                                                              20,240.00   8,740.00
      Overhead                          8,740.00 x 60%                           5,244.00

    Year 1 in all
      Direct costs                      67,910.00 + 20,240.00                   88,150.00
      Eligible                          19,910.00 + 8,740.00                               28,650.00
      Overhead                          9,955.00 + 5,244.00                     15,199.00
      Total                             88,150.00 + 15,199.00                  103,349.00

    SUMMARY

    Year  Dates                        Direct   Eligible   Overhead       Total
    1     2027-01-01 to 2027-12-31  88,150.00  28,650.00  15,199.00  103,349.00
    All   2027-01-01 to 2027-12-31  88,150.00  28,650.00  15,199.00  103,349.00

    SUBAWARDS, over the whole grant

    Subaward      Charged   Eligible
    Lake State  36,500.00  25,000.00

    Costs are divided by calendar days. A part may be a cent away from its own
    arithmetic, so that the parts add back up to the cost.

There's also a longer example, with three budget years, a salary cap and fringe. This command prints
its report, which is kept in [examples/report.txt](examples/report.txt):

    tmp/overhead examples/terms.txt examples/budget.txt

If the input has a mistake, the program refuses it. It names the first one, prints no figures and
exits with 1. It exits with 2 for a bad command line or a file that can't be read, and with 3 if the
output couldn't be written.

## Writing a budget
The files are plain text, and are read as one, so an office can keep its terms in a file of their own.
Each line begins with a word that says what it gives, and a `#` that begins a word starts a comment.

    # The terms
    fiscal-year-starts 07-01
    rate 54.5% from 2026-07-01 to 2027-06-30
    rate 56% from 2027-07-01
    salary-cap 225,000 from 2027-01-01
    fringe faculty 30% from 2026-07-01 to 2027-06-30
    fringe faculty 32% from 2027-07-01
    subaward-threshold 25,000
    exclude equipment tuition "patient care"
    eligible fringe supplies travel

    # The budget
    year from 2027-01-01 to 2027-12-31
      salary "Ada Reyes" 250,000 20% fringe faculty
      subaward "Lake State" 18,000
      cost supplies "Reagents" 12,000
      cost equipment "Microscope" 48,000 on 2027-02-15
      cost travel "Fieldwork" 6,000 from 2027-06-21 to 2027-07-20

| Line | What it means |
|-|-|
| `fiscal-year-starts` | The university's fiscal year starts on this month and day. |
| `rate` | This is a negotiated rate of overhead. With no `to`, it lasts until the next one starts. Every day of the budget needs one. |
| `salary-cap` | This caps annual salary, and is dated as a rate is. Leave these out if the sponsor has none. Otherwise every day of salary needs one. |
| `fringe` | This gives a group of employees its rate of fringe, from 0% to 100%, and is dated as a rate is. Every day of a salary that names the group needs one. |
| `subaward-threshold` | This much of each subaward earns overhead. It's dated as a rate is. With no dates it applies on every day, and has to be the only one. Every day of a subaward needs one. |
| `exclude` | These categories earn no overhead. All others do. |
| `eligible` | These categories earn overhead. The list is optional, but once you give it, a category that's in neither list is refused, which catches misspellings. |
| `year` | This begins a budget year of up to twelve months, and its lines follow. Years go in date order. |
| `salary` | This gives a person, their full-time pay for twelve months, and their share of time on the project. Add `fringe GROUP` if it carries fringe. |
| `subaward` | This gives a name, and the amount for this year. Lines with the same name are one subaward. |
| `cost` | This gives a category, a description and an amount. |

A `salary`, `subaward` or `cost` covers its whole year, unless it ends with `on DATE` or
`from DATE to DATE`. Both ends are included. Put a name in straight double quotes if it has a space
or an apostrophe. [Names](#names), below, says when two spellings count as one.

## The arithmetic
- A budget year is divided wherever the fiscal year, the rate, the cap or the subaward threshold
  changes, or the fringe rate of a group that one of that year's salaries names.
- A cost or a subaward is spread evenly over its calendar days.
- A salary is charged at the lesser of the salary and the cap, times the share of time, times the
  days worked over the days in the twelve months that begin with the budget year (365 or 366).
- Each line's running total is rounded to the cent, with halves going up, so its parts add back up.
  What the caps allow of a salary is one running total too, even if the cap changes during the year.
- Fringe is a line's charged salary times its group's rate, rounded the same way in each part. It's
  a direct cost in the category `fringe`. Fringe on salary above the cap is shown, but not charged.
- A subaward is eligible until its spending since the grant began reaches the threshold.
- A part's overhead is its eligible spending times its rate, rounded the same way. A year's overhead
  is the sum of its parts'.

## What's proved
A test tries some budgets, but a proof covers them all. Stet's compiler proves that the rules below
hold for every calculation that finishes. They're written as claims on `calculate` in
src/worksheet.stet and in the modules that it calls, and src/rules.stet defines their terms.
src/consequences.stet proves two rules about fringe that follow from them.

Two jobs that these rules rely on are only tested:
- One is matching names, which decides what's excluded, which lines are one subaward and which group
  a salary is in.
- The other is looking up a day's dated threshold, or a group's fringe rate. The search by date is
  proved, but not that it's given the right list and day. For overhead rates and caps, that's proved
  too.

**Dates**
- Every day of a budget year is in exactly one part, which has the rate, the cap and the subaward
  threshold in force that day.
- A year is divided where the fiscal year, the rate, the cap or the threshold changes, or the fringe
  rate of a group that one of its salaries names, and nowhere else.
- The fiscal year changes on its starting month and day, and on no other.
- A salary is spread over the 365 or 366 days of the twelve months that begin with its budget year.
  (For a year that starts in 9999, that's only tested.)
- The calculation refuses a budget if a day lacks something that it needs, and for no other reason.
  Every day needs a rate, and a subaward's days need a threshold. A salary's days need a cap, if
  there are any caps, and a fringe rate, if it names a group.

**Costs and overhead**
- The parts of a cost or a subaward add up to exactly its amount, and each is within a cent of its
  exact share by days.
- An excluded cost is never eligible, and any other cost is eligible in full.
- A part's overhead is its eligible spending times its rate, to the nearest cent. A part's direct and
  eligible totals are the sums of its lines', with their fringe, and a year's totals are the sums of
  its parts'.

**Salaries.** What's allowed is the lesser of the salary and the cap, times the share of time, for
the days worked. Each line is judged by itself, so one person's lines can add up to more than the cap.
- Over its budget year, a line is charged exactly what's allowed, rounded once to the nearest cent,
  however often the cap changes.
- In each part, it's charged within a cent of what's allowed, and only what's charged is eligible.
- In a part where the salary is at or under the cap, there's no excess. In any other, the cap that
  the line shows is the one in force.
- What's charged and the excess add up to the person's pay: within a cent in each part, and to the
  nearest cent over the year. A year's salary above the cap is the sum of its lines' excesses.

**Fringe**
- A salary that names a group has fringe in each part that it's paid in, and no other line has any.
- A group's rate is the same throughout a part. Fringe there is the charged salary times that rate,
  to the nearest cent. It's a direct cost, and is eligible unless `fringe` is excluded.
- The fringe on the excess is worked out the same way, and is in no direct, eligible or overhead
  total.
- However high a salary is, it's charged no more fringe than a salary at the cap would be, apart
  from rounding of less than a cent and a half in each part.
- Naming a group changes nothing in what any salary, cost or subaward is charged over its year.
- A line's salary and fringe for a year, and a year's fringe on the excess, are the sums of their
  parts'.

**Subawards**
- In each part, a line is eligible up to what's left of the threshold there, after all that its
  subaward has spent in earlier years, parts and lines.
- Over the whole grant, a subaward's eligible spending is never more than the highest threshold that
  it's charged under. It's at least the lesser of its spending and the lowest one.
- If the threshold has no dates, a subaward's first dollars are eligible, up to the threshold, and no
  later ones are. That holds at the end of every part.

## What's only tested
The proofs start from the terms and the budget once they've been read, and stop at the figures that
are handed to the report.
- Reading the files, refusing bad lines and the exit codes are tested by examples. Splitting a line
  into words, refusing dates and notes in a list, and doubting an exclusion that mentions fringe are
  also tested on generated input. Checking `fringe` against the `eligible` list is part of reading.
- That two spellings of a name are one name or are refused is tested for subawards, groups and
  exclusions: on generated names, on each accented Latin, Greek and Cyrillic letter, on each letter
  that has a case, and on each pair of apostrophes.
- Printing the report is tested, along with the sums that it gathers itself: the "All" rows, salary
  plus fringe, and each subaward's totals. On generated budgets, every line of it is compared with a
  day-by-day model (src/model.tests), and so are the day and the group that a refusal names. The
  model looks up thresholds and fringe rates for itself. Column layout rests on examples.
- That fringe rates change nothing in the report unless a salary names a group is tested on
  generated budgets. So is that dating a threshold which never changes alters only the report's terms
  and headings.

## What's checked as it runs
That no sum overflows, and that the years reach the calculation in date order, are checked on every
run, and tested at the limits. If either failed, the program would stop with no figures.

## Limits
The program gives no warning of these, so check your budget for them.
- Without an `eligible` list, a misspelled category earns overhead, and `cost wages` and
  `cost subcontract` skip the cap and the threshold. Missing or misplaced quotes can also defeat an
  exclusion, so that `exclude "equipment tuition"` excludes neither.
- Names that differ by a word or a letter are different names. "Lake State" and "Lake State
  University" each get an allowance, and a rate for "postdocs" does nothing for "postdoc".
- Each of one person's salary lines gets the whole cap, and their shares of time may add up to more
  than 100%, since a name such as "Postdoc" may be several people. Two short budget years can also
  pass the cap slightly over twelve months, when one is a share of 366 days and the other of 365.
- A `cost fringe` line is charged on top of a group's fringe.
- `cost supplies 12 500` is a cost of 500.00, with the description "12". A last line that's cut short
  is read as it stands.
- Terms apply to every year, wherever they're written. An `exclude` line among one year's costs
  excludes that category in the other years too.

## Working on the code
src/main.stet hands the files to src/reader.stet, which leaves it to src/names.stet to compare names
and to src/categories.stet to judge categories. Then src/worksheet.stet works out the figures, and
src/report.stet lays them out. [NOTES.md](NOTES.md) has the rules that must always hold, and the small
ones that this page leaves out. These commands check the proofs and run the tests:

    stet prove --thorough
    stet test --thorough --scripts

## Fine points
### When the subaward threshold changes
A threshold can be dated, as a rate is:

    subaward-threshold 25,000 from 2026-07-01 to 2027-06-30
    subaward-threshold 50,000 from 2027-07-01

The dates can't overlap. Each part goes by the threshold in force there, which its heading shows. A
subaward's allowance in a part is that threshold, less all that the subaward has spent since the grant
began, whether or not that earned overhead. So with these thresholds:

| Spent by June 30, 2027 | Eligible by then | Allowance from July 1 |
|-|-|-|
| 18,000 | 18,000 | 32,000 |
| 30,000 | 25,000 | 20,000 |
| 60,000 | 25,000 | none |

If the threshold falls, overhead that was already earned stays. If a day of a subaward has no
threshold, the budget is refused, and the earliest such day is named. Other days need none.

### Names
In categories and in the names of groups and subawards, case and extra spaces don't matter, and nor
do the length of a dash or invisible characters. An apostrophe may be straight or curly, an ʻokina,
`` ` `` or `´`. Other letters that resemble one, such as "ʿ", are letters like any other.

Names that differ only in accents, punctuation or spaces are look-alikes, as "postdoc" and "post-doc"
are, or "Montréal" and "Montreal". They're refused, and both are named, if they are:
- two subawards;
- the groups of two `fringe` lines;
- or an excluded category and one that's charged, unless that one is itself excluded or eligible.
  If there's an `eligible` list, it's simply refused for being in neither list.

An accent is a mark that Unicode can separate from a Latin, Greek or Cyrillic letter. So "ø" and "o"
stay different, as do "ü" and "ue", names with and without a symbol such as "®", and names that
differ in another script's marks. Each of those gets its own allowance or rate, with no warning.

The dot on an i is an accent too. Plain "I" and "i" are the same letter, and Turkish "ı" and "İ" only
look like it. So "Sabancı" and "SABANCI" are refused together, as are "ekipman" and "EKİPMAN".

### Lists of categories
An `exclude` or `eligible` line only lists categories, which hold for the whole grant and for any
amount. It's refused, and the first such word is named, if a word that isn't in quotes:
- is `from`, `to`, `on`, `over`, `under`, `above` or `below`, in any case;
- is shaped like 2028-01-01, with four digits, two and two;
- has a `#` inside it or at its end, since a comment's `#` has to begin a word;
- or begins with neither a letter nor a digit, as `//` and `>5000` do.

Any other word is a category, and so is anything in quotes. So `exclude tuition until 1/1/2028` lists
three categories, and excludes tuition in every year.

Fringe is excluded only by the name `fringe`. So if a salary names a group or there's a `cost fringe`
line, and an excluded category has "fringe" anywhere in its name, as "fringe benefits" and even
"patent infringement" do, the budget is refused until `fringe` itself is in one of the lists. If that
starts an `eligible` list, the other categories that earn overhead have to be listed too. Other names,
such as "benefits", aren't recognized, and leave fringe earning overhead.
