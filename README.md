# Indirect cost recovery calculator

`overhead` reads a multiyear grant budget and the terms that apply to it, and prints each year's
eligible spending and overhead, with the arithmetic. It's written in Stet.

    stet build -o tmp/overhead
    tmp/overhead examples/terms.txt examples/budget.txt

That prints [examples/report.txt](examples/report.txt), which works through each year and then sums
them up:

    Year  Dates                         Direct    Eligible   Overhead       Total
    1     2027-01-01 to 2027-12-31  142,586.30   85,586.30  47,318.67  189,904.97
    2     2028-01-01 to 2028-12-31   94,500.00   71,500.00  40,374.10  134,874.10
    3     2029-01-01 to 2029-06-30   14,405.48   14,405.48   8,211.12   22,616.60
    All   2027-01-01 to 2029-06-30  251,491.78  171,491.78  95,903.89  347,395.67

It exits with 1 for a mistake in the input, 2 for a bad command line or a file that can't be read,
and 3 if the output couldn't be written.

## The input
The files are plain text, and are read as one, so an office can keep its terms in a file of their own.

    # The terms
    fiscal-year-starts 07-01
    rate 54.5% from 2026-07-01 to 2027-06-30
    rate 56% from 2027-07-01
    salary-cap 225,000 from 2027-01-01
    subaward-threshold 25,000
    exclude equipment tuition "patient care"
    eligible supplies travel

    # The budget
    year from 2027-01-01 to 2027-12-31
      salary "Ada Reyes" 250,000 20%
      subaward "Lake State" 18,000
      cost supplies "Reagents" 12,000
      cost equipment "Microscope" 48,000 on 2027-02-15
      cost travel "Fieldwork" 6,000 from 2027-06-21 to 2027-07-20

| Line | What it gives |
|-|-|
| `fiscal-year-starts` | The month and day on which the university's fiscal year starts. |
| `rate` | A negotiated rate. With no `to`, it lasts until the next one starts. Every day of the budget needs one. |
| `salary-cap` | A cap on annual salary, dated as a rate is. Leave these out if the sponsor has none. Otherwise every day of salary needs one. |
| `subaward-threshold` | How much of each subaward earns overhead. It's required if there's a subaward. |
| `exclude` | Categories that earn no overhead. All others do. |
| `eligible` | Optional. Once you list these, a category that's in neither list is refused, which catches misspellings. |
| `year` | A budget year of up to twelve months, followed by its lines. Years go in date order. |
| `salary` | A person, their full-time pay for twelve months, and their share of time on the project. |
| `subaward` | A name, and the amount for this year. Lines with the same name are one subaward. |
| `cost` | A category, a description and an amount. |

A `salary`, `subaward` or `cost` covers its whole year, unless it ends with `on DATE` or
`from DATE to DATE`. Both ends are included. Put a name in double quotes if it has a space or an
apostrophe. Case and extra spaces don't matter in categories and in the names of subawards.

## The arithmetic
- A budget year is divided wherever the fiscal year, the rate or the cap changes.
- A cost or a subaward is spread evenly over its calendar days.
- A salary is charged at the lesser of the salary and the cap, times the share of time, times the
  days worked over the days in the twelve months that begin with the budget year (365 or 366).
- Each line's running total is rounded to the cent, with halves going up, so its parts add back up.
  What the caps allow of a salary is one running total too, even if the cap changes during the year.
- Overhead is rounded the same way, once for each part. A year's overhead is the sum of its parts'.

## What's proved
These hold for every calculation that finishes. The claims are in src/worksheet.stet,
src/rules.stet and the modules that they call.
- The parts of a cost or a subaward add up to exactly its amount. The parts of a salary, with any
  excess over the cap, add up to the person's pay for that time, to the nearest cent.
- Each part of a cost or a subaward is within a cent of its exact share by days.
- Every day of a budget year is in exactly one part, which has the rate and the cap in force that day.
- In each part, a salary is charged within a cent of the lesser of the salary and the cap, times the
  share of time and of the year. Only what's charged is eligible.
- An excluded cost is never eligible, and any other cost is eligible in full.
- By the end of each part of each year, a subaward's eligible spending so far is the lesser of its
  spending so far and the threshold.
- A part's overhead is its eligible spending times its rate, to the nearest cent, and a year's totals
  are the sums of its parts'.
- The calculation never refuses a budget if every day has a rate and a cap (or there are no caps),
  and there's a threshold for any subawards.

## What's only tested
Reading the files and matching names, finding a day's fiscal year and a year's length, and printing
the report with its grand totals are tested by examples, and against a day-by-day model on generated
budgets. That the totals can't overflow is tested at the limits, and checked as the program runs.
