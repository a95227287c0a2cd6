#!/bin/sh
# Runs a very long budget, and the largest amount at the highest rate, through the built program.
set -eu

# Checks the totals in the last row of a report's summary.
expect_totals() {
  found=$(grep '^All .* to ' "$1" | tr -s ' ' | cut -d ' ' -f 5-)
  [ "$found" = "$2" ] || { echo "$1: expected $2, but got $found"; exit 1; }
}

# 100 years of 2,000 lines. A year has 500 x (20,000 + 365 + 1,000 + 500) of direct costs, and each
# of the 500 subawards reaches its threshold halfway through the grant. The rate is 100%, so that
# the overhead needs no rounding.
awk 'BEGIN {
  print "fiscal-year-starts 07-01\nrate 100% from 2000-01-01\nsalary-cap 200,000 from 2000-01-01"
  print "exclude equipment\nsubaward-threshold 25,000"
  for (year = 2000; year < 2100; year++) {
    print "year from " year "-01-01 to " year "-12-31"
    for (n = 0; n < 500; n++) {
      print "salary Person" n " 300,000 10%\ncost supplies Kit" n " 365"
      print "cost equipment Tool" n " 1,000\nsubaward Partner" n " 500"
    }
  }
}' > long
"$PROGRAM" long > long.out
expect_totals long.out '1,093,250,000.00 1,030,750,000.00 1,030,750,000.00 2,124,000,000.00'

cat > rich <<'END'
fiscal-year-starts 07-01
rate 1000% from 0000-01-01
year from 9999-01-01 to 9999-12-31
salary Ada 1,000,000,000,000,000 100%
END
"$PROGRAM" rich > rich.out
most=1,000,000,000,000,000.00
expect_totals rich.out "$most $most 10,000,000,000,000,000.00 11,000,000,000,000,000.00"

# The same salary, with a cap that changes every day. It's a dollar below the salary on 183 days, so
# the caps take 183/365 of a dollar from the year.
head -n 2 rich > restless
awk 'BEGIN {
  split("31 28 31 30 31 30 31 31 30 31 30 31", month_days)
  for (month = 1; month <= 12; month++) {
    for (day = 1; day <= month_days[month]; day++) {
      cap = (n++ % 2 == 0) ? "999,999,999,999,999" : "1,000,000,000,000,000"
      printf "salary-cap %s from 2030-%02d-%02d\n", cap, month, day
    }
  }
  print "year from 2030-01-01 to 2030-12-31\nsalary Ada 1,000,000,000,000,000 100%"
}' >> restless
"$PROGRAM" restless > restless.out
most=999,999,999,999,999.50
expect_totals restless.out "$most $most 9,999,999,999,999,995.00 10,999,999,999,999,994.50"

# Fringe at 100% doubles the largest salary, and all of it earns overhead at the highest rate.
{ echo 'fringe deans 100% from 0000-01-01'; sed '$s/$/ fringe deans/' rich; } > doubled
"$PROGRAM" doubled > doubled.out
most=2,000,000,000,000,000.00
expect_totals doubled.out "$most $most 20,000,000,000,000,000.00 22,000,000,000,000,000.00"

# The long budget, with its salaries in 50 groups. The rates are 100%, so that fringe needs no
# rounding, and adds 500 x 20,000 to each year.
awk '
  BEGIN { for (n = 0; n < 50; n++) print "fringe group" n " 100% from 2000-01-01" }
  $1 == "salary" { $0 = $0 " fringe group" (line++ % 50) }
  { print }
' long > grouped
"$PROGRAM" grouped > grouped.out
expect_totals grouped.out '2,093,250,000.00 2,030,750,000.00 2,030,750,000.00 4,124,000,000.00'

# The long budget, with a threshold that rises each year, to 100 short of what a subaward will have
# spent by that year's end. So 400 of each year's 500 is eligible.
awk '
  $1 == "subaward-threshold" { next }
  $1 == "year" { print "subaward-threshold " (500 * ++count - 100) " from " $3 }
  { print }
' long > rising
"$PROGRAM" rising > rising.out
expect_totals rising.out '1,093,250,000.00 1,038,250,000.00 1,038,250,000.00 2,131,500,000.00'

# The largest subaward, with a threshold that changes every day, and is a dollar short on the last.
sed 's/^salary-cap/subaward-threshold/; s/^salary Ada \(.*\) 100%/subaward Lake \1/' restless > wavering
"$PROGRAM" wavering > wavering.out
expect_totals wavering.out \
  '1,000,000,000,000,000.00 999,999,999,999,999.00 9,999,999,999,999,990.00 10,999,999,999,999,990.00'

# The long budget, with accents in every subaward's name, and 100,000 more exclusions. Every
# exclusion is searched for "fringe", which mustn't be done again for each salary.
awk '
  BEGIN {
    printf "exclude"
    for (n = 0; n < 100000; n++) printf " matériel" n
    print ""
  }
  { sub(/Partner/, "Université"); print }
' grouped > accented
"$PROGRAM" accented > accented.out
expect_totals accented.out '2,093,250,000.00 2,030,750,000.00 2,030,750,000.00 4,124,000,000.00'
