// The owner's cases for words and names that could be misread.
import server/scenarios
import ./cases { printed, refused, run_budget }

const not_a_category = "looks like a date, a limit or a note, and this line only lists categories. "
  + "Begin a note with a space and a #, or put a category in double quotes"

test "an exclusion can't be dated" with scenarios {
  terms = """
    fiscal-year-starts 01-01
    rate 50% from 2026-07-01
    exclude tuition from 2028-01-01
    """
  budget = """
    year from 2027-01-01 to 2027-12-31
      cost tuition "Ben" 10,000.00
    """
  message = "terms.txt:3: \"from\" {not_a_category}"
  expect run_budget(terms, budget) == refused(message)
}

test "a note with no space before its # excludes nothing" with scenarios {
  terms = """
    fiscal-year-starts 01-01
    rate 50% from 2026-07-01
    exclude equipment tuition# travel earns overhead
    """
  budget = """
    year from 2027-01-01 to 2027-12-31
      cost travel "Fieldwork" 2,000.00
    """
  message = "terms.txt:3: \"tuition#\" {not_a_category}"
  expect run_budget(terms, budget) == refused(message)
}

test "a number, a hyphenated word or anything in quotes is still a category" with scenarios {
  terms = """
    fiscal-year-starts 01-01
    rate 50% from 2026-07-01
    exclude 5200 "equipment over 5000" add-on "over"  # from 2028-01-01
    """
  budget = """
    year from 2027-01-01 to 2027-12-31
      cost 5200 "Stipends" 4,000.00
      cost "equipment over 5000" "Microscope" 48,000.00
      cost equipment "Laptop" 2,000.00
      cost add-on "Warranty" 300.00
      cost over "Other" 100.00
    """
  report = """
    TERMS

      Fiscal year starts   January 1
      Salary cap           none
      Subaward threshold   none
      Excluded categories  5200, equipment over 5000, add-on, over

    YEAR 1: 2027-01-01 to 2027-12-31

    FY2027: 2027-01-01 to 2027-12-31              365 days                Charged  Eligible
      Stipends (5200, excluded)                   4,000.00               4,000.00      0.00
      Microscope (equipment over 5000, excluded)  48,000.00             48,000.00      0.00
      Laptop (equipment)                          2,000.00               2,000.00  2,000.00
      Warranty (add-on, excluded)                 300.00                   300.00      0.00
      Other (over, excluded)                      100.00                   100.00      0.00
      Direct costs                                                      54,400.00  2,000.00
      Overhead                                    2,000.00 x 50%         1,000.00

    Year 1 in all
      Direct costs                                                      54,400.00
      Eligible                                                                     2,000.00
      Overhead                                                           1,000.00
      Total                                       54,400.00 + 1,000.00  55,400.00

    SUMMARY

    Year  Dates                        Direct  Eligible  Overhead      Total
    1     2027-01-01 to 2027-12-31  54,400.00  2,000.00  1,000.00  55,400.00
    All   2027-01-01 to 2027-12-31  54,400.00  2,000.00  1,000.00  55,400.00

    Costs are divided by calendar days. A part may be a cent away from its own
    arithmetic, so that the parts add back up to the cost.
    """
  expect run_budget(terms, budget) == printed(report)
}

test "groups that look alike are refused" with scenarios {
  terms = """
    fiscal-year-starts 07-01
    rate 50% from 2026-07-01
    fringe postdoc 20% from 2026-07-01
    fringe post-doc 25% from 2027-07-01
    """
  budget = """
    year from 2027-01-01 to 2027-12-31
      salary "Cy Lund" 60,000.00 100% fringe postdoc
    """
  message = `terms.txt:4: "post-doc" looks like the group "postdoc". `
    + "Spell them alike, or give it another name"
  expect run_budget(terms, budget) == refused(message)
}

test "a name without its accents gets no second allowance" with scenarios {
  terms = """
    fiscal-year-starts 01-01
    rate 50% from 2026-07-01
    subaward-threshold 25,000.00
    """
  budget = """
    year from 2027-01-01 to 2027-12-31
      subaward "Université de Montréal" 30,000.00
      subaward "Universite de Montreal" 30,000.00
    """
  message = "budget.txt:3: \"Universite de Montreal\" looks like the subaward "
    + "\"Université de Montréal\". Spell them alike, or give it another name"
  expect run_budget(terms, budget) == refused(message)
}

test "excluding fringe by a longer name is refused" with scenarios {
  terms = """
    fiscal-year-starts 01-01
    rate 50% from 2026-07-01
    fringe faculty 30% from 2026-07-01
    exclude "fringe benefits"
    """
  budget = """
    year from 2027-01-01 to 2027-12-31
      salary "Ada Reyes" 100,000.00 100% fringe faculty
    """
  message = `year 1 has the category "fringe", which isn't excluded, though "fringe benefits" is. `
    + `Write "exclude fringe" if it earns no overhead. `
    + `If it does, write "eligible fringe", and list the other eligible categories too`
  expect run_budget(terms, budget) == refused(message)
}

test "an exclusion that looks like fringe is refused as a look-alike" with scenarios {
  terms = """
    fiscal-year-starts 01-01
    rate 50% from 2026-07-01
    fringe faculty 30% from 2026-07-01
    exclude fringe.
    """
  budget = """
    year from 2027-01-01 to 2027-12-31
      salary "Ada Reyes" 100,000.00 100% fringe faculty
    """
  message = `year 1 has the category "fringe", which looks like the excluded "fringe.". `
    + "Spell them alike, or give it another name"
  expect run_budget(terms, budget) == refused(message)
}

test "with an eligible list, that exclusion is refused for mentioning fringe" with scenarios {
  terms = """
    fiscal-year-starts 01-01
    rate 50% from 2026-07-01
    fringe faculty 30% from 2026-07-01
    exclude fringe.
    eligible travel
    """
  budget = """
    year from 2027-01-01 to 2027-12-31
      salary "Ada Reyes" 100,000.00 100% fringe faculty
    """
  message = `year 1 has the category "fringe", which isn't excluded, though "fringe." is. `
    + `Write "exclude fringe" if it earns no overhead. `
    + `If it does, write "eligible fringe", and list the other eligible categories too`
  expect run_budget(terms, budget) == refused(message)
}

test "listing fringe as eligible settles it" with scenarios {
  terms = """
    fiscal-year-starts 01-01
    rate 50% from 2026-07-01
    fringe faculty 30% from 2026-07-01
    exclude "fringe benefits"
    eligible fringe
    """
  budget = """
    year from 2027-01-01 to 2027-12-31
      salary "Ada Reyes" 100,000.00 100% fringe faculty
    """
  report = """
    TERMS

      Fiscal year starts   January 1
      Salary cap           none
      Subaward threshold   none
      Excluded categories  fringe benefits

    YEAR 1: 2027-01-01 to 2027-12-31

    FY2027: 2027-01-01 to 2027-12-31  365 days                   Charged    Eligible
      Ada Reyes (salary)              100,000.00 x 100%       100,000.00  100,000.00
      Ada Reyes (fringe, faculty)     100,000.00 x 30%         30,000.00   30,000.00
      Direct costs                                            130,000.00  130,000.00
      Overhead                        130,000.00 x 50%         65,000.00

    Year 1 in all
      Direct costs                                            130,000.00
      Eligible                                                            130,000.00
      Overhead                                                 65,000.00
      Total                           130,000.00 + 65,000.00  195,000.00

    SUMMARY

    Year  Dates                         Direct    Eligible   Overhead       Total
    1     2027-01-01 to 2027-12-31  130,000.00  130,000.00  65,000.00  195,000.00
    All   2027-01-01 to 2027-12-31  130,000.00  130,000.00  65,000.00  195,000.00

    SALARY AND FRINGE, charged to the grant

    Year  Person         Salary     Fringe       Total
    1     Ada Reyes  100,000.00  30,000.00  130,000.00
    All              100,000.00  30,000.00  130,000.00

    Costs are divided by calendar days. A part may be a cent away from its own
    arithmetic, so that the parts add back up to the cost.
    """
  expect run_budget(terms, budget) == printed(report)
}

test "a grave or an acute accent that's typed alone is an apostrophe" with scenarios {
  terms = """
    fiscal-year-starts 01-01
    rate 50% from 2026-07-01
    fringe "dean's staff" 10% from 2026-01-01
    fringe "dean´s staff" 20% from 2027-01-01
    subaward-threshold 25,000.00
    exclude "children's care"
    """
  budget = """
    year from 2027-01-01 to 2027-12-31
      subaward "Hawai'i" 10,000.00
      subaward "Hawai`i" 10,000.00
      subaward "Hawai´i" 10,000.00
      salary "Cy Lund" 100,000.00 100% fringe "dean's staff"
      cost "children´s care" "Nursery" 1,000.00
    """
  report = """
    TERMS

      Fiscal year starts   January 1
      Salary cap           none
      Subaward threshold   25,000.00
      Excluded categories  children's care

    YEAR 1: 2027-01-01 to 2027-12-31

    FY2027: 2027-01-01 to 2027-12-31       365 days                                   Charged    Eligible
      Hawai'i (subaward)                   10,000.00                                10,000.00   10,000.00
        allowance                          25,000.00 - 10,000.00 = 15,000.00 left
      Hawai`i (subaward)                   10,000.00                                10,000.00   10,000.00
        allowance                          15,000.00 - 10,000.00 = 5,000.00 left
      Hawai´i (subaward)                   10,000.00                                10,000.00    5,000.00
        allowance                          5,000.00 - 5,000.00 = 0.00 left
      Cy Lund (salary)                     100,000.00 x 100%                       100,000.00  100,000.00
      Cy Lund (fringe, dean's staff)       100,000.00 x 20%                         20,000.00   20,000.00
      Nursery (children's care, excluded)  1,000.00                                  1,000.00        0.00
      Direct costs                                                                 151,000.00  145,000.00
      Overhead                             145,000.00 x 50%                         72,500.00

    Year 1 in all
      Direct costs                                                                 151,000.00
      Eligible                                                                                 145,000.00
      Overhead                                                                      72,500.00
      Total                                151,000.00 + 72,500.00                  223,500.00

    SUMMARY

    Year  Dates                         Direct    Eligible   Overhead       Total
    1     2027-01-01 to 2027-12-31  151,000.00  145,000.00  72,500.00  223,500.00
    All   2027-01-01 to 2027-12-31  151,000.00  145,000.00  72,500.00  223,500.00

    SALARY AND FRINGE, charged to the grant

    Year  Person       Salary     Fringe       Total
    1     Cy Lund  100,000.00  20,000.00  120,000.00
    All            100,000.00  20,000.00  120,000.00

    SUBAWARDS, over the whole grant

    Subaward    Charged   Eligible
    Hawai'i   30,000.00  25,000.00

    Costs are divided by calendar days. A part may be a cent away from its own
    arithmetic, so that the parts add back up to the cost.
    """
  expect run_budget(terms, budget) == printed(report)
}

test "a Turkish name in capitals gets no second allowance" with scenarios {
  terms = """
    fiscal-year-starts 01-01
    rate 50% from 2026-07-01
    subaward-threshold 25,000.00
    """
  budget = """
    year from 2027-01-01 to 2027-12-31
      subaward "Sabancı University" 30,000.00
      subaward "SABANCI UNIVERSITY" 30,000.00
    """
  message = "budget.txt:3: \"SABANCI UNIVERSITY\" looks like the subaward "
    + "\"Sabancı University\". Spell them alike, or give it another name"
  expect run_budget(terms, budget) == refused(message)
}
