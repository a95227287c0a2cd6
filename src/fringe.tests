// The owner's cases for fringe, which fix the report's exact layout. They run the real main.
import server/scenarios
import ./cases { printed, refused, run_budget }

test "fringe follows the cap, at each part's rate" with scenarios {
  terms = """
    fiscal-year-starts 07-01
    rate 54.5% from 2026-07-01 to 2027-06-30
    rate 56% from 2027-07-01
    salary-cap 225,000.00 from 2026-01-01
    fringe faculty 30% from 2026-07-01 to 2027-06-30
    fringe faculty 32% from 2027-07-01
    subaward-threshold 25,000.00
    """
  budget = """
    year from 2027-01-01 to 2027-12-31
      salary "Ada Reyes" 250,000.00 20% fringe faculty
      salary "Ben Okafor" 42,000.00 50%
      subaward "Lake State" 30,000.00
    year from 2028-01-01 to 2028-06-30
      salary "Ada Reyes" 257,500.00 10% fringe faculty
    """
  report = """
    TERMS

      Fiscal year starts   July 1
      Salary cap           by date, as shown for each part
      Subaward threshold   25,000.00
      Excluded categories  none

    YEAR 1: 2027-01-01 to 2027-12-31

    FY2027: 2027-01-01 to 2027-06-30  181 days, salary cap 225,000.00            Charged    Eligible
      Ada Reyes (salary, capped)      225,000.00 x 20% x 181/365               22,315.07   22,315.07
        before the cap                250,000.00 x 20% x 181/365 = 24,794.52
        excess, not charged           24,794.52 - 22,315.07 = 2,479.45
      Ada Reyes (fringe, faculty)     22,315.07 x 30%                           6,694.52    6,694.52
        on the excess, not charged    2,479.45 x 30% = 743.84
      Ben Okafor (salary)             42,000.00 x 50% x 181/365                10,413.70   10,413.70
      Lake State (subaward)           30,000.00 x 181/365                      14,876.71   14,876.71
        allowance                     25,000.00 - 14,876.71 = 10,123.29 left
      Direct costs                                                             54,300.00   54,300.00
      Overhead                        54,300.00 x 54.5%                        29,593.50

    FY2028: 2027-07-01 to 2027-12-31  184 days, salary cap 225,000.00            Charged    Eligible
      Ada Reyes (salary, capped)      225,000.00 x 20% x 184/365               22,684.93   22,684.93
        before the cap                250,000.00 x 20% x 184/365 = 25,205.48
        excess, not charged           25,205.48 - 22,684.93 = 2,520.55
      Ada Reyes (fringe, faculty)     22,684.93 x 32%                           7,259.18    7,259.18
        on the excess, not charged    2,520.55 x 32% = 806.58
      Ben Okafor (salary)             42,000.00 x 50% x 184/365                10,586.30   10,586.30
      Lake State (subaward)           30,000.00 x 184/365                      15,123.29   10,123.29
        allowance                     10,123.29 - 10,123.29 = 0.00 left
      Direct costs                                                             55,653.70   50,653.70
      Overhead                        50,653.70 x 56%                          28,366.07

    Year 1 in all
      Direct costs                    54,300.00 + 55,653.70                   109,953.70
      Eligible                        54,300.00 + 50,653.70                               104,953.70
      Overhead                        29,593.50 + 28,366.07                    57,959.57
      Total                           109,953.70 + 57,959.57                  167,913.27

    YEAR 2: 2028-01-01 to 2028-06-30

    FY2028: 2028-01-01 to 2028-06-30  182 days, salary cap 225,000.00           Charged   Eligible
      Ada Reyes (salary, capped)      225,000.00 x 10% x 182/366              11,188.52  11,188.52
        before the cap                257,500.00 x 10% x 182/366 = 12,804.64
        excess, not charged           12,804.64 - 11,188.52 = 1,616.12
      Ada Reyes (fringe, faculty)     11,188.52 x 32%                          3,580.33   3,580.33
        on the excess, not charged    1,616.12 x 32% = 517.16
      Direct costs                                                            14,768.85  14,768.85
      Overhead                        14,768.85 x 56%                          8,270.56

    Year 2 in all
      Direct costs                                                            14,768.85
      Eligible                                                                           14,768.85
      Overhead                                                                 8,270.56
      Total                           14,768.85 + 8,270.56                    23,039.41

    SUMMARY

    Year  Dates                         Direct    Eligible   Overhead       Total
    1     2027-01-01 to 2027-12-31  109,953.70  104,953.70  57,959.57  167,913.27
    2     2028-01-01 to 2028-06-30   14,768.85   14,768.85   8,270.56   23,039.41
    All   2027-01-01 to 2028-06-30  124,722.55  119,722.55  66,230.13  190,952.68

    SALARY AND FRINGE, charged to the grant

    Year  Person         Salary     Fringe      Total
    1     Ada Reyes   45,000.00  13,953.70  58,953.70
    1     Ben Okafor  21,000.00       0.00  21,000.00
    2     Ada Reyes   11,188.52   3,580.33  14,768.85
    All               77,188.52  17,534.03  94,722.55

    SUBAWARDS, over the whole grant

    Subaward      Charged   Eligible
    Lake State  30,000.00  25,000.00

    SALARY ABOVE THE CAP, not charged to the grant

    Year    Excess    Fringe     Total
    1     5,000.00  1,550.42  6,550.42
    2     1,616.12    517.16  2,133.28
    All   6,616.12  2,067.58  8,683.70

    Costs are divided by calendar days. A part may be a cent away from its own
    arithmetic, so that the parts add back up to the cost.
    """
  expect run_budget(terms, budget) == printed(report)
}

test "only a change in a named group's rate divides a year" with scenarios {
  terms = """
    fiscal-year-starts 07-01
    rate 50% from 2026-07-01
    fringe "research staff" 25% from 2026-07-01
    fringe "research staff" 25% from 2026-10-01
    fringe "research staff" 27.5% from 2027-01-01
    fringe "research staff" 29% from 2028-01-01
    fringe student 8% from 2026-07-01
    fringe student 9% from 2027-03-01
    """
  budget = """
    year from 2026-07-01 to 2027-06-30
      salary "Cy Lund" 73,000.00 100% fringe "Research  STAFF"
      cost supplies "Reagents" 3,650.00
    year from 2027-07-01 to 2028-06-30
      salary "Cy Lund" 73,000.00 100%
    """
  report = """
    TERMS

      Fiscal year starts   July 1
      Salary cap           none
      Subaward threshold   none
      Excluded categories  none

    YEAR 1: 2026-07-01 to 2027-06-30

    FY2027: 2026-07-01 to 2026-12-31    184 days                       Charged   Eligible
      Cy Lund (salary)                  73,000.00 x 100% x 184/365   36,800.00  36,800.00
      Cy Lund (fringe, research staff)  36,800.00 x 25%               9,200.00   9,200.00
      Reagents (supplies)               3,650.00 x 184/365            1,840.00   1,840.00
      Direct costs                                                   47,840.00  47,840.00
      Overhead                          47,840.00 x 50%              23,920.00

    FY2027: 2027-01-01 to 2027-06-30    181 days                       Charged   Eligible
      Cy Lund (salary)                  73,000.00 x 100% x 181/365   36,200.00  36,200.00
      Cy Lund (fringe, research staff)  36,200.00 x 27.5%             9,955.00   9,955.00
      Reagents (supplies)               3,650.00 x 181/365            1,810.00   1,810.00
      Direct costs                                                   47,965.00  47,965.00
      Overhead                          47,965.00 x 50%              23,982.50

    Year 1 in all
      Direct costs                      47,840.00 + 47,965.00        95,805.00
      Eligible                          47,840.00 + 47,965.00                   95,805.00
      Overhead                          23,920.00 + 23,982.50        47,902.50
      Total                             95,805.00 + 47,902.50       143,707.50

    YEAR 2: 2027-07-01 to 2028-06-30

    FY2028: 2027-07-01 to 2028-06-30  366 days                  Charged   Eligible
      Cy Lund (salary)                73,000.00 x 100%        73,000.00  73,000.00
      Direct costs                                            73,000.00  73,000.00
      Overhead                        73,000.00 x 50%         36,500.00

    Year 2 in all
      Direct costs                                            73,000.00
      Eligible                                                           73,000.00
      Overhead                                                36,500.00
      Total                           73,000.00 + 36,500.00  109,500.00

    SUMMARY

    Year  Dates                         Direct    Eligible   Overhead       Total
    1     2026-07-01 to 2027-06-30   95,805.00   95,805.00  47,902.50  143,707.50
    2     2027-07-01 to 2028-06-30   73,000.00   73,000.00  36,500.00  109,500.00
    All   2026-07-01 to 2028-06-30  168,805.00  168,805.00  84,402.50  253,207.50

    SALARY AND FRINGE, charged to the grant

    Year  Person       Salary     Fringe       Total
    1     Cy Lund   73,000.00  19,155.00   92,155.00
    2     Cy Lund   73,000.00       0.00   73,000.00
    All            146,000.00  19,155.00  165,155.00

    Costs are divided by calendar days. A part may be a cent away from its own
    arithmetic, so that the parts add back up to the cost.
    """
  expect run_budget(terms, budget, args: "budget.txt terms.txt") == printed(report)
}

test "excluded fringe earns no overhead, however it's entered" with scenarios {
  terms = """
    fiscal-year-starts 07-01
    rate 50% from 2026-07-01
    salary-cap 225,000.00 from 2026-01-01
    fringe faculty 30% from 2026-07-01 to 2027-06-30
    fringe faculty 32% from 2027-07-01
    exclude fringe
    """
  budget = """
    year from 2026-07-01 to 2027-06-30
      salary "Ada Reyes" 250,000.00 20% fringe faculty
      cost fringe "Health plan" 2,000.00
    """
  report = """
    TERMS

      Fiscal year starts   July 1
      Salary cap           by date, as shown for each part
      Subaward threshold   none
      Excluded categories  fringe

    YEAR 1: 2026-07-01 to 2027-06-30

    FY2027: 2026-07-01 to 2027-06-30         365 days, salary cap 225,000.00     Charged   Eligible
      Ada Reyes (salary, capped)             225,000.00 x 20%                  45,000.00  45,000.00
        before the cap                       250,000.00 x 20% = 50,000.00
        excess, not charged                  50,000.00 - 45,000.00 = 5,000.00
      Ada Reyes (fringe, faculty, excluded)  45,000.00 x 30%                   13,500.00       0.00
        on the excess, not charged           5,000.00 x 30% = 1,500.00
      Health plan (fringe, excluded)         2,000.00                           2,000.00       0.00
      Direct costs                                                             60,500.00  45,000.00
      Overhead                               45,000.00 x 50%                   22,500.00

    Year 1 in all
      Direct costs                                                             60,500.00
      Eligible                                                                            45,000.00
      Overhead                                                                 22,500.00
      Total                                  60,500.00 + 22,500.00             83,000.00

    SUMMARY

    Year  Dates                        Direct   Eligible   Overhead      Total
    1     2026-07-01 to 2027-06-30  60,500.00  45,000.00  22,500.00  83,000.00
    All   2026-07-01 to 2027-06-30  60,500.00  45,000.00  22,500.00  83,000.00

    SALARY AND FRINGE, charged to the grant

    Year  Person        Salary     Fringe      Total
    1     Ada Reyes  45,000.00  13,500.00  58,500.00
    All              45,000.00  13,500.00  58,500.00

    SALARY ABOVE THE CAP, not charged to the grant

    Year    Excess    Fringe     Total
    1     5,000.00  1,500.00  6,500.00
    All   5,000.00  1,500.00  6,500.00

    Costs are divided by calendar days. A part may be a cent away from its own
    arithmetic, so that the parts add back up to the cost.
    """
  expect run_budget(terms, budget) == printed(report)
}

test "a line needs a fringe rate only on its own days" with scenarios {
  terms = """
    fiscal-year-starts 07-01
    rate 50% from 2026-07-01
    fringe student 5% from 2027-06-01 to 2027-06-30
    eligible fringe
    """
  budget = """
    year from 2026-07-01 to 2027-06-30
      salary "Ben Okafor" 36,501.22 100% fringe student from 2027-06-01 to 2027-06-30
    """
  report = """
    TERMS

      Fiscal year starts   July 1
      Salary cap           none
      Subaward threshold   none
      Excluded categories  none

    YEAR 1: 2026-07-01 to 2027-06-30

    FY2027: 2026-07-01 to 2027-05-31  335 days                    Charged  Eligible
      Direct costs                                                   0.00      0.00
      Overhead                        0.00 x 50%                     0.00

    FY2027: 2027-06-01 to 2027-06-30  30 days                     Charged  Eligible
      Ben Okafor (salary)             36,501.22 x 100% x 30/365  3,000.10  3,000.10
      Ben Okafor (fringe, student)    3,000.10 x 5%                150.01    150.01
      Direct costs                                               3,150.11  3,150.11
      Overhead                        3,150.11 x 50%             1,575.06

    Year 1 in all
      Direct costs                    0.00 + 3,150.11            3,150.11
      Eligible                        0.00 + 3,150.11                      3,150.11
      Overhead                        0.00 + 1,575.06            1,575.06
      Total                           3,150.11 + 1,575.06        4,725.17

    SUMMARY

    Year  Dates                       Direct  Eligible  Overhead     Total
    1     2026-07-01 to 2027-06-30  3,150.11  3,150.11  1,575.06  4,725.17
    All   2026-07-01 to 2027-06-30  3,150.11  3,150.11  1,575.06  4,725.17

    SALARY AND FRINGE, charged to the grant

    Year  Person        Salary  Fringe     Total
    1     Ben Okafor  3,000.10  150.01  3,150.11
    All               3,000.10  150.01  3,150.11

    Costs are divided by calendar days. A part may be a cent away from its own
    arithmetic, so that the parts add back up to the cost.
    """
  expect run_budget(terms, budget) == printed(report)
}

test "with no group named, fringe rates change nothing" with scenarios {
  terms = """
    fiscal-year-starts 07-01
    rate 50% from 2026-07-01
    salary-cap 225,000.00 from 2026-01-01
    fringe faculty 30% from 2026-07-01
    fringe faculty 32% from 2027-01-01
    eligible supplies
    """
  budget = """
    year from 2026-07-01 to 2027-06-30
      salary "Ada Reyes" 250,000.00 20%
      cost supplies "Reagents" 1,000.00
    """
  report = """
    TERMS

      Fiscal year starts   July 1
      Salary cap           by date, as shown for each part
      Subaward threshold   none
      Excluded categories  none

    YEAR 1: 2026-07-01 to 2027-06-30

    FY2027: 2026-07-01 to 2027-06-30  365 days, salary cap 225,000.00     Charged   Eligible
      Ada Reyes (salary, capped)      225,000.00 x 20%                  45,000.00  45,000.00
        before the cap                250,000.00 x 20% = 50,000.00
        excess, not charged           50,000.00 - 45,000.00 = 5,000.00
      Reagents (supplies)             1,000.00                           1,000.00   1,000.00
      Direct costs                                                      46,000.00  46,000.00
      Overhead                        46,000.00 x 50%                   23,000.00

    Year 1 in all
      Direct costs                                                      46,000.00
      Eligible                                                                     46,000.00
      Overhead                                                          23,000.00
      Total                           46,000.00 + 23,000.00             69,000.00

    SUMMARY

    Year  Dates                        Direct   Eligible   Overhead      Total
    1     2026-07-01 to 2027-06-30  46,000.00  46,000.00  23,000.00  69,000.00
    All   2026-07-01 to 2027-06-30  46,000.00  46,000.00  23,000.00  69,000.00

    SALARY ABOVE THE CAP, not charged to the grant

    Year    Excess
    1     5,000.00
    All   5,000.00

    Costs are divided by calendar days. A part may be a cent away from its own
    arithmetic, so that the parts add back up to the cost.
    """
  expect run_budget(terms, budget) == printed(report)
}

test "a day with no rate for the group is refused" with scenarios {
  terms = """
    fiscal-year-starts 07-01
    rate 50% from 2026-07-01
    salary-cap 225,000.00 from 2026-01-01
    fringe faculty 30% from 2026-07-01 to 2027-06-30
    fringe staff 25% from 2026-07-01
    """
  budget = """
    year from 2027-01-01 to 2027-12-31
      salary "Ada Reyes" 250,000.00 20% fringe faculty
    """
  message = `no fringe rate for "faculty" covers 2027-07-01, when a salary names that group`
  expect run_budget(terms, budget) == refused(message)
}

test "an eligible list has to place fringe" with scenarios {
  terms = """
    fiscal-year-starts 07-01
    rate 50% from 2026-07-01
    salary-cap 225,000.00 from 2026-01-01
    fringe faculty 30% from 2026-07-01 to 2027-06-30
    fringe faculty 32% from 2027-07-01
    eligible supplies
    """
  budget = """
    year from 2027-01-01 to 2027-12-31
      salary "Ada Reyes" 250,000.00 20% fringe faculty
    """
  message = `year 1 has the category "fringe", which is neither eligible nor excluded`
  expect run_budget(terms, budget) == refused(message)
}

test "one group's rates can't overlap" with scenarios {
  terms = """
    fiscal-year-starts 07-01
    rate 50% from 2026-07-01
    salary-cap 225,000.00 from 2026-01-01
    fringe faculty 30% from 2026-07-01 to 2027-06-30
    fringe Faculty 32% from 2027-06-30
    """
  budget = """
    year from 2027-01-01 to 2027-12-31
      salary "Ada Reyes" 250,000.00 20% fringe faculty
    """
  message = `terms.txt:5: this fringe rate's dates overlap another's for "faculty"`
  expect run_budget(terms, budget) == refused(message)
}
