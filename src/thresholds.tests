// The owner's cases for dated thresholds, which fix the report's exact layout.
import server/scenarios
import ./cases { printed, refused, run_budget }

test "a subaward's allowance grows when the threshold rises" with scenarios {
  terms = """
    fiscal-year-starts 07-01
    rate 54.5% from 2026-07-01 to 2027-06-30
    rate 56% from 2027-07-01
    subaward-threshold 25,000.00 from 2026-07-01 to 2027-06-30
    subaward-threshold 50,000.00 from 2027-07-01
    """
  budget = """
    year from 2027-01-01 to 2027-12-31
      subaward "Lake State" 18,000.00
    year from 2028-01-01 to 2028-06-30
      subaward "Lake State" 40,000.00
    """
  report = """
    TERMS

      Fiscal year starts   July 1
      Salary cap           none
      Subaward threshold   by date, as shown for each part
      Excluded categories  none

    YEAR 1: 2027-01-01 to 2027-12-31

    FY2027: 2027-01-01 to 2027-06-30  181 days, subaward threshold 25,000.00    Charged   Eligible
      Lake State (subaward)           18,000.00 x 181/365                      8,926.03   8,926.03
        allowance                     25,000.00 - 8,926.03 = 16,073.97 left
      Direct costs                                                             8,926.03   8,926.03
      Overhead                        8,926.03 x 54.5%                         4,864.69

    FY2028: 2027-07-01 to 2027-12-31  184 days, subaward threshold 50,000.00    Charged   Eligible
      Lake State (subaward)           18,000.00 x 184/365                      9,073.97   9,073.97
        allowance                     41,073.97 - 9,073.97 = 32,000.00 left
      Direct costs                                                             9,073.97   9,073.97
      Overhead                        9,073.97 x 56%                           5,081.42

    Year 1 in all
      Direct costs                    8,926.03 + 9,073.97                     18,000.00
      Eligible                        8,926.03 + 9,073.97                                18,000.00
      Overhead                        4,864.69 + 5,081.42                      9,946.11
      Total                           18,000.00 + 9,946.11                    27,946.11

    YEAR 2: 2028-01-01 to 2028-06-30

    FY2028: 2028-01-01 to 2028-06-30  182 days, subaward threshold 50,000.00    Charged   Eligible
      Lake State (subaward)           40,000.00                               40,000.00  32,000.00
        allowance                     32,000.00 - 32,000.00 = 0.00 left
      Direct costs                                                            40,000.00  32,000.00
      Overhead                        32,000.00 x 56%                         17,920.00

    Year 2 in all
      Direct costs                                                            40,000.00
      Eligible                                                                           32,000.00
      Overhead                                                                17,920.00
      Total                           40,000.00 + 17,920.00                   57,920.00

    SUMMARY

    Year  Dates                        Direct   Eligible   Overhead      Total
    1     2027-01-01 to 2027-12-31  18,000.00  18,000.00   9,946.11  27,946.11
    2     2028-01-01 to 2028-06-30  40,000.00  32,000.00  17,920.00  57,920.00
    All   2027-01-01 to 2028-06-30  58,000.00  50,000.00  27,866.11  85,866.11

    SUBAWARDS, over the whole grant

    Subaward      Charged   Eligible
    Lake State  58,000.00  50,000.00

    Costs are divided by calendar days. A part may be a cent away from its own
    arithmetic, so that the parts add back up to the cost.
    """
  expect run_budget(terms, budget) == printed(report)
}

test "each subaward goes by the threshold of its own days" with scenarios {
  terms = """
    fiscal-year-starts 07-01
    rate 54.5% from 2026-07-01 to 2027-06-30
    rate 56% from 2027-07-01
    subaward-threshold 25,000.00 from 2026-07-01 to 2027-06-30
    subaward-threshold 50,000.00 from 2027-07-01
    """
  budget = """
    year from 2026-07-01 to 2027-06-30
      subaward "Lake State" 30,000.00
    year from 2027-07-01 to 2028-06-30
      subaward "Hill College" 60,000.00
    """
  report = """
    TERMS

      Fiscal year starts   July 1
      Salary cap           none
      Subaward threshold   by date, as shown for each part
      Excluded categories  none

    YEAR 1: 2026-07-01 to 2027-06-30

    FY2027: 2026-07-01 to 2027-06-30  365 days, subaward threshold 25,000.00    Charged   Eligible
      Lake State (subaward)           30,000.00                               30,000.00  25,000.00
        allowance                     25,000.00 - 25,000.00 = 0.00 left
      Direct costs                                                            30,000.00  25,000.00
      Overhead                        25,000.00 x 54.5%                       13,625.00

    Year 1 in all
      Direct costs                                                            30,000.00
      Eligible                                                                           25,000.00
      Overhead                                                                13,625.00
      Total                           30,000.00 + 13,625.00                   43,625.00

    YEAR 2: 2027-07-01 to 2028-06-30

    FY2028: 2027-07-01 to 2028-06-30  366 days, subaward threshold 50,000.00    Charged   Eligible
      Hill College (subaward)         60,000.00                               60,000.00  50,000.00
        allowance                     50,000.00 - 50,000.00 = 0.00 left
      Direct costs                                                            60,000.00  50,000.00
      Overhead                        50,000.00 x 56%                         28,000.00

    Year 2 in all
      Direct costs                                                            60,000.00
      Eligible                                                                           50,000.00
      Overhead                                                                28,000.00
      Total                           60,000.00 + 28,000.00                   88,000.00

    SUMMARY

    Year  Dates                        Direct   Eligible   Overhead       Total
    1     2026-07-01 to 2027-06-30  30,000.00  25,000.00  13,625.00   43,625.00
    2     2027-07-01 to 2028-06-30  60,000.00  50,000.00  28,000.00   88,000.00
    All   2026-07-01 to 2028-06-30  90,000.00  75,000.00  41,625.00  131,625.00

    SUBAWARDS, over the whole grant

    Subaward        Charged   Eligible
    Lake State    30,000.00  25,000.00
    Hill College  60,000.00  50,000.00

    Costs are divided by calendar days. A part may be a cent away from its own
    arithmetic, so that the parts add back up to the cost.
    """
  expect run_budget(terms, budget) == printed(report)
}

test "past spending counts when the threshold rises, and overhead stays when it falls"
    with scenarios {
  terms = """
    fiscal-year-starts 01-01
    rate 50% from 2026-07-01
    subaward-threshold 25,000.00 from 2027-01-01
    subaward-threshold 50,000.00 from 2028-01-01
    subaward-threshold 25,000.00 from 2029-01-01
    """
  budget = """
    year from 2027-01-01 to 2027-12-31
      subaward "Lake State" 30,000.00
    year from 2028-01-01 to 2028-12-31
      subaward "Lake State" 40,000.00
      subaward "Hill College" 40,000.00
    year from 2029-01-01 to 2029-12-31
      subaward "Hill College" 5,000.00
    """
  report = """
    TERMS

      Fiscal year starts   January 1
      Salary cap           none
      Subaward threshold   by date, as shown for each part
      Excluded categories  none

    YEAR 1: 2027-01-01 to 2027-12-31

    FY2027: 2027-01-01 to 2027-12-31  365 days, subaward threshold 25,000.00    Charged   Eligible
      Lake State (subaward)           30,000.00                               30,000.00  25,000.00
        allowance                     25,000.00 - 25,000.00 = 0.00 left
      Direct costs                                                            30,000.00  25,000.00
      Overhead                        25,000.00 x 50%                         12,500.00

    Year 1 in all
      Direct costs                                                            30,000.00
      Eligible                                                                           25,000.00
      Overhead                                                                12,500.00
      Total                           30,000.00 + 12,500.00                   42,500.00

    YEAR 2: 2028-01-01 to 2028-12-31

    FY2028: 2028-01-01 to 2028-12-31  366 days, subaward threshold 50,000.00     Charged   Eligible
      Lake State (subaward)           40,000.00                                40,000.00  20,000.00
        allowance                     20,000.00 - 20,000.00 = 0.00 left
      Hill College (subaward)         40,000.00                                40,000.00  40,000.00
        allowance                     50,000.00 - 40,000.00 = 10,000.00 left
      Direct costs                                                             80,000.00  60,000.00
      Overhead                        60,000.00 x 50%                          30,000.00

    Year 2 in all
      Direct costs                                                             80,000.00
      Eligible                                                                            60,000.00
      Overhead                                                                 30,000.00
      Total                           80,000.00 + 30,000.00                   110,000.00

    YEAR 3: 2029-01-01 to 2029-12-31

    FY2029: 2029-01-01 to 2029-12-31  365 days, subaward threshold 25,000.00   Charged  Eligible
      Hill College (subaward)         5,000.00                                5,000.00      0.00
        allowance                     already used up
      Direct costs                                                            5,000.00      0.00
      Overhead                        0.00 x 50%                                  0.00

    Year 3 in all
      Direct costs                                                            5,000.00
      Eligible                                                                              0.00
      Overhead                                                                    0.00
      Total                           5,000.00 + 0.00                         5,000.00

    SUMMARY

    Year  Dates                         Direct   Eligible   Overhead       Total
    1     2027-01-01 to 2027-12-31   30,000.00  25,000.00  12,500.00   42,500.00
    2     2028-01-01 to 2028-12-31   80,000.00  60,000.00  30,000.00  110,000.00
    3     2029-01-01 to 2029-12-31    5,000.00       0.00       0.00    5,000.00
    All   2027-01-01 to 2029-12-31  115,000.00  85,000.00  42,500.00  157,500.00

    SUBAWARDS, over the whole grant

    Subaward        Charged   Eligible
    Lake State    70,000.00  45,000.00
    Hill College  45,000.00  40,000.00

    Costs are divided by calendar days. A part may be a cent away from its own
    arithmetic, so that the parts add back up to the cost.
    """
  expect run_budget(terms, budget) == printed(report)
}

test "only a change in the threshold divides a year, and it's shown after the cap" with scenarios {
  terms = """
    fiscal-year-starts 07-01
    rate 50% from 2026-07-01
    salary-cap 225,000.00 from 2026-01-01
    fringe faculty 30% from 2026-07-01
    subaward-threshold 25,000.00 from 2026-07-01
    subaward-threshold 50,000.00 from 2026-10-01
    subaward-threshold 50,000.00 from 2027-01-01
    """
  budget = """
    year from 2026-07-01 to 2027-06-30
      salary "Ada Reyes" 250,000.00 20% fringe faculty
      subaward "Lake State" 73,000.00
    """
  report = """
    TERMS

      Fiscal year starts   July 1
      Salary cap           by date, as shown for each part
      Subaward threshold   by date, as shown for each part
      Excluded categories  none

    YEAR 1: 2026-07-01 to 2027-06-30

    FY2027: 2026-07-01 to 2026-09-30  92 days, salary cap 225,000.00, subaward threshold 25,000.00      Charged    Eligible
      Ada Reyes (salary, capped)      225,000.00 x 20% x 92/365                                       11,342.47   11,342.47
        before the cap                250,000.00 x 20% x 92/365 = 12,602.74
        excess, not charged           12,602.74 - 11,342.47 = 1,260.27
      Ada Reyes (fringe, faculty)     11,342.47 x 30%                                                  3,402.74    3,402.74
        on the excess, not charged    1,260.27 x 30% = 378.08
      Lake State (subaward)           73,000.00 x 92/365                                              18,400.00   18,400.00
        allowance                     25,000.00 - 18,400.00 = 6,600.00 left
      Direct costs                                                                                    33,145.21   33,145.21
      Overhead                        33,145.21 x 50%                                                 16,572.61

    FY2027: 2026-10-01 to 2027-06-30  273 days, salary cap 225,000.00, subaward threshold 50,000.00     Charged    Eligible
      Ada Reyes (salary, capped)      225,000.00 x 20% x 273/365                                      33,657.53   33,657.53
        before the cap                250,000.00 x 20% x 273/365 = 37,397.26
        excess, not charged           37,397.26 - 33,657.53 = 3,739.73
      Ada Reyes (fringe, faculty)     33,657.53 x 30%                                                 10,097.26   10,097.26
        on the excess, not charged    3,739.73 x 30% = 1,121.92
      Lake State (subaward)           73,000.00 x 273/365                                             54,600.00   31,600.00
        allowance                     31,600.00 - 31,600.00 = 0.00 left
      Direct costs                                                                                    98,354.79   75,354.79
      Overhead                        75,354.79 x 50%                                                 37,677.40

    Year 1 in all
      Direct costs                    33,145.21 + 98,354.79                                          131,500.00
      Eligible                        33,145.21 + 75,354.79                                                      108,500.00
      Overhead                        16,572.61 + 37,677.40                                           54,250.01
      Total                           131,500.00 + 54,250.01                                         185,750.01

    SUMMARY

    Year  Dates                         Direct    Eligible   Overhead       Total
    1     2026-07-01 to 2027-06-30  131,500.00  108,500.00  54,250.01  185,750.01
    All   2026-07-01 to 2027-06-30  131,500.00  108,500.00  54,250.01  185,750.01

    SALARY AND FRINGE, charged to the grant

    Year  Person        Salary     Fringe      Total
    1     Ada Reyes  45,000.00  13,500.00  58,500.00
    All              45,000.00  13,500.00  58,500.00

    SUBAWARDS, over the whole grant

    Subaward      Charged   Eligible
    Lake State  73,000.00  50,000.00

    SALARY ABOVE THE CAP, not charged to the grant

    Year    Excess    Fringe     Total
    1     5,000.00  1,500.00  6,500.00
    All   5,000.00  1,500.00  6,500.00

    Costs are divided by calendar days. A part may be a cent away from its own
    arithmetic, so that the parts add back up to the cost.
    """
  expect run_budget(terms, budget) == printed(report)
}

test "a day with no subaward needs no threshold" with scenarios {
  terms = """
    fiscal-year-starts 07-01
    rate 50% from 2026-07-01
    subaward-threshold 50,000.00 from 2027-01-01
    """
  budget = """
    year from 2026-07-01 to 2027-06-30
      cost supplies "Reagents" 3,650.00
      subaward "Lake State" 50,000.01 from 2027-01-01 to 2027-06-30
    """
  report = """
    TERMS

      Fiscal year starts   July 1
      Salary cap           none
      Subaward threshold   by date, as shown for each part
      Excluded categories  none

    YEAR 1: 2026-07-01 to 2027-06-30

    FY2027: 2026-07-01 to 2026-12-31  184 days                                  Charged   Eligible
      Reagents (supplies)             3,650.00 x 184/365                       1,840.00   1,840.00
      Direct costs                                                             1,840.00   1,840.00
      Overhead                        1,840.00 x 50%                             920.00

    FY2027: 2027-01-01 to 2027-06-30  181 days, subaward threshold 50,000.00    Charged   Eligible
      Reagents (supplies)             3,650.00 x 181/365                       1,810.00   1,810.00
      Lake State (subaward)           50,000.01                               50,000.01  50,000.00
        allowance                     50,000.00 - 50,000.00 = 0.00 left
      Direct costs                                                            51,810.01  51,810.00
      Overhead                        51,810.00 x 50%                         25,905.00

    Year 1 in all
      Direct costs                    1,840.00 + 51,810.01                    53,650.01
      Eligible                        1,840.00 + 51,810.00                               53,650.00
      Overhead                        920.00 + 25,905.00                      26,825.00
      Total                           53,650.01 + 26,825.00                   80,475.01

    SUMMARY

    Year  Dates                        Direct   Eligible   Overhead      Total
    1     2026-07-01 to 2027-06-30  53,650.01  53,650.00  26,825.00  80,475.01
    All   2026-07-01 to 2027-06-30  53,650.01  53,650.00  26,825.00  80,475.01

    SUBAWARDS, over the whole grant

    Subaward      Charged   Eligible
    Lake State  50,000.01  50,000.00

    Costs are divided by calendar days. A part may be a cent away from its own
    arithmetic, so that the parts add back up to the cost.
    """
  expect run_budget(terms, budget) == printed(report)
}

test "the earliest day of a subaward with no threshold is named" with scenarios {
  terms = """
    fiscal-year-starts 07-01
    rate 50% from 2026-07-01
    subaward-threshold 25,000.00 from 2026-07-01 to 2027-06-30
    """
  budget = """
    year from 2027-01-01 to 2027-12-31
      subaward "Hill College" 5,000.00 from 2027-10-01 to 2027-12-31
      subaward "Lake State" 9,000.00 from 2027-08-15 to 2027-12-31
    """
  message = "no subaward threshold covers 2027-08-15, when a subaward is charged"
  expect run_budget(terms, budget) == refused(message)
}

test "thresholds can't overlap" with scenarios {
  terms = """
    fiscal-year-starts 07-01
    rate 50% from 2026-07-01
    subaward-threshold 25,000.00 from 2026-07-01 to 2027-06-30
    subaward-threshold 50,000.00 from 2027-06-30
    """
  budget = """
    year from 2027-01-01 to 2027-12-31
      subaward "Hill College" 5,000.00 from 2027-10-01 to 2027-12-31
      subaward "Lake State" 9,000.00 from 2027-08-15 to 2027-12-31
    """
  message = "terms.txt:4: this threshold's dates overlap another threshold's"
  expect run_budget(terms, budget) == refused(message)
}

test "a threshold with no dates has to be the only one" with scenarios {
  terms = """
    fiscal-year-starts 07-01
    rate 50% from 2026-07-01
    subaward-threshold 25,000.00
    subaward-threshold 50,000 from 2027-07-01
    """
  budget = """
    year from 2027-01-01 to 2027-12-31
      subaward "Hill College" 5,000.00 from 2027-10-01 to 2027-12-31
      subaward "Lake State" 9,000.00 from 2027-08-15 to 2027-12-31
    """
  message = "terms.txt:4: a subaward threshold with no dates applies on every day, "
    + "so it has to be the only one"
  expect run_budget(terms, budget) == refused(message)
}
