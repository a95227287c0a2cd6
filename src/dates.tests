// The owner's cases for costs, caps and rates that go by date, which fix the report's exact layout.
import server/scenarios
import ./cases { printed, refused, run_budget, run_on }

test "a cost falls on its own days, and years may have a gap and precede the terms" with scenarios {
  grant = """
    year from 2027-01-01 to 2027-12-31
      cost travel "Trip" 100.00 from 2027-06-30 to 2027-07-02
      cost tuition "Ben" 9,000.00 on 2027-09-01
    year from 2028-07-01 to 2028-12-31
      cost supplies "Kits" 500.00
    fiscal-year-starts 07-01
    rate 50% from 2026-07-01
    rate 60% from 2027-07-01
    exclude tuition
    """
  report = """
    TERMS

      Fiscal year starts   July 1
      Salary cap           none
      Subaward threshold   none
      Excluded categories  tuition

    YEAR 1: 2027-01-01 to 2027-12-31

    FY2027: 2027-01-01 to 2027-06-30  181 days           Charged  Eligible
      Trip (travel)                   100.00 x 1/3         33.33     33.33
      Direct costs                                         33.33     33.33
      Overhead                        33.33 x 50%          16.67

    FY2028: 2027-07-01 to 2027-12-31  184 days           Charged  Eligible
      Trip (travel)                   100.00 x 2/3         66.67     66.67
      Ben (tuition, excluded)         9,000.00          9,000.00      0.00
      Direct costs                                      9,066.67     66.67
      Overhead                        66.67 x 60%          40.00

    Year 1 in all
      Direct costs                    33.33 + 9,066.67  9,100.00
      Eligible                        33.33 + 66.67                 100.00
      Overhead                        16.67 + 40.00        56.67
      Total                           9,100.00 + 56.67  9,156.67

    YEAR 2: 2028-07-01 to 2028-12-31

    FY2029: 2028-07-01 to 2028-12-31  184 days         Charged  Eligible
      Kits (supplies)                 500.00            500.00    500.00
      Direct costs                                      500.00    500.00
      Overhead                        500.00 x 60%      300.00

    Year 2 in all
      Direct costs                                      500.00
      Eligible                                                    500.00
      Overhead                                          300.00
      Total                           500.00 + 300.00   800.00

    SUMMARY

    Year  Dates                       Direct  Eligible  Overhead     Total
    1     2027-01-01 to 2027-12-31  9,100.00    100.00     56.67  9,156.67
    2     2028-07-01 to 2028-12-31    500.00    500.00    300.00    800.00
    All   2027-01-01 to 2028-12-31  9,600.00    600.00    356.67  9,956.67

    Costs are divided by calendar days. A part may be a cent away from its own
    arithmetic, so that the parts add back up to the cost.
    """
  expect run_on("grant.txt", [("grant.txt", grant.bytes)]) == printed(report)
}

test "a salary is capped only until the cap rises past it" with scenarios {
  terms = """
    fiscal-year-starts 07-01
    rate 50% from 2026-07-01
    salary-cap 225,000.00 from 2026-01-01
    salary-cap 230,000.00 from 2027-01-01
    """
  budget = """
    year from 2026-07-01 to 2027-06-30
      salary "Ada Reyes" 228,000.00 45%
    """
  report = """
    TERMS

      Fiscal year starts   July 1
      Salary cap           by date, as shown for each part
      Subaward threshold   none
      Excluded categories  none

    YEAR 1: 2026-07-01 to 2027-06-30

    FY2027: 2026-07-01 to 2026-12-31  184 days, salary cap 225,000.00            Charged    Eligible
      Ada Reyes (salary, capped)      225,000.00 x 45% x 184/365               51,041.09   51,041.09
        before the cap                228,000.00 x 45% x 184/365 = 51,721.64
        excess, not charged           51,721.64 - 51,041.09 = 680.55
      Direct costs                                                             51,041.09   51,041.09
      Overhead                        51,041.09 x 50%                          25,520.55

    FY2027: 2027-01-01 to 2027-06-30  181 days, salary cap 230,000.00            Charged    Eligible
      Ada Reyes (salary)              228,000.00 x 45% x 181/365               50,878.36   50,878.36
      Direct costs                                                             50,878.36   50,878.36
      Overhead                        50,878.36 x 50%                          25,439.18

    Year 1 in all
      Direct costs                    51,041.09 + 50,878.36                   101,919.45
      Eligible                        51,041.09 + 50,878.36                               101,919.45
      Overhead                        25,520.55 + 25,439.18                    50,959.73
      Total                           101,919.45 + 50,959.73                  152,879.18

    SUMMARY

    Year  Dates                         Direct    Eligible   Overhead       Total
    1     2026-07-01 to 2027-06-30  101,919.45  101,919.45  50,959.73  152,879.18
    All   2026-07-01 to 2027-06-30  101,919.45  101,919.45  50,959.73  152,879.18

    SALARY ABOVE THE CAP, not charged to the grant

    Year  Excess
    1     680.55
    All   680.55

    Costs are divided by calendar days. A part may be a cent away from its own
    arithmetic, so that the parts add back up to the cost.
    """
  expect run_budget(terms, budget) == printed(report)
}

test "when a rate runs out, an earlier one with no end doesn't come back" with scenarios {
  terms = """
    fiscal-year-starts 01-01
    rate 50% from 2026-07-01
    rate 55% from 2027-01-01 to 2027-09-30
    """
  budget = """
    year from 2027-01-01 to 2027-12-31
      cost supplies "Kits" 500.00
    """
  expect run_budget(terms, budget) == refused("no rate covers 2027-10-01")
}
