TERMS

  Fiscal year starts   July 1
  Salary cap           by date, as shown for each part
  Subaward threshold   25,000.00
  Excluded categories  equipment, tuition

YEAR 1: 2027-01-01 to 2027-12-31

FY2027: 2027-01-01 to 2027-06-30    181 days, salary cap 225,000.00            Charged   Eligible
  Ada Reyes (salary, capped)        225,000.00 x 20% x 181/365               22,315.07  22,315.07
    before the cap                  250,000.00 x 20% x 181/365 = 24,794.52
    excess, not charged             24,794.52 - 22,315.07 = 2,479.45
  Ben Okafor (salary)               42,000.00 x 100% x 30/365                 3,452.05   3,452.05
  Lake State (subaward)             18,000.00 x 181/365                       8,926.03   8,926.03
    allowance                       25,000.00 - 8,926.03 = 16,073.97 left
  Reagents (supplies)               12,000.00 x 181/365                       5,950.68   5,950.68
  Microscope (equipment, excluded)  48,000.00                                48,000.00       0.00
  Direct costs                                                               88,643.83  40,643.83
  Overhead                          40,643.83 x 54.5%                        22,150.89

FY2028: 2027-07-01 to 2027-12-31    184 days, salary cap 225,000.00            Charged   Eligible
  Ada Reyes (salary, capped)        225,000.00 x 20% x 184/365               22,684.93  22,684.93
    before the cap                  250,000.00 x 20% x 184/365 = 25,205.48
    excess, not charged             25,205.48 - 22,684.93 = 2,520.55
  Ben Okafor (salary)               42,000.00 x 100% x 62/365                 7,134.25   7,134.25
  Lake State (subaward)             18,000.00 x 184/365                       9,073.97   9,073.97
    allowance                       16,073.97 - 9,073.97 = 7,000.00 left
  Reagents (supplies)               12,000.00 x 184/365                       6,049.32   6,049.32
  Ben Okafor (tuition, excluded)    9,000.00                                  9,000.00       0.00
  Direct costs                                                               53,942.47  44,942.47
  Overhead                          44,942.47 x 56%                          25,167.78

Year 1 in all
  Direct costs                      88,643.83 + 53,942.47                   142,586.30
  Eligible                          40,643.83 + 44,942.47                               85,586.30
  Overhead                          22,150.89 + 25,167.78                    47,318.67
  Total                             142,586.30 + 47,318.67                  189,904.97

YEAR 2: 2028-01-01 to 2028-12-31

FY2028: 2028-01-01 to 2028-06-30  182 days, salary cap 230,000.00            Charged   Eligible
  Ada Reyes (salary, capped)      230,000.00 x 20% x 182/366               22,874.32  22,874.32
    before the cap                257,500.00 x 20% x 182/366 = 25,609.29
    excess, not charged           25,609.29 - 22,874.32 = 2,734.97
  Lake State (subaward)           30,000.00 x 182/366                      14,918.03   7,000.00
    allowance                     7,000.00 - 7,000.00 = 0.00 left
  Reagents (supplies)             12,500.00 x 182/366                       6,215.85   6,215.85
  Fieldwork (travel)              6,000.00 x 10/30                          2,000.00   2,000.00
  Direct costs                                                             46,008.20  38,090.17
  Overhead                        38,090.17 x 56%                          21,330.50

FY2029: 2028-07-01 to 2028-12-31  184 days, salary cap 230,000.00            Charged   Eligible
  Ada Reyes (salary, capped)      230,000.00 x 20% x 184/366               23,125.68  23,125.68
    before the cap                257,500.00 x 20% x 184/366 = 25,890.71
    excess, not charged           25,890.71 - 23,125.68 = 2,765.03
  Lake State (subaward)           30,000.00 x 184/366                      15,081.97       0.00
    allowance                     already used up
  Reagents (supplies)             12,500.00 x 184/366                       6,284.15   6,284.15
  Fieldwork (travel)              6,000.00 x 20/30                          4,000.00   4,000.00
  Direct costs                                                             48,491.80  33,409.83
  Overhead                        33,409.83 x 57%                          19,043.60

Year 2 in all
  Direct costs                    46,008.20 + 48,491.80                    94,500.00
  Eligible                        38,090.17 + 33,409.83                               71,500.00
  Overhead                        21,330.50 + 19,043.60                    40,374.10
  Total                           94,500.00 + 40,374.10                   134,874.10

YEAR 3: 2029-01-01 to 2029-06-30

FY2029: 2029-01-01 to 2029-06-30  181 days, salary cap 230,000.00           Charged   Eligible
  Ada Reyes (salary, capped)      230,000.00 x 10% x 181/365              11,405.48  11,405.48
    before the cap                265,225.00 x 10% x 181/365 = 13,152.25
    excess, not charged           13,152.25 - 11,405.48 = 1,746.77
  Journal fees (publication)      3,000.00                                 3,000.00   3,000.00
  Direct costs                                                            14,405.48  14,405.48
  Overhead                        14,405.48 x 57%                          8,211.12

Year 3 in all
  Direct costs                                                            14,405.48
  Eligible                                                                           14,405.48
  Overhead                                                                 8,211.12
  Total                           14,405.48 + 8,211.12                    22,616.60

SUMMARY

Year  Dates                         Direct    Eligible   Overhead       Total
1     2027-01-01 to 2027-12-31  142,586.30   85,586.30  47,318.67  189,904.97
2     2028-01-01 to 2028-12-31   94,500.00   71,500.00  40,374.10  134,874.10
3     2029-01-01 to 2029-06-30   14,405.48   14,405.48   8,211.12   22,616.60
All   2027-01-01 to 2029-06-30  251,491.78  171,491.78  95,903.89  347,395.67

SUBAWARDS, over the whole grant

Subaward      Charged   Eligible
Lake State  48,000.00  25,000.00

SALARY ABOVE THE CAP, not charged to the grant

Year     Excess
1      5,000.00
2      5,500.00
3      1,746.77
All   12,246.77

Costs are divided by calendar days. A part may be a cent away from its own
arithmetic, so that the parts add back up to the cost.
