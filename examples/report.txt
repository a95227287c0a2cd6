TERMS

  Fiscal year starts   July 1
  Salary cap           by date, as shown for each part
  Excluded categories  equipment, tuition

YEAR 1: 2027-01-01 to 2027-12-31

FY2027: 2027-01-01 to 2027-06-30    181 days, salary cap 225,000.00            Charged   Eligible
  Ada Reyes (salary, capped)        225,000.00 x 20% x 181/365               22,315.07  22,315.07
    before the cap                  250,000.00 x 20% x 181/365 = 24,794.52
    excess, not charged             24,794.52 - 22,315.07 = 2,479.45
  Ben Okafor (salary)               42,000.00 x 100% x 30/365                 3,452.05   3,452.05
  Reagents (supplies)               12,000.00 x 181/365                       5,950.68   5,950.68
  Microscope (equipment, excluded)  48,000.00                                48,000.00       0.00
  Direct costs                                                               79,717.80  31,717.80
  Overhead                          31,717.80 x 54.5%                        17,286.20

FY2028: 2027-07-01 to 2027-12-31    184 days, salary cap 225,000.00            Charged   Eligible
  Ada Reyes (salary, capped)        225,000.00 x 20% x 184/365               22,684.93  22,684.93
    before the cap                  250,000.00 x 20% x 184/365 = 25,205.48
    excess, not charged             25,205.48 - 22,684.93 = 2,520.55
  Ben Okafor (salary)               42,000.00 x 100% x 62/365                 7,134.25   7,134.25
  Reagents (supplies)               12,000.00 x 184/365                       6,049.32   6,049.32
  Ben Okafor (tuition, excluded)    9,000.00                                  9,000.00       0.00
  Direct costs                                                               44,868.50  35,868.50
  Overhead                          35,868.50 x 56%                          20,086.36

Year 1 in all
  Direct costs                      79,717.80 + 44,868.50                   124,586.30
  Eligible                          31,717.80 + 35,868.50                               67,586.30
  Overhead                          17,286.20 + 20,086.36                    37,372.56
  Total                             124,586.30 + 37,372.56                  161,958.86

YEAR 2: 2028-01-01 to 2028-12-31

FY2028: 2028-01-01 to 2028-06-30  182 days, salary cap 230,000.00            Charged   Eligible
  Ada Reyes (salary, capped)      230,000.00 x 20% x 182/366               22,874.32  22,874.32
    before the cap                257,500.00 x 20% x 182/366 = 25,609.29
    excess, not charged           25,609.29 - 22,874.32 = 2,734.97
  Reagents (supplies)             12,500.00 x 182/366                       6,215.85   6,215.85
  Fieldwork (travel)              6,000.00 x 10/30                          2,000.00   2,000.00
  Direct costs                                                             31,090.17  31,090.17
  Overhead                        31,090.17 x 56%                          17,410.50

FY2029: 2028-07-01 to 2028-12-31  184 days, salary cap 230,000.00            Charged   Eligible
  Ada Reyes (salary, capped)      230,000.00 x 20% x 184/366               23,125.68  23,125.68
    before the cap                257,500.00 x 20% x 184/366 = 25,890.71
    excess, not charged           25,890.71 - 23,125.68 = 2,765.03
  Reagents (supplies)             12,500.00 x 184/366                       6,284.15   6,284.15
  Fieldwork (travel)              6,000.00 x 20/30                          4,000.00   4,000.00
  Direct costs                                                             33,409.83  33,409.83
  Overhead                        33,409.83 x 57%                          19,043.60

Year 2 in all
  Direct costs                    31,090.17 + 33,409.83                    64,500.00
  Eligible                        31,090.17 + 33,409.83                               64,500.00
  Overhead                        17,410.50 + 19,043.60                    36,454.10
  Total                           64,500.00 + 36,454.10                   100,954.10

YEAR 3: 2029-01-01 to 2029-06-30

FY2029: 2029-01-01 to 2029-06-30  181 days, salary cap 230,000.00           Charged   Eligible
  Ada Reyes (salary, capped)      230,000.00 x 10% x 181/365              11,405.48  11,405.48
    before the cap                265,225.00 x 10% x 181/365 = 13,152.25
    excess, not charged           13,152.25 - 11,405.48 = 1,746.77
  Journal fees (publication)      3,000.00                                 3,000.00   3,000.00
  Direct costs                                                            14,405.48  14,405.48
  Overhead                        14,405.48 x 57%                          8,211.12

Year 3 in all
  Direct costs                                                            14,405.48
  Eligible                                                                           14,405.48
  Overhead                                                                 8,211.12
  Total                           14,405.48 + 8,211.12                    22,616.60

SUMMARY

Year  Dates                         Direct    Eligible   Overhead       Total
1     2027-01-01 to 2027-12-31  124,586.30   67,586.30  37,372.56  161,958.86
2     2028-01-01 to 2028-12-31   64,500.00   64,500.00  36,454.10  100,954.10
3     2029-01-01 to 2029-06-30   14,405.48   14,405.48   8,211.12   22,616.60
All   2027-01-01 to 2029-06-30  203,491.78  146,491.78  82,037.78  285,529.56

SALARY ABOVE THE CAP, not charged to the grant

Year     Excess
1      5,000.00
2      5,500.00
3      1,746.77
All   12,246.77

Costs are divided by calendar days. A part may be a cent away from its own
arithmetic, so that the parts add back up to the cost.
