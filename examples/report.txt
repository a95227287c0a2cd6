TERMS

  Fiscal year starts   July 1
  Salary cap           by date, as shown for each part
  Subaward threshold   25,000.00
  Excluded categories  equipment, tuition

YEAR 1: 2027-01-01 to 2027-12-31

FY2027: 2027-01-01 to 2027-06-30    181 days, salary cap 225,000.00            Charged   Eligible
  Ada Reyes (salary, capped)        225,000.00 x 20% x 181/365               22,315.07  22,315.07
    before the cap                  250,000.00 x 20% x 181/365 = 24,794.52
    excess, not charged             24,794.52 - 22,315.07 = 2,479.45
  Ada Reyes (fringe, faculty)       22,315.07 x 30%                           6,694.52   6,694.52
    on the excess, not charged      2,479.45 x 30% = 743.84
  Ben Okafor (salary)               42,000.00 x 100% x 30/365                 3,452.05   3,452.05
  Lake State (subaward)             18,000.00 x 181/365                       8,926.03   8,926.03
    allowance                       25,000.00 - 8,926.03 = 16,073.97 left
  Reagents (supplies)               12,000.00 x 181/365                       5,950.68   5,950.68
  Microscope (equipment, excluded)  48,000.00                                48,000.00       0.00
  Direct costs                                                               95,338.35  47,338.35
  Overhead                          47,338.35 x 54.5%                        25,799.40

FY2028: 2027-07-01 to 2027-12-31    184 days, salary cap 225,000.00            Charged   Eligible
  Ada Reyes (salary, capped)        225,000.00 x 20% x 184/365               22,684.93  22,684.93
    before the cap                  250,000.00 x 20% x 184/365 = 25,205.48
    excess, not charged             25,205.48 - 22,684.93 = 2,520.55
  Ada Reyes (fringe, faculty)       22,684.93 x 32%                           7,259.18   7,259.18
    on the excess, not charged      2,520.55 x 32% = 806.58
  Ben Okafor (salary)               42,000.00 x 100% x 62/365                 7,134.25   7,134.25
  Lake State (subaward)             18,000.00 x 184/365                       9,073.97   9,073.97
    allowance                       16,073.97 - 9,073.97 = 7,000.00 left
  Reagents (supplies)               12,000.00 x 184/365                       6,049.32   6,049.32
  Ben Okafor (tuition, excluded)    9,000.00                                  9,000.00       0.00
  Direct costs                                                               61,201.65  52,201.65
  Overhead                          52,201.65 x 56%                          29,232.92

Year 1 in all
  Direct costs                      95,338.35 + 61,201.65                   156,540.00
  Eligible                          47,338.35 + 52,201.65                               99,540.00
  Overhead                          25,799.40 + 29,232.92                    55,032.32
  Total                             156,540.00 + 55,032.32                  211,572.32

YEAR 2: 2028-01-01 to 2028-12-31

FY2028: 2028-01-01 to 2028-06-30  182 days, salary cap 230,000.00            Charged   Eligible
  Ada Reyes (salary, capped)      230,000.00 x 20% x 182/366               22,874.32  22,874.32
    before the cap                257,500.00 x 20% x 182/366 = 25,609.29
    excess, not charged           25,609.29 - 22,874.32 = 2,734.97
  Ada Reyes (fringe, faculty)     22,874.32 x 32%                           7,319.78   7,319.78
    on the excess, not charged    2,734.97 x 32% = 875.19
  Lake State (subaward)           30,000.00 x 182/366                      14,918.03   7,000.00
    allowance                     7,000.00 - 7,000.00 = 0.00 left
  Reagents (supplies)             12,500.00 x 182/366                       6,215.85   6,215.85
  Fieldwork (travel)              6,000.00 x 10/30                          2,000.00   2,000.00
  Direct costs                                                             53,327.98  45,409.95
  Overhead                        45,409.95 x 56%                          25,429.57

FY2029: 2028-07-01 to 2028-12-31  184 days, salary cap 230,000.00            Charged   Eligible
  Ada Reyes (salary, capped)      230,000.00 x 20% x 184/366               23,125.68  23,125.68
    before the cap                257,500.00 x 20% x 184/366 = 25,890.71
    excess, not charged           25,890.71 - 23,125.68 = 2,765.03
  Ada Reyes (fringe, faculty)     23,125.68 x 32%                           7,400.22   7,400.22
    on the excess, not charged    2,765.03 x 32% = 884.81
  Lake State (subaward)           30,000.00 x 184/366                      15,081.97       0.00
    allowance                     already used up
  Reagents (supplies)             12,500.00 x 184/366                       6,284.15   6,284.15
  Fieldwork (travel)              6,000.00 x 20/30                          4,000.00   4,000.00
  Direct costs                                                             55,892.02  40,810.05
  Overhead                        40,810.05 x 57%                          23,261.73

Year 2 in all
  Direct costs                    53,327.98 + 55,892.02                   109,220.00
  Eligible                        45,409.95 + 40,810.05                               86,220.00
  Overhead                        25,429.57 + 23,261.73                    48,691.30
  Total                           109,220.00 + 48,691.30                  157,911.30

YEAR 3: 2029-01-01 to 2029-06-30

FY2029: 2029-01-01 to 2029-06-30  181 days, salary cap 230,000.00           Charged   Eligible
  Ada Reyes (salary, capped)      230,000.00 x 10% x 181/365              11,405.48  11,405.48
    before the cap                265,225.00 x 10% x 181/365 = 13,152.25
    excess, not charged           13,152.25 - 11,405.48 = 1,746.77
  Ada Reyes (fringe, faculty)     11,405.48 x 32%                          3,649.75   3,649.75
    on the excess, not charged    1,746.77 x 32% = 558.97
  Journal fees (publication)      3,000.00                                 3,000.00   3,000.00
  Direct costs                                                            18,055.23  18,055.23
  Overhead                        18,055.23 x 57%                         10,291.48

Year 3 in all
  Direct costs                                                            18,055.23
  Eligible                                                                           18,055.23
  Overhead                                                                10,291.48
  Total                           18,055.23 + 10,291.48                   28,346.71

SUMMARY

Year  Dates                         Direct    Eligible    Overhead       Total
1     2027-01-01 to 2027-12-31  156,540.00   99,540.00   55,032.32  211,572.32
2     2028-01-01 to 2028-12-31  109,220.00   86,220.00   48,691.30  157,911.30
3     2029-01-01 to 2029-06-30   18,055.23   18,055.23   10,291.48   28,346.71
All   2027-01-01 to 2029-06-30  283,815.23  203,815.23  114,015.10  397,830.33

SALARY AND FRINGE, charged to the grant

Year  Person          Salary     Fringe       Total
1     Ada Reyes    45,000.00  13,953.70   58,953.70
1     Ben Okafor   10,586.30       0.00   10,586.30
2     Ada Reyes    46,000.00  14,720.00   60,720.00
3     Ada Reyes    11,405.48   3,649.75   15,055.23
All               112,991.78  32,323.45  145,315.23

SUBAWARDS, over the whole grant

Subaward      Charged   Eligible
Lake State  48,000.00  25,000.00

SALARY ABOVE THE CAP, not charged to the grant

Year     Excess    Fringe      Total
1      5,000.00  1,550.42   6,550.42
2      5,500.00  1,760.00   7,260.00
3      1,746.77    558.97   2,305.74
All   12,246.77  3,869.39  16,116.16

Costs are divided by calendar days. A part may be a cent away from its own
arithmetic, so that the parts add back up to the cost.
