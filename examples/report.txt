TERMS

  Fiscal year starts   July 1
  Excluded categories  equipment, tuition

YEAR 1: 2027-01-01 to 2027-12-31

FY2027: 2027-01-01 to 2027-06-30    181 days                 Charged   Eligible
  Reagents (supplies)               12,000.00 x 181/365     5,950.68   5,950.68
  Microscope (equipment, excluded)  48,000.00              48,000.00       0.00
  Direct costs                                             53,950.68   5,950.68
  Overhead                          5,950.68 x 54.5%        3,243.12

FY2028: 2027-07-01 to 2027-12-31    184 days                 Charged   Eligible
  Reagents (supplies)               12,000.00 x 184/365     6,049.32   6,049.32
  Ben Okafor (tuition, excluded)    9,000.00                9,000.00       0.00
  Direct costs                                             15,049.32   6,049.32
  Overhead                          6,049.32 x 56%          3,387.62

Year 1 in all
  Direct costs                      53,950.68 + 15,049.32  69,000.00
  Eligible                          5,950.68 + 6,049.32               12,000.00
  Overhead                          3,243.12 + 3,387.62     6,630.74
  Total                             69,000.00 + 6,630.74   75,630.74

YEAR 2: 2028-01-01 to 2028-12-31

FY2028: 2028-01-01 to 2028-06-30  182 days                 Charged   Eligible
  Reagents (supplies)             12,500.00 x 182/366     6,215.85   6,215.85
  Fieldwork (travel)              6,000.00 x 10/30        2,000.00   2,000.00
  Direct costs                                            8,215.85   8,215.85
  Overhead                        8,215.85 x 56%          4,600.88

FY2029: 2028-07-01 to 2028-12-31  184 days                 Charged   Eligible
  Reagents (supplies)             12,500.00 x 184/366     6,284.15   6,284.15
  Fieldwork (travel)              6,000.00 x 20/30        4,000.00   4,000.00
  Direct costs                                           10,284.15  10,284.15
  Overhead                        10,284.15 x 57%         5,861.97

Year 2 in all
  Direct costs                    8,215.85 + 10,284.15   18,500.00
  Eligible                        8,215.85 + 10,284.15              18,500.00
  Overhead                        4,600.88 + 5,861.97    10,462.85
  Total                           18,500.00 + 10,462.85  28,962.85

YEAR 3: 2029-01-01 to 2029-06-30

FY2029: 2029-01-01 to 2029-06-30  181 days              Charged  Eligible
  Journal fees (publication)      3,000.00             3,000.00  3,000.00
  Direct costs                                         3,000.00  3,000.00
  Overhead                        3,000.00 x 57%       1,710.00

Year 3 in all
  Direct costs                                         3,000.00
  Eligible                                                       3,000.00
  Overhead                                             1,710.00
  Total                           3,000.00 + 1,710.00  4,710.00

SUMMARY

Year  Dates                        Direct   Eligible   Overhead       Total
1     2027-01-01 to 2027-12-31  69,000.00  12,000.00   6,630.74   75,630.74
2     2028-01-01 to 2028-12-31  18,500.00  18,500.00  10,462.85   28,962.85
3     2029-01-01 to 2029-06-30   3,000.00   3,000.00   1,710.00    4,710.00
All   2027-01-01 to 2029-06-30  90,500.00  33,500.00  18,803.59  109,303.59

Costs are divided by calendar days. A part may be a cent away from its own
arithmetic, so that the parts add back up to the cost.
