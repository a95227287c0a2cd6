# What the university has negotiated. The figures are made up.
fiscal-year-starts 07-01

rate 54.5% from 2026-07-01 to 2027-06-30
rate 56%   from 2027-07-01 to 2028-06-30
rate 57%   from 2028-07-01                # until a later rate starts

salary-cap 225,000 from 2027-01-01 to 2027-12-31
salary-cap 230,000 from 2028-01-01

fringe faculty 30% from 2026-07-01 to 2027-06-30
fringe faculty 32% from 2027-07-01

subaward-threshold 25,000
exclude equipment tuition
eligible fringe supplies travel publication  # optional: it catches misspelled categories
