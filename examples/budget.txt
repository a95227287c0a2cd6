# A grant of two and a half years.
year from 2027-01-01 to 2027-12-31
  salary "Ada Reyes"   250,000  20%  fringe faculty
  salary "Ben Okafor"   42,000  100%  from 2027-06-01 to 2027-08-31
  subaward "Lake State"  18,000
  cost supplies  "Reagents"    12,000
  cost equipment "Microscope"  48,000  on 2027-02-15
  cost tuition   "Ben Okafor"   9,000  from 2027-09-01 to 2027-12-15

year from 2028-01-01 to 2028-12-31
  salary "Ada Reyes"   257,500  20%  fringe faculty
  subaward "Lake State"  30,000
  cost supplies  "Reagents"    12,500
  cost travel    "Fieldwork"    6,000  from 2028-06-21 to 2028-07-20

year from 2029-01-01 to 2029-06-30
  salary "Ada Reyes"   265,225  10%  fringe faculty
  cost publication "Journal fees"  3,000
