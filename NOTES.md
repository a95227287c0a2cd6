# Notes

## Open questions about the spec
- **Is the subaward allowance one for each subaward, or one for all of them?** It's taken as one for
  each subaward, which doesn't renew from year to year. That's how US federal awards work.
- **Is salary above the cap part of the grant's direct costs?** It's taken not to be. The report
  shows it apart, as a cost that the university has to cover from other funds.
- **What if a rate or a cap changes on a day that isn't a fiscal year boundary?** The budget year is
  divided there too, so that no day is charged on another day's terms.

## Rules that must always hold
1. When a cost is divided by date, its parts add back up to the cent.
2. Every day of a budget year is in exactly one part, and gets the rate that was negotiated for that
   day. If there's none, the budget is refused.
3. Only the first dollars of a subaward earn overhead, and never more than the threshold over the
   whole grant.
4. Nobody's salary is charged at more than the cap times their share of time, and the excess earns
   no overhead.
5. An excluded cost never earns overhead.
6. The overhead of a part is its eligible spending times its rate, to the nearest cent.
7. A line that can't be understood is refused. It's never skipped or guessed at.
