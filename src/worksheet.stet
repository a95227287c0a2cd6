// Works out each year's eligible spending and overhead, and keeps every step for the report.
import ./budget { Item, Year }
import ./money { Amount, Usd }
import ./policy { Period, Policy }
import ./proration

// The rule that decided how much of a share is eligible.
pub type Treatment = in_full | excluded

// What one item costs in one period.
pub data Share { charged: Amount, eligible: Amount, treatment: Treatment }

pub data Totals { direct: Usd, eligible: Usd, overhead: Usd }

// `shares` has one entry for each of the year's items, in the same order.
pub data Part { period: Period, shares: List<Share>, totals: Totals }

pub data YearSheet { parts: List<Part> }

pub fn Totals.cost(self) -> Usd { @direct + @overhead }

pub fn add_up(all: [Totals]) -> Totals {
  Totals {
    direct: all.sum(totals => totals.direct),
    eligible: all.sum(totals => totals.eligible),
    overhead: all.sum(totals => totals.overhead),
  }
}

pub fn YearSheet.totals(self) -> Totals { add_up(@parts.map(part => part.totals)) }

// Returns a sheet for each year.
pub fn calculate(policy: Policy, years: [Year]) -> List<YearSheet> {
  var sheets = List<YearSheet>()
  for year in years { sheets.push(calculate_year(policy, year)) }
  sheets
}

fn calculate_year(policy: Policy, year: Year) -> YearSheet {
  var parts = List<Part>()
  for period in policy.divide(year.dates) { parts.push(calculate_part(policy, year, period)) }
  YearSheet { parts }
}

fn calculate_part(policy: Policy, year: Year, period: Period) -> Part {
  var shares = List<Share>()
  for item in year.items { shares.push(share_of(policy, item, period)) }

  direct = shares.sum(share => Usd(share.charged))
  eligible = shares.sum(share => Usd(share.eligible))
  overhead = money.overhead(eligible, period.terms.rate)
  Part { period, shares, totals: Totals { direct, eligible, overhead } }
}

fn share_of(policy: Policy, item: Item, period: Period) -> Share {
  match item.kind {
    :cost(category) => {
      charged = proration.cost_share(item.amount, item.dates, period.dates)
      if policy.excluded.has(category) {
        Share { charged, eligible: 0, treatment: :excluded }
      } else {
        Share { charged, eligible: charged, treatment: :in_full }
      }
    }
  }
}
