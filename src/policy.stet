// What the university and the sponsor have agreed, and how that divides a budget year.
import ./days { Day, FiscalStart, Span }
import ./money { Amount, FringeRate, Rate }
import ./schedule { Schedule }

// How much of each subaward earns overhead. A fixed threshold applies on every day.
pub type Threshold = absent | fixed(Amount) | dated(Schedule<Amount>)

pub fn Threshold.on(self, day: Day) -> Amount? {
  match self {
    :absent => none
    :fixed(amount) => amount
    :dated(amounts) => amounts.on(day)
  }
}

pub data Policy {
  fiscal_start: FiscalStart,
  rates: Schedule<Rate>,
  caps: Schedule<Amount> = Schedule<Amount>(),  // If it's empty, the sponsor has no salary cap.
  excluded: Set<Text> = Set(),                  // These categories earn no overhead.
  subaward_threshold: Threshold = :absent,
  fringe_rates: Map<Text, Schedule<FringeRate>> = Map(),  // for each group of employees
}

// What applies on one day.
pub data Terms { fiscal_year: Int, rate: Rate, cap: Amount?, threshold: Amount? }

// A run of days with the same terms.
pub data Period { dates: Span, terms: Terms }

// Something that the budget needs, and that the policy says nothing about.
pub type Gap =
  | no_rate(Day)
  | no_cap(Day)
  | no_fringe_rate(group: Text, Day)
  | no_threshold(Day)
  | threshold_never_given  // There's a subaward, and no threshold for any day at all.

pub fn Policy.terms_on(self, day: Day) -> Terms? {
  claim (result is none) == (@rates.on(day) is none)
  claim if result is some(terms) {
    @rates.on(day) == terms.rate
      and @caps.on(day) == terms.cap
      and @subaward_threshold.on(day) == terms.threshold
      and @fiscal_start.fiscal_year(day) == terms.fiscal_year
  }

  Terms {
    fiscal_year: @fiscal_start.fiscal_year(day),
    rate: try @rates.on(day),
    cap: @caps.on(day),
    threshold: @subaward_threshold.on(day),
  }
}

pub fn Policy.fringe_rate(self, group: Str, day: Day) -> FringeRate? {
  (try @fringe_rates.get(group)).on(day)
}

fn Policy.changes_fringe_after(self, groups: Set<Text>, day: Day) -> Bool {
  groups.any(group => @fringe_rate(group, day + 1) != @fringe_rate(group, day))
}

// Whether the periods run from the year's first day to its last, with no gap and no overlap.
pub spec fn tiles(periods: [Period], year: Span) -> Bool {
  periods.size > 0
    and periods[0].dates.first == year.first
    and periods[periods.size - 1].dates.last == year.last
    and every at in 1..periods.size { periods[at].dates.first == periods[at - 1].dates.last + 1 }
}

pub spec fn Policy.governs(self, period: Period) -> Bool {
  every day in period.dates.first..=period.dates.last { @terms_on(day) == period.terms }
}

pub spec fn Policy.has_one_fringe_rate(self, group: Str, dates: Span) -> Bool {
  every day in dates.first..=dates.last {
    @fringe_rate(group, day) == @fringe_rate(group, dates.first)
  }
}

// Each part's overhead is rounded, so a needless division could move the year's total.
pub spec fn Policy.changes_at_each_division(self, groups: Set<Text>, periods: [Period]) -> Bool {
  every at in 1..periods.size {
    periods[at].terms != periods[at - 1].terms or any group in groups {
      @fringe_rate(group, periods[at].dates.first)
        != @fringe_rate(group, periods[at - 1].dates.last)
    }
  }
}

// Divides the year wherever its terms or the fringe rate of one of these groups change, and nowhere
// else.
pub fn Policy.divide(self, year: Span, groups: Set<Text>) -> List<Period> {
  claim fails == any day in year.first..=year.last { @terms_on(day) is none }
  claim if succeeds {
    tiles(result, year) and every period in result { @governs(period) }
  }

  claim if succeeds {
    every period in result {
      every group in groups { @has_one_fringe_rate(group, period.dates) }
    }
  }

  claim if succeeds { @changes_at_each_division(groups, result) }
  claim if succeeds {
    every period in result { year.covers(period.dates) }
  }

  var periods = List<Period>(), first = year.first
  for day in year.first..=year.last {
    invariant if periods.last() is some(previous) {
      @terms_on(day) != previous.terms or any group in groups {
        @fringe_rate(group, first) != @fringe_rate(group, previous.dates.last)
      }
    }

    invariant every earlier in first..day { @terms_on(earlier) == @terms_on(day) }

    terms = @terms_on(day) else fail Gap.no_rate(day)
    if day == year.last or @terms_on(day + 1) != terms or @changes_fringe_after(groups, day) {
      periods.push(Period { dates: Span { first, last: day }, terms })
      if day < year.last { first = day + 1 }
    }
  }

  periods
}
