// What the university and the sponsor have agreed, and how that divides a budget year.
import ./days { Day, FiscalStart, Span }
import ./money { Amount, Rate }
import ./schedule { Schedule }

pub data Policy {
  fiscal_start: FiscalStart,
  rates: Schedule<Rate>,
  caps: Schedule<Amount> = Schedule<Amount>(),  // If it's empty, the sponsor has no salary cap.
  excluded: Set<Text> = Set(),                  // These categories earn no overhead.
  subaward_threshold: Amount? = none,
}

// What applies on one day.
pub data Terms { fiscal_year: Int, rate: Rate, cap: Amount? }

// A run of days with the same terms.
pub data Period { dates: Span, terms: Terms }

// Something that the budget needs, and that the policy says nothing about.
pub type Gap = no_rate(Day) | no_cap(Day) | no_threshold

pub fn Policy.terms_on(self, day: Day) -> Terms? {
  Terms {
    fiscal_year: @fiscal_start.fiscal_year(day),
    rate: try @rates.on(day),
    cap: @caps.on(day),
  }
}

// Divides the year wherever its terms change.
pub fn Policy.divide(self, year: Span) -> List<Period> {
  var periods = List<Period>(), first = year.first
  for day in year.first..=year.last {
    terms = @terms_on(day) else fail Gap.no_rate(day)
    if day == year.last or @terms_on(day + 1) != terms {
      periods.push(Period { dates: Span { first, last: day }, terms })
      if day < year.last { first = day + 1 }
    }
  }

  periods
}
