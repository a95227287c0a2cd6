// What the university and the sponsor have agreed, and how that divides a budget year.
import ./days { Day, FiscalStart, Span }
import ./money { Rate }
import ./schedule { Schedule }

pub data Policy {
  fiscal_start: FiscalStart,
  rates: Schedule<Rate>,
  excluded: Set<Text> = Set(),  // These categories earn no overhead.
}

// What applies on one day.
pub data Terms { fiscal_year: Int, rate: Rate }

// A run of days with the same terms.
pub data Period { dates: Span, terms: Terms }

pub data NoRate { day: Day }

pub fn Policy.terms_on(self, day: Day) -> Terms? {
  Terms { fiscal_year: @fiscal_start.fiscal_year(day), rate: try @rates.on(day) }
}

// Divides the year wherever its terms change.
pub fn Policy.divide(self, year: Span) -> List<Period> {
  var periods = List<Period>(), first = year.first
  for day in year.first..=year.last {
    terms = @terms_on(day) else fail NoRate { day }
    if day == year.last or @terms_on(day + 1) != terms {
      periods.push(Period { dates: Span { first, last: day }, terms })
      if day < year.last { first = day + 1 }
    }
  }

  periods
}
