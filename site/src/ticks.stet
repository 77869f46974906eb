// Chooses the days that are labeled on an axis.
import locale
import time { Date }
import ./plot { Span }

const max_ticks = 6

// `percent` is how far along the axis it is.
pub data Tick { key label: Text, percent: F64 }

// Gives Mondays for a short span, and the starts of months for a long one.
pub fn along(span: Span) -> List<Tick> {
  (first, last) = (Date.from_day_number(span.from), Date.from_day_number(span.to))

  // Both ends count, so 84 days can hold 13 Mondays.
  is_short = span.to - span.from < 14 * max_ticks
  days = if is_short { mondays(first, last) } else { month_starts(first, last) }
  days.map(day => Tick {
    label: if is_short { locale.date(day, :month_and_day) } else { month_label(day) },
    percent: span.percent(F64(day.day_number())),
  })
}

fn mondays(first: Date, last: Date) -> List<Date> {
  all = first.through(last).filter(day => day.weekday() == 1)
  if all.size <= max_ticks { all } else { all.filter(day => day.day_number().floor_mod(2) == 0) }
}

fn month_starts(first: Date, last: Date) -> List<Date> {
  all = first.year_month().through(last.year_month()).filter(month => month.first_day() >= first)
  needed = all.size.ceil_div(max_ticks)
  step = [1, 2, 3, 6].first_where(months => months >= needed) else (12 * needed.ceil_div(12))
  all.filter(it => (it.year * 12 + it.month - 1) % step == 0).map(month => month.first_day())
}

fn month_label(day: Date) -> Text { "{locale.month_name(day.month, short: true)} {day.year}" }
