// Leads forecast once a week.

// A forecast is due this many days after the last one, and is overdue from the day after that.
pub const days_between_forecasts = 7
