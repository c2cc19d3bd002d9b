// The two periods that decide when a grave may be opened: its tenure, and a coffin's rest.
import time { Date }

pub type Years = Int where it >= 0

pub type TenureEnd = perpetual | last_day(Date)
pub data Tenure { start: Date, end: TenureEnd }

pub type TenureStatus = current | starts(Date) | ended(Date)

// A tenure includes both its first day and its last.
pub spec fn Tenure.covers(self, date: Date) -> Bool {
  @start <= date and not (@end is :last_day(last) and last < date)
}

pub fn Tenure.status(self, date: Date) -> TenureStatus {
  claim (result is :current) == @covers(date)
  claim if result is :starts(start) { start == @start and date < start }
  claim if result is :ended(last) { @end == :last_day(last) and last < date }

  if date < @start { return :starts(@start) }
  match @end {
    :last_day(last) if date > last => :ended(last)
    :last_day(_) | :perpetual => :current
  }
}

// Whether something buried on `buried` has lain for `years` whole years by `date`.
pub spec fn has_lain(buried: Date, years: Int, date: Date) -> Bool {
  if date.year - buried.year != years { return date.year - buried.year > years }
  date.month > buried.month or (date.month == buried.month and date.day >= buried.day)
}

// Returns the first day on which a coffin's rest is over, or none if that's after the year 9999.
pub fn rest_over_from(buried: Date, years: Years) -> Date? {
  claim every date: Date {
    (result is some(first) and first <= date) == has_lain(buried, years, date)
  }

  year = try years.checked_add(buried.year)

  // In a year with no 29 February, `plus_months` would end the rest a day early, on the 28th.
  Date.of(year, buried.month, buried.day) else Date.of(year, 3, 1)
}
