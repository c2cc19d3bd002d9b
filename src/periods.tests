import ./samples { day }

test "a tenure includes its first and last days" {
  tenure = Tenure { start: day("2000-05-10"), end: :last_day(day("2050-05-09")) }
  expect tenure.status(day("2000-05-09")) == :starts(day("2000-05-10"))
  expect tenure.status(day("2000-05-10")) == :current
  expect tenure.status(day("2050-05-09")) == :current
  expect tenure.status(day("2050-05-10")) == :ended(day("2050-05-09"))
}

test "a perpetual tenure has a start but no end" {
  tenure = Tenure { start: day("1900-01-01"), end: :perpetual }
  expect tenure.status(day("1899-12-31")) == :starts(day("1900-01-01"))
  expect tenure.status(day("9999-12-31")) == :current
}

test "a rest is over on the anniversary of the burial" {
  expect rest_over_from(day("2010-06-15"), 20) == day("2030-06-15")
  expect rest_over_from(day("2010-06-15"), 0) == day("2010-06-15")
}

test "a rest from a leap day is never cut short" {
  expect rest_over_from(day("2008-02-29"), 20) == day("2028-02-29")
  expect rest_over_from(day("2008-02-29"), 15) == day("2023-03-01")
  expect rest_over_from(day("2080-02-29"), 20) == day("2100-03-01")
}

test "a rest that outlasts the calendar is never over" {
  expect rest_over_from(day("9979-12-31"), 20) == day("9999-12-31")
  expect rest_over_from(day("9980-01-01"), 20) is none
  expect rest_over_from(day("2010-06-15"), Int.max_value()) is none
}
