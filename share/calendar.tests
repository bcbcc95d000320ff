fn day(text: Str) -> time.Date { time.Date.parse(text) else panic("that isn't a date") }

test "a weekend is named by its first and last days" {
  expect weekend_name(day("2027-03-05")) == "5–7 March 2027"
  expect weekend_name(day("2027-04-30")) == "30 April – 2 May 2027"
  expect weekend_name(day("2027-12-31")) == "31 December – 2 January 2028"
}
