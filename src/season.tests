import ./helpers { friday_on, july_2, march_12, march_5, moment }

test "a weekend is over at midnight on Sunday in Wales, in winter and in summer" {
  expect not is_over(march_5, moment("2027-03-07T23:59:59Z"))
  expect is_over(march_5, moment("2027-03-08T00:00:00Z"))
  expect not is_over(friday_on("2027-07-02"), moment("2027-07-04T22:59:59Z"))
  expect is_over(friday_on("2027-07-02"), moment("2027-07-04T23:00:00Z"))
}

test "Saturday starts at midnight in Wales, in winter and in summer" {
  expect not has_reached_saturday(march_5, moment("2027-03-05T23:59:59Z"))
  expect has_reached_saturday(march_5, moment("2027-03-06T00:00:00Z"))
  expect not has_reached_saturday(july_2, moment("2027-07-02T22:59:59Z"))
  expect has_reached_saturday(july_2, moment("2027-07-02T23:00:00Z"))
}

test "a weekend's own Saturday counts, and so does every day after it" {
  now = moment(each("2027-03-06T12:00:00Z", "2027-03-07T12:00:00Z", "2027-03-12T12:00:00Z"))
  expect has_reached_saturday(march_5, now) and not has_reached_saturday(march_12, now)
}

test "52 weekends are open, starting with the one in this week" {
  open = open_weekends(moment(each("2027-03-01T00:00:00Z", "2027-03-07T23:00:00Z")))
  expect open.size == 52 and open[0] == march_5 and open[51] == friday_on("2028-02-25")
}
