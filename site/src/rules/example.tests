import ./samples { day }

test "the example has the same shortfalls on any day" {
  today = day(each("2027-01-01", "2027-01-31", "2028-02-29", "2027-05-01"))
  expect logbook(today).standings().map(standing => standing.shortfall) == [1950, 300, 3500]
}
