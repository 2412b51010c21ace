import ./samples { day }

test "the example has the same shortfalls on any day" {
  today =
    day(each("2027-01-01", "2027-01-31", "2028-02-29", "2027-05-01", "1980-01-01", "2099-12-31"))
  expect logbook(today).histories().map(it => it.current().shortfall) == [1950, 300, 3500]
}

test "it has them whatever the clock says" (today: Date) {
  expect logbook(today).histories().map(it => it.current().shortfall) == [1950, 300, 3500]
}
