const seasons: Curve = [
  Point { month: 3, day: 1, level: 100 },
  Point { month: 3, day: 11, level: 105 },
  Point { month: 12, day: 22, level: 107 },
]

fn target_on(curve: Curve, date: Str) -> Level {
  target(curve, time.Date.parse(date) else panic("that's a date"))
}

test "the target is a point's level on its date, and on a straight line in between" {
  expect target_on(seasons, "2027-03-01") == 100
  expect target_on(seasons, "2027-03-04") == 101.5
  expect target_on(seasons, "2027-03-11") == 105
  expect target_on(seasons, "2027-12-22") == 107
}

test "the line goes on across the new year and the leap day" {
  expect target_on(seasons, "2027-12-31") == 106.1
  expect target_on(seasons, "2028-01-01") == 106
  expect target_on(seasons, "2028-02-29") == 100.1
  expect target_on(seasons, "2028-03-01") == 100
  expect target_on(seasons, "2027-02-28") == 100.2
}

test "one point makes a flat curve" (date: time.Date) {
  expect target([Point { month: 6, day: 15, level: 99 }], date) == 99
}

test "each month begins where the calendar says" {
  month = each(1..=12)
  first_day = time.Date.of(2028, month, 1) else panic("that's a date")
  expect position(month, 1) == first_day.day_of_year()
}
