const seasons: Curve = [
  Point { month: 3, day: 1, level: 100 },
  Point { month: 3, day: 11, level: 105 },
  Point { month: 12, day: 22, level: 107 },
]

fn target_on(curve: Curve, date: Str) -> Level {
  target(curve, time.Date.parse(date) else panic("that's a date"))
}

test "the target is a point's level on its date, and on a straight line in between" {
  expect target_on(seasons, "2027-03-01") == 100
  expect target_on(seasons, "2027-03-04") == 101.5
  expect target_on(seasons, "2027-03-11") == 105
  expect target_on(seasons, "2027-12-22") == 107
}

test "the line goes on across the new year and the leap day" {
  expect target_on(seasons, "2027-12-31") == 106.1
  expect target_on(seasons, "2028-01-01") == 106
  expect target_on(seasons, "2028-02-29") == 100.1
  expect target_on(seasons, "2028-03-01") == 100
  expect target_on(seasons, "2027-02-28") == 100.2
}

test "one point makes a flat curve" (date: time.Date) {
  expect target([Point { month: 6, day: 15, level: 99 }], date) == 99
}

test "each month begins where the calendar says" {
  month = each(1..=12)
  first_day = time.Date.of(2028, month, 1) else panic("that's a date")
  expect position(month, 1) == first_day.day_of_year()
}

type DayOfYear = Int where 1 <= it <= 366

fn date_in_2028(day: DayOfYear) -> time.Date {
  time.date(Moment.from_seconds(1_830_297_600) + 24h * (day - 1))
}

test "any curve's target is on the line between its nearest points" (
  first: (DayOfYear, Level),
  others: List<(DayOfYear, Level)>,
  today: DayOfYear,
) {
  levels = Map.of_pairs(others + [first])
  curve = levels.entry_list().sorted_by(entry => entry.key).map(entry => {
    date = date_in_2028(entry.key)
    Point { month: date.month, day: date.day, level: entry.value }
  })

  // Walk the calendar a day at a time, back to one point and on to the next.
  var back = 0, ahead = 1
  while not levels.has((today - back - 1).floor_mod(366) + 1) { back += 1 }
  while not levels.has((today + ahead - 1) % 366 + 1) { ahead += 1 }
  from = levels[(today - back - 1).floor_mod(366) + 1].units
  to = levels[(today + ahead - 1) % 366 + 1].units

  // It's within a millimeter of the exact value.
  found = target(curve, date_in_2028(today)).units
  expect (found * (back + ahead) - (from * ahead + to * back)).abs() < back + ahead
}
