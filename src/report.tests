test "a report has a station, a number, a time and a level" {
  report = parse("REPORT north 17 2027-03-01T10:00:00+01:00 102.35") else panic("it's a report")
  expect report.station == "north" and report.sequence == 17 and report.level == 102.350
  expect time.format(report.measured_at).starts_with("2027-03-01T09:00:00")
}

test "a report whose level can't be read is still a report" {
  level = each("NaN", "102.3505", "99999", "1e999")
  expect parse("REPORT north 17 2027-03-01T09:00:00Z {level}") is some(report)
    and report.level is none
}

test "anything else isn't" {
  message = each(
    "",
    "REPORT north 17 2027-03-01T09:00:00Z",
    "REPORT north 17 2027-03-01T09:00:00Z 102 extra",
    "REPORT north -1 2027-03-01T09:00:00Z 102",
    "REPORT north 18446744073709551616 2027-03-01T09:00:00Z 102",
    "REPORT north 17 2027-02-30T09:00:00Z 102",
    "REPORT no=rth 17 2027-03-01T09:00:00Z 102",
  )
  expect parse(message) is none
}
