test "a report has a station, a number, a time and a level" {
  report = parse("REPORT north 17 2027-03-01T10:00:00+01:00 102.35") else panic("it's a report")
  expect report.station == "north" and report.sequence == 17 and report.level == 102.350
  expect report.measured_at is some(at) and time.format(at).starts_with("2027-03-01T09:00:00")
}

test "a report whose level can't be read is still a report" {
  level = each("NaN", "102.3505", "99999", "1e999", "", "102 extra")
  expect parse("REPORT north 17 2027-03-01T09:00:00Z {level}") is some(report)
    and report.level is none
}

test "so is one whose time can't be read" {
  rest = each("", "102", "2027-02-30T09:00:00Z 102", "9999-12-31T23:59:59-23:59 102")
  expect parse("REPORT north 17 {rest}") is some(report) and report.measured_at is none
}

test "whatever bytes follow the number, it's that station's report" (sequence: u64, rest: [u8]) {
  expect parse(concat(["REPORT north {sequence} ", rest])) is some(report)
    and report.station == "north"
    and report.sequence == sequence
}

test "anything else isn't" {
  message = each(
    "",
    "REPORT north",
    "ORDER north 17 2027-03-01T09:00:00Z 102",
    "REPORT north -1 2027-03-01T09:00:00Z 102",
    "REPORT north 18446744073709551616 2027-03-01T09:00:00Z 102",
    "REPORT no=rth 17 2027-03-01T09:00:00Z 102",
  )
  expect parse(message) is none
}
