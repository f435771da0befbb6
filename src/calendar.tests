fn london() -> Calendar { Calendar.in_zone("Europe/London") else panic("it's a zone") }

test "a time is local unless it has an offset" {
  minute = london().parse("2027-07-09 21:30")
  expect london().parse("2027-07-09T20:30:00Z") == minute
  expect london().show(minute) == "2027-07-09 21:30"
  expect london().time_of_day(minute).hour == 21
}

test "a time that doesn't name one minute is refused" {
  expect london().parse("2027-07-09") fails :malformed
  expect london().parse("21:30") fails :malformed
  expect london().parse("2027-07-09 21:30:15") fails :partial_minute
  expect london().parse("2027-03-28 01:30") fails :skipped
  expect london().parse("2027-10-31 01:30") fails :repeated
}

test "a time with seconds falls in its minute, even before 1970" {
  (day, offset) = (each("2027-07-09", "1969-07-09"), each("", "+01:00"))
  (fraction, ms) = each(("", 0), (".25", 250), (",5", 500), (".999999999", 999))
  minute = london().parse("{day} 22:30")
  for second in 0..60 {
    expect london().parse_stamp("{day} 22:30:{second.zero_pad(2)}{fraction}{offset}")
      == Stamp { minute, ms: second * 1000 + ms }
  }
}

test "a fraction may have any number of digits, and is never rounded up" {
  (point, offset) = (each(".", ","), each("", "+01:00"))
  minute = london().parse("2027-07-09 22:30")
  for digits in 3..40 {
    time = "2027-07-09 22:30:59{point}{"9".repeat(digits)}"
    expect london().parse_stamp("{time}{offset}") == Stamp { minute, ms: 59_999 }
    expect london().parse_stamp("{time}Z").minute == minute + 60
    expect london().parse_stamp("{time}é") fails :malformed
  }
}

test "seconds don't carry a time over a change of the clocks" {
  time = each("2027-03-28 00:59", "2027-03-28 02:00", "2027-10-31 00:59", "2027-10-31 02:00")
  expect london().parse_stamp("{time}:59.9999").minute == london().parse(time)
  expect london().parse_stamp("2027-03-28 01:59:59.9999") fails :skipped
  expect london().parse_stamp("2027-10-31 01:59:59.9999") fails :repeated
}

test "second 60, and less than a millisecond, are read as whole minutes" {
  time = each("21:29:60", "21:30:00.0009")
  expect london().parse("2027-07-09 {time}") == london().parse("2027-07-09 21:30")
}

test "seconds that are cut short or out of range are refused" {
  seconds = each(":", ":4", ":40.", ":61", ".5", ":40.5x")
  expect london().parse_stamp("2027-07-09 21:30{seconds}") fails :malformed
}

test "the night when the clocks go back has an extra hour" {
  first = london().parse("2027-10-31 00:30")
  expect london().parse("2027-10-31 02:30") - first == 180
  expect london().show(first + 60) == "2027-10-31 01:30+01:00"
  expect london().show(first + 120) == "2027-10-31 01:30+00:00"
  for minute in first..first + 180 { expect london().parse(london().show(minute)) == minute }
}

test "an unknown zone has no calendar" { expect Calendar.in_zone("Jamaica/Negril") is none }
