fn london() -> Calendar { Calendar.in_zone("Europe/London") else panic("it's a zone") }

test "a time is local unless it has an offset" {
  minute = london().parse("2027-07-09 21:30")
  expect london().parse("2027-07-09T20:30:00Z") == minute
  expect london().show(minute) == "2027-07-09 21:30"
  expect london().time_of_day(minute).hour == 21
}

test "a time that doesn't name one minute is refused" {
  expect london().parse("2027-07-09") fails :malformed
  expect london().parse("21:30") fails :malformed
  expect london().parse("2027-07-09 21:30:15") fails :partial_minute
  expect london().parse("2027-03-28 01:30") fails :skipped
  expect london().parse("2027-10-31 01:30") fails :repeated
}

test "the night when the clocks go back has an extra hour" {
  first = london().parse("2027-10-31 00:30")
  expect london().parse("2027-10-31 02:30") - first == 180
  expect london().show(first + 60) == "2027-10-31 01:30+01:00"
  expect london().show(first + 120) == "2027-10-31 01:30+00:00"
  for minute in first..first + 180 { expect london().parse(london().show(minute)) == minute }
}

test "an unknown zone has no calendar" { expect Calendar.in_zone("Jamaica/Negril") is none }
