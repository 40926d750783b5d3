fn at(clock: Str) -> Moment {
  time.parse("2027-01-05T{clock}Z") else panic("that's a time")
}

fn arriving(p_time: Str, s_time: Str) -> Reading { parse("CO03", "-30.8", "-70.7", p_time, s_time) }

test "a gap of 7.5 s means that the P wave travelled for 10 s" {
  reading = arriving("2027-01-05T03:14:17Z", "2027-01-05T03:14:24.5Z")
  expect reading.implied_time(1.75) == at("03:14:07")
  expect reading.implied_time(2.0) == at("03:14:09.5")
}

test "an implied time can be on the day before" {
  reading = arriving("2027-01-06T00:00:02Z", "2027-01-06T00:00:05Z")
  expect reading.implied_time(1.75) == at("23:59:58")
}

test "a time is in UTC unless it has an offset" {
  reading = arriving("2027-01-05T03:14:17", "2027-01-05T00:14:20-03:00")
  expect reading.p_time == at("03:14:17") and reading.s_time == at("03:14:20")
}

test "a station's code is put in capitals" {
  expect parse("c1.co03", "0", "0", "2027-01-05T03:14:17", "2027-01-05T03:14:18").station
    == "C1.CO03"
}

test "the ends of each range are allowed" {
  (p, s) = ("2027-01-05T03:14:17Z", "2027-01-05T03:14:20Z")
  (north, east) = each((90.0, 180.0), (-90.0, -180.0))
  edge = parse("A", "{north}", "{east}", p, s)
  expect edge.latitude == north and edge.longitude == east
  expect arriving(p, "2027-01-05T04:14:17Z").gap() == 1h
  expect arriving(p, "2027-01-05T03:14:17.0000019Z").gap() == 1us
}

test "a reading that makes no sense is refused" {
  (p, s) = ("2027-01-05T03:14:17Z", "2027-01-05T03:14:20Z")
  expect parse(each("", "CO 03", "CÑ03", "C\x1b"), "0", "0", p, s) fails Flaw.station
  expect parse("A", each("", "90.1", "NaN", "31S"), "0", p, s) fails Flaw.latitude
  expect parse("A", "0", each("", "-180.1", "inf"), p, s) fails Flaw.longitude
  expect arriving(each("", "03:14:17", "0000-01-01T00:00:00Z"), s) fails Flaw.p_time
  expect arriving(p, "") fails Flaw.s_time
  expect arriving(s, each(p, s)) fails Flaw.s_not_after_p
  expect arriving(p, "2027-01-05T04:14:17.001Z") fails Flaw.gap_too_long
}
