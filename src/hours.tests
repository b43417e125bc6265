import ./helpers { amsterdam, describe_span, span_between }

fn found(from: Str, to: Str, repeats: Cycle?, arrived: Str, departed: Str) -> List<Text> {
  readings = span_between(from, to, Zone.new_utc())
  hours = Hours { from: readings.from, to: readings.to, repeats }

  port_zone = amsterdam()
  stay = span_between(arrived, departed, port_zone)
  hours.during(stay, port_zone).map(span => describe_span(span, port_zone))
}

test "an occurrence is listed whole if it overlaps the stay, and not if it only touches it" {
  (from, to) = ("2000-01-01 18:00", "2000-01-02 06:00")
  expect found(from, to, :daily, "2026-12-23 06:00", "2026-12-23 18:00") == []
  expect found(from, to, :daily, "2026-12-23 05:59", "2026-12-23 18:01")
    == ["Tue 2026-12-22 18:00 12:00", "Wed 2026-12-23 18:00 12:00"]
  expect found(from, to, :weekly, "2026-12-20 00:00", "2026-12-31 00:00")
    == ["Sat 2026-12-19 18:00 12:00", "Sat 2026-12-26 18:00 12:00"]
  expect found(from, to, none, "1999-12-01 00:00", "2000-02-01 00:00")
    == ["Sat 2000-01-01 18:00 12:00"]
  expect found(from, to, none, "2000-01-02 06:00", "2000-02-01 00:00") == []
}

test "an occurrence that the clocks skip is dropped" {
  expect found(
    "2000-01-01 02:00",
    "2000-01-01 03:00",
    :daily,
    "2026-03-28 00:00",
    "2026-03-31 00:00",
  ) == ["Sat 2026-03-28 02:00 1:00", "Mon 2026-03-30 02:00 1:00"]
}

test "an occurrence can reach past either end of the years that a stay can be in" {
  (from, to) = ("2000-01-01 12:00", "2000-01-08 11:00")
  expect found(from, to, :weekly, "0001-01-01 00:00Z", "0001-01-01 00:01Z")
    == ["Sat 0000-12-30 12:00 167:00"]
  expect found(from, to, :weekly, "9998-12-31 23:58Z", "9998-12-31 23:59Z")
    == ["Sat 9998-12-26 12:00 167:00"]
}

test "a time of day is HH:MM, and 24:00 is the last" {
  expect parse_time_of_day("00:00") == 0 and parse_time_of_day("23:59") == 1439
  expect parse_time_of_day("24:00") == 1440
  bad = each("", "8:00", "08:0", "0800", "08.00", "08:60", "24:01", "+8:00", "08:00:00", "08:00z")
  expect parse_time_of_day(bad) is none
}
