import ./helpers { amsterdam, zone_named }

fn at(text: Str) -> Minute { parse_time(text, amsterdam()) }

test "a time is on the port's clocks unless it has an offset" {
  expect at("1970-01-01 01:01") == 1
  expect at("1969-12-31T23:59Z") == -1
  expect at("2026-12-24 06:30:00") == at("2026-12-24T00:30-05:00")
  expect at("2026-12-24 24:00") == at("2026-12-25 00:00")
  expect format_time(at("2026-12-24 06:30"), amsterdam(), false) == "Thu 2026-12-24 06:30"
}

test "lengths are elapsed time, even when the clocks change" {
  expect at("2026-03-30 00:00") - at("2026-03-29 00:00") == 23 * 60
  expect at("2026-10-25 02:30+01:00") - at("2026-10-25 02:30+02:00") == 60
  expect format_time(at("2026-10-25 02:30+01:00"), amsterdam(), true)
    == "Sun 2026-10-25 02:30 +01:00"
  expect clocks_change(at("2026-03-29 01:59"), at("2026-03-29 03:00"), amsterdam())
  expect not clocks_change(at("2026-03-29 03:00"), at("2026-10-25 01:59"), amsterdam())
}

test "a time that doesn't name one minute is refused" {
  expect at(each("", "2026-12-24", "2026-12-24 06", "24/12/2026 06:30")) fails :malformed
  expect at(each("2026-02-29 06:30", "2026-12-24 25:00", "2026-12-24 06:30 pm")) fails :malformed
  expect at(each("2026-12-24 06+01:00", "2026-12-24T06Z")) fails :malformed
  expect at(each("2026-12-24 06:30:15", "2026-12-24 06:30:00.000000001")) fails :between_minutes
  expect at(each("2026-12-24 06:00-08:00", "2026-12-24 00:30 -05:00")) fails :like_a_range
  expect at("2026-10-25 02:30") fails :repeated
  expect at("2026-03-29 02:30") fails :skipped
  expect at(each("0000-01-01 00:00Z", "9999-12-31 23:59")) fails :off_calendar
}

test "lengths are read in days, hours and minutes" {
  expect parse_length("36h") == 36 * 60
  expect parse_length("1d 12h 30m") == 36 * 60 + 30
  expect parse_length("0m") == 0
  expect parse_length(each("", "36", "h", "-1h", "1.5h", "1h 1h", "5m 1h", "99999999999d")) is none
}

expect format_length(0) == "0:00"
expect format_length(36 * 60 + 5) == "36:05"

type Hour = Int where 0 <= it <= 23

test "a time that's typed with a dash after it is never moved on the port's clocks" (
  from: Hour,
  to: Hour,
) {
  name = each("Europe/Amsterdam", "UTC", "America/Chicago", "America/St_Johns")
  port_zone = zone_named(name)
  start = "2026-12-24 {from.zero_pad(2)}:00"
  typed = start + each("-", " -", ":00-") + to.zero_pad(2) + each(":00", ":30", "00", "")
  minute = parse_time(typed, port_zone) catch _ { return }
  expect format_time(minute, port_zone, false) == "Thu {start}"
}

test "a port west of Greenwich can give its own offsets" {
  chicago = zone_named("America/Chicago")
  expect parse_time("2026-11-01 01:30-05:00", chicago) == at("2026-11-01 06:30Z")
  expect parse_time("2026-11-01 01:30 -06:00", chicago) == at("2026-11-01 07:30Z")
}

fn reading(text: Str) -> Reading { parse_time(text, Zone.new_utc()) }

test "a repeated reading is its first instant, and a skipped one is the change itself" {
  (shown, instant) = each(
    ("2026-10-25 02:00", "2026-10-25 02:00+02:00"),
    ("2026-10-25 02:59", "2026-10-25 02:59+02:00"),
    ("2026-10-25 03:00", "2026-10-25 03:00+01:00"),
    ("2026-03-29 01:59", "2026-03-29 01:59"),
    ("2026-03-29 02:00", "2026-03-29 03:00"),
    ("2026-03-29 02:59", "2026-03-29 03:00"),
    ("2026-03-29 03:01", "2026-03-29 03:01"),
  )
  expect first_showing(reading(shown), amsterdam()) == at(instant)
}

// These have skipped a day, repeated one, gone back over midnight and had offsets with seconds.
test "around each change of the clocks, a reading's minute is the first to show it or later" {
  name = each("Pacific/Apia", "America/Juneau", "America/St_Johns", "Africa/Monrovia")
  port_zone = zone_named(name)
  var since = moment_of(reading("1800-01-01 00:00"))
  while port_zone.next_change(since) is some(change) and time.date(change).year < 2030 {
    since = change

    // Goes through the minutes in order, and takes each new reading as it's reached or passed.
    start = change.seconds().floor_div(60) - 5
    var latest = (start * 60 + port_zone.offset_at(moment_of(start)).seconds).floor_div(60)
    for minute in start + 1..start + 130 {
      shown = (minute * 60 + port_zone.offset_at(moment_of(minute)).seconds).floor_div(60)
      while latest < shown {
        latest += 1
        expect first_showing(latest, port_zone) == minute
      }
    }
  }
}
