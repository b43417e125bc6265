import ./helpers { describe_stoppages }

// The stay starts on Tuesday 2026-12-22 at noon.
fn found(values: [Str], days: Int) -> List<Text> {
  var time_off = TimeOff.new()
  for value in values { time_off.add(value) }

  utc = Zone.new_utc()
  arrived = minutes.parse_time("2026-12-22 12:00", utc)
  describe_stoppages(time_off.during(Span { from: arrived, to: arrived + days * 1440 }, utc), utc)
}

test "time off ends when its end time next comes, or on its date" {
  (value, days, occurrence) = each(
    ("daily 18:00 to 06:00", 1, "Tue 2026-12-22 18:00 12:00"),
    ("daily 00:00 to 00:01", 1, "Wed 2026-12-23 00:00 0:01"),
    ("daily 18:00 to 24:00", 1, "Tue 2026-12-22 18:00 6:00"),
    ("daily 24:00 to 06:00", 1, "Wed 2026-12-23 00:00 6:00"),
    ("Saturday 12:00 to Monday 08:00", 7, "Sat 2026-12-26 12:00 44:00"),
    ("Friday 12:00 to Friday 14:00", 7, "Fri 2026-12-25 12:00 2:00"),
    ("Thursday 00:01 to Wednesday 24:00", 1, "Thu 2026-12-17 00:01 167:59"),
    ("Sunday 24:00 to Monday 24:00", 7, "Mon 2026-12-28 00:00 24:00"),
    ("2026-11-30 12:00 to 2026-12-31 24:00", 1, "Mon 2026-11-30 12:00 756:00"),
  )
  expect found([value], days) == ["{occurrence} time off ({value})"]
}

test "a value counts once, whatever its case and spacing" {
  expect found(["SATURDAY  12:00 To\tmonday 08:00", "saturday 12:00 to Monday 08:00"], 7)
    == ["Sat 2026-12-26 12:00 44:00 time off (Saturday 12:00 to Monday 08:00)"]
}

test "any other form is refused" {
  value = each(
    "18:00 to 06:00",
    "daily 18:00-06:00",
    "daily 18:00 to 6:00",
    "daily 18:00 to daily 06:00",
    "daily 18:00 to 06:00+01:00",
    "daily 18:00 to 06:00 # nights",
    "Saturday 12:00 to 18:00",
    "Saturday to Monday",
    "Sat 12:00 to Mon 08:00",
    "Saturday 12:00 to 2026-12-28 08:00",
    "2026-12-26 12:00 to Monday 08:00",
    "2026-12-24 12:00 to 18:00",
    "2026-02-28 12:00 to 2026-02-29 12:00",
    "2026-12-24T12:00 to 2026-12-27T06:00",
  )
  expect found([value], 1) fails BadTimeOff.malformed
}

test "time off that has no clear length is refused" {
  (value, reason) = each(
    ("daily 06:00 to 06:00", BadTimeOff.same_time),
    ("daily 00:00 to 24:00", BadTimeOff.same_time),
    ("daily 24:00 to 00:00", BadTimeOff.same_time),
    ("Monday 08:00 to Monday 08:00", BadTimeOff.backward_in_day),
    ("Thursday 12:00 to Thursday 11:59", BadTimeOff.backward_in_day),
    ("Sunday 24:00 to Sunday 06:00", BadTimeOff.backward_in_day),
    ("Monday 00:00 to Sunday 24:00", BadTimeOff.same_time),
    ("Friday 24:00 to Saturday 00:00", BadTimeOff.same_time),
    ("2026-12-24 12:00 to 2026-12-24 12:00", BadTimeOff.backward),
    ("2026-12-24 24:00 to 2026-12-25 00:00", BadTimeOff.backward),
    ("2026-12-24 12:00 to 2026-12-23 18:00", BadTimeOff.backward),
    ("0000-12-31 12:00 to 2026-12-24 12:00", BadTimeOff.off_calendar),
    ("2026-12-24 12:00 to 9999-12-31 24:00", BadTimeOff.off_calendar),
  )
  var time_off = TimeOff.new()
  time_off.add(value) catch refusal { expect refusal == reason }

  expect time_off == TimeOff.new()
}

test "weekly time off stays within the days that it names, and is refused only if it can't" {
  times: List<(Text, Int)> = [
    ("00:00", 0),
    ("00:01", 1),
    ("11:59", 719),
    ("12:00", 720),
    ("23:59", 1439),
    ("24:00", 1440),
  ]
  (first, days_later) = (each(0..7), each(0..7))
  (first_day, last_day) = (Weekday.all[first], Weekday.all[(first + days_later) % 7])
  midnight = minutes.parse_time("2026-12-{21 + first} 00:00", Zone.new_utc())
  for (start, from) in times {
    for (end, to) in times {
      meant = Span { from: midnight + from, to: midnight + days_later * 1440 + to }
      has_length = 0 < meant.to - meant.from < 7 * 1440
      off = parse("{first_day.name} {start} to {last_day.name} {end}") catch _ {
        expect not has_length
        continue
      }

      expect has_length and off.during(meant, Zone.new_utc()) == [meant]
    }
  }
}
