fn office_with(values: [Str]) -> OfficeHours {
  var office = OfficeHours.new()
  for value in values { office.add(value) }
  office
}

// Gives each opening in one week, from a Monday, as its day, its start and its length.
fn week_of(value: Str) -> List<Text> {
  utc = Zone.new_utc()
  monday = minutes.parse_time("2026-12-21 00:00", utc)
  office_with([value]).during(Span { from: monday, to: monday + 7 * 1440 }, utc).map(open => {
    "{utc.format("%a %R", Moment.from_seconds(open.from * 60))} {minutes.format_length(open.to - open.from)}"
  })
}

test "office hours are on one day, or on a run of days that may wrap" {
  expect week_of("Saturday 08:00 to 12:00") == ["Sat 08:00 4:00"]
  expect week_of("Tuesday to Wednesday 00:00 to 24:00") == ["Tue 00:00 24:00", "Wed 00:00 24:00"]
  expect week_of("Saturday to Monday 08:30 to 17:00")
    == ["Mon 08:30 8:30", "Sat 08:30 8:30", "Sun 08:30 8:30"]
  expect week_of("Wednesday to Tuesday 08:00 to 17:00").size == 7
}

test "each value is described once, in the terms' order, whatever its case and spacing" {
  values: List<Str> = [
    "SUNDAY 08:00  To 12:00",
    "monday to friday 08:00 to 17:00",
    "Sunday 08:00 to 12:00",
  ]
  expect office_with(values).describe() == "Sunday 08:00 to 12:00, Monday to Friday 08:00 to 17:00"
}

test "any other form is refused, as are hours or days that have no clear length" {
  value = each(
    "08:00 to 17:00",
    "daily 08:00 to 17:00",
    "Mon to Fri 08:00 to 17:00",
    "Monday to Friday",
    "Monday to Friday 8:00 to 17:00",
    "Monday 08:00 to Friday 17:00",
    "Monday, Friday 08:00 to 17:00",
    "2026-12-24 08:00 to 12:00",
  )
  expect office_with([value]) fails BadOfficeHours.malformed
  expect office_with(["Monday to Monday 08:00 to 17:00"]) fails BadOfficeHours.same_day
  times = each("08:00 to 08:00", "22:00 to 06:00", "18:00 to 00:00", "24:00 to 24:00")
  expect office_with(["Monday {times}"]) fails BadOfficeHours.backward
}

type Early = Int where 0 <= it <= 9

test "the first open minute is the one that's found by trying each" (
  time: (Early, Early),
  open: [(Early, Early); 3],
  closed: [(Early, Early); 3],
) {
  expected = List.filled_by(10, minute => minute).first_where(minute => {
    time.0 <= minute < time.1
      and open.any(((from, to)) => from <= minute < to)
      and not closed.any(((from, to)) => from <= minute < to)
  })

  expect expected == first_open_minute(
    Span { from: time.0, to: time.1 },
    open.map(((from, to)) => Span { from, to }),
    closed.map(((from, to)) => Stoppage { from, to, cause: "holiday", excuse: :in_laytime }),
  )
}
