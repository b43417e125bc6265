import ./helpers { amsterdam, describe_stoppages, span_between, zone_named }
import ./minutes { Minute }

fn found(lines: [Str], arrived: Str, departed: Str) -> List<Text> {
  var holidays = Holidays.new()
  for line in lines { holidays.add(line) }

  port_zone = amsterdam()
  stay = span_between(arrived, departed, port_zone)
  describe_stoppages(holidays.during(stay, port_zone), port_zone)
}

test "a holiday is a whole day at the port, and a named one on a Sunday appears once" {
  lines: List<Str> = ["every Sunday", "2026-12-20 Harbour Day", "2026-12-25", "2027-01-01"]
  expect found(lines, "2026-12-20 23:59", "2026-12-27 00:01") == [
    "Sun 2026-12-20 00:00 24:00 holiday (Harbour Day)",
    "Fri 2026-12-25 00:00 24:00 holiday",
    "Sun 2026-12-27 00:00 24:00 holiday (Sunday)",
  ]
}

test "a holiday that only touches the stay is left out" {
  expect found(["every sunday"], "2026-12-21 00:00", "2026-12-27 00:00") == []
}

test "a holiday is longer or shorter when the clocks change" {
  expect found(["2026-03-29", "2026-10-25"], "2026-01-01 00:00", "2026-12-31 00:00")
    == ["Sun 2026-03-29 00:00 23:00 holiday", "Sun 2026-10-25 00:00 25:00 holiday"]
}

test "a holiday can be at either end of the calendar" {
  expect found(["9999-01-01"], "9998-12-31 23:58Z", "9998-12-31 23:59Z").size == 1
  expect found(["0001-01-01"], "0001-01-01 00:00Z", "0001-01-01 00:01Z").size == 1
}

test "a holiday on the calendar's very first or last day is accepted, though no stay reaches it" {
  expect found(["0000-01-01", "9999-12-31"], "0001-01-01 00:00Z", "9998-12-31 23:59Z") == []
}

test "anything but one date or one weekday is refused" {
  var holidays = Holidays.new()
  expect holidays.add(
    each("Christmas", "2026-02-30", "every day", "every Saturday, Sunday")
  ) fails :malformed
  expect holidays.add("2026-12-24 from 12:00") fails :malformed
  expect holidays.add(
    "2026-12-25" + each(", ", " ", " to ", " Christmas, ") + "2026-12-26"
  ) fails :malformed
}

test "a second date or a time is refused, whatever is written around it" {
  var holidays = Holidays.new()
  rest = each("(until 2026-12-26)", "-2026-12-26", "Eve/2026-12-25 Day", "to 26/12", "from 12.00")
  expect holidays.add("2026-12-24 {rest}") fails :malformed
  expect holidays.add(
    "2026-05-05 " + each("5 May", "St. John's Eve", "Eid al-Fitr, day 2", "Day-1")
  ) succeeds
}

test "each weekday falls on its own date" {
  index = each(0..7)
  name = ["Monday", "Tuesday", "Wednesday", "Thursday", "Friday", "Saturday", "Sunday"][index]
  expect found(["every {name}"], "2026-12-21 00:00", "2026-12-28 00:00")
    == ["{name.first_bytes(3)} 2026-12-{21 + index} 00:00 24:00 holiday ({name})"]
}

test "holidays add up, and one that's given twice takes its last dated name" {
  lines: List<Str> = [
    "every Saturday",
    "2026-12-25 Noel",
    "2026-12-25 Christmas",
    "every Friday",
    "every Sunday",
    "every Saturday",
  ]
  expect found(lines, "2026-12-21 00:00", "2026-12-28 00:00") == [
    "Fri 2026-12-25 00:00 24:00 holiday (Christmas)",
    "Sat 2026-12-26 00:00 24:00 holiday (Saturday)",
    "Sun 2026-12-27 00:00 24:00 holiday (Sunday)",
  ]
}

test "a holiday of long ago starts on its own date, though the port's offset had seconds" {
  expect found(["1890-01-02"], "1890-01-01 00:00Z", "1890-01-04 00:00Z")
    == ["Thu 1890-01-02 00:00 24:00 holiday"]
}

test "part of a day, or several days, isn't taken for one holiday's name" {
  var holidays = Holidays.new()
  expect holidays.add(
    "2026-12-24 " + each("half day", "from 12h00", "to 26", "(3 days)")
  ) fails :malformed
}

type OtherNumber = Int where 0 <= it <= 23

test "no other day, hour or count passes for a name, however it's written" (number: OtherNumber) {
  var holidays = Holidays.new()
  before = each("", "Christmas ", "Christmas Day, ")
    + each("", "- ", "& ", "(+", "Dec ", "–", "and Saturday ")
  after = each("", "th", "h", "h30", "00", " pm", " days)", " December", "–12–2026")
  expect holidays.add("2026-12-24 {before}{number}{after}") fails :malformed
}

test "no usual word for a holiday's length passes for its name, wherever it stands" {
  var holidays = Holidays.new()
  words = each(
    "half day",
    "Half-Day",
    "½ day",
    "from noon",
    "after midday",
    "morning only",
    "AFTERNOON",
    "pm",
    "to Boxing Day",
    "until Monday",
    "through Sunday",
    "two days",
    "four hours",
    "every year",
  )
  expect holidays.add(
    "2026-12-24 " + each("{words}", "Eve ({words})", "Eve, {words}")
  ) fails :malformed
}

test "a name may repeat its own date, or number the days of a feast" {
  var holidays = Holidays.new()
  name = each("4th of July", "Independence Day 2026", "Saints Peter and Paul", "Fair (day 3)")
  expect holidays.add("2026-07-04 {name}") succeeds
}

// These go back across a midnight, onto one or by a whole day, and skip a midnight or a whole day.
const odd_changes: List<(Text, Text)> = [
  ("America/St_Johns", "2010-11-07 02:31Z"),
  ("Antarctica/Casey", "2010-03-04 15:00Z"),
  ("America/Havana", "2026-11-01 05:00Z"),
  ("America/Juneau", "1867-10-19 00:32Z"),
  ("America/Santiago", "2026-09-06 04:00Z"),
  ("Pacific/Apia", "2011-12-30 10:00Z"),
]

test "a holiday is found just when it overlaps the stay, however the clocks change" {
  (name, written) = each(odd_changes)
  port_zone = zone_named(name)
  change = minutes.parse_time(written, port_zone)
  var holidays = Holidays.new()
  for weekday in Weekday.all { holidays.add("every {weekday.name}") }

  // Watches the clocks, and begins a day whenever they show a later date than any so far.
  var starts = List<(Minute, Date)>()
  for minute in change - 4 * 1440..change + 4 * 1440 {
    date = port_zone.to_local(Moment.from_seconds(minute * 60)).date
    if starts.last() is some((_, latest)) and date <= latest { continue }
    starts.push((minute, date))
  }

  edges = [change] + starts[2..starts.size - 1].map(start => start.0)
  times = edges.flat_map(edge => [edge - 1, edge, edge + 1, edge + 45])
  for arrived in times {
    for departed in times.filter(time => time >= arrived) {
      var expected = List<Stoppage>()
      for at in 1..starts.size {
        ((from, date), (to, _)) = (starts[at - 1], starts[at])
        if to <= arrived or departed <= from { continue }
        cause = "holiday ({Weekday.all[date.weekday() - 1].title})"
        expected.push(Stoppage { from, to, cause, excuse: :in_laytime })
      }

      expect holidays.during(Span { from: arrived, to: departed }, port_zone) == expected
    }
  }
}
