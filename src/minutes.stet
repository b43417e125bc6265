// Instants and lengths of time in whole minutes, and how people write them.
import time { Date }
import zone { Zone }

pub const minutes_per_day = 24 * 60

// The years that a time may be in. The calendar has one more at each end, so that every day of a
// stay has a start and an end, in any zone.
const first_year = 1
const last_year = 9998
pub const off_calendar_message: Text = "is outside the years {first_year} to {last_year}"

pub fn is_on_calendar(date: Date) -> Bool { first_year <= date.year <= last_year }

// More than the calendar's years 0 to 9999 hold.
const max_minutes = 10_000 * 366 * minutes_per_day

// An instant, as minutes since 1970 began in UTC. It also names the minute that starts then.
pub type Minute = Int where -max_minutes / 2 <= it <= max_minutes

// A length of time.
pub type Minutes = Int where 0 <= it <= 2 * max_minutes

// The minutes from `from` up to `to`, which isn't one of them.
pub data Span { from: Minute, to: Minute }

// A span of no length overlaps nothing, but a stay of no length can be inside a span.
pub fn Span.overlaps(self, stay: Span) -> Bool {
  claim if stay.from < stay.to { result == (max(@from, stay.from) < min(@to, stay.to)) }

  @from < @to and @from < stay.to and stay.from < @to
}

pub spec fn is_in_any(spans: [Span], minute: Int) -> Bool {
  any span in spans { span.from <= minute < span.to }
}

// What the port's clocks show, as minutes since they showed 1970-01-01 00:00. It isn't an instant,
// since they may show it twice or never.
pub type Reading = Int where time.min_millis / 60_000 <= it <= time.max_millis / 60_000

pub fn midnight_on(date: Date) -> Reading { date.day_number() * minutes_per_day }

// The zone library keeps every offset from UTC under this many minutes.
pub const max_offset = 8 * minutes_per_day

pub table BadTime | message: Str {
  malformed       | "isn't a date and time such as 2026-12-24 06:30"
  between_minutes | "isn't on a whole minute"
  repeated        | "came twice, as the clocks went back: add its offset from UTC, such as +01:00"
  skipped         | "never came, as the clocks went forward"
  off_calendar    | off_calendar_message
  like_a_range    | "looks like a range: give one time, or for another zone's, put a T after the date"
}

// Reads a time on the port's clocks, or one that has its own offset from UTC.
pub fn parse_time(text: Str, port_zone: Zone) -> Minute {
  // ISO 8601 also allows a bare date or hour, whose minute we'd have to guess.
  if text.get(13) != ':' { fail BadTime.malformed }
  parsed = zone.parse_iso8601(text) else fail BadTime.malformed
  moment = match parsed.moment_in(port_zone) {
    :unique(moment) => moment
    :ambiguous(_, _) => fail BadTime.repeated
    :skipped(_, _) => fail BadTime.skipped
  }

  if not is_on_calendar(time.date(moment)) { fail BadTime.off_calendar }
  if moment.round_down(1m) != moment or parsed.extra_nanos != 0 { fail BadTime.between_minutes }

  // "06:00-08:00" would pass for a time at UTC-8. That does no harm if it's the port's own offset,
  // and nobody types a range after a T.
  could_be_range = text[10] == ' ' and text.bytes[10..].has('-')
  if could_be_range and parsed.offset != port_zone.offset_at(moment).seconds {
    fail BadTime.like_a_range
  }

  moment.seconds() / 60
}

fn moment_of(minute: Minute) -> Moment { Moment.from_seconds(minute * 60) }

// Returns the first minute at which the port's clocks show this reading or a later one.
pub fn first_showing(reading: Reading, port_zone: Zone) -> Minute {
  claim reading - max_offset <= result <= reading + max_offset

  as_utc = moment_of(reading)
  local = zone.LocalTime { date: time.date(as_utc), time: time.time_of_day(as_utc) }
  match port_zone.to_moment(local) {
    :unique(first) | :ambiguous(first, _) => first.seconds().ceil_div(60)
    :skipped(before, after) => {
      // The clocks changed between these two.
      last = after.seconds().ceil_div(60)
      for minute in before.seconds().ceil_div(60)..last {
        if minute * 60 + port_zone.offset_at(moment_of(minute)).seconds >= reading * 60 {
          return minute
        }
      }

      last
    }
  }
}

pub fn format_time(minute: Minute, port_zone: Zone, with_offset: Bool) -> Text {
  port_zone.format(if with_offset { "%a %F %R %:z" } else { "%a %F %R" }, moment_of(minute))
}

// Returns whether the port's clocks change after `from`, and no later than `to`.
pub fn clocks_change(from: Minute, to: Minute, port_zone: Zone) -> Bool {
  port_zone.next_change(moment_of(from)) is some(change) and change <= moment_of(to)
}

table Unit | suffix: Str | minutes: Int {
  day      | "d"         | minutes_per_day
  hour     | "h"         | 60
  minute   | "m"         | 1
}

// Reads a length such as "36h" or "1d 12h 30m", in which each unit is smaller than the last.
pub fn parse_length(text: Str) -> Minutes? {
  words = text.words().list()
  var total: Minutes = 0, words_read = 0
  for unit in Unit.all {
    digits = words.get(words_read)?.strip_suffix(unit.suffix) else continue
    count = try Minutes.of(try digits.parse_digits(10))
    total = try Minutes.of(total + count * unit.minutes)
    words_read += 1
  }

  if words_read > 0 and words_read == words.size { total } else { none }
}

// Writes hours and minutes, as in 36:05. There are no days, so that a column is easy to add up.
pub fn format_length(length: Minutes) -> Text { "{length / 60}:{(length % 60).zero_pad(2)}" }
