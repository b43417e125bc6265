// The charter's holidays, each of which lasts from midnight to midnight on the port's clocks.
part holidays_proofs

import time { Date, DayNumber }
import unicode
import zone { Zone }
import ./hours { Cycle, Hours, Weekday }
import ./input
import ./laytime { Stoppage }
import ./minutes { Reading, Span, max_offset, minutes_per_day }

pub table BadHoliday | message: Str {
  malformed          | "isn't one holiday, such as '2026-12-25 Christmas Day' or 'every Sunday'"
}

// What the statement calls each holiday, by its date or by its weekday.
pub type Holidays { dated: Map<Date, Text>, weekly: Map<Weekday, Text> }

pub fn Holidays.new() -> Holidays { Holidays { dated: Map(), weekly: Map() } }

// Adds one such as "2026-12-25 Christmas Day" or "every Sunday".
pub fn Holidays.add(edit self, text: Str) {
  if input.comparison_key(text).strip_prefix("every ") is some(name) {
    weekday = Weekday.from_name(name) else fail BadHoliday.malformed
    @weekly[weekday] = "holiday ({weekday.title})"
    return
  }

  (first_word, rest) = unicode.split_prefix_where(text, letter => not letter.is_space())
  date = Date.parse(first_word) else fail BadHoliday.malformed

  name = unicode.trim(rest)
  if not is_only_a_name(input.comparison_key(name), date) { fail BadHoliday.malformed }
  @dated[date] = if name.is_empty() { "holiday" } else { "holiday ({name})" }
}

const brackets = ascii_set("()")

const length_words: List<Text> = [
  "half", "morning", "noon", "midday", "afternoon", "evening", "pm", "hours", "days", "from", "to",
  "until", "till", "through", "every",
]

// A time of day, a second date or a count would be meant to change the holiday's length, so none
// may pass for its name.
fn is_only_a_name(name: Str, date: Date) -> Bool {
  if name.has(':') or name.contains("½") or has_joined_numbers(name) { return false }
  if input.plain_words(name).any(word => length_words.has(word)) { return false }

  // A number may only repeat the date, as in "4th of July", or be a feast's "day 2".
  words = name.words().map(word => "{word.trim_chars(brackets)}")
  for at, word in words {
    digits = unicode.trim_where(word, letter => not unicode.is_digit(letter))
    if digits.is_empty() { continue }
    number = digits.parse_digits(10) else return false
    follows_day = word == "day-{digits}" or (word == digits and words.get(at - 1) == "day")
    is_feast_day = follows_day and number <= 9
    if not (number == date.day or number == date.year or is_feast_day) { return false }
  }

  true
}

// Such as 2026-12-26, 26/12 or 12.00.
fn has_joined_numbers(name: [u8]) -> Bool {
  for at in 2..name.size {
    if name[at - 2].is_digit() and name[at - 1] is '-' | '/' | '.' and name[at].is_digit() {
      return true
    }
  }

  false
}

// Holds if the span runs from when the port's clocks first show that date or a later one, to when
// they first show any later date.
pub spec fn is_whole_day(span: Span, date: Date, port_zone: Zone) -> Bool {
  date.plus_days(1) is some(next_date)
    and span.from == minutes.first_showing(date.day_number() * 24 * 60, port_zone)
    and span.to == minutes.first_showing(next_date.day_number() * 24 * 60, port_zone)
}

// Holds if the span is the whole of one of the charter's holidays.
pub spec fn Holidays.includes(self, span: Span, port_zone: Zone) -> Bool {
  any date: Date {
    (@dated.has(date) or any weekday, _ in @weekly { weekday.number == date.weekday() })
      and is_whole_day(span, date, port_zone)
  }
}

// Returns a stoppage for each holiday that overlaps the stay.
pub fn Holidays.during(self, stay: Span, port_zone: Zone) -> List<Stoppage> {
  require has_dates(stay)

  // Each is a holiday that overlaps the stay, and stops the clock only while laytime remains.
  claim every stoppage in result {
    stoppage.excuse is :in_laytime
      and @includes(stoppage.span(), port_zone)
      and stoppage.span().overlaps(stay)
  }

  // None of those is left out, whatever dates the clocks show at arrival and at departure.
  claim every day: Span {
    if @includes(day, port_zone) and day.overlaps(stay) {
      any stoppage in result { stoppage.span() == day }
    }
  }

  // The dated ones come first, so that a day that's both kinds keeps its dated name.
  var stoppages = @dated_during(stay, port_zone)
  stoppages.append(@weekly_during(stay, port_zone))
  once_each_in_order(stoppages)
}

// Of those with the same span, it keeps the first.
fn once_each_in_order(take stoppages: List<Stoppage>) -> List<Stoppage> {
  claim every kept in result { (old stoppages).has(kept) }
  claim every given in old stoppages {
    any kept in result { kept.span() == given.span() }
  }

  stoppages.sort_by_int(stoppage => stoppage.from)
  stoppages.dedup_by(stoppage => stoppage.span())
  stoppages
}

fn Holidays.dated_during(self, stay: Span, port_zone: Zone) -> List<Stoppage> {
  proved require has_dates(stay)
  claim every stoppage in result { @applies(stoppage, stay, port_zone) }
  claim every date, _ in @dated { has_day(result, date, stay, port_zone) }

  var stoppages = List<Stoppage>()
  for date, cause in @dated {
    invariant every stoppage in stoppages { @applies(stoppage, stay, port_zone) }
    invariant every done, _ in @dated {
      _rest.has(done) or has_day(stoppages, done, stay, port_zone)
    }

    // The calendar's last day has no end that the clocks can show, and no stay reaches it.
    midnight = minutes.midnight_on(date)
    if Reading.of(midnight + minutes_per_day) is none { continue }

    day = day_from(midnight, none)
    proof comes_on_its_date(day, date, stay, port_zone)
    stoppages.append(day.stoppages_during(stay, port_zone, cause))
  }

  stoppages
}

fn Holidays.weekly_during(self, stay: Span, port_zone: Zone) -> List<Stoppage> {
  proved require has_dates(stay)
  claim every stoppage in result { @applies(stoppage, stay, port_zone) }
  claim every weekday, _ in @weekly { has_each(result, weekday, stay, port_zone) }

  var stoppages = List<Stoppage>()
  for weekday, cause in @weekly {
    invariant every stoppage in stoppages { @applies(stoppage, stay, port_zone) }
    invariant every done, _ in @weekly {
      _rest.has(done) or has_each(stoppages, done, stay, port_zone)
    }

    days = day_from(weekday.midnight(), :weekly)
    proof comes_on_its_weekday(days, weekday, stay, port_zone)
    stoppages.append(days.stoppages_during(stay, port_zone, cause))
  }

  stoppages
}

fn day_from(midnight: Reading, repeats: Cycle?) -> Hours {
  Hours { from: midnight, to: midnight + minutes_per_day, repeats }
}

// Returns whether the calendar has each date that any clocks could show in the stay. It does for
// the years that a log may use.
pub fn has_dates(stay: Span) -> Bool {
  DayNumber.of((stay.from - max_offset).floor_div(minutes_per_day)) is not none
    and DayNumber.of((stay.to + max_offset).floor_div(minutes_per_day) + 1) is not none
}
