// The charter's holidays, each of which lasts from midnight to midnight on the port's clocks.
import time { Date }
import unicode
import zone { Zone }
import ./hours { Weekday }
import ./input
import ./laytime { Stoppage }
import ./minutes { Span, max_offset, minutes_per_day }

pub table BadHoliday | message: Str {
  malformed          | "isn't one holiday, such as '2026-12-25 Christmas Day' or 'every Sunday'"
}

// What the statement calls each holiday, by its date or by the number of its weekday.
pub type Holidays { dated: Map<Date, Text>, weekly: Map<Int, Text> }

pub fn Holidays.new() -> Holidays { Holidays { dated: Map(), weekly: Map() } }

// Adds one such as "2026-12-25 Christmas Day" or "every Sunday".
pub fn Holidays.add(edit self, text: Str) {
  if input.comparison_key(text).strip_prefix("every ") is some(name) {
    weekday = Weekday.from_name(name) else fail BadHoliday.malformed
    @weekly[weekday.number] = "holiday ({weekday.title})"
    return
  }

  (first_word, rest) = unicode.split_prefix_where(text, letter => not letter.is_space())
  date = Date.parse(first_word) else fail BadHoliday.malformed

  name = unicode.trim(rest)
  if not is_only_a_name(input.comparison_key(name), date) { fail BadHoliday.malformed }
  @dated[date] = if name.is_empty() { "holiday" } else { "holiday ({name})" }
}

const brackets = ascii_set("()")

const length_words: List<Text> = [
  "half", "morning", "noon", "midday", "afternoon", "evening", "pm", "hours", "days", "from", "to",
  "until", "till", "through", "every",
]

// A time of day, a second date or a count would be meant to change the holiday's length, so none
// may pass for its name.
fn is_only_a_name(name: Str, date: Date) -> Bool {
  if name.has(':') or name.contains("½") or has_joined_numbers(name) { return false }
  if input.plain_words(name).any(word => length_words.has(word)) { return false }

  // A number may only repeat the date, as in "4th of July", or be a feast's "day 2".
  words = name.words().map(word => "{word.trim_chars(brackets)}")
  for at, word in words {
    digits = unicode.trim_where(word, letter => not unicode.is_digit(letter))
    if digits.is_empty() { continue }
    number = digits.parse_digits(10) else return false
    follows_day = word == "day-{digits}" or (word == digits and words.get(at - 1) == "day")
    is_feast_day = follows_day and number <= 9
    if not (number == date.day or number == date.year or is_feast_day) { return false }
  }

  true
}

// Such as 2026-12-26, 26/12 or 12.00.
fn has_joined_numbers(name: [u8]) -> Bool {
  for at in 2..name.size {
    if name[at - 2].is_digit() and name[at - 1] is '-' | '/' | '.' and name[at].is_digit() {
      return true
    }
  }

  false
}

// Holds if the span runs from when the port's clocks first show that date or a later one, to when
// they first show any later date.
pub spec fn is_whole_day(span: Span, date: Date, port_zone: Zone) -> Bool {
  date.plus_days(1) is some(next_date)
    and span.from == minutes.first_showing(date.day_number() * 24 * 60, port_zone)
    and span.to == minutes.first_showing(next_date.day_number() * 24 * 60, port_zone)
}

// Holds if the span is the whole of one of the charter's holidays.
pub spec fn Holidays.includes(self, span: Span, port_zone: Zone) -> Bool {
  any date: Date {
    (@dated.has(date) or @weekly.has(date.weekday())) and is_whole_day(span, date, port_zone)
  }
}

// Returns a stoppage for each holiday that overlaps the stay.
pub fn Holidays.during(self, stay: Span, port_zone: Zone) -> List<Stoppage> {
  // Each is a holiday that overlaps the stay, and stops the clock only while laytime remains.
  claim every stoppage in result {
    stoppage.excuse is :in_laytime
      and @includes(stoppage.span(), port_zone)
      and stoppage.span().overlaps(stay)
  }

  // None of those is left out, whatever dates the clocks show at arrival and at departure.
  claim every day: Span {
    if @includes(day, port_zone) and day.overlaps(stay) {
      any stoppage in result { stoppage.span() == day }
    }
  }

  // The clocks may go back to an earlier date, so this tries every date that they could show.
  first = (stay.from - max_offset).floor_div(minutes_per_day)
  last = (stay.to + max_offset).floor_div(minutes_per_day)
  var stoppages = List<Stoppage>()
  for day_number in first..last + 1 {
    invariant every done: Date {
      every span: Span {
        if done.day_number() < day_number
            and (@dated.has(done) or @weekly.has(done.weekday()))
            and is_whole_day(span, done, port_zone)
            and span.overlaps(stay) {
          any stoppage in stoppages { stoppage.span() == span }
        }
      }
    }

    date = Date.from_day_number(day_number)
    cause = @dated.get(date) else @weekly.get(date.weekday()) else continue
    day = Span {
      from: minutes.first_showing(day_number * minutes_per_day, port_zone),
      to: minutes.first_showing((day_number + 1) * minutes_per_day, port_zone),
    }

    if day.overlaps(stay) {
      stoppages.push(Stoppage { from: day.from, to: day.to, cause, excuse: :in_laytime })
    }
  }

  stoppages
}
