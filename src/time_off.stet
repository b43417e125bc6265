// The charter's time off, such as nights and weekends, which is excused as a holiday is.
import time { Date }
import zone { Zone }
import ./hours { Cycle, Hours, TimeOfDay, Weekday }
import ./input
import ./laytime { Stoppage }
import ./minutes { Reading, Span }

pub table BadTimeOff | message: Str {
  malformed          | "isn't 'daily HH:MM to HH:MM' or 'DAY HH:MM to DAY HH:MM' (weekdays or dates)"
  same_time          | "starts and ends at the same time of its day or week"
  backward           | "doesn't end after it starts"
  backward_in_day    | "names one day, but doesn't end after it starts: the end of a day is 24:00"
  off_calendar       | minutes.off_calendar_message
}

// The cause is what the statement calls it, so a value that's repeated is here once.
pub type TimeOff { by_cause: Map<Text, Hours> }

pub fn TimeOff.new() -> TimeOff { TimeOff { by_cause: Map() } }

pub fn TimeOff.add(edit self, text: Str) {
  value = input.comparison_key(text)
  parsed = parse(value)
  @by_cause["time off ({hours.printed_value(value)})"] = parsed
}

fn parse(value: Str) -> Hours {
  match value.words().list() {
    ["daily", from, "to", to] => repeating(time_of_day(from), time_of_day(to), :daily)
    [first_day, from, "to", last_day, to] => {
      if Weekday.from_name(first_day) is some(first) and Weekday.from_name(last_day) is some(last) {
        if first == last and time_of_day(to) <= time_of_day(from) {
          fail BadTimeOff.backward_in_day
        }

        repeating(first.midnight() + time_of_day(from), last.midnight() + time_of_day(to), :weekly)
      } else {
        once(midnight_on(first_day) + time_of_day(from), midnight_on(last_day) + time_of_day(to))
      }
    }
    else => fail BadTimeOff.malformed
  }
}

// It ends when its end time next comes.
fn repeating(from: Reading, end_time: Reading, cycle: Cycle) -> Hours {
  length = (end_time - from).floor_mod(cycle.minutes)
  if length == 0 { fail BadTimeOff.same_time }
  Hours { from, to: from + length, repeats: cycle }
}

fn once(from: Reading, to: Reading) -> Hours {
  if to <= from { fail BadTimeOff.backward }
  Hours { from, to, repeats: none }
}

fn time_of_day(word: Str) -> TimeOfDay {
  hours.parse_time_of_day(word) else fail BadTimeOff.malformed
}

fn midnight_on(word: Str) -> Reading {
  date = Date.parse(word) else fail BadTimeOff.malformed
  if not minutes.is_on_calendar(date) { fail BadTimeOff.off_calendar }
  minutes.midnight_on(date)
}

// Holds if the stoppage is a whole occurrence, which stops the clock only while laytime remains.
pub spec fn TimeOff.includes(self, stoppage: Stoppage, port_zone: Zone) -> Bool {
  stoppage.excuse is :in_laytime
    and @by_cause.get(stoppage.cause) is some(off)
    and off.includes(stoppage.span(), port_zone)
}

// Returns a stoppage for each occurrence that overlaps the stay.
pub fn TimeOff.during(self, stay: Span, port_zone: Zone) -> List<Stoppage> {
  claim every stoppage: Stoppage {
    result.has(stoppage) == (@includes(stoppage, port_zone) and stoppage.span().overlaps(stay))
  }

  var stoppages = List<Stoppage>()
  for cause, off in @by_cause {
    invariant every stoppage: Stoppage {
      stoppages.has(stoppage)
        == (@includes(stoppage, port_zone)
          and stoppage.span().overlaps(stay)
          and not _rest.has(stoppage.cause))
    }

    stoppages.append(off.stoppages_during(stay, port_zone, cause))
  }

  stoppages
}
