// The hours in which the charter accepts notice.
import zone { Zone }
import ./hours { Hours, Weekday }
import ./input
import ./laytime { Stoppage, any_in_force }
import ./minutes { Minute, Span, is_in_any }

pub table BadOfficeHours | message: Str {
  malformed              | "isn't hours such as 'Monday to Friday 08:00 to 17:00' or 'Saturday 08:00 to 12:00'"
  same_day               | "names the same day twice"
  backward               | "doesn't end after it starts"
}

// Each value as the statement spells it, in the terms' order, with the hours of each of its days.
pub type OfficeHours { by_value: Map<Text, List<Hours>> }

pub fn OfficeHours.new() -> OfficeHours { OfficeHours { by_value: Map() } }

pub fn OfficeHours.are_given(self) -> Bool { not @by_value.is_empty() }

pub fn OfficeHours.describe(self) -> Text { @by_value.keys().join(", ") }

pub fn OfficeHours.add(edit self, text: Str) {
  value = input.comparison_key(text)
  parsed = parse(value)
  @by_value[hours.printed_value(value)] = parsed
}

fn parse(value: Str) -> List<Hours> {
  match value.words().list() {
    [day, opens, "to", closes] => on_days([weekday(day)], opens, closes)
    [first, "to", last, opens, "to", closes] =>
      on_days(days_from(weekday(first), weekday(last)), opens, closes)
    else => fail BadOfficeHours.malformed
  }
}

fn weekday(word: Str) -> Weekday { Weekday.from_name(word) else fail BadOfficeHours.malformed }

// The days may wrap around the end of the week.
fn days_from(first: Weekday, last: Weekday) -> List<Weekday> {
  if first == last { fail BadOfficeHours.same_day }
  length = (last.number - first.number).floor_mod(7)
  Weekday.all.filter(day => (day.number - first.number).floor_mod(7) <= length)
}

fn on_days(days: [Weekday], opens: Str, closes: Str) -> List<Hours> {
  from = hours.parse_time_of_day(opens) else fail BadOfficeHours.malformed
  to = hours.parse_time_of_day(closes) else fail BadOfficeHours.malformed
  if to <= from { fail BadOfficeHours.backward }
  days.map(day => Hours { from: day.midnight() + from, to: day.midnight() + to, repeats: :weekly })
}

// Holds if the span is one day's office hours.
pub spec fn OfficeHours.includes(self, span: Span, port_zone: Zone) -> Bool {
  any _, days in @by_value {
    any day in days { day.includes(span, port_zone) }
  }
}

// Returns each opening of the office that overlaps this time, whether or not it's a holiday.
pub fn OfficeHours.during(self, time: Span, port_zone: Zone) -> List<Span> {
  claim every span in result { @includes(span, port_zone) }
  claim every span: Span {
    if @includes(span, port_zone) and span.overlaps(time) { result.has(span) }
  }

  var openings = List<Span>()
  for _, days in @by_value {
    for day in days { openings.append(day.during(time, port_zone)) }
  }

  openings
}

// Returns the first minute of this time that's in an opening, and in none of the scheduled
// stoppages, which are the holidays and time off.
pub fn first_open_minute(time: Span, openings: [Span], scheduled: [Stoppage]) -> Minute? {
  claim if result is some(first) {
    time.from <= first < time.to
      and is_in_any(openings, first)
      and not any_in_force(scheduled, first)
  }

  claim every earlier in time.from..(result else time.to) {
    not is_in_any(openings, earlier) or any_in_force(scheduled, earlier)
  }

  by_start = scheduled.sorted_by(stoppage => stoppage.from)
  var minute = time.from, passed = 0
  in_order = openings.sorted_by(opening => opening.from)
  for at, opening in in_order {
    minute = max(minute, opening.from)
    while passed < by_start.size and by_start[passed].from <= minute {
      invariant time.from <= minute and opening.from <= minute and 0 <= passed <= by_start.size
      invariant every i in 0..passed { by_start[i].to <= minute }
      invariant every i in 0..at { min(in_order[i].to, time.to) <= minute }
      invariant every earlier in time.from..min(minute, time.to) {
        not is_in_any(in_order, earlier) or any_in_force(by_start, earlier)
      }

      minute = max(minute, by_start[passed].to)
      passed += 1
    }

    if minute < min(opening.to, time.to) { return minute }
  }

  none
}
