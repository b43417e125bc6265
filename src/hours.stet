// Hours on the port's clocks, which may come again each day or each week.
import zone { Zone }
import ./laytime { Stoppage }
import ./minutes { Reading, Span, max_offset, minutes_per_day }

pub type TimeOfDay = Int where 0 <= it <= minutes_per_day

pub table Weekday | number: Int | title: Str {
  monday          | 1           | "Monday"
  tuesday         | 2           | "Tuesday"
  wednesday       | 3           | "Wednesday"
  thursday        | 4           | "Thursday"
  friday          | 5           | "Friday"
  saturday        | 6           | "Saturday"
  sunday          | 7           | "Sunday"
}

// Returns the start of one such day. 1970 began on a Thursday.
pub fn Weekday.midnight(self) -> Reading { (@number - Weekday.thursday.number) * minutes_per_day }

// Reads HH:MM, from 00:00 to 24:00, as minutes after midnight.
pub fn parse_time_of_day(text: Str) -> TimeOfDay? {
  if text.size != 5 or text[2] != ':' { return none }
  (hour, minute) = (try text.bytes[..2].parse_digits(10), try text.bytes[3..].parse_digits(10))
  if minute > 59 { return none }
  TimeOfDay.of(hour * 60 + minute)
}

// Returns a value's comparison key as it's printed, with its weekdays' capitals back.
pub fn printed_value(key: Str) -> Text {
  key.words().map(word => Weekday.from_name(word)?.title else word).join(" ")
}

pub table Cycle | minutes: Int {
  daily         | minutes_per_day
  weekly        | 7 * minutes_per_day
}

// If they repeat, `from` and `to` are those of any one occurrence.
pub data Hours { from: Reading, to: Reading, repeats: Cycle? }

// Holds if the span is the occurrence that comes this many days or weeks after the given one.
pub spec fn Hours.is_nth(self, count: Int, span: Span, port_zone: Zone) -> Bool {
  shift = match @repeats {
    none => 0
    some(:daily) => count * 24 * 60
    some(:weekly) => count * 7 * 24 * 60
  }

  Reading.of(@from + shift) is some(from)
    and Reading.of(@to + shift) is some(to)
    and span.from == minutes.first_showing(from, port_zone)
    and span.to == minutes.first_showing(to, port_zone)
}

pub spec fn Hours.includes(self, span: Span, port_zone: Zone) -> Bool {
  any count: Int { @is_nth(count, span, port_zone) }
}

// Returns each occurrence that overlaps the stay, whole and in order.
pub fn Hours.during(self, stay: Span, port_zone: Zone) -> List<Span> {
  // Each is an occurrence that overlaps the stay, and none of those is left out.
  claim every span in result { @includes(span, port_zone) and span.overlaps(stay) }
  claim every span: Span {
    if @includes(span, port_zone) and span.overlaps(stay) { result.has(span) }
  }

  var step = 0, first = 0, last = 0
  if @repeats is some(cycle) {
    step = cycle.minutes
    first = (stay.from - max_offset - @to).floor_div(step)
    last = (stay.to + max_offset - @from).floor_div(step)
  } else if @to + max_offset <= stay.from or stay.to <= @from - max_offset {
    return []  // Most dates are far from the stay, and this saves asking the zone about them.
  }

  var spans = List<Span>()
  for count in first..last + 1 {
    invariant every done in first..count {
      every span: Span {
        if @is_nth(done, span, port_zone) and span.overlaps(stay) { spans.has(span) }
      }
    }

    span = Span {
      from: minutes.first_showing(@from + count * step, port_zone),
      to: minutes.first_showing(@to + count * step, port_zone),
    }

    prove @is_nth(count, span, port_zone)
    if span.overlaps(stay) { spans.push(span) }
  }

  spans
}

// Returns those as a holiday's or time off's stoppages, which are excused while laytime remains.
pub fn Hours.stoppages_during(self, stay: Span, port_zone: Zone, cause: Text) -> List<Stoppage> {
  claim every stoppage: Stoppage {
    result.has(stoppage)
      == (stoppage.cause == cause
        and stoppage.excuse is :in_laytime
        and @includes(stoppage.span(), port_zone)
        and stoppage.span().overlaps(stay))
  }

  claim every span: Span {
    if @includes(span, port_zone) and span.overlaps(stay) {
      any stoppage in result { stoppage.span() == span }
    }
  }

  spans = @during(stay, port_zone)
  spans.map(span => Stoppage { from: span.from, to: span.to, cause, excuse: :in_laytime })
}
