// Hours on the port's clocks, which may come again each day or each week.
import zone { Zone }
import ./minutes { Reading, Span }

pub table Cycle | minutes: Int {
  daily         | 1440
  weekly        | 10_080
}

// If they repeat, `from` and `to` are those of any one occurrence.
pub data Hours { from: Reading, to: Reading, repeats: Cycle? }

// The zone library keeps every offset from UTC under this many minutes.
const max_offset = 8 * 24 * 60

// Returns each occurrence that overlaps the stay, whole and in order.
pub fn Hours.during(self, stay: Span, port_zone: Zone) -> List<Span> {
  var step = 0, first = 0, last = 0
  if @repeats is some(cycle) {
    step = cycle.minutes
    first = (stay.from - max_offset - @to).floor_div(step)
    last = (stay.to + max_offset - @from).floor_div(step)
  }

  var spans = List<Span>()
  for count in first..last + 1 {
    span = Span {
      from: minutes.first_showing(@from + count * step, port_zone),
      to: minutes.first_showing(@to + count * step, port_zone),
    }

    if span.overlaps(stay) { spans.push(span) }
  }

  spans
}
