import tzdata
import zone { Zone }
import ./input { Problem }
import ./laytime { Stoppage }
import ./minutes { Span }

pub fn zone_named(name: Str) -> Zone { tzdata.load(name) else panic("the zone exists") }

pub fn amsterdam() -> Zone { zone_named("Europe/Amsterdam") }

pub fn span_between(from: Str, to: Str, port_zone: Zone) -> Span {
  Span { from: minutes.parse_time(from, port_zone), to: minutes.parse_time(to, port_zone) }
}

// Writes its start and its length.
pub fn describe_span(span: Span, port_zone: Zone) -> Text {
  start = minutes.format_time(span.from, port_zone, false)
  "{start} {minutes.format_length(span.to - span.from)}"
}

// Writes each as its start, its length and its cause.
pub fn describe_stoppages(stoppages: [Stoppage], port_zone: Zone) -> List<Text> {
  stoppages.map(stoppage => "{describe_span(stoppage.span(), port_zone)} {stoppage.cause}")
}

// Writes each problem as its line and its message.
pub fn listed(problems: [Problem]) -> List<Text> {
  problems.map(problem => {
    if problem.line is some(line) { "{line}: {problem.message}" } else { problem.message }
  })
}

// Five lines, with only the terms that are required.
pub const least_terms = """
  barge = Heron
  time zone = UTC
  laytime = 10h
  rate = 2400 EUR per day
  clock starts = at arrived

  """

// Each that Unicode has.
pub const line_breaks: List<Text> = [
  "\n",
  "\r\n",
  "\r",
  "\u{b}",
  "\u{c}",
  "\u{85}",
  "\u{2028}",
  "\u{2029}",
]
