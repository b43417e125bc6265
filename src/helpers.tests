import ./input { Problem }

// Writes each problem as its line and its message.
pub fn listed(problems: [Problem]) -> List<Text> {
  problems.map(problem => {
    if problem.line is some(line) { "{line}: {problem.message}" } else { problem.message }
  })
}

// Five lines, with only the terms that are required.
pub const least_terms = """
  barge = Heron
  time zone = UTC
  laytime = 10h
  rate = 2400 EUR per day
  clock starts = at arrived

  """

// Each that Unicode has.
pub const line_breaks: List<Text> = [
  "\n",
  "\r\n",
  "\r",
  "\u{b}",
  "\u{c}",
  "\u{85}",
  "\u{2028}",
  "\u{2029}",
]
