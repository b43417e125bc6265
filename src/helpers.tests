import ./input { Problem }

// Writes each problem as its line and its message.
pub fn listed(problems: [Problem]) -> List<Text> {
  problems.map(problem => {
    if problem.line is some(line) { "{line}: {problem.message}" } else { problem.message }
  })
}

// Five lines, with only the terms that are required.
pub const least_terms = """
  barge = Heron
  time zone = UTC
  laytime = 10h
  rate = 2400 EUR per day
  clock starts = at arrived

  """
