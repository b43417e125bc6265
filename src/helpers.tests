import ./input { Problem }

// Writes each problem as its line and its message.
pub fn listed(problems: [Problem]) -> List<Text> {
  problems.map(problem => {
    if problem.line is some(line) { "{line}: {problem.message}" } else { problem.message }
  })
}
