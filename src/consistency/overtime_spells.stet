// Finds the spells of overtime, which must be within the work and provided for by the terms.
part of consistency

// Returns each spell of overtime, in order.
fn find_overtime(
  log: SortedLog,
  milestones: Map<Milestone, Entry>,
  terms: Terms,
  edit problems: List<Problem>,
) -> List<Span> {
  proved require if problems.is_empty() { holds_milestones(milestones, log.entries) }
  claim problems.is_empty() == ((old problems).is_empty() and overtime_agrees(log.entries, terms))
  claim if problems.is_empty() { holds_overtime(result, log.entries) }

  first = log.entries.first_where(entry => entry.is_overtime()) else return []
  if terms.overtime is none {
    message = "the log has overtime, so the terms need 'overtime = excused' or 'overtime = counts'"
    problems.push(problem_at(first, message))
  }

  check_within_work(log.entries, milestones, edit problems)

  starts = log.by_time.filter(entry => entry.event == :overtime_began)
  ends = log.by_time.filter(entry => entry.event == :overtime_ended)
  prove every j in 0..starts.size {
    every i in 0..j { starts[i].time <= starts[j].time }
  }

  pair_up("overtime", starts, Deque.of(ends), edit problems)
}

fn check_within_work(
  entries: [Entry],
  milestones: Map<Milestone, Entry>,
  edit problems: List<Problem>,
) {
  proved require if problems.is_empty() { holds_milestones(milestones, entries) }
  claim problems.is_empty()
    == ((old problems).is_empty() and every entry in entries {
      if entry.is_overtime() { is_within_work(entry, entries) }
    })

  for entry in entries {
    if not entry.is_overtime() { continue }
    if milestones.get(:work_started) is some(start) and entry.time < start.time {
      problems.push(
        problem_at(entry, "overtime is earlier than 'work started' on line {start.line}")
      )
    } else if milestones.get(:work_finished) is some(end) and entry.time > end.time {
      problems.push(problem_at(entry, "overtime is later than 'work finished' on line {end.line}"))
    }
  }
}
