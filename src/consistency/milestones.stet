// Checks the events that come once: none may be repeated, out of order, or missing if it's needed.
part of consistency

fn find_milestones(entries: [Entry], edit problems: List<Problem>) -> Map<Milestone, Entry> {
  claim problems.is_empty() == ((old problems).is_empty() and has_no_repeats(entries))
  claim if problems.is_empty() { holds_milestones(result, entries) }

  var milestones = Map<Milestone, Entry>()
  for at, entry in entries {
    invariant if problems.is_empty() { holds_milestones(milestones, entries[..at]) }

    :reached(milestone) = entry.event else continue
    if milestones.get(milestone) is some(first) {
      problems.push(problem_at(entry, "'{milestone.label}' is already on line {first.line}"))
    } else {
      milestones[milestone] = entry
    }
  }

  milestones
}

fn check_present(
  milestones: Map<Milestone, Entry>,
  entries: [Entry],
  terms: Terms,
  edit problems: List<Problem>,
) {
  claim problems.is_empty()
    == ((old problems).is_empty() and every milestone: Milestone {
      if is_needed(milestone, entries, terms) { milestones.has(milestone) }
    })

  for milestone in Milestone.all {
    if milestones.has(milestone) { continue }
    need = if milestone is :arrived | :departed {
      "every stay has one"
    } else if terms.clock_starts.any(trigger => trigger.milestone == milestone) {
      "the terms start the clock by it"
    } else if terms.clock_stops == milestone {
      "the terms stop the clock by it"
    } else if milestone is :work_started | :work_finished
        and entries.any(entry => entry.is_overtime()) {
      "a log with overtime needs it"
    } else {
      continue
    }

    problems.push(Problem { message: "the event '{milestone.label}' is missing, and {need}" })
  }
}

// Notice may be given before or after berthing, so it has a sequence of its own.
const sequences: List<List<Milestone>> = [
  [:arrived, :berthed, :work_started, :work_finished, :departed],
  [:arrived, :notice_given, :work_finished, :departed],
]

fn check_order(milestones: Map<Milestone, Entry>, edit problems: List<Problem>) {
  claim problems.is_empty() == ((old problems).is_empty() and are_in_order(milestones))

  for at, sequence in sequences {
    invariant problems.is_empty()
      == ((old problems).is_empty()
        and every earlier in sequences[..at] { follows(milestones, earlier) })

    check_sequence(sequence, milestones, edit problems)
  }
}

fn check_sequence(
  sequence: [Milestone],
  milestones: Map<Milestone, Entry>,
  edit problems: List<Problem>,
) {
  claim problems.is_empty() == ((old problems).is_empty() and follows(milestones, sequence))

  logged = sequence.filter(milestone => milestones.has(milestone))
  for index in 1..logged.size {
    invariant problems.is_empty()
      == ((old problems).is_empty() and follows(milestones, logged[..min(index, logged.size)]))

    (first, second) = (logged[index - 1], logged[index])
    if milestones[second].time >= milestones[first].time { continue }
    message = "'{second.label}' is earlier than '{first.label}' on line {milestones[first].line}"
    problems.push_unique(problem_at(milestones[second], message))
  }
}
