// What a consistent log is, and what's found in one. Only claims use these.
part of consistency

pub spec fn has_no_repeats(entries: [Entry]) -> Bool {
  every j in 0..entries.size {
    every i in 0..j {
      if entries[j].event is :reached(_) { entries[i].event != entries[j].event }
    }
  }
}

pub spec fn is_needed(milestone: Milestone, entries: [Entry], terms: Terms) -> Bool {
  milestone is :arrived | :departed
    or milestone == terms.clock_stops
    or (milestone is :work_started | :work_finished and has_overtime(entries))
    or any trigger in terms.clock_starts { trigger.milestone == milestone }
}

pub spec fn has_overtime(entries: [Entry]) -> Bool {
  any entry in entries { entry.event is :overtime_began | :overtime_ended }
}

// No milestone is repeated, missing or out of order.
pub spec fn milestones_agree(entries: [Entry], terms: Terms) -> Bool {
  has_no_repeats(entries)
    and (every milestone: Milestone {
      if is_needed(milestone, entries, terms) {
        any entry in entries { entry.event == :reached(milestone) }
      }
    })
    and (every one in entries {
      every other in entries {
        if one.event is :reached(first)
            and other.event is :reached(second)
            and must_precede(first, second) {
          one.time <= other.time
        }
      }
    })
}

// The map has each of the log's milestones, and nothing else.
pub spec fn holds_milestones(milestones: Map<Milestone, Entry>, entries: [Entry]) -> Bool {
  (every milestone, entry in milestones {
    entries.has(entry) and entry.event == :reached(milestone)
  })
    and (every entry in entries {
      if entry.event is :reached(milestone) { milestones.get(milestone) == entry }
    })
}

spec fn are_in_order(milestones: Map<Milestone, Entry>) -> Bool {
  every first: Milestone {
    every second: Milestone {
      if must_precede(first, second) { is_no_later(milestones, first, second) }
    }
  }
}

spec fn follows(milestones: Map<Milestone, Entry>, sequence: [Milestone]) -> Bool {
  every j in 0..sequence.size {
    every i in 0..j { is_no_later(milestones, sequence[i], sequence[j]) }
  }
}

spec fn is_no_later(
  milestones: Map<Milestone, Entry>,
  first: Milestone,
  second: Milestone,
) -> Bool {
  if milestones.get(first) is some(one) and milestones.get(second) is some(other) {
    one.time <= other.time
  } else {
    true
  }
}

pub spec fn in_time_order(entries: [Entry]) -> [Entry] { entries.sorted_by(entry => entry.time) }

pub spec fn with_event(entries: [Entry], event: Event) -> [Entry] {
  entries.filter(entry => entry.event == event)
}

// Each start has an end, which is no earlier than it, and no later than the next start.
pub spec fn take_turns(starts: [Entry], ends: [Entry]) -> Bool {
  starts.size == ends.size and every i in 0..starts.size { takes_its_turn(starts, ends, i) }
}

pub spec fn takes_its_turn(starts: [Entry], ends: [Entry], i: Int) -> Bool {
  0 <= i < min(starts.size, ends.size)
    and starts[i].time <= ends[i].time
    and (i + 1 == starts.size or ends[i].time <= starts[i + 1].time)
}

pub spec fn is_in_a_pair(starts: [Entry], ends: [Entry], minute: Int) -> Bool {
  any n in 0..min(starts.size, ends.size) { starts[n].time <= minute < ends[n].time }
}

// The entries for one cause's starts, or for its ends, in order of time.
pub spec fn starts_of(entries: [Entry], cause: Text) -> [Entry] {
  with_event(in_time_order(entries), :began(cause))
}

pub spec fn ends_of(entries: [Entry], cause: Text) -> [Entry] {
  with_event(in_time_order(entries), :ended(cause))
}

pub spec fn cause_agrees(entries: [Entry], terms: Terms, cause: Text) -> Bool {
  take_turns(starts_of(entries, cause), ends_of(entries, cause))
    and (starts_of(entries, cause).size == 0 or terms.causes.excuse_for(cause) is not none)
}

// Every cause in the log is in the terms, and its starts and ends take turns.
pub spec fn stoppages_agree(entries: [Entry], terms: Terms) -> Bool {
  every cause: Text { cause_agrees(entries, terms, cause) }
}

// Holds if the stoppage is its cause's nth in the log, and has the excuse that the terms give it.
pub spec fn is_nth(stoppage: Stoppage, entries: [Entry], terms: Terms, n: Int) -> Bool {
  (starts, ends) = (starts_of(entries, stoppage.cause), ends_of(entries, stoppage.cause))
  0 <= n < min(starts.size, ends.size)
    and stoppage.from == starts[n].time
    and stoppage.to == ends[n].time
    and terms.causes.excuse_for(stoppage.cause) == stoppage.excuse
}

pub spec fn is_logged(stoppage: Stoppage, entries: [Entry], terms: Terms) -> Bool {
  any n in 0..starts_of(entries, stoppage.cause).size { is_nth(stoppage, entries, terms, n) }
}

// None of this cause's stoppages is left out.
pub spec fn leaves_none_out(
  stoppages: [Stoppage],
  entries: [Entry],
  terms: Terms,
  cause: Text,
) -> Bool {
  every n in 0..starts_of(entries, cause).size {
    any stoppage in stoppages {
      stoppage.cause == cause and is_nth(stoppage, entries, terms, n)
    }
  }
}

// The list has each of the log's stoppages, and nothing else.
pub spec fn holds_stoppages(stoppages: [Stoppage], entries: [Entry], terms: Terms) -> Bool {
  (every stoppage in stoppages { is_logged(stoppage, entries, terms) })
    and every cause: Text { leaves_none_out(stoppages, entries, terms, cause) }
}

spec fn groups(by_cause: Map<Text, CauseEntries>, entries: [Entry]) -> Bool {
  every cause: Text {
    starts = with_event(entries, :began(cause))
    ends = with_event(entries, :ended(cause))
    if by_cause.get(cause) is some(logged) {
      logged.starts == starts and logged.ends.items() == ends and starts.size + ends.size > 0
    } else {
      starts.size == 0 and ends.size == 0
    }
  }
}

pub spec fn overtime_starts(entries: [Entry]) -> [Entry] {
  with_event(in_time_order(entries), :overtime_began)
}

pub spec fn overtime_ends(entries: [Entry]) -> [Entry] {
  with_event(in_time_order(entries), :overtime_ended)
}

// The terms provide for any overtime, which is within the work, and whose starts and ends take
// turns.
pub spec fn overtime_agrees(entries: [Entry], terms: Terms) -> Bool {
  (terms.overtime is not none or not has_overtime(entries))
    and take_turns(overtime_starts(entries), overtime_ends(entries))
    and every entry in entries {
      if entry.event is :overtime_began | :overtime_ended { is_within_work(entry, entries) }
    }
}

pub spec fn is_within_work(entry: Entry, entries: [Entry]) -> Bool {
  every other in entries {
    (if other.event == :reached(:work_started) { other.time <= entry.time })
      and (if other.event == :reached(:work_finished) { entry.time <= other.time })
  }
}

// The list has each of the log's spells of overtime, in order, and nothing else.
pub spec fn holds_overtime(spells: [Span], entries: [Entry]) -> Bool {
  overtime.are_in_turn(spells)
    and spells.size == overtime_starts(entries).size
    and every n, spell in spells {
      spell.from == overtime_starts(entries)[n].time and spell.to == overtime_ends(entries)[n].time
    }
}
