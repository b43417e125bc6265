// What a consistent log is, and what it says about the stay. Only claims use these.
part of facts

pub spec fn is_logged_at(entries: [Entry], milestone: Milestone, time: Int) -> Bool {
  any entry in entries { entry.event == :reached(milestone) and entry.time == time }
}

pub spec fn has_no_repeats(entries: [Entry]) -> Bool {
  every j in 0..entries.size {
    every i in 0..j {
      if entries[j].event is :reached(_) { entries[i].event != entries[j].event }
    }
  }
}

pub spec fn is_needed(milestone: Milestone, terms: Terms) -> Bool {
  milestone is :arrived | :departed
    or milestone == terms.clock_stops
    or any trigger in terms.clock_starts { trigger.milestone == milestone }
}

// Holds if `second` may not be earlier than `first`.
pub spec fn must_precede(first: Milestone, second: Milestone) -> Bool {
  match first {
    :arrived => second is not :arrived
    :notice_given => second is :work_finished | :departed
    :berthed => second is :work_started | :work_finished | :departed
    :work_started => second is :work_finished | :departed
    :work_finished => second is :departed
    :departed => false
  }
}

// No milestone is repeated, missing or out of order.
pub spec fn milestones_agree(entries: [Entry], terms: Terms) -> Bool {
  has_no_repeats(entries)
    and (every milestone: Milestone {
      if is_needed(milestone, terms) {
        any entry in entries { entry.event == :reached(milestone) }
      }
    })
    and (every one in entries {
      every other in entries {
        if one.event is :reached(first)
            and other.event is :reached(second)
            and must_precede(first, second) {
          one.time <= other.time
        }
      }
    })
}

// The map has each of the log's milestones, and nothing else.
pub spec fn holds_milestones(milestones: Map<Milestone, Entry>, entries: [Entry]) -> Bool {
  (every milestone, entry in milestones {
    entries.has(entry) and entry.event == :reached(milestone)
  })
    and (every entry in entries {
      if entry.event is :reached(milestone) { milestones.get(milestone) == entry }
    })
}

// The clock starts at the first of the terms' triggers, unless it has stopped by then.
pub spec fn has_logged_times(stay: Stay, entries: [Entry], terms: Terms) -> Bool {
  is_logged_at(entries, :arrived, stay.arrived)
    and is_logged_at(entries, :departed, stay.departed)
    and is_logged_at(entries, terms.clock_stops, stay.clock_stops)
    and (every trigger in terms.clock_starts {
      every entry in entries {
        if entry.event == :reached(trigger.milestone) {
          stay.clock_starts <= entry.time + trigger.delay
        }
      }
    })
    and (stay.clock_starts == stay.clock_stops or any trigger in terms.clock_starts {
      is_logged_at(entries, trigger.milestone, stay.clock_starts - trigger.delay)
    })
}

spec fn are_in_order(milestones: Map<Milestone, Entry>) -> Bool {
  every first: Milestone {
    every second: Milestone {
      if must_precede(first, second) { is_no_later(milestones, first, second) }
    }
  }
}

spec fn follows(milestones: Map<Milestone, Entry>, sequence: [Milestone]) -> Bool {
  every j in 0..sequence.size {
    every i in 0..j { is_no_later(milestones, sequence[i], sequence[j]) }
  }
}

spec fn is_no_later(
  milestones: Map<Milestone, Entry>,
  first: Milestone,
  second: Milestone,
) -> Bool {
  if milestones.get(first) is some(one) and milestones.get(second) is some(other) {
    one.time <= other.time
  } else {
    true
  }
}
