// What must never happen to either party, and then the lemmas that the proofs use.
part of facts

// Holds if the log has more starts than ends for this cause so far. It needs no sorting or pairing.
pub spec fn is_under_way(entries: [Entry], cause: Text, minute: Int) -> Bool {
  count_until(entries, :began(cause), minute) > count_until(entries, :ended(cause), minute)
}

pub spec fn count_until(entries: [Entry], event: Event, minute: Int) -> Int {
  entries.count(entry => entry.event == event and entry.time <= minute)
}

// No minute gets an excuse that the log and the terms don't give it, or loses one that they do,
// whatever the order of the rows. A holiday only ever gives the excuse that ends with laytime.
pub proof fn minutes_are_excused_as_logged(
  entries: [Entry],
  terms: Terms,
  minute: Int,
  excuse: Excuse,
) {
  claim if establish(entries, terms) returns facts
      and terms.holidays.during(
        facts.stay.arrived, facts.stay.departed, terms.port_zone,
      ) returns holidays {
    laytime.is_covered(facts.stay, minute, excuse)
      == ((any cause: Text {
        terms.excuses.get(cause) == excuse and is_under_way(entries, cause, minute)
      }) or (excuse is :in_laytime and any day in holidays { day.from <= minute < day.to }))
  }

  prove every cause: Text {
    if cause_agrees(entries, terms, cause) {
      is_under_way(entries, cause, minute)
        == is_in_a_pair(starts_of(entries, cause), ends_of(entries, cause), minute)
    }
  } by {
    under_way_in_a_pair(entries, cause, minute)
  }
}

spec fn is_in_a_pair(starts: [Entry], ends: [Entry], minute: Int) -> Bool {
  any n in 0..min(starts.size, ends.size) { starts[n].time <= minute < ends[n].time }
}

proof fn under_way_in_a_pair(entries: [Entry], cause: Text, minute: Int) {
  require take_turns(starts_of(entries, cause), ends_of(entries, cause))
  claim is_under_way(entries, cause, minute)
    == is_in_a_pair(starts_of(entries, cause), ends_of(entries, cause), minute)

  counts_a_prefix(entries, :began(cause), minute)
  counts_a_prefix(entries, :ended(cause), minute)
  (begun, ended) =
    (count_until(entries, :began(cause), minute), count_until(entries, :ended(cause), minute))
  prove if begun > ended {
    starts_of(entries, cause)[ended].time <= minute < ends_of(entries, cause)[ended].time
  }
}

// The entries that have come by some minute are the first ones in order of time.
proof fn counts_a_prefix(entries: [Entry], event: Event, minute: Int) {
  spec listed = with_event(in_time_order(entries), event)
  claim 0 <= count_until(entries, event, minute) <= listed.size
  claim every n in 0..listed.size {
    (listed[n].time <= minute) == (n < count_until(entries, event, minute))
  }

  sorted_count(listed, minute)
}

proof fn sorted_count(listed: [Entry], minute: Int) {
  require every j in 0..listed.size {
    every i in 0..j { listed[i].time <= listed[j].time }
  }

  claim every n in 0..listed.size {
    (listed[n].time <= minute) == (n < listed.count(entry => entry.time <= minute))
  }

  decreases listed.size

  if listed.size > 0 { sorted_count(listed[..listed.size - 1], minute) }
}
