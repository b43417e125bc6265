// Checks that a log's events make one stay, with nothing missing or contradictory.
part consistency/milestones, consistency/stoppages, consistency/overtime_spells
part consistency/pairs, consistency/rules

import ./event_log { Entry, Event, Milestone, must_precede }
import ./input { Problem }
import ./laytime { Stoppage }
import ./minutes { Minute, Span }
import ./overtime
import ./terms { Terms }

// What a log says, once it's known to be complete and consistent.
pub data CheckedLog {
  entries: [Entry],  // the rows that the rest was found in
  milestones: Map<Milestone, Entry>,
  stoppages: List<Stoppage>,
  overtime: List<Span>,  // each spell, in order
}

pub fn CheckedLog.time_of(self, milestone: Milestone) -> Minute {
  proved require @milestones.has(milestone)

  @milestones.get(milestone)?.time else panic("a log without a needed milestone is rejected")
}

// Fails with all that's missing or contradictory. The entries may be in any order.
pub fn check(entries: [Entry], terms: Terms) -> CheckedLog {
  claim succeeds
    == (milestones_agree(entries, terms)
      and stoppages_agree(entries, terms)
      and overtime_agrees(entries, terms))
  claim if succeeds { result.entries == entries }
  claim if succeeds { holds_milestones(result.milestones, entries) }
  claim if succeeds { holds_stoppages(result.stoppages, entries, terms) }
  claim if succeeds { holds_overtime(result.overtime, entries) }

  var problems = List<Problem>()
  milestones = find_milestones(entries, edit problems)
  check_present(milestones, entries, terms, edit problems)
  check_order(milestones, edit problems)
  sorted = SortedLog.new(entries)
  stoppages = find_stoppages(sorted, terms, edit problems)
  spells = find_overtime(sorted, milestones, terms, edit problems)
  input.reject_if_any(problems)
  CheckedLog { entries, milestones, stoppages, overtime: spells }
}

// The entries in the file's order, and again in order of time.
type SortedLog { entries: [Entry], by_time: List<Entry> }
  claim @by_time == in_time_order(@entries)

fn SortedLog.new(entries: [Entry]) -> SortedLog {
  claim result.entries == entries

  by_time = entries.sorted_by(entry => entry.time)
  proof stable_sorts_agree(by_time, in_time_order(entries), entries, (a, b) => a.time < b.time)
  SortedLog { entries, by_time }
}

fn problem_at(entry: Entry, take message: Text) -> Problem { Problem { line: entry.line, message } }
