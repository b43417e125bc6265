// Checks that a log's events make one consistent stay, and applies the charter's terms to them.
part facts_rules, facts_proofs

import ./event_log { Entry, Event, Milestone }
import ./input { Problem }
import ./laytime { Excuse, Stay, Stoppage }
import ./minutes { Minute, Span }
import ./office_hours { OfficeHours }
import ./overtime
import ./terms { Terms, Trigger }

pub data Facts {
  milestones: Map<Milestone, Entry>,
  notice_took_effect: Minute?,  // none if it wasn't given, or the office didn't open in time
  stay: Stay,
}

// The entries may be in any order.
pub fn establish(entries: [Entry], terms: Terms) -> Facts {
  // A log is refused if it's incomplete or contradictory, and never otherwise.
  claim succeeds
    == (milestones_agree(entries, terms)
      and stoppages_agree(entries, terms)
      and overtime_agrees(entries, terms))

  // The stay is the one that the log and the terms describe.
  claim if succeeds { holds_milestones(result.milestones, entries) }
  claim if succeeds { has_logged_times(result, entries, terms) }
  claim if succeeds { result.stay.allowance == terms.allowance }
  claim if succeeds { holidays_and_time_off(terms, result.stay.span()) returns _ }
  claim if succeeds {
    has_notice_in_effect(result, terms, holidays_and_time_off(terms, result.stay.span()))
  }

  claim if succeeds {
    scheduled = holidays_and_time_off(terms, result.stay.span())
    any listed: List<Stoppage> {
      has_logged_stoppages(result.stay, entries, terms, listed)
        and lists_holidays_and_time_off(listed, scheduled, result.stay.span(), entries, terms)
    }
  }

  log = check(entries, terms)
  in_port = Span { from: log.time_of(:arrived), to: log.time_of(:departed) }
  scheduled = holidays_and_time_off(terms, in_port)
  notice_took_effect = if log.milestones.get(:notice_given) is some(notice) {
    takes_effect(Span { from: notice.time, to: in_port.to }, terms, scheduled)
  } else {
    none
  }

  clock_starts = find_clock_start(log, terms, notice_took_effect)
  clock_stops = log.time_of(terms.clock_stops)
  listed = apply_overtime(scheduled, in_port, log, terms)

  // A Stay's times are checked as it's made, and this shows that no accepted log can fail there.
  prove in_port.from <= clock_starts <= clock_stops <= in_port.to
  stay = Stay {
    arrived: in_port.from,
    clock_starts,
    clock_stops,
    departed: in_port.to,
    allowance: terms.allowance,
    stoppages: in_printed_order(take log.stoppages, listed),
  }

  prove every cause: Text { leaves_none_out(stay.stoppages, entries, terms, cause) }
  Facts { milestones: log.milestones, notice_took_effect, stay }
}

// What a log says, once it's known to be complete and consistent.
pub data CheckedLog {
  entries: [Entry],  // the rows that the rest was found in
  milestones: Map<Milestone, Entry>,
  stoppages: List<Stoppage>,
  overtime: List<Span>,  // each spell, in order
}

// Fails with all that's missing or contradictory. The entries may be in any order.
pub fn check(entries: [Entry], terms: Terms) -> CheckedLog {
  claim succeeds
    == (milestones_agree(entries, terms)
      and stoppages_agree(entries, terms)
      and overtime_agrees(entries, terms))
  claim if succeeds { result.entries == entries }
  claim if succeeds { holds_milestones(result.milestones, entries) }
  claim if succeeds { holds_stoppages(result.stoppages, entries, terms) }
  claim if succeeds { holds_overtime(result.overtime, entries) }

  var problems = List<Problem>()
  milestones = find_milestones(entries, edit problems)
  check_present(milestones, entries, terms, edit problems)
  check_order(milestones, edit problems)
  sorted = SortedLog.new(entries)
  stoppages = find_stoppages(sorted, terms, edit problems)
  spells = find_overtime(sorted, milestones, terms, edit problems)
  input.reject_if_any(problems)
  CheckedLog { entries, milestones, stoppages, overtime: spells }
}

// Returns the scheduled stoppages that overlap the stay, each of them whole.
pub fn holidays_and_time_off(terms: Terms, stay: Span) -> List<Stoppage> {
  claim every stoppage in result { stoppage.excuse is :in_laytime }
  claim every day: Span {
    if terms.holidays.includes(day, terms.port_zone) and day.overlaps(stay) {
      any stoppage in result { stoppage.span() == day }
    }
  }

  claim every stoppage: Stoppage {
    result.has(stoppage)
      == (terms.holidays.during(stay, terms.port_zone).has(stoppage)
        or (terms.time_off.includes(stoppage, terms.port_zone) and stoppage.span().overlaps(stay)))
  }

  terms.holidays.during(stay, terms.port_zone) + terms.time_off.during(stay, terms.port_zone)
}

// Returns when notice takes effect, given the time from when it was given until departure.
fn takes_effect(waiting: Span, terms: Terms, scheduled: [Stoppage]) -> Minute? {
  claim is_effect_of_notice(result, waiting, terms, scheduled)

  if not terms.office_hours.are_given() { return waiting.from }
  openings = terms.office_hours.during(waiting, terms.port_zone)
  office_hours.first_open_minute(waiting, openings, scheduled)
}

// Returns the first of the terms' starts. If a delay outlasts the work, that's when the clock
// stops, so it never runs.
fn find_clock_start(log: CheckedLog, terms: Terms, notice_took_effect: Minute?) -> Minute {
  proved require holds_milestones(log.milestones, log.entries)
  proved require log.milestones.has(terms.clock_stops)
  proved require every trigger in terms.clock_starts { log.milestones.has(trigger.milestone) }
  spec stops = log.milestones[terms.clock_stops].time
  claim result <= stops
  claim is_first_start(result, stops, terms.clock_starts, log.entries, notice_took_effect)

  var first = log.time_of(terms.clock_stops)
  for at, trigger in terms.clock_starts {
    invariant first <= stops
    invariant is_first_start(
      first,
      stops,
      terms.clock_starts[..at],
      log.entries,
      notice_took_effect,
    )

    since = if trigger.milestone is :notice_given {
      notice_took_effect else continue
    } else {
      log.time_of(trigger.milestone)
    }

    first = min(first, since + trigger.delay)
  }

  first
}

// Returns the holidays and time off as they're listed: whole, or in pieces if overtime counts.
fn apply_overtime(
  take scheduled: List<Stoppage>,
  stay: Span,
  log: CheckedLog,
  terms: Terms,
) -> List<Stoppage> {
  proved require overtime_agrees(log.entries, terms) and holds_overtime(log.overtime, log.entries)
  proved require every whole in scheduled { whole.excuse is :in_laytime }
  claim lists_holidays_and_time_off(result, old scheduled, stay, log.entries, terms)

  if terms.overtime != :counts { return scheduled }
  prove every minute: Int {
    minutes.is_in_any(log.overtime, minute)
      == is_in_a_pair(overtime_starts(log.entries), overtime_ends(log.entries), minute)
  }

  overtime.cut(scheduled, log.overtime, stay)
}

fn in_printed_order(take logged: List<Stoppage>, take scheduled: List<Stoppage>) -> List<Stoppage> {
  claim every stoppage in result { (old logged).has(stoppage) or (old scheduled).has(stoppage) }
  claim every stoppage in old logged { result.has(stoppage) }
  claim every stoppage in old scheduled { result.has(stoppage) }

  var stoppages = logged
  stoppages.append(scheduled)
  stoppages.sort_by(stoppage => (stoppage.from, stoppage.cause[..]))
  stoppages
}

pub fn CheckedLog.time_of(self, milestone: Milestone) -> Minute {
  proved require @milestones.has(milestone)

  @milestones.get(milestone)?.time else panic("a log without a needed milestone is rejected")
}

// The entries in the file's order, and again in order of time.
type SortedLog { entries: [Entry], by_time: List<Entry> }
  claim @by_time == in_time_order(@entries)

fn SortedLog.new(entries: [Entry]) -> SortedLog {
  claim result.entries == entries

  by_time = entries.sorted_by(entry => entry.time)
  proof stable_sorts_agree(by_time, in_time_order(entries), entries, (a, b) => a.time < b.time)
  SortedLog { entries, by_time }
}

fn find_milestones(entries: [Entry], edit problems: List<Problem>) -> Map<Milestone, Entry> {
  claim problems.is_empty() == ((old problems).is_empty() and has_no_repeats(entries))
  claim if problems.is_empty() { holds_milestones(result, entries) }

  var milestones = Map<Milestone, Entry>()
  for at, entry in entries {
    invariant if problems.is_empty() { holds_milestones(milestones, entries[..at]) }

    :reached(milestone) = entry.event else continue
    if milestones.get(milestone) is some(first) {
      problems.push(problem_at(entry, "'{milestone.label}' is already on line {first.line}"))
    } else {
      milestones[milestone] = entry
    }
  }

  milestones
}

fn check_present(
  milestones: Map<Milestone, Entry>,
  entries: [Entry],
  terms: Terms,
  edit problems: List<Problem>,
) {
  claim problems.is_empty()
    == ((old problems).is_empty() and every milestone: Milestone {
      if is_needed(milestone, entries, terms) { milestones.has(milestone) }
    })

  for milestone in Milestone.all {
    if milestones.has(milestone) { continue }
    need = if milestone is :arrived | :departed {
      "every stay has one"
    } else if terms.clock_starts.any(trigger => trigger.milestone == milestone) {
      "the terms start the clock by it"
    } else if terms.clock_stops == milestone {
      "the terms stop the clock by it"
    } else if milestone is :work_started | :work_finished
        and entries.any(entry => entry.is_overtime()) {
      "a log with overtime needs it"
    } else {
      continue
    }

    problems.push(Problem { message: "the event '{milestone.label}' is missing, and {need}" })
  }
}

// Notice may be given before or after berthing, so it has a sequence of its own.
const sequences: List<List<Milestone>> = [
  [:arrived, :berthed, :work_started, :work_finished, :departed],
  [:arrived, :notice_given, :work_finished, :departed],
]

fn check_order(milestones: Map<Milestone, Entry>, edit problems: List<Problem>) {
  claim problems.is_empty() == ((old problems).is_empty() and are_in_order(milestones))

  for at, sequence in sequences {
    invariant problems.is_empty()
      == ((old problems).is_empty()
        and every earlier in sequences[..at] { follows(milestones, earlier) })

    check_sequence(sequence, milestones, edit problems)
  }
}

fn check_sequence(
  sequence: [Milestone],
  milestones: Map<Milestone, Entry>,
  edit problems: List<Problem>,
) {
  claim problems.is_empty() == ((old problems).is_empty() and follows(milestones, sequence))

  logged = sequence.filter(milestone => milestones.has(milestone))
  for index in 1..logged.size {
    invariant problems.is_empty()
      == ((old problems).is_empty() and follows(milestones, logged[..min(index, logged.size)]))

    (first, second) = (logged[index - 1], logged[index])
    if milestones[second].time >= milestones[first].time { continue }
    message = "'{second.label}' is earlier than '{first.label}' on line {milestones[first].line}"
    problems.push_unique(problem_at(milestones[second], message))
  }
}

// The entries for one cause, in order of time.
type CauseEntries { starts: List<Entry> = [], ends: Deque<Entry> = Deque() }

fn group_by_cause(entries: [Entry]) -> Map<Text, CauseEntries> {
  claim groups(result, entries)

  var by_cause = Map<Text, CauseEntries>()
  for at, entry in entries {
    invariant groups(by_cause, entries[..at])

    match entry.event {
      :began(cause) => by_cause.get_or_insert(cause, CauseEntries {}).starts.push(entry)
      :ended(cause) => by_cause.get_or_insert(cause, CauseEntries {}).ends.push_back(entry)
      :reached(_) | :overtime_began | :overtime_ended | :remark => {}
    }
  }

  by_cause
}

fn find_stoppages(log: SortedLog, terms: Terms, edit problems: List<Problem>) -> List<Stoppage> {
  claim problems.is_empty() == ((old problems).is_empty() and stoppages_agree(log.entries, terms))
  claim if problems.is_empty() { holds_stoppages(result, log.entries, terms) }

  by_cause = group_by_cause(log.by_time)
  var stoppages = List<Stoppage>()
  for cause, logged in by_cause {
    invariant problems.is_empty()
      == ((old problems).is_empty()
        and every done, _ in by_cause { _rest.has(done) or cause_agrees(log.entries, terms, done) })
    invariant if problems.is_empty() {
      every stoppage in stoppages { is_logged(stoppage, log.entries, terms) }
    }

    invariant if problems.is_empty() {
      every done, _ in by_cause {
        _rest.has(done) or leaves_none_out(stoppages, log.entries, terms, done)
      }
    }

    prove by_cause.get(cause) == logged
    found = stoppages_for(cause, logged, terms, edit problems)
    prove if problems.is_empty() {
      every n, stoppage in found {
        stoppage.cause == cause and is_nth(stoppage, log.entries, terms, n)
      }
    }

    prove if problems.is_empty() { found.size == starts_of(log.entries, cause).size }
    prove if problems.is_empty() {
      every n in 0..found.size {
        found[n].cause == cause and is_nth(found[n], log.entries, terms, n) and found.has(found[n])
      }
    }

    prove if problems.is_empty() { leaves_none_out(found, log.entries, terms, cause) }
    stoppages.append(found)
  }

  stoppages
}

fn stoppages_for(
  cause: Text,
  logged: CauseEntries,
  terms: Terms,
  edit problems: List<Problem>,
) -> List<Stoppage> {
  claim problems.is_empty()
    == ((old problems).is_empty()
      and take_turns(logged.starts, logged.ends.items())
      and terms.excuses.has(cause))
  claim if problems.is_empty() {
    result.size == logged.starts.size and every n, stoppage in result {
      stoppage.from == logged.starts[n].time
        and stoppage.to == logged.ends.items()[n].time
        and stoppage.cause == cause
        and terms.excuses.get(cause) == stoppage.excuse
    }
  }

  spans = pair_up(cause, logged.starts, copy logged.ends, edit problems)
  excuse = terms.excuses.get(cause) else {
    message =
      "the terms don't list '{cause}' as excused in laytime, excused throughout or not excused"
    problems.push(Problem { line: logged.starts.first()?.line else logged.ends[0].line, message })
    return []
  }

  spans.map(span => Stoppage { from: span.from, to: span.to, cause, excuse })
}

// Returns each spell of overtime, in order.
fn find_overtime(
  log: SortedLog,
  milestones: Map<Milestone, Entry>,
  terms: Terms,
  edit problems: List<Problem>,
) -> List<Span> {
  proved require if problems.is_empty() { holds_milestones(milestones, log.entries) }
  claim problems.is_empty() == ((old problems).is_empty() and overtime_agrees(log.entries, terms))
  claim if problems.is_empty() { holds_overtime(result, log.entries) }

  first = log.entries.first_where(entry => entry.is_overtime()) else return []
  if terms.overtime is none {
    message = "the log has overtime, so the terms need 'overtime = excused' or 'overtime = counts'"
    problems.push(problem_at(first, message))
  }

  check_within_work(log.entries, milestones, edit problems)

  starts = log.by_time.filter(entry => entry.event == :overtime_began)
  ends = log.by_time.filter(entry => entry.event == :overtime_ended)
  prove starts == overtime_starts(log.entries) and ends == overtime_ends(log.entries)
  prove every j in 0..starts.size {
    every i in 0..j { starts[i].time <= starts[j].time }
  }

  prove if take_turns(starts, ends) {
    every j in 0..starts.size {
      every i in 0..j {
        ends[i].time <= starts[i + 1].time and starts[i + 1].time <= starts[j].time
      }
    }
  }

  pair_up("overtime", starts, Deque.of(ends), edit problems)
}

fn check_within_work(
  entries: [Entry],
  milestones: Map<Milestone, Entry>,
  edit problems: List<Problem>,
) {
  proved require if problems.is_empty() { holds_milestones(milestones, entries) }
  claim problems.is_empty()
    == ((old problems).is_empty() and every entry in entries {
      if entry.is_overtime() { is_within_work(entry, entries) }
    })

  for entry in entries {
    if not entry.is_overtime() { continue }
    if milestones.get(:work_started) is some(start) and entry.time < start.time {
      problems.push(
        problem_at(entry, "overtime is earlier than 'work started' on line {start.line}")
      )
    } else if milestones.get(:work_finished) is some(end) and entry.time > end.time {
      problems.push(problem_at(entry, "overtime is later than 'work finished' on line {end.line}"))
    }
  }
}

// Matches each start with an end that's no later than the next start.
fn pair_up(
  cause: Str,
  starts: [Entry],
  take ends: Deque<Entry>,
  edit problems: List<Problem>,
) -> List<Span> {
  claim problems.is_empty()
    == ((old problems).is_empty() and take_turns(starts, (old ends).items()))
  claim if problems.is_empty() {
    result.size == starts.size and every i in 0..result.size {
      result[i] == Span { from: starts[i].time, to: (old ends).items()[i].time }
    }
  }

  spec all_ends = ends.items()
  spec was_fine = problems.is_empty()
  var spans = List<Span>()
  no_start = "'{cause}' ends here, but wasn't under way"
  for index, start in starts {
    invariant if problems.is_empty() {
      was_fine
        and index <= all_ends.size
        and ends.items() == all_ends[index..]
        and spans.size == index
        and every i in 0..index {
          spans[i] == Span { from: starts[i].time, to: all_ends[i].time }
            and takes_its_turn(starts, all_ends, i)
        }
    }

    spec was_fine_here = problems.is_empty()
    while ends.first() is some(end) and end.time < start.time {
      invariant if was_fine and take_turns(starts, all_ends) { problems.is_empty() }
      invariant if problems.is_empty() { was_fine_here and ends.items() == all_ends[index..] }

      problems.push(problem_at(end, no_start))
      _ = ends.pop_front()
    }

    end_time = ends.first()?.time else {
      problems.push(problem_at(start, "'{cause}' begins here, but never ends"))
      continue
    }

    if starts.get(index + 1) is some(next) and next.time < end_time {
      message = "'{cause}' begins here, and again on line {next.line} without having ended"
      problems.push(problem_at(start, message))
    } else {
      spans.push(Span { from: start.time, to: end_time })
      _ = ends.pop_front()
    }
  }

  for end in ends { problems.push(problem_at(end, no_start)) }
  spans
}

fn problem_at(entry: Entry, take message: Text) -> Problem { Problem { line: entry.line, message } }
