// Applies the charter's terms to a checked log, to find when the clock runs and what may stop it.
part facts_rules, facts_proofs

import ./consistency { CheckedLog, is_in_a_pair, overtime_ends, overtime_starts }
import ./event_log { Entry, Event, Milestone }
import ./laytime { Excuse, Stay, Stoppage }
import ./minutes { Minute, Span }
import ./office_hours { OfficeHours }
import ./overtime
import ./terms { Terms, Trigger }

pub data Facts {
  milestones: Map<Milestone, Entry>,
  notice_took_effect: Minute?,  // none if it wasn't given, or the office didn't open in time
  stay: Stay,
}

// The entries may be in any order.
pub fn establish(entries: [Entry], terms: Terms) -> Facts {
  // A log is refused if it's incomplete or contradictory, and never otherwise.
  claim succeeds
    == (consistency.milestones_agree(entries, terms)
      and consistency.stoppages_agree(entries, terms)
      and consistency.overtime_agrees(entries, terms))

  // The stay is the one that the log and the terms describe.
  claim if succeeds { consistency.holds_milestones(result.milestones, entries) }
  claim if succeeds { has_logged_times(result, entries, terms) }
  claim if succeeds { result.stay.allowance == terms.allowance }
  claim if succeeds { holidays_and_time_off(terms, result.stay.span()) returns _ }
  claim if succeeds {
    has_notice_in_effect(result, terms, holidays_and_time_off(terms, result.stay.span()))
  }

  claim if succeeds {
    scheduled = holidays_and_time_off(terms, result.stay.span())
    any listed: List<Stoppage> {
      has_logged_stoppages(result.stay, entries, terms, listed)
        and lists_holidays_and_time_off(listed, scheduled, result.stay.span(), entries, terms)
    }
  }

  log = consistency.check(entries, terms)
  in_port = Span { from: log.time_of(:arrived), to: log.time_of(:departed) }
  scheduled = holidays_and_time_off(terms, in_port)
  notice_took_effect = if log.milestones.get(:notice_given) is some(notice) {
    takes_effect(Span { from: notice.time, to: in_port.to }, terms, scheduled)
  } else {
    none
  }

  clock_starts = find_clock_start(log, terms, notice_took_effect)
  clock_stops = log.time_of(terms.clock_stops)
  listed = apply_overtime(scheduled, in_port, log, terms)

  // A Stay's times are checked as it's made, and this shows that no accepted log can fail there.
  prove in_port.from <= clock_starts <= clock_stops <= in_port.to
  stay = Stay {
    arrived: in_port.from,
    clock_starts,
    clock_stops,
    departed: in_port.to,
    allowance: terms.allowance,
    stoppages: in_printed_order(take log.stoppages, listed),
  }

  prove every cause: Text {
    consistency.leaves_none_out(stay.stoppages, entries, terms, cause)
  }

  Facts { milestones: log.milestones, notice_took_effect, stay }
}

// Returns the scheduled stoppages that overlap the stay, each of them whole.
pub fn holidays_and_time_off(terms: Terms, stay: Span) -> List<Stoppage> {
  claim every stoppage in result { stoppage.excuse is :in_laytime }
  claim every day: Span {
    if terms.holidays.includes(day, terms.port_zone) and day.overlaps(stay) {
      any stoppage in result { stoppage.span() == day }
    }
  }

  claim every stoppage: Stoppage {
    result.has(stoppage)
      == (terms.holidays.during(stay, terms.port_zone).has(stoppage)
        or (terms.time_off.includes(stoppage, terms.port_zone) and stoppage.span().overlaps(stay)))
  }

  terms.holidays.during(stay, terms.port_zone) + terms.time_off.during(stay, terms.port_zone)
}

// Returns when notice takes effect, given the time from when it was given until departure.
fn takes_effect(waiting: Span, terms: Terms, scheduled: [Stoppage]) -> Minute? {
  claim is_effect_of_notice(result, waiting, terms, scheduled)

  if not terms.office_hours.are_given() { return waiting.from }
  openings = terms.office_hours.during(waiting, terms.port_zone)
  office_hours.first_open_minute(waiting, openings, scheduled)
}

// Returns the first of the terms' starts. If a delay outlasts the work, that's when the clock
// stops, so it never runs.
fn find_clock_start(log: CheckedLog, terms: Terms, notice_took_effect: Minute?) -> Minute {
  proved require consistency.holds_milestones(log.milestones, log.entries)
  proved require log.milestones.has(terms.clock_stops)
  proved require every trigger in terms.clock_starts { log.milestones.has(trigger.milestone) }
  spec stops = log.milestones[terms.clock_stops].time
  claim result <= stops
  claim is_first_start(result, stops, terms.clock_starts, log.entries, notice_took_effect)

  var first = log.time_of(terms.clock_stops)
  for at, trigger in terms.clock_starts {
    invariant is_first_start(
      first,
      stops,
      terms.clock_starts[..at],
      log.entries,
      notice_took_effect,
    )

    since = if trigger.milestone is :notice_given {
      notice_took_effect else continue
    } else {
      log.time_of(trigger.milestone)
    }

    first = min(first, since + trigger.delay)
  }

  first
}

// Returns the holidays and time off as they're listed: whole, or in pieces if overtime counts.
fn apply_overtime(
  take scheduled: List<Stoppage>,
  stay: Span,
  log: CheckedLog,
  terms: Terms,
) -> List<Stoppage> {
  proved require consistency.overtime_agrees(log.entries, terms)
    and consistency.holds_overtime(log.overtime, log.entries)
  proved require every whole in scheduled { whole.excuse is :in_laytime }
  claim lists_holidays_and_time_off(result, old scheduled, stay, log.entries, terms)

  if terms.overtime != :counts { return scheduled }
  overtime.cut(scheduled, log.overtime, stay)
}

fn in_printed_order(take logged: List<Stoppage>, take scheduled: List<Stoppage>) -> List<Stoppage> {
  claim every stoppage in result { (old logged).has(stoppage) or (old scheduled).has(stoppage) }
  claim every stoppage in old logged { result.has(stoppage) }
  claim every stoppage in old scheduled { result.has(stoppage) }

  var stoppages = logged
  stoppages.append(scheduled)
  stoppages.sort_by(stoppage => (stoppage.from, stoppage.cause[..]))
  stoppages
}
