// What a consistent log and the terms say about the stay. Only claims use these.
part of facts

pub spec fn is_logged_at(entries: [Entry], milestone: Milestone, time: Int) -> Bool {
  any entry in entries { entry.event == :reached(milestone) and entry.time == time }
}

pub spec fn has_logged_times(facts: Facts, entries: [Entry], terms: Terms) -> Bool {
  stay = facts.stay
  is_logged_at(entries, :arrived, stay.arrived)
    and is_logged_at(entries, :departed, stay.departed)
    and is_logged_at(entries, terms.clock_stops, stay.clock_stops)
    and is_first_start(
      stay.clock_starts, stay.clock_stops, terms.clock_starts, entries, facts.notice_took_effect,
    )
}

// The clock starts at the first of the triggers, unless it has stopped by then.
pub spec fn is_first_start(
  starts: Int,
  stops: Int,
  triggers: [Trigger],
  entries: [Entry],
  notice_took_effect: Minute?,
) -> Bool {
  (every trigger in triggers {
    if trigger.milestone is :notice_given {
      if notice_took_effect is some(time) { starts <= time + trigger.delay }
    } else {
      every entry in entries {
        if entry.event == :reached(trigger.milestone) { starts <= entry.time + trigger.delay }
      }
    }
  })
    and (starts == stops or any trigger in triggers {
      if trigger.milestone is :notice_given {
        notice_took_effect is some(time) and starts == time + trigger.delay
      } else {
        is_logged_at(entries, trigger.milestone, starts - trigger.delay)
      }
    })
}

// `scheduled` has the holidays and the time off whole, so it makes no difference if they were
// worked.
pub spec fn has_notice_in_effect(facts: Facts, terms: Terms, scheduled: [Stoppage]) -> Bool {
  if facts.milestones.get(:notice_given) is some(notice) {
    is_effect_of_notice(
      facts.notice_took_effect,
      Span { from: notice.time, to: facts.stay.departed },
      terms,
      scheduled,
    )
  } else {
    facts.notice_took_effect is none
  }
}

// With office hours, it's the first minute of waiting at which notice is accepted, if there is one.
pub spec fn is_effect_of_notice(
  effect: Minute?,
  waiting: Span,
  terms: Terms,
  scheduled: [Stoppage],
) -> Bool {
  if not terms.office_hours.are_given() { return effect == waiting.from }
  (if effect is some(minute) {
    waiting.from <= minute < waiting.to and accepts_notice(terms, scheduled, minute)
  })
    and every earlier in waiting.from..(effect else waiting.to) {
      not accepts_notice(terms, scheduled, earlier)
    }
}

pub spec fn accepts_notice(terms: Terms, scheduled: [Stoppage], minute: Int) -> Bool {
  not laytime.any_in_force(scheduled, minute) and any opening: Span {
    terms.office_hours.includes(opening, terms.port_zone) and opening.from <= minute < opening.to
  }
}

// The stay has the log's stoppages and what's listed for holidays and time off, and nothing else.
pub spec fn has_logged_stoppages(
  stay: Stay,
  entries: [Entry],
  terms: Terms,
  listed: [Stoppage],
) -> Bool {
  (every stoppage in stay.stoppages {
    listed.has(stoppage) or consistency.is_logged(stoppage, entries, terms)
  })
    and (every stoppage in listed { stay.stoppages.has(stoppage) })
    and (every cause: Text {
      consistency.leaves_none_out(stay.stoppages, entries, terms, cause)
    })
}

// Holidays and time off are listed whole, unless overtime counts. Their pieces then cover the same
// minutes of the stay, and only the worked ones aren't excused.
pub spec fn lists_holidays_and_time_off(
  listed: [Stoppage],
  scheduled: [Stoppage],
  stay: Span,
  entries: [Entry],
  terms: Terms,
) -> Bool {
  if terms.overtime != :counts { return listed == scheduled }
  (every piece in listed {
    piece.span().overlaps(stay) and any whole in scheduled { overtime.is_part_of(piece, whole) }
  })
    and every minute in stay.from..stay.to {
      is_worked = is_in_a_pair(overtime_starts(entries), overtime_ends(entries), minute)
      every excuse: Excuse {
        laytime.covers(listed, minute, excuse)
          == (laytime.any_in_force(scheduled, minute)
            and excuse == if is_worked { Excuse.not_excused } else { Excuse.in_laytime })
      }
    }
}
