// Proves that each minute has just the excuses that the log and the terms give it, that overtime
// never lowers a bill, and that office hours never start the clock earlier. The lemmas come last.
part of facts

// Holds if the log has more starts than ends for this cause so far. It needs no sorting or pairing.
pub spec fn is_under_way(entries: [Entry], cause: Text, minute: Int) -> Bool {
  count_until(entries, :began(cause), minute) > count_until(entries, :ended(cause), minute)
}

pub spec fn count_until(entries: [Entry], event: Event, minute: Int) -> Int {
  entries.count(entry => entry.event == event and entry.time <= minute)
}

// The same of overtime, if the terms say that it counts.
pub spec fn is_counted_overtime(entries: [Entry], terms: Terms, minute: Int) -> Bool {
  terms.overtime == :counts
    and count_until(entries, :overtime_began, minute)
      > count_until(entries, :overtime_ended, minute)
}

// No minute gets an excuse that the log and the terms don't give it, or loses one that they do,
// whatever the order of the rows. A holiday or time off only ever gives the excuse that ends with
// laytime, and that's all that overtime can take away. Pieces outside the stay aren't kept.
pub proof fn minutes_are_excused_as_logged(
  entries: [Entry],
  terms: Terms,
  minute: Int,
  excuse: Excuse,
) {
  claim if establish(entries, terms) returns facts
      and holidays_and_time_off(terms, facts.stay.span()) returns scheduled
      and (terms.overtime != :counts or facts.stay.arrived <= minute < facts.stay.departed) {
    laytime.is_covered(facts.stay, minute, excuse)
      == ((any cause: Text {
        terms.causes.excuse_for(cause) == excuse and is_under_way(entries, cause, minute)
      })
        or (laytime.any_in_force(scheduled, minute)
          and excuse
            == if is_counted_overtime(entries, terms, minute) {
              Excuse.not_excused
            } else {
              Excuse.in_laytime
            }))
  }

  prove every cause: Text {
    if consistency.cause_agrees(entries, terms, cause) {
      is_under_way(entries, cause, minute) == is_in_a_pair(
        consistency.starts_of(entries, cause),
        consistency.ends_of(entries, cause),
        minute,
      )
    }
  } by {
    under_way_in_a_pair(entries, :began(cause), :ended(cause), minute)
  }

  if establish(entries, terms) returns facts {
    prove every cause: Text {
      if terms.causes.excuse_for(cause) == excuse and is_under_way(entries, cause, minute) {
        laytime.is_covered(facts.stay, minute, excuse)
      }
    }

    prove every stoppage in facts.stay.stoppages {
      if consistency.is_logged(stoppage, entries, terms) and stoppage.from <= minute < stoppage.to {
        terms.causes.excuse_for(stoppage.cause) == stoppage.excuse
          and is_under_way(entries, stoppage.cause, minute)
      }
    }
  }

  prove if consistency.overtime_agrees(entries, terms) {
    is_counted_overtime(entries, terms, minute)
      == (terms.overtime == :counts
        and is_in_a_pair(overtime_starts(entries), overtime_ends(entries), minute))
  } by {
    under_way_in_a_pair(entries, :overtime_began, :overtime_ended, minute)
  }

  prove if establish(entries, terms) returns facts
      and holidays_and_time_off(terms, facts.stay.span()) returns scheduled
      and (terms.overtime != :counts or facts.stay.arrived <= minute < facts.stay.departed) {
    every listed: List<Stoppage> {
      if lists_holidays_and_time_off(listed, scheduled, facts.stay.span(), entries, terms) {
        laytime.covers(listed, minute, excuse)
          == (laytime.any_in_force(scheduled, minute)
            and excuse
              == if is_counted_overtime(entries, terms, minute) {
                Excuse.not_excused
              } else {
                Excuse.in_laytime
              })
      }
    }
  }
}

// The customer gets every minute of a holiday that's in the stay, unless it was worked as overtime
// that counts.
pub proof fn no_holiday_is_lost(entries: [Entry], terms: Terms, day: Span, minute: Int) {
  require terms.holidays.includes(day, terms.port_zone) and day.from <= minute < day.to
  require not is_counted_overtime(entries, terms, minute)
  claim if establish(entries, terms) returns facts
      and facts.stay.arrived <= minute < facts.stay.departed {
    laytime.is_covered(facts.stay, minute, :in_laytime)
  }

  if establish(entries, terms) returns facts
      and holidays_and_time_off(terms, facts.stay.span()) returns scheduled
      and facts.stay.arrived <= minute < facts.stay.departed {
    prove any stoppage in scheduled { stoppage.span() == day }
    minutes_are_excused_as_logged(entries, terms, minute, :in_laytime)
  }
}

// Counting overtime never lowers the bill.
pub proof fn overtime_never_lowers_the_bill(entries: [Entry], terms: Terms) {
  require terms.overtime == :excused

  spec stricter = Terms { ..terms, overtime: :counts }
  claim if establish(entries, terms) returns excused
      and establish(entries, stricter) returns counted {
    laytime.minutes_over(excused.stay) <= laytime.minutes_over(counted.stay)
  }

  if establish(entries, terms) returns excused and establish(entries, stricter) returns counted {
    prove counted.stay.span() == excused.stay.span()
    prove counted.notice_took_effect == excused.notice_took_effect
    prove every minute in counted.stay.arrived..counted.stay.departed {
      every excuse: Excuse {
        if excuse is not :not_excused and laytime.is_covered(counted.stay, minute, excuse) {
          laytime.is_covered(excused.stay, minute, excuse)
        }
      }
    } by {
      minutes_are_excused_as_logged(entries, terms, minute, excuse)
      minutes_are_excused_as_logged(entries, stricter, minute, excuse)
    }

    laytime.fewer_excuses_count_no_less(excused.stay, counted.stay, counted.stay.departed)
  }
}

// Giving office hours never starts the clock earlier.
pub proof fn office_hours_never_start_the_clock_earlier(
  entries: [Entry],
  terms: Terms,
  office: OfficeHours,
) {
  require not terms.office_hours.are_given()
  claim if establish(entries, terms) returns always_open
      and establish(entries, Terms { ..terms, office_hours: office }) returns limited {
    always_open.stay.clock_starts <= limited.stay.clock_starts
  }
}

// If there are more starts than ends so far, the first pair that hasn't ended is under way.
proof fn under_way_in_a_pair(entries: [Entry], start: Event, end: Event, minute: Int) {
  spec starts = consistency.with_event(consistency.in_time_order(entries), start)
  spec ends = consistency.with_event(consistency.in_time_order(entries), end)

  require consistency.take_turns(starts, ends)

  claim (count_until(entries, start, minute) > count_until(entries, end, minute))
    == is_in_a_pair(starts, ends, minute)

  counts_a_prefix(entries, start, minute)
  counts_a_prefix(entries, end, minute)
}

// The entries that have come by some minute are the first ones in order of time.
proof fn counts_a_prefix(entries: [Entry], event: Event, minute: Int) {
  spec listed = consistency.with_event(consistency.in_time_order(entries), event)
  claim 0 <= count_until(entries, event, minute) <= listed.size
  claim every n in 0..listed.size {
    (listed[n].time <= minute) == (n < count_until(entries, event, minute))
  }

  sorted_count(listed, minute)
}

proof fn sorted_count(listed: [Entry], minute: Int) {
  require every j in 0..listed.size {
    every i in 0..j { listed[i].time <= listed[j].time }
  }

  claim every n in 0..listed.size {
    (listed[n].time <= minute) == (n < listed.count(entry => entry.time <= minute))
  }

  decreases listed.size

  if listed.size > 0 { sorted_count(listed[..listed.size - 1], minute) }
}
