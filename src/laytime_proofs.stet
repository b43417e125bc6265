// Proves that a stay is divided fairly: excused time is free, weather counts on demurrage, and no
// minute is deducted twice. The lemmas come last.
part of laytime

// The customer never pays for a minute outside the clock's hours, or one that's excused throughout.
pub proof fn excused_time_is_free(stay: Stay) {
  claim every period in divide(stay).periods {
    if period.status is :laytime | :demurrage {
      stay.clock_starts <= period.from
        and period.to <= stay.clock_stops
        and every minute in period.from..period.to { not is_covered(stay, minute, :throughout) }
    }
  }
}

// The owner never loses time without being told why, and no counted period hides an excuse.
pub proof fn stopped_time_has_a_reason(stay: Stay) {
  claim every period in divide(stay).periods {
    (period.status is :stopped)
      == any stoppage in period.stoppages { stoppage.stops_clock(period.laytime_left) }
  }
}

// From the instant that the allowance is used, weather and holidays cost the owner nothing.
pub proof fn demurrage_ignores_weather(stay: Stay, expiry: Int, later: Int) {
  require stay.clock_starts <= expiry <= later <= stay.clock_stops
  require counted_before(stay, expiry) >= stay.allowance
  require every minute in expiry..later { not is_covered(stay, minute, :throughout) }
  claim counted_before(stay, later) == counted_before(stay, expiry) + (later - expiry)
}

// Logging one more stoppage never raises the bill.
pub proof fn stoppage_never_adds_demurrage(stay: Stay, longer: Stay, extra: Stoppage) {
  require has_one_more(stay, longer, extra)
  claim divide(longer).totals.demurrage <= divide(stay).totals.demurrage

  fewer_excuses_count_no_less(longer, stay, stay.departed)
}

// Nor does it lower the bill, if those minutes were already excused.
pub proof fn overlap_is_deducted_once(stay: Stay, longer: Stay, extra: Stoppage) {
  require has_one_more(stay, longer, extra)
  require every minute in extra.from..extra.to {
    is_covered(stay, minute, :throughout) or is_covered(stay, minute, extra.excuse)
  }

  claim divide(longer).totals == divide(stay).totals

  counts_the_same(stay, longer, extra, stay.departed)
}

// Taking excuses away from some of a stay's minutes never makes less time count.
pub proof fn fewer_excuses_count_no_less(stay: Stay, stricter: Stay, until: Int) {
  require stricter == Stay { ..stay, stoppages: stricter.stoppages }
  require every minute in stay.arrived..until {
    every excuse: Excuse {
      if excuse is not :not_excused and is_covered(stricter, minute, excuse) {
        is_covered(stay, minute, excuse)
      }
    }
  }

  claim counted_before(stay, until) <= counted_before(stricter, until)
  decreases until - stay.arrived

  if until > stay.arrived { fewer_excuses_count_no_less(stay, stricter, until - 1) }
}

pub spec fn has_one_more(stay: Stay, longer: Stay, extra: Stoppage) -> Bool {
  longer == Stay { ..stay, stoppages: longer.stoppages }
    and longer.stoppages == stay.stoppages + [extra]
}

// While the rule's answer stays the same, the count grows by a minute each minute or not at all.
proof fn steady(stay: Stay, from: Int, to: Int, status: Status) {
  require stay.arrived <= from <= to
  require every minute in from..to {
    status == status_of(stay, minute, counted_before(stay, from))
  }

  require if status is :laytime { counted_before(stay, from) + to - from <= stay.allowance }
  claim every minute in from..to {
    status == status_of(stay, minute, counted_before(stay, minute))
  }

  claim counted_before(stay, to)
    == counted_before(stay, from) + if status is :laytime | :demurrage { to - from } else { 0 }
  decreases to - from

  if from < to { steady(stay, from, to - 1, status) }
}

proof fn counts_the_same(stay: Stay, longer: Stay, extra: Stoppage, until: Int) {
  require has_one_more(stay, longer, extra)
  require every minute in extra.from..extra.to {
    is_covered(stay, minute, :throughout) or is_covered(stay, minute, extra.excuse)
  }

  claim counted_before(longer, until) == counted_before(stay, until)
  decreases until - stay.arrived

  if until > stay.arrived { counts_the_same(stay, longer, extra, until - 1) }
}
