// Why a holiday's Hours are just its days on the calendar. Only proofs use these.
part of holidays

spec fn Holidays.applies(self, stoppage: Stoppage, stay: Span, port_zone: Zone) -> Bool {
  stoppage.excuse is :in_laytime
    and @includes(stoppage.span(), port_zone)
    and stoppage.span().overlaps(stay)
}

// Holds if that date's whole day is one of the stoppages, or doesn't overlap the stay.
spec fn has_day(stoppages: [Stoppage], date: Date, stay: Span, port_zone: Zone) -> Bool {
  every day: Span {
    if is_whole_day(day, date, port_zone) and day.overlaps(stay) {
      any stoppage in stoppages { stoppage.span() == day }
    }
  }
}

spec fn has_each(stoppages: [Stoppage], weekday: Weekday, stay: Span, port_zone: Zone) -> Bool {
  every date: Date {
    if date.weekday() == weekday.number { has_day(stoppages, date, stay, port_zone) }
  }
}

proof fn comes_on_its_date(day: Hours, date: Date, stay: Span, port_zone: Zone) {
  require day == day_from(minutes.midnight_on(date), none) and has_dates(stay)
  claim every span: Span {
    if span.overlaps(stay) {
      day.includes(span, port_zone) == is_whole_day(span, date, port_zone)
    }
  }
}

proof fn comes_on_its_weekday(days: Hours, weekday: Weekday, stay: Span, port_zone: Zone) {
  require days == day_from(weekday.midnight(), :weekly) and has_dates(stay)
  claim every span: Span {
    if span.overlaps(stay) {
      days.includes(span, port_zone) == any date: Date {
        date.weekday() == weekday.number and is_whole_day(span, date, port_zone)
      }
    }
  }

  // The occurrences are counted in weeks from this day.
  first = weekday.number - Weekday.thursday.number
  prove every date: Date {
    every span: Span {
      if date.weekday() == weekday.number and is_whole_day(span, date, port_zone) {
        days.is_nth((date.day_number() - first).floor_div(7), span, port_zone)
      }
    }
  }
}
