import ./helpers { least_terms }

// No log reaches the second case today, since no time is left after departure. It would matter as
// soon as the terms could stop the clock at some other event.
test "time after the clock stops names the event in the terms" {
  event = each("work finished", "departed")
  period = Period { from: 0, to: 1, status: :after_clock, laytime_left: 0, stoppages: [] }
  expect reason_for(period, terms.parse(least_terms + "clock stops = at {event}"))
    == "clock stopped at {event}"
}
