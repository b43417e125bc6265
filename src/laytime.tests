fn rain(from: Int, to: Int) -> Stoppage {
  Stoppage { from, to, cause: "rain", excuse: :in_laytime }
}

fn breakdown(from: Int, to: Int) -> Stoppage {
  Stoppage { from, to, cause: "breakdown", excuse: :throughout }
}

// A stay from minute 0 to minute 100, with the clock on for all of it.
fn stay_with(allowance: Int, take stoppages: List<Stoppage>) -> Stay {
  Stay { arrived: 0, clock_starts: 0, clock_stops: 100, departed: 100, allowance, stoppages }
}

fn outline(stay: Stay) -> Text {
  divide(stay).periods.map(period => "{period.from}-{period.to} {period.status.name}").join(", ")
}

test "demurrage begins when the allowance is used" {
  expect outline(stay_with(60, [])) == "0-60 laytime, 60-100 demurrage"
  expect outline(stay_with(100, [])) == "0-100 laytime"
  expect outline(stay_with(0, [rain(0, 100)])) == "0-100 demurrage"
}

test "time outside the clock's hours is excused, in one period at each end" {
  stay = Stay { ..stay_with(60, [rain(2, 4), rain(95, 97)]), clock_starts: 10, clock_stops: 90 }
  expect outline(stay) == "0-10 before_clock, 10-70 laytime, 70-90 demurrage, 90-100 after_clock"
}

test "rain during a breakdown is deducted once" {
  sheet = divide(stay_with(60, [rain(20, 40), breakdown(10, 30)]))
  expect sheet.totals == Totals { laytime: 60, demurrage: 10, excused: 30 }
  expect sheet.periods.map(period => period.stoppages.size) == [0, 1, 2, 1, 0, 0]
}

test "rain stops the clock with a minute of laytime left, but not with none" {
  expect outline(stay_with(60, [rain(59, 80)]))
    == "0-59 laytime, 59-80 stopped, 80-81 laytime, 81-100 demurrage"
  expect outline(stay_with(60, [rain(60, 80)])) == "0-60 laytime, 60-80 demurrage, 80-100 demurrage"
}

test "on demurrage, a breakdown stops the clock and the rain around it doesn't" {
  sheet = divide(stay_with(10, [rain(20, 60), breakdown(30, 40)]))
  expect sheet.totals == Totals { laytime: 10, demurrage: 80, excused: 10 }
}

test "a stay of no length has no periods" {
  expect outline(Stay { ..stay_with(60, [rain(-5, 5)]), clock_stops: 0, departed: 0 }) == ""
}

// There are few minutes, so that things often coincide.
type Early = Int where 0 <= it <= 24

test "agrees with counting a minute at a time" (
  milestones: [Early; 4],
  allowance: Early,
  drawn: List<(Early, Early, Excuse)>,
) {
  times = milestones.sorted()
  stoppages = drawn.map(((from, to, excuse)) => Stoppage { from, to, cause: "", excuse })
  stay = Stay {
    arrived: times[0],
    clock_starts: times[1],
    clock_stops: times[2],
    departed: times[3],
    allowance,
    stoppages,
  }

  var expected = List<(Int, Status)>(), counted = 0
  for minute in stay.arrived..stay.departed {
    excuses = drawn.filter(((from, to, _)) => from <= minute < to).map(stoppage => stoppage.2)
    status: Status = if minute < stay.clock_starts {
      :before_clock
    } else if minute >= stay.clock_stops {
      :after_clock
    } else if excuses.has(:throughout) or (excuses.has(:in_laytime) and counted < allowance) {
      :stopped
    } else {
      counted += 1
      if counted <= allowance { :laytime } else { :demurrage }
    }

    expected.push((minute, status))
  }

  sheet = divide(stay)
  var actual = List<(Int, Status)>()
  for period in sheet.periods {
    for minute in period.from..period.to { actual.push((minute, period.status)) }
  }

  expect actual == expected
  expect sheet.totals == Totals {
    laytime: min(counted, allowance),
    demurrage: max(counted - allowance, 0),
    excused: expected.size - counted,
  }
}
