import ./event_log { Event }
import ./helpers { least_terms, listed }

// The events are on lines 1, 2 and so on.
fn stay_of(events: [(Minute, Event)], clock_starts: Str = "at arrived") -> Stay {
  var entries = List<Entry>()
  for index, (time, event) in events { entries.push(Entry { line: index + 1, time, event }) }
  charter = least_terms.replace("at arrived", clock_starts)
    + "excused in laytime = rain\nnot excused = no trucks\novertime = excused"
  establish(entries, terms.parse(charter)).stay
}

fn problems_in(events: [(Minute, Event)], clock_starts: Str = "at arrived") -> List<Text> {
  _ = stay_of(events, clock_starts) catch e { return listed(e.problems) }
  []
}

const quiet_stay: List<(Minute, Event)> = [
  (0, :reached(:arrived)),
  (10, :reached(:notice_given)),
  (100, :reached(:work_started)),
  (200, :reached(:work_finished)),
  (300, :reached(:departed)),
]

fn quiet_stay_and(more: List<(Minute, Event)>) -> List<(Minute, Event)> { quiet_stay + more }

test "the clock starts at the first of its triggers, and never after it stops" {
  expect stay_of(quiet_stay, "1h after notice given or at work started") == Stay {
    arrived: 0,
    clock_starts: 70,
    clock_stops: 200,
    departed: 300,
    allowance: 600,
    stoppages: [],
  }

  expect stay_of(quiet_stay, "2h after notice given or at work started").clock_starts == 100
  expect stay_of(quiet_stay, each("6h", "7000000d") + " after notice given").clock_starts == 200
}

test "stoppages are paired by cause, whatever the order of the rows" {
  events = quiet_stay_and([
    (-5, :began("rain")),
    (20, :began("no trucks")),
    (30, :began("rain")),
    (30, :ended("rain")),
    (40, :ended("no trucks")),
    (50, :ended("rain")),
  ])
  expect stay_of(events).stoppages == [
    Stoppage { from: -5, to: 30, cause: "rain", excuse: :in_laytime },
    Stoppage { from: 20, to: 40, cause: "no trucks", excuse: :not_excused },
    Stoppage { from: 30, to: 50, cause: "rain", excuse: :in_laytime },
  ]
  expect stay_of(events.reversed()) == stay_of(events)
}

test "missing milestones are reported" {
  expect problems_in([], "at berthed") == [
    "the event 'arrived' is missing, and every stay has one",
    "the event 'berthed' is missing, and the terms start the clock by it",
    "the event 'work finished' is missing, and the terms stop the clock by it",
    "the event 'departed' is missing, and every stay has one",
  ]
}

test "milestones that are repeated or out of order are reported" {
  expect problems_in(quiet_stay_and([(0, :reached(:arrived)), (101, :reached(:berthed))])) == [
    "3: 'work started' is earlier than 'berthed' on line 7",
    "6: 'arrived' is already on line 1",
  ]
  expect problems_in([
    (5, :reached(:arrived)),
    (4, :reached(:notice_given)),
    (9, :reached(:work_finished)),
    (8, :reached(:departed)),
  ])
    == [
      "2: 'notice given' is earlier than 'arrived' on line 1",
      "4: 'departed' is earlier than 'work finished' on line 3",
    ]
}

test "stoppages that don't pair up, or that the terms don't list, are reported" {
  expect problems_in(quiet_stay_and([
    (10, :ended("rain")),
    (20, :began("rain")),
    (30, :began("rain")),
    (40, :ended("rain")),
    (50, :ended("rain")),
    (60, :began("no trucks")),
    (70, :began("rian")),
    (80, :ended("rian")),
  ]))
    == [
      "6: 'rain' ends here, but wasn't under way",
      "7: 'rain' begins here, and again on line 8 without having ended",
      "10: 'rain' ends here, but wasn't under way",
      "11: 'no trucks' begins here, but never ends",
      "12: the terms don't list 'rian' as excused in laytime, excused throughout or not excused",
    ]
}

type Early = Int where 0 <= it <= 5

test "stoppages are accepted just when starts and ends take turns" (
  starts: [Early; 3],
  ends: [Early; 3],
) {
  var events = quiet_stay
  for time in ends { events.push((time, :ended("rain"))) }
  for time in starts { events.push((time, :began("rain"))) }

  (from, to) = (starts.sorted(), ends.sorted())
  if [from[0], to[0], from[1], to[1], from[2], to[2]].is_sorted() {
    expect stay_of(events).stoppages.map(stoppage => stoppage.from) == from
    expect stay_of(events).stoppages.map(stoppage => stoppage.to) == to
  } else {
    expect not problems_in(events).is_empty()
  }
}

type Anywhere = Int where -2 <= it <= 6

test "any milestones make a stay or are refused" (times: [Anywhere?; 6], trigger: Milestone) {
  var events = List<(Minute, Event)>()
  for index, time in times {
    if time is some(minute) { events.push((minute, :reached(Milestone.all[index]))) }
  }

  _ = problems_in(events, "1m after {trigger.label}")
}

test "overtime may last from the minute that work starts to the minute that it finishes" {
  events = quiet_stay_and([
    (200, :overtime_ended),
    (150, :overtime_began),
    (150, :overtime_ended),
    (100, :overtime_began),
  ])
  expect stay_of(events) == stay_of(quiet_stay)
}

test "overtime that's outside the work, or doesn't pair up, is reported" {
  expect problems_in(quiet_stay_and([(99, :overtime_began), (201, :overtime_ended)])) == [
    "6: overtime is earlier than 'work started' on line 3",
    "7: overtime is later than 'work finished' on line 4",
  ]
  expect problems_in(quiet_stay_and([(110, :overtime_ended), (120, :overtime_began)])) == [
    "6: 'overtime' ends here, but wasn't under way",
    "7: 'overtime' begins here, but never ends",
  ]
}

test "overtime needs the work's start and its end, even if it has no length" {
  events: List<(Minute, Event)> = [
    (0, :reached(:arrived)),
    (5, :overtime_began),
    (5, :overtime_ended),
    (9, :reached(:departed)),
  ]
  expect problems_in(events, "at arrived\nclock stops = at departed") == [
    "the event 'work started' is missing, and a log with overtime needs it",
    "the event 'work finished' is missing, and a log with overtime needs it",
  ]
}
