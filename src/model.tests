// Makes up a stay, writes its two files, and works out its whole statement a minute at a time, as
// the other party would. It shares no code with the program, and no time zone data.
import random
import time { Date }
import unicode

// Times are elapsed minutes since a Saturday began at the port. Offsets are minutes east of UTC.
pub table Harbor | zone_name: Str | month: Str | saturday: Int | offset: Int | change: Int
    | shift: Int {
  utc              | "UTC"                 | "2026-12" | 5  | 0    | 0    | 0
  spring           | "Europe/Amsterdam"    | "2026-03" | 28 | 60   | 1560 | 60
  autumn           | "Europe/Amsterdam"    | "2026-10" | 24 | 120  | 1620 | -60
  odd_offset       | "Asia/Kathmandu"      | "2026-12" | 5  | 345  | 0    | 0
  half_hour_change | "Australia/Lord_Howe" | "2026-10" | 3  | 630  | 1560 | 30
  skips_midnight   | "America/Santiago"    | "2026-09" | 5  | -240 | 1440 | 60
  repeats_evening  | "America/Santiago"    | "2026-04" | 4  | -180 | 1440 | -60
  repeats_midnight | "America/St_Johns"    | "2010-11" | 6  | -150 | 1441 | -60
}

table Cause | label: Str  | term: Str            | effect: Str {
  breakdown | "breakdown" | "excused throughout" | "excused throughout"
  fog       | "fog"       | "excused in laytime" | "excused while laytime remains"
  no_trucks | "no trucks" | "not excused"        | "not excused"
  rain      | "rain"      | "excused in laytime" | "excused while laytime remains"
  strike    | "strike"    | "excused throughout" | "excused throughout"
}

const events: List<Text> = [
  "arrived", "notice given", "berthed", "work started", "work finished", "departed",
]

// A stoppage or a holiday, and the statement's words for how the charter treats it.
data Span { from: Int, to: Int, cause: Text, effect: Text }

const weekdays: List<Text> = [
  "Saturday", "Sunday", "Monday", "Tuesday", "Wednesday", "Thursday", "Friday",
]

// Its times are what the port's clocks show, as minutes since the Saturday began.
data Off { form: Form, from: Int, to: Int, writes_24: Bool }

table Form | cycle: Int {
  daily    | 1440
  weekly   | 10_080
  dated    | 1_000_000  // too long for it to come again
}

// Its days are counted from the Saturday.
data Office { first_day: Int, days: Int, opens: Int, closes: Int }

pub type Voyage {
  harbor: Harbor,
  times: List<Int>,  // of each of the events
  logged: List<Span>,
  allowance: Int,
  triggers: List<(Int, Int)>,  // an event's index and a delay
  stops_at: Int,               // an event's index
  cents: Int,
  is_hourly: Bool,
  has_sundays_off: Bool,
  feast_day: Int,  // counted from the Saturday
  time_off: List<Off> = [],
  overtime_term: Text? = none,
  overtime: List<(Int, Int)> = [],  // each start and end
  offices: List<Office> = [],
}

// Most are within a minute of one of a few instants, so that things often meet or nearly meet.
fn draw(edit rng: random.Rng, slots: Int) -> Int {
  if rng.below(8) == 0 { return rng.below(slots * 360) }
  max(rng.below(slots) * 360 + [0, 0, 1, -1][rng.below(4)], 0)
}

pub fn Voyage.new(harbor: Harbor, seed: u64) -> Voyage {
  var rng = random.new(seed)
  var times = List.filled_by(4, _ => draw(edit rng, 3)).sorted()
    + List.filled_by(2, _ => 720 + draw(edit rng, 8))
  times.sort()
  if rng.below(3) == 0 { times = times.map(time => time + 1440) }  // It arrives on the Sunday.
  notice = times.remove(1 + rng.below(3))  // It may come after berthing, or after work starts.
  times.insert(1, notice)

  var logged = List<Span>()
  for cause in Cause.all {
    edges = List.filled_by(2 * rng.below(3), _ => draw(edit rng, 10)).sorted()
    for pair in edges.chunks(2) {
      logged.push(Span { from: pair[0], to: pair[1], cause: cause.label, effect: cause.effect })
    }
  }

  Voyage {
    harbor,
    times,
    logged,
    allowance: draw(edit rng, 3),
    triggers: List.filled_by(1 + rng.below(2), _ => (rng.below(4), draw(edit rng, 2))),
    stops_at: 4 + rng.below(2),
    cents: rng.below(500_000),
    is_hourly: rng.below(2) == 0,
    has_sundays_off: rng.below(2) == 0,
    feast_day: rng.below(4) - 1,
  }
}

// Many are in or near the hour that a harbor's clocks skip or repeat.
fn draw_reading(edit rng: random.Rng, harbor: Harbor) -> Int {
  if rng.below(3) > 0 { return draw(edit rng, 12) }
  max(harbor.change + 15 * (rng.below(11) - 5), 0)
}

fn draw_time_of_day(edit rng: random.Rng, harbor: Harbor) -> Int {
  if rng.below(6) == 0 { 1440 } else { draw_reading(edit rng, harbor) % 1440 }
}

// The same stay, under a charter that may have time off, a rule for overtime and office hours.
pub fn Voyage.with_working_hours(take self, seed: u64) -> Voyage {
  var rng = random.new(~seed)
  for _ in 0..rng.below(4) {
    form = Form.all[rng.below(3)]
    (from, to) = (draw_reading(edit rng, @harbor), draw_reading(edit rng, @harbor))
    if (to - from) % form.cycle == 0 or (form is :dated and to < from) { continue }
    off = Off { form, from, to, writes_24: rng.below(2) == 0 }
    if form is :weekly and off.day_of(from) == off.day_of(to) and to < from { continue }
    @time_off.append(List.filled(1 + rng.below(2), off))
  }

  if rng.below(4) > 0 {
    @overtime_term = if rng.below(4) > 0 { "counts" } else { "excused" }
    edges = List.filled_by(2 * rng.below(4), _ => draw(edit rng, 10).clamp(@times[3], @times[4]))
    for pair in edges.sorted().chunks(2) { @overtime.push((pair[0], pair[1])) }
  }

  for _ in 0..rng.below(4) {
    [opens, closes] = List.filled_by(2, _ => draw_time_of_day(edit rng, @harbor)).sorted() else {
      panic("there are two")
    }

    office = Office { first_day: rng.below(7), days: 1 + rng.below(7), opens, closes }
    if opens < closes { @offices.append(List.filled(1 + rng.below(2), office)) }
  }

  self
}

fn Harbor.shift_at(self, minute: Int) -> Int {
  if minute >= @change { @shift } else { 0 }
}

fn Harbor.day_of(self, minute: Int) -> Int { (minute + @shift_at(minute)).floor_div(1440) }

fn Harbor.date(self, day: Int) -> Text {
  "{Date.parse("{@month}-01")?.plus_days(@saturday - 1 + day) else panic("it's a date")}"
}

// The first minute at which the clocks show this reading or a later one.
fn Harbor.reaches(self, reading: Int) -> Int {
  var minute = reading - 60
  while minute + @shift_at(minute) < reading { minute += 1 }
  minute
}

fn time_of_day(minutes: Int) -> Text { length(minutes).pad_start(5, '0') }

fn Office.written(self) -> Text {
  last: Text = if @days > 1 { " to {weekdays[(@first_day + @days - 1) % 7]}" } else { "" }
  "{weekdays[@first_day]}{last} {time_of_day(@opens)} to {time_of_day(@closes)}"
}

// The day that's written for one of its times, counted from the Saturday.
fn Off.day_of(self, reading: Int) -> Int {
  (if @writes_24 { reading - 1 } else { reading }).floor_div(1440)
}

fn Off.written(self, harbor: Harbor) -> Text {
  ends = [@from, @to].map(reading => {
    day = @day_of(reading)
    shown = time_of_day(reading - day * 1440)
    match @form {
      :daily => shown
      :weekly => "{weekdays[day.floor_mod(7)]} {shown}"
      :dated => "{harbor.date(day)} {shown}"
    }
  })

  if @form is :daily { "daily {ends.join(" to ")}" } else { ends.join(" to ") }
}

fn Harbor.written(self, minute: Int, with_offset: Bool) -> Text {
  text = "{@date(@day_of(minute))} {time_of_day((minute + @shift_at(minute)).floor_mod(1440))}"
  offset = @offset + @shift_at(minute)
  sign = if offset < 0 { "-" } else { "+" }
  if with_offset { "{text} {sign}{length(offset.abs()).pad_start(5, '0')}" } else { text }
}

fn length(minutes: Int) -> Text { "{minutes / 60}:{(minutes % 60).zero_pad(2)}" }
fn money(cents: Int) -> Text { "{(cents / 100).with_commas()}.{(cents % 100).zero_pad(2)}" }

fn Voyage.unit(self) -> Str {
  if @is_hourly { "hour" } else { "day" }
}

// The log's rows, without its heading. Only a time in the hour that repeats has an offset.
pub fn Voyage.log_rows(self) -> List<Text> {
  var rows = List<(Int, Text)>()
  for index, time in @times { rows.push((time, "{events[index]},")) }
  for span in @logged {
    rows.push((span.from, "stoppage began,{span.cause}"))
    rows.push((span.to, "stoppage ended,{span.cause}"))
  }

  for (from, to) in @overtime {
    rows.append([(from, "overtime began,"), (to, "overtime ended,")])
  }

  rows.map(((time, event)) => {
    repeats = @harbor.change + @harbor.shift <= time < @harbor.change - @harbor.shift
    "{@harbor.written(time, repeats)},{event}"
  })
}

pub fn Voyage.terms_text(self) -> Text {
  starts = @triggers.map(((event, delay)) => "{delay}m after {events[event]}").join(" or ")
  var lines: List<Text> = [
    "barge = Heron",
    "time zone = {@harbor.zone_name}",
    "laytime = {@allowance / 60}h {@allowance % 60}m",
    "rate = {money(@cents).replace(",", "")} USD per {@unit()}",
    "clock starts = {starts}",
    "clock stops = at {events[@stops_at]}",
    "holiday = {@harbor.date(@feast_day)} Feast",
  ]
  if @has_sundays_off { lines.push("holiday = every Sunday") }
  for off in @time_off { lines.push("time off = {off.written(@harbor)}") }
  if @overtime_term is some(term) { lines.push("overtime = {term}") }
  for office in @offices { lines.push("office hours = {office.written()}") }
  for cause in Cause.all { lines.push("{cause.term} = {cause.label}") }
  lines.join("\n")
}

// The holidays and the time off.
fn Voyage.closed(self) -> List<Span> {
  var spans = List<Span>()
  for day in -1..5 {
    if day != @feast_day and not (day == 1 and @has_sundays_off) { continue }
    cause = if day == @feast_day { "holiday (Feast)" } else { "holiday (Sunday)" }
    var from = day * 1440 - 60
    while @harbor.day_of(from) < day { from += 1 }
    var to = from
    while @harbor.day_of(to) <= day { to += 1 }
    if from < @times[5] and @times[0] < to {
      spans.push(Span { from, to, cause, effect: Cause.rain.effect })
    }
  }

  for off in @time_off {
    cause = "time off ({off.written(@harbor)})"
    for start in -8 * 1440..5 * 1440 {
      if (start - off.from) % off.form.cycle != 0 { continue }
      var end = start + 1
      while (end - off.to) % off.form.cycle != 0 { end += 1 }
      (from, to) = (@harbor.reaches(start), @harbor.reaches(end))
      if from < to and from < @times[5] and @times[0] < to {
        spans.push_unique(Span { from, to, cause, effect: Cause.rain.effect })
      }
    }
  }

  spans
}

// A piece goes on until a different spell of overtime, or none, is being worked.
fn Voyage.pieces(self, whole: Span) -> List<Span> {
  if @overtime_term != "counts" { return [whole] }
  var pieces = List<Span>(), last_spell: Int? = none
  for minute in whole.from..whole.to {
    spell = @overtime.find_where(((from, to)) => from <= minute < to)
    if minute == whole.from or spell != last_spell {
      pieces.push(
        if spell is none {
          Span { ..whole, from: minute }
        } else {
          Span { ..whole, from: minute, cause: "overtime in {whole.cause}", effect: "not excused" }
        }
      )
    }

    pieces[pieces.size - 1].to = minute + 1
    last_spell = spell
  }

  pieces.filter(piece => piece.from < @times[5] and @times[0] < piece.to)
}

// All that the statement lists, in its order.
fn Voyage.spans(self) -> List<Span> {
  (@logged + @closed().flat_map(whole => @pieces(whole))).sorted_by(
    span => (span.from, span.cause[..])
  )
}

fn Voyage.notice_takes_effect(self) -> Int? {
  if @offices.is_empty() { return @times[1] }
  var open = List<(Int, Int)>()
  for office in @offices {
    for day in office.first_day - 7..office.first_day + 7 {
      if (day - office.first_day).floor_mod(7) >= office.days { continue }
      midnight = day * 1440
      open.push(
        (@harbor.reaches(midnight + office.opens), @harbor.reaches(midnight + office.closes))
      )
    }
  }

  closed = @closed()
  for minute in @times[1]..@times[5] {
    if open.any(((from, to)) => from <= minute < to)
        and not closed.any(span => span.from <= minute < span.to) {
      return minute
    }
  }

  none
}

type Column = laytime | demurrage | excused
data Line { from: Int, to: Int, column: Column, reason: Text }

// Decides one minute while the clock is running.
fn judge(minute: Int, spans: [Span], has_laytime: Bool) -> (Column, Text) {
  var excusing = List<Text>(), remarks = ""
  for span in spans {
    if not (span.from <= minute < span.to) { continue }
    if span.effect == "not excused" {
      remarks += "; {span.cause} isn't excused"
    } else if span.effect == "excused throughout" or has_laytime {
      excusing.push(span.cause)
    } else {
      remarks += "; {span.cause} no longer stops the clock"
    }
  }

  match excusing.size {
    0 if has_laytime => (:laytime, "within laytime{remarks}")
    0 => (:demurrage, "on demurrage{remarks}")
    1 => (:excused, "{excusing[0]}{remarks}")
    else => (:excused, "{excusing.join(" + ")} (deducted once){remarks}")
  }
}

// A line goes on until its reason changes, or a stoppage begins while the clock is running.
fn Voyage.lines(self, spans: [Span]) -> List<Line> {
  var lines = List<Line>(), counted = 0
  notice = @notice_takes_effect()
  for minute in @times[0]..@times[5] {
    has_started = @triggers.any(((event, delay)) => {
      since: Int? = if event == 1 { notice } else { @times[event] }
      since is some(time) and time + delay <= minute
    })

    has_stopped = minute >= @times[@stops_at]
    verdict: (Column, Text) = if has_stopped {
      (:excused, "clock stopped at {events[@stops_at]}")
    } else if has_started {
      judge(minute, spans, counted < @allowance)
    } else {
      (:excused, "clock not started")
    }

    (column, reason) = verdict
    if column is not :excused { counted += 1 }
    is_new = has_started and not has_stopped and spans.any(span => span.from == minute)
    if is_new or lines.last()?.reason != reason {
      lines.push(Line { from: minute, to: minute, column, reason })
    }

    lines[lines.size - 1].to += 1
  }

  lines
}

fn Voyage.show(self, minute: Int, with_offset: Bool) -> Text {
  weekday = weekdays[@harbor.day_of(minute).floor_mod(7)]
  "{weekday[..3]} {@harbor.written(minute, with_offset)}"
}

fn Voyage.heading(self) -> Text {
  starts = @triggers.map(((event, delay)) => {
    if delay == 0 { "at {events[event]}" } else { "{length(delay)} after {events[event]}" }
  })

  var rows: List<List<Text>> = [
    ["Barge", "Heron"],
    ["Times", "{@harbor.zone_name}, with lengths in elapsed hours:minutes"],
    ["Laytime", length(@allowance)],
    ["Rate", "{money(@cents)} USD per {@unit()}, charged by the minute"],
    [
      "Clock starts",
      starts.join(" or ") + if starts.size > 1 { ", whichever is first" } else { "" },
    ],
    ["Clock stops", "at {events[@stops_at]}"],
  ]
  if not @offices.is_empty() {
    values = Set.of(@offices.map(office => office.written()))
    rows.push(["Office hours", values.keys().join(", ")])
  }

  if @overtime_term is some(term) { rows.push(["Overtime", term]) }
  unicode.format_table(rows, [])
}

fn Voyage.amount(self, minutes: Int) -> Text {
  (per, divisor) = if @is_hourly { (60, "60") } else { (1440, "1,440") }
  owed = (2 * minutes * @cents + per) / (2 * per)
  time = "{minutes.with_commas()} {if minutes == 1 { "minute" } else { "minutes" }}"
  "AMOUNT OWED: {money(owed)} USD\n"
    + "{time} x {money(@cents)} USD / {divisor}, rounded to two decimals with a half going up\n"
}

// Each line's cents. They start as the nearest, and are moved one at a time until they add up to
// the amount owed. The line that's moved is the one that the rounding took furthest the other way.
fn Voyage.charges(self, lines: [Line]) -> List<Int> {
  per = if @is_hourly { 60 } else { 1440 }
  exact =
    lines.map(line => if line.column is :demurrage { (line.to - line.from) * @cents } else { 0 })
  owed = (2 * exact.sum() + per) / (2 * per)
  var charges = exact.map(cost => (2 * cost + per) / (2 * per))
  while charges.sum() != owed {
    ranked = List
      .filled_by(lines.size, index => index)
      .sorted_by(index => charges[index] * per - exact[index])
    if charges.sum() < owed {
      charges[ranked[0]] += 1
    } else {
      charges[ranked[lines.size - 1]] -= 1
    }
  }

  charges
}

pub fn Voyage.statement(self, with_charges: Bool = false) -> Text {
  (arrived, departed, spans) = (@times[0], @times[5], @spans())
  printed = @times + spans.flat_map(span => [span.from, span.to])
  offsets = printed.any(time => @harbor.shift_at(time) != @harbor.shift_at(arrived))

  var event_rows = List<List<Text>>()
  for index in [0, 1, 2, 3, 4, 5].sorted_by(index => @times[index]) {
    event_rows.push([@show(@times[index], offsets), events[index]])
  }

  if @notice_takes_effect() is some(minute) and minute > @times[1] {
    event_rows.insert(@times.count(time => time <= minute), [
      @show(minute, offsets),
      "notice took effect",
    ])
  }

  var span_rows: List<List<Text>> = [["From", "To", "Cause", "Under the charter"]]
  for span in spans {
    effect: Text = if span.from < departed and arrived < span.to {
      span.effect
    } else {
      "outside the stay"
    }

    span_rows.push([@show(span.from, offsets), @show(span.to, offsets), span.cause, effect])
  }

  if spans.is_empty() { span_rows = [["none"]] }

  var line_rows: List<List<Text>> = [
    ["No.", "From", "To", "Status", "Laytime", "Demurrage", "Excused", "Reason"],
  ]
  if with_charges { line_rows[0].insert(7, "Charge (USD)") }
  lines = @lines(spans)
  charges = @charges(lines)
  var sums = [0, 0, 0], since = ""
  for index, line in lines {
    (from, to) = (@show(line.from, offsets), @show(line.to, offsets))
    status = if line.column is :excused { "excused" } else { "counted" }
    var row: List<Text> = ["{index + 1}", from, to, status, "", "", "", line.reason]
    row[4 + Int(line.column)] = length(line.to - line.from)
    if with_charges {
      row.insert(7, if line.column is :demurrage { money(charges[index]) } else { "" })
    }

    line_rows.push(row)
    sums[Int(line.column)] += line.to - line.from
    if line.column is :demurrage and since.is_empty() { since = "from {from}" }
  }

  line_rows.push(["", "", "", "Total", length(sums[0]), length(sums[1]), length(sums[2])])
  var alignments: List<unicode.Align> = [:right, :left, :left, :left, :right, :right, :right]
  if with_charges {
    line_rows[lines.size + 1].push(money(charges.sum()))
    alignments.push(:right)
  }

  total_rows: List<List<Text>> = [
    ["Whole stay", length(departed - arrived)],
    ["Time excused", length(sums[2])],
    ["Time counted", length(sums[0] + sums[1])],
    ["Laytime used", length(sums[0]), "{length(@allowance - sums[0])} left"],
    ["On demurrage", length(sums[1]), since],
  ]

  "DEMURRAGE STATEMENT\n{@heading()}\n"
    + "EVENTS\n{unicode.format_table(event_rows, [])}\n"
    + "STOPPAGES AND HOLIDAYS\n{unicode.format_table(span_rows, [])}\n"
    + "PERIODS\n"
    + unicode.format_table(line_rows, alignments)
    + "\nTOTALS\n{unicode.format_table(total_rows, [:left, :right])}\n{@amount(sums[1])}"
}
