// Reads a charter's terms from lines of the form `name = value`.
import tzdata
import unicode
import zone { Zone }
import ./causes { Causes }
import ./charge { Rate }
import ./event_log { Milestone }
import ./holidays { Holidays }
import ./input { Problem, Rejected }
import ./minutes { Minutes }
import ./office_hours { OfficeHours }
import ./time_off { TimeOff }

// Such as "6h after notice given".
pub data Trigger { milestone: Milestone, delay: Minutes }

// Whether a holiday or time off keeps its excuse while it's worked.
pub type Overtime = excused | counts

pub data Terms {
  barge: Text,
  customer: Text?,
  port_name: Text?,
  port_zone: Zone,
  allowance: Minutes,
  rate: Rate,
  clock_starts: List<Trigger>,  // at whichever of these is first
  clock_stops: Milestone,
  holidays: Holidays,
  time_off: TimeOff,
  overtime: Overtime?,
  office_hours: OfficeHours,
  causes: Causes,
}

table Term           | label: Str           | is_required: Bool | may_repeat: Bool {
  barge              | "barge"              | true              | false
  customer           | "customer"           | false             | false
  port_name          | "port"               | false             | false
  time_zone          | "time zone"          | true              | false
  allowance          | "laytime"            | true              | false
  rate               | "rate"               | true              | false
  clock_starts       | "clock starts"       | true              | false
  clock_stops        | "clock stops"        | false             | false
  overtime           | "overtime"           | false             | false
  holiday            | "holiday"            | false             | true
  time_off           | "time off"           | false             | true
  office_hours       | "office hours"       | false             | true
  excused_in_laytime | "excused in laytime" | false             | true
  excused_throughout | "excused throughout" | false             | true
  not_excused        | "not excused"        | false             | true
}

// The terms that have been read so far.
type Draft {
  first_lines: Map<Term, Int> = Map(),
  barge: Text? = none,
  customer: Text? = none,
  port_name: Text? = none,
  port_zone: Zone? = none,
  allowance: Minutes? = none,
  rate: Rate? = none,
  clock_starts: List<Trigger>? = none,
  clock_stops: Milestone = :work_finished,
  holidays: Holidays = Holidays.new(),
  time_off: TimeOff = TimeOff.new(),
  overtime: Overtime? = none,
  office_hours: OfficeHours = OfficeHours.new(),
  causes: Causes = Causes.new(),
}
  claim @clock_stops is :work_finished | :departed

pub fn parse(text: Str) -> Terms {
  // The terms never make every stay free by stopping the clock before it can start.
  claim if succeeds {
    any trigger in result.clock_starts {
      event_log.must_precede(trigger.milestone, result.clock_stops)
    }
  }

  var draft = Draft {}, problems = List<Problem>()
  for index, untrimmed in text.trim_prefix("\u{feff}").lines() {
    line = unicode.trim(untrimmed)
    draft.read_line(line, index + 1) catch problem {
      problems.push(Problem { ..problem, line: index + 1 })
    }
  }

  for term in Term.all {
    if term.is_required and not draft.first_lines.has(term) {
      problems.push(Problem { message: "'{term.label}' is missing" })
    }
  }

  input.reject_if_any(problems)
  terms = draft.finish() else panic("each required term was read, or else reported")
  can_start = terms.clock_starts.any(trigger => {
    trigger.milestone != terms.clock_stops and trigger.milestone is not :departed
  })

  if not can_start {
    message = "the clock can't start before it stops, at {terms.clock_stops.label}"
    fail Rejected { problems: [Problem { line: draft.first_lines[:clock_starts], message }] }
  }

  terms
}

fn Draft.read_line(edit self, line: Str, number: Int) {
  if not (line.is_empty() or line.starts_with("#")) { @read_term(line, number) }

  // An editor may show one as a new line, and a comment or a name would hide the term after it.
  if input.has_line_break(line) {
    fail Problem { message: "this has a line break of an unusual kind: type it again" }
  }
}

fn Draft.read_term(edit self, line: Str, number: Int) {
  (written_name, some(rest)) = line.cut('=') else fail Problem { message: "expected name = value" }
  name = input.comparison_key(written_name)
  term = Term.all.first_where(known => known.label == name) else {
    known = Term.all.map(known => known.label).join(", ")
    fail Problem { message: "'{input.printed_name(written_name)}' isn't a term: use {known}" }
  }

  first_line = @first_lines.get_or_insert(term, number)
  if has_comment(rest) {
    fail Problem {
      message: "this has a # with no digit after it: a comment needs a line of its own",
    }
  }

  if first_line != number and not term.may_repeat {
    fail Problem { message: "'{name}' was already given on line {first_line}" }
  }

  value = unicode.trim(rest)
  if value.is_empty() { fail Problem { message: "'{name}' has no value" } }
  @set(term, value)
}

// A # before a digit is part of a name, as in "crane #2".
fn has_comment(value: Str) -> Bool {
  value.split('#').list()[1..].any(after => {
    not (after.chars.first() is some(next) and unicode.is_digit(next))
  })
}

fn Draft.set(edit self, term: Term, value: Str) {
  match term {
    :barge => @barge = value
    :customer => @customer = value
    :port_name => @port_name = value
    :time_zone => @port_zone =
      parse_zone(value) else fail expected(value, "a time zone such as Europe/Amsterdam")
    :allowance => @allowance = minutes.parse_length(input.comparison_key(value))
      else fail expected(value, "a length such as 36h or 1d 12h 30m")
    :rate => @rate = Rate.parse(value)
      else fail expected(value, "a rate such as 2400.00 EUR per day or 95 USD per hour")
    :clock_starts => @clock_starts = parse_clock_start(input.comparison_key(value))
      else fail expected(value, "a start such as 'at berthed' or '6h after notice given'")
    :clock_stops => @clock_stops = parse_clock_stop(input.comparison_key(value))
      else fail expected(value, "'at work finished' or 'at departed'")
    :overtime => @overtime = Overtime.from_name(input.comparison_key(value))
      else fail expected(value, "'excused' or 'counts'")
    :holiday => @holidays.add(value) catch reason { fail bad_value(value, reason.message) }
    :time_off => @time_off.add(value) catch reason { fail bad_value(value, reason.message) }
    :office_hours => @office_hours.add(value) catch reason { fail bad_value(value, reason.message) }
    :excused_in_laytime => @causes.add_list(value, :in_laytime)
    :excused_throughout => @causes.add_list(value, :throughout)
    :not_excused => @causes.add_list(value, :not_excused)
  }
}

fn bad_value(value: Str, reason: Str) -> Problem { Problem { message: "'{value}' {reason}" } }
fn expected(value: Str, wanted: Str) -> Problem { bad_value(value, "isn't {wanted}") }

fn Draft.finish(self) -> Terms? {
  Terms {
    barge: try @barge,
    customer: @customer,
    port_name: @port_name,
    port_zone: try @port_zone,
    allowance: try @allowance,
    rate: try @rate,
    clock_starts: try @clock_starts,
    clock_stops: @clock_stops,
    holidays: @holidays,
    time_off: @time_off,
    overtime: @overtime,
    office_hours: @office_hours,
    causes: @causes,
  }
}

// An abbreviation doesn't say whether the port has summer time, and the database's EST and GMT have
// none. Its Etc/GMT+1 is an hour behind UTC.
fn parse_zone(name: Str) -> Zone? {
  is_abbreviation = name.size == 3 and name != "UTC"
  if is_abbreviation or name.contains("GMT") { return none }
  tzdata.load(name)
}

fn parse_clock_start(text: Str) -> List<Trigger>? {
  var triggers = List<Trigger>()
  for part in text.split_text(" or ") { triggers.push(try parse_trigger(part)) }
  triggers
}

fn parse_trigger(text: Str) -> Trigger? {
  if text.strip_prefix("at ") is some(label) {
    return Trigger { milestone: try Milestone.from_label(label), delay: 0 }
  }

  (delay, label) = text.cut_text(" after ")
  Trigger { milestone: try Milestone.from_label(try label), delay: try minutes.parse_length(delay) }
}

table parse_clock_stop(text: Str) -> Milestone? {
  "at work finished" => :work_finished
  "at departed"      => :departed
  else               => none
}
