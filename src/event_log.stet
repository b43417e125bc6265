// Reads the rows of a port's event log, which is a CSV file.
import csv
import unicode
import zone { Zone }
import ./causes { Causes }
import ./input { Problem, Rejected }
import ./minutes { Minute }

// The events that happen at most once in a stay.
pub table Milestone | label: Str {
  arrived           | "arrived"
  notice_given      | "notice given"
  berthed           | "berthed"
  work_started      | "work started"
  work_finished     | "work finished"
  departed          | "departed"
}

pub fn Milestone.from_label(label: Str) -> Milestone? {
  Milestone.all.first_where(milestone => milestone.label == label)
}

// Holds if `second` may not be earlier than `first`.
pub spec fn must_precede(first: Milestone, second: Milestone) -> Bool {
  match first {
    :arrived => second is not :arrived
    :notice_given => second is :work_finished | :departed
    :berthed => second is :work_started | :work_finished | :departed
    :work_started => second is :work_finished | :departed
    :work_finished => second is :departed
    :departed => false
  }
}

// A stoppage's two events hold its cause.
pub type Event =
  | reached(Milestone)
  | began(Text)
  | ended(Text)
  | overtime_began
  | overtime_ended
  | remark

pub data Entry { line: Int, time: Minute, event: Event }

pub fn Entry.is_overtime(self) -> Bool { @event is :overtime_began | :overtime_ended }

const columns: List<Text> = ["time", "event", "cause", "note"]

// The events that may happen any number of times.
table Repeatable | label: Str {
  stoppage_began | "stoppage began"
  stoppage_ended | "stoppage ended"
  overtime_began | "overtime began"
  overtime_ended | "overtime ended"
  remark         | "remark"
}

const event_names: List<Text> =
  Milestone.all.map(milestone => "{milestone.label}") + Repeatable.all.map(event => "{event.label}")

// Gives each cause in the log one name, so that its rows pair up however they spell it.
type CauseNames { listed: read Causes, unlisted: Map<Text, Text> = Map() }

// A cause that the terms don't list is refused later, under the name that its first row gives it.
fn CauseNames.name_for(edit self, written: Str) -> Text {
  if @listed.printed_name(written) is some(name) { return name }
  @unlisted.get_or_insert_by(input.comparison_key(written), () => input.printed_name(written))
}

pub fn parse(text: Str, port_zone: Zone, listed: Causes) -> List<Entry> {
  var names = CauseNames { listed }
  var entries = List<Entry>(), problems = List<Problem>()
  read_rows(text, port_zone, edit names, edit entries, edit problems) catch e {
    problems.push(Problem { line: e.line, message: "this isn't valid CSV: {e.kind.message()}" })
  }

  input.reject_if_any(problems)
  entries
}

fn read_rows(
  text: Str,
  port_zone: Zone,
  edit names: CauseNames,
  edit entries: List<Entry>,
  edit problems: List<Problem>,
) {
  var reader = csv.named_reader(text, ',')
  reader.rename_columns(name => input.comparison_key(name))

  // A column that we ignored, such as a barge's name, might change what a row means.
  if not (reader.names.has("time") and reader.names.has("event"))
      or not reader.names.all(name => columns.has(name)) {
    message = "the columns must be 'time' and 'event', and optionally 'cause' and 'note'"
    problems.push(Problem { line: reader.line, message })
    return
  }

  while reader.next() {
    // Two stray quotes, such as ditto marks, make one note of all the rows between them.
    if reader.get("note") is some(note) and input.has_line_break(note) {
      message = "this note has a line break: look for a stray quote, or put the note on one line"
      problems.push(Problem { line: reader.line, message })
      continue
    }

    if reader.row.all(cell => cell.is_blank()) { continue }
    entry = parse_row(reader, port_zone, edit names) catch problem {
      problems.push(Problem { ..problem, line: reader.line })
      continue
    }

    entries.push(entry)
  }
}

fn parse_row(reader: csv.Reader, port_zone: Zone, edit names: CauseNames) -> Entry {
  written_time = (reader.get("time") else panic("the header was checked")).trim()
  minute = minutes.parse_time(written_time, port_zone) catch reason {
    fail Problem { message: "'{written_time}' {reason.message}" }
  }

  name = reader.get("event") else panic("the header was checked")
  written_cause = unicode.trim(reader.get("cause") else "")
  cause: Text? = if written_cause.is_empty() { none } else { names.name_for(written_cause) }
  Entry { line: reader.line, time: minute, event: parse_event(name, cause) }
}

fn parse_event(written_name: Str, take cause: Text?) -> Event {
  name = input.comparison_key(written_name)
  event: Event = match Repeatable.all.first_where(known => known.label == name) {
    some(:stoppage_began) => return :began(cause else fail missing_cause(name))
    some(:stoppage_ended) => return :ended(cause else fail missing_cause(name))
    some(:overtime_began) => :overtime_began
    some(:overtime_ended) => :overtime_ended
    some(:remark) => :remark
    none => :reached(Milestone.from_label(name) else fail unknown_event(written_name))
  }

  if cause is not none { fail Problem { message: "only a stoppage has a cause" } }
  event
}

fn missing_cause(name: Str) -> Problem { Problem { message: "'{name}' needs a cause" } }

fn unknown_event(written_name: Str) -> Problem {
  last = event_names.size - 1
  known = "{event_names[..last].join(", ")} or {event_names[last]}"
  Problem { message: "'{input.printed_name(written_name)}' isn't an event: use {known}" }
}
