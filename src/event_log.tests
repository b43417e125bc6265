import random
import ./helpers { line_breaks, listed }

fn problems_in(text: Str) -> List<Text> {
  _ = parse(text, Zone.new_utc(), Causes.new()) catch e { return listed(e.problems) }
  []
}

test "reads a log as a spreadsheet saves it" {
  text = "\u{feff}Event, Time ,Note,Cause\r\n"
    + "Arrived, 1970-01-01 00:05 ,\"at anchor, in the \"\"roads\"\"\",\r\n"
    + ",,,\r\n"
    + "stoppage  began,1970-01-01 01:00,,Heavy Rain\r\n"
    + "stoppage ended,1970-01-01 02:00,,heavy rain\r\n"
    + "remark,1970-01-01 02:01,surveyor aboard,\r\n"
  expect parse(text, Zone.new_utc(), Causes.new()) == [
    Entry { line: 2, time: 5, event: :reached(:arrived) },
    Entry { line: 4, time: 60, event: :began("heavy rain") },
    Entry { line: 5, time: 120, event: :ended("heavy rain") },
    Entry { line: 6, time: 121, event: :remark },
  ]
}

test "the columns are checked" {
  expect problems_in("time,event\n") == []
  expect problems_in(each("", "time,cause\n", "time,event,barge\n", "time;event\n"))
    == ["1: the columns must be 'time' and 'event', and optionally 'cause' and 'note'"]
}

test "every bad row is reported" {
  text = """
    time,event,cause
    2026-13-01 08:00,arrived,
    2026-12-01 09:00,moored,
    2026-12-01 10:00,stoppage began,
    2026-12-01 11:00,remark,rain
    2026-12-01 12:00,departed
    """
  expect problems_in(text) == [
    "2: '2026-13-01 08:00' isn't a date and time such as 2026-12-24 06:30",
    "3: 'moored' isn't an event: use arrived, notice given, berthed, work started, work finished, "
      + "departed, stoppage began, stoppage ended, overtime began, overtime ended or remark",
    "4: 'stoppage began' needs a cause",
    "5: only a stoppage has a cause",
    "6: this isn't valid CSV: a row has a different number of cells than the header",
  ]
}

test "a row with half an event is reported, and never skipped" {
  (row, problem) = each(
    (",stoppage began,rain", "'' isn't a date and time"),
    (",,rain", "'' isn't a date and time"),
    ("2026-12-01 08:00,,rain", "'' isn't an event"),
    ("2026-12-01 08:00,,", "'' isn't an event"),
    ("2026-12-01 08:00,stoppage ended,", "'stoppage ended' needs a cause"),
    ("2026-12-01 08:00,work finished,rain", "only a stoppage has a cause"),
    ("2026-12-01 08:00,overtime began,rain", "only a stoppage has a cause"),
  )
  problems = problems_in("time,event,cause\n{row}\n")
  expect problems.size == 1 and problems[0].starts_with("2: {problem}")
}

test "a log needs exactly one column of times" {
  expect problems_in("event\narrived\n")
    == ["1: the columns must be 'time' and 'event', and optionally 'cause' and 'note'"]
  expect problems_in("time,event,Time\n")
    == ["1: this isn't valid CSV: two columns have the same name"]
}

type RowIndex = Int where 0 <= it <= 3

test "a log that's accepted has an entry for each row, wherever quotes stray into its notes" (
  opened: RowIndex,
  closed: RowIndex,
  seed: u64,
) {
  var order = [0, 1, 2, 3], rng = random.new(seed)
  rng.shuffle(edit order)

  events: List<Text> = ["Arrived", "stoppage began", "stoppage  ended", "remark"]
  causes: List<Text> = ["", "rain", "rain", ""]
  var notes: List<Text> = List.filled(4, each("", "hose 6"))
  notes[opened] = "\"{notes[opened]}"
  notes[closed] += "\""

  var rows: List<List<Text>> = [columns]
  for row in 0..4 {
    rows.push(["2026-12-01 0{row}:00", events[row], causes[row], notes[row]])
  }

  lines = rows.map(cells => order.map(column => cells[column]).join(","))
  entries = parse(lines.join(each("\n", "\r\n")), Zone.new_utc(), Causes.new()) catch _ {
    expect opened != closed
    return
  }

  expect entries.map(entry => entry.line) == [2, 3, 4, 5]
}

test "no row is lost in a note, whatever is typed in it and however its line ends" (
  time: Text,
  event: Text,
  seed: u64,
) {
  var order = [0, 1, 2, 3], rng = random.new(seed)
  rng.shuffle(edit order)

  // Each cell is right, or else anything at all that could be between two quotes.
  cells: List<Text> = [
    if rng.below(2) == 0 { "2026-12-01 09:00" } else { time.replace("\"", "") },
    if rng.below(2) == 0 { "berthed" } else { event.replace("\"", "") },
    "",
    "",
  ]
  ditto: List<Text> = ["2026-12-01 08:00", "remark", "", "\""]
  rows: List<List<Text>> = [columns, ditto, cells, ditto]
  lines = rows.map(row => order.map(column => row[column]).join(","))
  line_break = line_breaks[rng.below(line_breaks.size)]
  problems = problems_in("{lines[0]}\n{lines[1..].join(line_break)}\n")
  expect problems == ["2: {broken_note}"]
}

const broken_note =
  "this note has a line break: look for a stray quote, or put the note on one line"

test "a note is refused just when it has a line break, at the line where its row starts" {
  start = "time,event,note\n" + each("2026-12-01 08:00,remark,", ",,")
  note =
    each("the tug|arrived", "agreed on|2026-11-30, by phone", "|2026-12-01 09:00,berthed,", "|")
  expect problems_in("{start}\"{note.replace("|", each(line_breaks))}\"") == ["2: {broken_note}"]
  expect problems_in("time,event,note\n2026-12-01 08:00,remark,\"{note}\"") == []
}

test "the rows after a note with a line break are still checked, at their own lines" {
  expect problems_in("time,event,note\n2026-12-01 08:00,remark,\"a\nb\"\n2026-12-01,berthed,")
    == ["2: {broken_note}", "4: '2026-12-01' isn't a date and time such as 2026-12-24 06:30"]
}

test "overtime is read, and isn't lost in a note" {
  rows = "1970-01-01 00:05,Overtime  Began,\n1970-01-01 00:06,overtime ended,"
  expect parse("time,event,note\n{rows}", Zone.new_utc(), Causes.new()) == [
    Entry { line: 2, time: 5, event: :overtime_began },
    Entry { line: 3, time: 6, event: :overtime_ended },
  ]
  expect problems_in("time,event,note\n1970-01-01 00:04,remark,\"\n{rows}\"")
    == ["2: {broken_note}"]
}
