// What the tests of the whole program share: files to give it, and ways to read what it prints.
import server/scenarios { CommandResult }
import ../main

// The stock stay, on a Sunday. With nothing excused, it owes 200.00 under `least_terms`.
pub const day_in_port = """
  time,event,cause
  2026-03-29 00:00,arrived,
  2026-03-29 12:00,work finished,
  2026-03-29 12:00,departed,

  """

// The rows start on line 3.
pub fn day_with(rows: Str) -> Text { day_in_port.replace("arrived,\n", "arrived,\n{rows}") }

// Each time is a day of the month and a time of day.
pub fn day_with_stoppage(cause: Str, from: Str, to: Str) -> Text {
  day_with("2026-03-{from},stoppage began,{cause}\n2026-03-{to},stoppage ended,{cause}\n")
}

// The first hour on demurrage has a stoppage, whose two rows may spell its cause differently.
pub fn day_stopped_by(began: Str, ended: Str) -> Text {
  day_with("2026-03-29 10:00,stoppage began,{began}\n2026-03-29 11:00,stoppage ended,{ended}\n")
}

// Each case has a log, its terms and the statement that the owner expects of them.
const case_files = embed "../../test/cases/"

pub fn case_file(name: Str) -> Text {
  (_, contents) = case_files.first_where(file => file.0 == name) else panic("the file is missing")
  contents.utf8_lossy()
}

pub fn with_files(log: [u8], charter: [u8], scene: fn()) {
  scenarios.run(
    main.main,
    autostart: false,
    files: [("log.csv", log), ("terms.txt", charter)],
    scene,
  )
}

pub fn refusal(problems: Str) -> CommandResult {
  CommandResult { exit_code: 1, stderr: "{problems}\ndemurrage: no statement was made\n" }
}

// Returns the lines of one section of the statement, without its title.
pub fn section(text: Str, title: Str) -> List<Text> {
  lines = text.cut_text("\n{title}\n").1 else panic("the section is missing")
  lines.cut_text("\n\n").0.lines().map(line => "{line}")
}

// Returns the last column of each period.
pub fn reasons(text: Str) -> List<Text> {
  rows = section(text, "PERIODS")
  column = rows[0].cut_text("Reason").0.size
  rows[1..rows.size - 1].map(row => "{row[column..]}")
}

pub fn amount_owed(text: Str) -> Int {
  line = text.cut_text("AMOUNT OWED: ").1 else panic("the amount is missing")
  line.cut(' ').0.replace(",", "").replace(".", "").to_int() else panic("that's not an amount")
}
