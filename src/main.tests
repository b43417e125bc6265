// These tests run the real main on a simulated machine.
import random
import unicode
import server/scenarios { CommandResult, run_command, start_command }
import ./helpers { least_terms }
import ./model { Harbor, Voyage }

const example_log: [u8] = embed "../example/log.csv"
const example_terms: [u8] = embed "../example/terms.txt"
const example_statement: [u8] = embed "../example/statement.txt"

fn with_files(log: [u8], charter: [u8], scene: fn()) {
  scenarios.run(main, autostart: false, files: [("log.csv", log), ("terms.txt", charter)], scene)
}

// The stock stay, on a Sunday. With nothing excused, it owes 200.00 under `least_terms`.
const day_in_port = """
  time,event,cause
  2026-03-29 00:00,arrived,
  2026-03-29 12:00,work finished,
  2026-03-29 12:00,departed,

  """

test "prints the example's statement" with scenarios {
  with_files(example_log, example_terms, () => {
    expect run_command("log.csv terms.txt")
      == CommandResult { stdout: example_statement.utf8_lossy() }
  })
}

test "nothing is owed for a stay within laytime" {
  text = build_statement(day_in_port, least_terms.replace("10h", "1d"))
  expect text.contains("Laytime used  12:00  12:00 left\nOn demurrage   0:00\n")
  expect text.contains("AMOUNT OWED: 0.00 EUR\n")
}

test "times show their offsets if the clocks change" {
  text = build_statement(day_in_port, least_terms.replace("UTC", "Europe/Amsterdam"))
  expect text.contains("Sun 2026-03-29 00:00 +01:00  Sun 2026-03-29 11:00 +02:00  counted    10:00")
  expect text.contains("AMOUNT OWED: 100.00 EUR\n")
}

test "a stoppage outside the stay is listed, but changes nothing" {
  rain = "2026-03-29 12:00,stoppage began,rain\n2026-03-29 13:00,stoppage ended,rain\n"
  text = build_statement(day_in_port + rain, least_terms + "excused in laytime = rain")
  expect text.contains("13:00  rain   outside the stay\n")
  expect text.contains("AMOUNT OWED: 200.00 EUR\n")
}

test "a stoppage is outside the stay only if none of it is inside" {
  (from, to, effect) = each(
    ("28 22:00", "29 00:00", "outside the stay"),
    ("28 22:00", "29 00:01", "excused while laytime remains"),
    ("28 22:00", "29 13:00", "excused while laytime remains"),
    ("29 11:59", "29 13:00", "excused while laytime remains"),
  )
  text =
    build_statement(day_with_stoppage("rain", from, to), least_terms + "excused in laytime = rain")
  expect section(text, "STOPPAGES AND HOLIDAYS")[1].ends_with("  rain   {effect}")
}

// The rows start on line 3.
fn day_with(rows: Str) -> Text { day_in_port.replace("arrived,\n", "arrived,\n{rows}") }

// Each time is a day of the month and a time of day.
fn day_with_stoppage(cause: Str, from: Str, to: Str) -> Text {
  day_with("2026-03-{from},stoppage began,{cause}\n2026-03-{to},stoppage ended,{cause}\n")
}

// The first hour on demurrage has a stoppage, whose two rows may spell its cause differently.
fn day_stopped_by(began: Str, ended: Str) -> Text {
  day_with("2026-03-29 10:00,stoppage began,{began}\n2026-03-29 11:00,stoppage ended,{ended}\n")
}

// Returns the last column of each period.
fn reasons(text: Str) -> List<Text> {
  rows = section(text, "PERIODS")
  column = rows[0].cut_text("Reason").0.size
  rows[1..rows.size - 1].map(row => "{row[column..]}")
}

test "rain is the reason with one minute of laytime left, and not with none" {
  charter = least_terms + "excused in laytime = rain"
  expect reasons(build_statement(day_with_stoppage("rain", "29 09:59", "29 11:00"), charter))
    == ["within laytime", "rain", "within laytime", "on demurrage"]
  expect reasons(build_statement(day_with_stoppage("rain", "29 10:00", "29 11:00"), charter))
    == ["within laytime", "on demurrage; rain no longer stops the clock", "on demurrage"]
}

test "the statement names the event that stops the clock" {
  log = day_in_port.replace("12:00,work finished", "09:00,work finished")
  expect reasons(build_statement(log, least_terms))
    == ["within laytime", "clock stopped at work finished"]

  // No time is left after departure, so no period can give that as its reason.
  text = build_statement(log, least_terms + "clock stops = at departed")
  expect reasons(text) == ["within laytime", "on demurrage"]
  expect text.contains("Clock stops   at departed\n")
}

test "the sum under the amount divides by the rate's own unit" {
  (rate, laytime, lines) = each(
    ("95 USD per hour", "10h 10m", "174.17 USD\n110 minutes x 95.00 USD / 60"),
    ("2500.5 EUR per day", "11h 59m", "1.74 EUR\n1 minute x 2,500.50 EUR / 1,440"),
  )
  charter = least_terms.replace("2400 EUR per day", rate).replace("10h", laytime)
  expect build_statement(day_in_port, charter)
    .ends_with("\nAMOUNT OWED: {lines}, rounded to two decimals with a half going up\n")
}

test "a bad log gives its problems, and no statement" with scenarios {
  log = day_in_port.replace("work finished,", "stoppage began,rain")
  with_files(log, least_terms + "not excused = rain", () => {
    expect run_command("log.csv terms.txt") == refusal(
      "log.csv:3: 'rain' begins here, but never ends\n"
        + "log.csv: the event 'work finished' is missing, and the terms stop the clock by it"
    )
  })
}

test "a control character in a file never reaches the terminal" with scenarios {
  with_files(day_in_port, least_terms + "holiday = \u{1b}[2J\rx", () => {
    result = run_command("log.csv terms.txt")
    expect result.exit_code == 1 and result.stdout == ""
    expect result.stderr.starts_with("terms.txt:6: '\u{fffd}[2J\u{fffd}x' isn't one holiday")
  })
}

test "an amount that's too large is refused" with scenarios {
  with_files(
    day_in_port,
    least_terms.replace("2400 EUR per day", "90000000000000000 EUR per hour"),
    () => {
      expect run_command("log.csv terms.txt")
        == refusal("terms.txt: at this rate, the amount owed is too large to work out")
    },
  )
}

test "a file that can't be read, or a wrong command line, exits with 2" with scenarios {
  with_files(example_log, example_terms, () => {
    expect run_command("log.csv x")
      == CommandResult { exit_code: 2, stderr: "demurrage: \"x\": no such file or folder\n" }
    expect run_command("missing.csv terms.txt") == CommandResult {
      exit_code: 2,
      stderr: "demurrage: \"missing.csv\": no such file or folder\n",
    }

    expect run_command("log.csv").exit_code == 2
    expect run_command("--help").stdout.contains("usage")
  })
}

test "a reader that goes away ends the tool with 141" with scenarios {
  with_files(example_log, example_terms, () => {
    process = start_command("log.csv terms.txt")
    process.close_output()
    expect process.wait_for_exit(1m) == 141
  })
}

// Steps of five hours from Saturday 2026-12-05 00:00. There are few, so that events often coincide.
type Step = Int where 0 <= it <= 14

fn written(hour: Int) -> Text {
  "2026-12-{(5 + hour / 24).zero_pad(2)} {(hour % 24).zero_pad(2)}:00"
}

// Returns the lines of one section of the statement, without its title.
fn section(text: Str, title: Str) -> List<Text> {
  lines = text.cut_text("\n{title}\n").1 else panic("the section is missing")
  lines.cut_text("\n\n").0.lines().map(line => "{line}")
}

test "the other party can check every printed line against the log" (
  milestones: [Step; 4],
  spans: [[Step; 2]; 3],
  allowance: Step,
) {
  [arrived, notice, finished, departed] = milestones.sorted().map(step => step * 5) else {
    panic("there are four")
  }

  var log = "time,event,cause\n{written(departed)},departed,\n{written(arrived)},arrived,\n"
    + "{written(notice)},notice given,\n{written(finished)},work finished,\n"
  hours = spans.map(span => (min(span[0], span[1]) * 5, max(span[0], span[1]) * 5))
  for index, cause in ["rain", "breakdown", "no trucks"] {
    log += "{written(hours[index].0)},stoppage began,{cause}\n"
    log += "{written(hours[index].1)},stoppage ended,{cause}\n"
  }

  charter = least_terms
      .replace("10h", "{allowance}h")
      .replace("at arrived", "2h after notice given")
    + "holiday = every Sunday\nexcused in laytime = rain\nexcused throughout = breakdown\n"
    + "not excused = no trucks"
  text = build_statement(log, charter)

  rows = section(text, "PERIODS")
  var hour = arrived, counted = 0
  for row in rows[1..rows.size - 1] {
    [_, _, from_day, from_time, _, to_day, to_time, status, length, ..] = row.words().list() else {
      panic("the row is too short")
    }

    expect "{from_day} {from_time}" == written(hour)
    for _ in 0..(length.strip_suffix(":00")?.to_int() else panic("that's not whole hours")) {
      in_force = hours.map(((from, to)) => from <= hour < to)
      has_laytime = counted < allowance
      is_excused = not (notice + 2 <= hour < finished)
        or in_force[1]
        or (has_laytime and (in_force[0] or 24 <= hour < 48))
      expect status == if is_excused { "excused" } else { "counted" }

      // A length ends where its column's heading does.
      column = if is_excused { "Excused" } else if has_laytime { "Laytime" } else { "Demurrage" }
      expect row[..rows[0].cut_text(column).0.size + column.size].ends_with(" {length}")
      if not is_excused { counted += 1 }
      hour += 1
    }

    expect "{to_day} {to_time}" == written(hour)
  }

  expect hour == departed
  (used, over) = (min(counted, allowance), max(counted - allowance, 0))
  excused = departed - arrived - counted
  expect rows[rows.size - 1].words().list().join(" ") == "Total {used}:00 {over}:00 {excused}:00"
  expect section(text, "TOTALS").map(line => "{line.words().get(2) else "missing"}")
    == [departed - arrived, excused, counted, used, over].map(total => "{total}:00")
  expect text.contains("AMOUNT OWED: {(over * 100).with_commas()}.00 EUR\n")
}

fn shuffled_log(take rows: List<Text>, seed: u64) -> Text {
  var rng = random.new(seed)
  rng.shuffle(edit rows)
  "time,event,cause\n{rows.join("\n")}\n"
}

test "the whole statement is the one that a model works out a minute at a time" (
  harbor: Harbor,
  seed: u64,
) {
  voyage = Voyage.new(harbor, seed)
  text = build_statement(shuffled_log(voyage.log_rows(), seed), voyage.terms_text())
  expect text == voyage.statement()
}

test "the whole statement is the model's under a charter with working hours too" (
  harbor: Harbor,
  seed: u64,
) {
  voyage = Voyage.new(harbor, seed).with_working_hours(seed)
  text = build_statement(shuffled_log(voyage.log_rows(), seed), voyage.terms_text())
  expect text == voyage.statement()
}

test "the whole statement is the model's with charges too" (harbor: Harbor, seed: u64) {
  voyage = Voyage.new(harbor, seed).with_working_hours(seed)
  log = shuffled_log(voyage.log_rows(), seed)
  expect build_statement(log, voyage.terms_text(), shows_charges: true)
    == voyage.statement(with_charges: true)
}

test "a stoppage that began before the clocks changed brings the offsets with it" {
  log = day_with_stoppage("rain", "29 01:00", "29 05:00").replace("00:00,arrived", "04:00,arrived")
  text = build_statement(log, least_terms.replace("UTC", "Europe/Amsterdam") + "not excused = rain")
  expect text.contains("Sun 2026-03-29 01:00 +01:00  Sun 2026-03-29 05:00 +02:00  rain")
}

test "losing or repeating a row never gives a statement, unless it's one that nothing needs" (
  harbor: Harbor,
  seed: u64,
) {
  voyage = Voyage.new(harbor, seed)
  (rows, charter) = (voyage.log_rows(), voyage.terms_text())
  for index, row in rows {
    expect build_statement(shuffled_log(rows + [row], seed), charter) fails :bad_log(_)

    var fewer = copy rows
    fewer.remove(index)
    event = row.split(',').list()[1]
    if event is "notice given" | "berthed" | "work started" | "work finished"
        and not charter.contains(event) {
      expect build_statement(shuffled_log(fewer, seed), charter).cut_text("STOPPAGES").1
        == voyage.statement().cut_text("STOPPAGES").1
    } else {
      expect build_statement(shuffled_log(fewer, seed), charter) fails :bad_log(_)
    }
  }
}

test "losing or repeating a row of overtime, or of the work around it, never gives a statement" (
  harbor: Harbor,
  seed: u64,
) {
  voyage = Voyage.new(harbor, seed).with_working_hours(seed)
  (rows, charter) = (voyage.log_rows(), voyage.terms_text())
  if not rows.any(row => row.contains("overtime")) { return }
  for index, row in rows {
    if not (row.contains("overtime") or row.contains("work")) { continue }
    var fewer = copy rows
    fewer.remove(index)
    expect build_statement(shuffled_log(fewer, seed), charter) fails :bad_log(_)
    expect build_statement(shuffled_log(rows + [row], seed), charter) fails :bad_log(_)
  }
}

fn amount_owed(text: Str) -> Int {
  line = text.cut_text("AMOUNT OWED: ").1 else panic("the amount is missing")
  line.cut(' ').0.replace(",", "").replace(".", "").to_int() else panic("that's not an amount")
}

test "logging overtime never lowers the bill, and changes nothing if it's excused" (
  harbor: Harbor,
  seed: u64,
) {
  voyage = Voyage.new(harbor, seed).with_working_hours(seed)
  (rows, charter) = (voyage.log_rows(), voyage.terms_text())
  worked = build_statement(shuffled_log(rows, seed), charter)
  idle =
    build_statement(shuffled_log(rows.filter(row => not row.contains("overtime")), seed), charter)
  expect amount_owed(worked) >= amount_owed(idle)
  if not charter.contains("overtime = counts") { expect worked == idle }
}

test "a range of times isn't billed as a time in another zone" {
  log = day_in_port.replace("00:00,arrived", "00:00-02:00,arrived")
  expect build_statement(log, least_terms) fails :bad_log(_)
}

test "ditto marks in the notes don't lose the stoppage between them" {
  log = """
    time,event,cause,note
    2026-03-29 00:00,arrived,,by the agent
    2026-03-29 01:00,work started,,"
    2026-03-29 02:00,stoppage began,rain,
    2026-03-29 04:00,stoppage ended,rain,"
    2026-03-29 12:00,work finished,,
    2026-03-29 12:00,departed,,
    """
  expect build_statement(log, least_terms + "excused in laytime = rain") fails :bad_log(_)
}

test "terms that can't start the clock before it stops give no statement" {
  charter = least_terms.replace("at arrived", "at work finished")
  expect build_statement(day_in_port, charter) fails :bad_terms(_)
}

test "EST isn't taken for a port whose clocks never change" {
  log = day_in_port.replace("03-29", "03-08")  // New York's clocks go forward that night.
  expect build_statement(log, least_terms.replace("UTC", "America/New_York"))
    .contains("AMOUNT OWED: 100.00 EUR\n")
  expect build_statement(log, least_terms.replace("UTC", "EST")) fails :bad_terms(_)
}

test "a cause is the same whether its accent is one character or two" {
  log = day_with_stoppage("gre\u{300}ve", "29 01:00", "29 02:00")
  charter = least_terms + "excused throughout = gr\u{e8}ve\n"
  expect build_statement(log, charter).contains("AMOUNT OWED: 100.00 EUR\n")
  expect build_statement(log, charter + "not excused = gre\u{300}ve") fails :bad_terms(_)
}

test "being rained off doesn't stop the clock on demurrage" {
  log = day_with_stoppage("rained off", "29 10:00", "29 12:00")
  expect build_statement(log, least_terms + "excused throughout = rained off") fails :bad_terms(_)
}

// Each case has a log, its terms and the statement that the owner expects of them.
const case_files = embed "../test/cases/"

fn case_file(name: Str) -> Text {
  (_, contents) = case_files.first_where(file => file.0 == name) else panic("the file is missing")
  contents.utf8_lossy()
}

test "prints each case's statement" with scenarios {
  name = each(
    "weekend",
    "nights_and_dates",
    "repeated_hour",
    "overtime_excused",
    "overtime_counts",
    "office_hours",
    "rain_on_demurrage",
    "sunday_afternoon",
    "clocks_back_over_midnight",
    "turkish_causes",
    "rain_in_a_breakdown",
    "clock_never_starts",
    "stoppages_past_the_stay",
    "overtime_at_easter",
  )
  with_files(case_file("{name}.csv"), case_file("{name}.terms"), () => {
    expect run_command("log.csv terms.txt")
      == CommandResult { stdout: case_file("{name}.statement") }
  })
}

test "time off that ends before it starts gives no statement" with scenarios {
  charter = least_terms + "time off = 2027-01-11 08:00 to 2027-01-09 12:00\n"
  with_files(case_file("weekend.csv"), charter, () => {
    expect run_command("log.csv terms.txt")
      == refusal("terms.txt:6: '2027-01-11 08:00 to 2027-01-09 12:00' doesn't end after it starts")
  })
}

test "overtime that the terms don't provide for gives no statement" with scenarios {
  charter = case_file("overtime_excused.terms").replace("overtime = excused\n", "")
  with_files(case_file("overtime_excused.csv"), charter, () => {
    expect run_command("log.csv terms.txt") == refusal(
      "log.csv:4: the log has overtime, so the terms need 'overtime = excused' or "
        + "'overtime = counts'"
    )
  })
}

test "a logged stoppage is never cut, or taken for overtime, whatever it's called" {
  cause = each("holiday", "overtime", "time off (daily 00:00 to 12:00)")
  log = day_with_stoppage(cause, "29 01:00", "29 02:00")
    + "2026-03-29 00:00,work started,\n"
    + "2026-03-29 00:00,overtime began,\n2026-03-29 12:00,overtime ended,\n"
  charter = least_terms
    + "holiday = 2026-03-29\ntime off = daily 00:00 to 12:00\n"
    + "overtime = counts\nexcused in laytime = {cause}"
  expect build_statement(log, charter).contains("AMOUNT OWED: 100.00 EUR\n")
}

// Notice is given at 01:00 on a Sunday. Work goes on, as overtime, from 02:00 to departure at noon.
fn with_notice(more_terms: Str) -> Text {
  log = day_in_port
    + "2026-03-29 01:00,notice given,\n2026-03-29 02:00,work started,\n"
    + "2026-03-29 02:00,overtime began,\n2026-03-29 12:00,overtime ended,\n"
  charter = least_terms.replace("10h", "0m").replace("at arrived", "1h after notice given")
  build_statement(log, "{charter}overtime = counts\n{more_terms}")
}

test "notice waits for office hours, and for time off to end even if it's worked" {
  (more_terms, took_effect, owed) = each(
    ("time off = daily 00:00 to 05:00", "", "1,000"),
    ("office hours = Sunday 01:00 to 01:01", "", "1,000"),
    ("office hours = Sunday 02:00 to 17:00", "02:00", "900"),
    ("office hours = Sunday 02:00 to 17:00\ntime off = daily 00:00 to 05:00", "05:00", "600"),
    ("office hours = Sunday 11:59 to 17:00", "11:59", "0"),
    ("office hours = Sunday 12:00 to 17:00", "", "0"),
    ("office hours = Sunday 00:00 to 01:00", "", "0"),
    ("office hours = Sunday 00:00 to 24:00\nholiday = every Sunday", "", "0"),
  )
  text = with_notice(more_terms)
  expect text.contains("AMOUNT OWED: {owed}.00 EUR\n")
  if took_effect.is_empty() {
    expect not text.contains("took effect")
  } else {
    expect section(text, "EVENTS")[3] == "Sun 2026-03-29 {took_effect}  notice took effect"
  }
}

test "the heading shows office hours and then overtime" {
  text = with_notice("office hours = sunday 02:00 to 17:00\noffice hours = Monday 08:00 to 12:00")
  expect text.contains(
    "Clock stops   at work finished\n"
      + "Office hours  Sunday 02:00 to 17:00, Monday 08:00 to 12:00\nOvertime      counts\n\n"
  )
}

test "prints each case's charges, wherever the option comes" with scenarios {
  name = each(
    "rain_on_demurrage",
    "hourly_overtime",
    "no_demurrage",
    "rounded",
    "zero_rate",
    "millions",
    "equal_periods",
  )
  with_files(case_file("{name}.csv"), case_file("{name}.terms"), () => {
    expected = CommandResult { stdout: case_file("{name}.charges") }
    expect run_command("--charges log.csv terms.txt") == expected
    expect run_command("log.csv --charges terms.txt") == expected
    expect run_command("log.csv terms.txt --charges") == expected
  })
}

test "files are refused in the same way with --charges" with scenarios {
  (log, charter) = (case_file("rounded.csv"), case_file("rounded.terms"))
  (given_log, given_terms, problem) = each(
    (log.replace("2027-01-13 03:10,work finished,\n", ""), charter, "'work finished' is missing"),
    (log, charter.replace("per day", "per week"), "terms.txt:4: "),
    (log, charter.replace("2500.00 EUR per day", "90000000000000000 EUR per hour"), "too large"),
  )
  with_files(given_log, given_terms, () => {
    result = run_command("--charges log.csv terms.txt")
    expect result.exit_code == 1 and result.stdout == "" and result.stderr.contains(problem)
    expect result == run_command("log.csv terms.txt")
  })
}

test "the help describes --charges" with scenarios {
  with_files(example_log, example_terms, () => {
    lines = run_command("--help").stdout.lines()
    expect lines.any(line => line.contains("--charges") and line.contains("what each period"))
  })
}

test "the charges add up to the amount owed, even where their nearest cents wouldn't" {
  log = day_with_stoppage("rain", "29 11:58", "29 11:59")
  charter = least_terms.replace("10h", "11h 57m").replace("2400", "1000") + "not excused = rain"
  text = build_statement(log, charter, shows_charges: true)
  expect section(text, "PERIODS").map(row => "{row[49..]}") == [
    "Status   Laytime  Demurrage  Excused  Charge (EUR)  Reason",
    "counted    11:57                                    within laytime",
    "counted                0:01                   0.70  on demurrage",
    "counted                0:01                   0.69  on demurrage; rain isn't excused",
    "counted                0:01                   0.69  on demurrage",
    "Total      11:57       0:03     0:00          2.08",
  ]
  expect text.contains("AMOUNT OWED: 2.08 EUR\n")
}

test "a stay of no length has no periods, and a total charge of nothing" {
  text = build_statement(day_in_port.replace("12:00", "00:00"), least_terms, shows_charges: true)
  expect section(text, "PERIODS") == [
    "No.  From  To  Status  Laytime  Demurrage  Excused  Charge (EUR)  Reason",
    "               Total      0:00       0:00     0:00          0.00",
  ]
}

fn refusal(problems: Str) -> CommandResult {
  CommandResult { exit_code: 1, stderr: "{problems}\ndemurrage: no statement was made\n" }
}

test "ditto marks don't hide a breakdown that has week dates or lone CRs" with scenarios {
  (date, line_break) = each(("2026-W13-7", "\n"), ("2026-03-29", "\r"))
  log = day_in_port.replace("cause\n", "cause,note\n").replace(",\n", ",,\n")
    + "2026-03-29 09:00,remark,,\"{line_break}"
    + "{date} 10:00,stoppage began,breakdown,{line_break}"
    + "{date} 11:00,stoppage ended,breakdown,\"\n"
  with_files(log, least_terms + "excused throughout = breakdown", () => {
    expect run_command("log.csv terms.txt") == refusal(
      "log.csv:5: this note has a line break: look for a stray quote, or put the note on one line"
    )
  })
}

test "a comment after a term doesn't excuse a holiday or a strike" with scenarios {
  line = each(
    "holiday = 2026-03-29 # cancelled",
    "excused throughout = engine failure # not agreed: lock closure, strike",
  )
  with_files(day_in_port, least_terms + line, () => {
    expect run_command("log.csv terms.txt") == refusal(
      "terms.txt:6: this has a # with no digit after it: a comment needs a line of its own"
    )
  })
}

test "Sunday afternoon off doesn't excuse the rest of the week" with scenarios {
  with_files(day_in_port, least_terms + "time off = Sunday 12:00 to Sunday 00:00", () => {
    expect run_command("log.csv terms.txt") == refusal(
      "terms.txt:6: 'Sunday 12:00 to Sunday 00:00' names one day, but doesn't end after it starts: "
        + "the end of a day is 24:00"
    )
  })
}

test "Saturday's holiday isn't listed for a barge that comes after Sunday first began" {
  log = "time,event\n2010-11-06 23:45-03:30,arrived\n2010-11-07 02:00,departed\n"
  charter = case_file("clocks_back_over_midnight.terms").replace("Sunday", "Saturday")
  expect section(build_statement(log, charter), "STOPPAGES AND HOLIDAYS") == ["none"]
}

test "a Turkish İ or ı doesn't hide a repeated cause, or weather" with scenarios {
  weather = "can only be excused in laytime: weather and holidays count on demurrage"
  (lines, problem) = each(
    ("excused throughout = TAMİR\nnot excused = tamir", "7: 'tamir' is listed twice"),
    ("excused throughout = ARIZA\nnot excused = arıza", "7: 'arıza' is listed twice"),
    ("excused throughout = RAİN", "6: 'rain' {weather}"),
    ("excused throughout = raın", "6: 'raın' {weather}"),
  )
  with_files(day_stopped_by("TAMİR", "TAMİR"), least_terms + lines, () => {
    expect run_command("log.csv terms.txt") == refusal("terms.txt:{problem}")
  })
}

// Gives the text in capitals and in lower case, by the usual rules and by Turkish ones.
fn in_each_case(text: Str) -> List<Text> {
  [
    unicode.upper(text),
    unicode.lower(text),
    unicode.upper(text.replace("i", "İ")),
    unicode.lower(text.replace("I", "ı").replace("İ", "i")),
  ]
}

test "a cause is the same in any case, whichever of Unicode's letters it has, apart from ß" {
  for code in 0..0x2_0000 {
    letter = Char.of(u32(code)) else continue
    if in_each_case("{letter}").all(other => other == "{letter}") or letter == 'ß' { continue }

    // Sigma has a form for the end of a word, and an accent may follow any letter.
    cause = unicode.nfd("{letter}\u{323}") + "x{letter}"
    charter = least_terms + "excused throughout = {cause}\n"
    expected = build_statement(day_stopped_by(cause, cause), charter)
    expect amount_owed(expected) == 100_00
    for other in Set.of(in_each_case(cause)) {
      expect build_statement(day_stopped_by(other, cause), charter) == expected
      expect build_statement(day_in_port, "{charter}not excused = {other}") fails :bad_terms(_)
    }
  }
}

fn with_any_i(text: Str, edit rng: random.Rng) -> Text {
  var typed = ""
  for letter in text.chars {
    typed += if letter == 'i' { ["I", "i", "İ", "ı", "I\u{307}"][rng.below(5)] } else { "{letter}" }
  }

  typed
}

test "I, i, İ and ı are one letter wherever case doesn't matter" (harbor: Harbor, seed: u64) {
  voyage = Voyage.new(harbor, seed).with_working_hours(seed)
  var rng = random.new(seed)
  log = with_any_i(shuffled_log(voyage.log_rows(), seed), edit rng)
  charter = with_any_i(voyage.terms_text().replace(harbor.zone_name, "ZONE"), edit rng)
  text = build_statement(log, charter.replace("ZONE", harbor.zone_name))
  expect text.replace("ı", "i") == voyage.statement()
}

test "a cause is printed as the terms spell it, in lower case" {
  (listed, logged, printed) = each(
    ("TAMİR", "tamır", "tamir"),
    ("ARIZA", "arıza", "ariza"),
    ("Arıza", "ARİZA", "arıza"),
    ("ΠΑΓΟΣ", "παγοσ", "παγος"),
  )
  text = build_statement(day_stopped_by(logged, logged), least_terms + "not excused = {listed}")
  expect section(text, "STOPPAGES AND HOLIDAYS")[1].contains("  {printed}  ")
  expect reasons(text).has("on demurrage; {printed} isn't excused")
}

test "a name that isn't known is reported once, as its file spells it" with scenarios {
  (log, more_terms, problem) = each(
    (day_stopped_by("Yağış", "YAĞIŞ"), "", "log.csv:3: the terms don't list 'yağış' as "),
    (day_with("2026-03-29 10:00,Varış,\n"), "", "log.csv:3: 'varış' isn't an event"),
    (day_in_port, "Alıcı = Maas", "terms.txt:6: 'alıcı' isn't a term"),
  )
  with_files(log, least_terms + more_terms, () => {
    result = run_command("log.csv terms.txt")
    expect result.exit_code == 1 and result.stderr.lines().size == 2
    expect result.stderr.starts_with(problem)
  })
}

test "a cause in capitals that drop its accent is another cause" with scenarios {
  charter = least_terms + "excused throughout = βλάβη"
  with_files(day_stopped_by("ΒΛΑΒΗ", "ΒΛΑΒΗ"), charter, () => {
    expect run_command("log.csv terms.txt") == refusal(
      "log.csv:3: the terms don't list 'βλαβη' as excused in laytime, excused throughout or not excused"
    )
  })
}

test "a stoppage that never ends isn't taken to last until departure" with scenarios {
  log = day_with("2026-03-29 10:00,stoppage began,breakdown\n")
  with_files(log, least_terms + "excused throughout = breakdown", () => {
    expect run_command("log.csv terms.txt")
      == refusal("log.csv:3: 'breakdown' begins here, but never ends")
  })
}
