// These tests run the real main on a simulated machine. Those on one subject are in end_to_end/.
import server/scenarios { CommandResult, run_command, start_command }
import ./helpers { least_terms }
import ./end_to_end/support { case_file, day_in_port, with_files }

// Lets the tests in end_to_end/ make a statement without starting a machine.
pub fn statement_of(log: Str, charter: Str, shows_charges: Bool = false) -> Text {
  build_statement(log, charter, shows_charges)
}

const example_log: [u8] = embed "../example/log.csv"
const example_terms: [u8] = embed "../example/terms.txt"
const example_statement: [u8] = embed "../example/statement.txt"

test "prints the example's statement" with scenarios {
  with_files(example_log, example_terms, () => {
    expect run_command("log.csv terms.txt")
      == CommandResult { stdout: example_statement.utf8_lossy() }
  })
}

test "prints each case's statement" with scenarios {
  name = each(
    "weekend",
    "nights_and_dates",
    "repeated_hour",
    "overtime_excused",
    "overtime_counts",
    "office_hours",
    "rain_on_demurrage",
    "sunday_afternoon",
    "clocks_back_over_midnight",
    "turkish_causes",
    "rain_in_a_breakdown",
    "clock_never_starts",
    "stoppages_past_the_stay",
    "overtime_at_easter",
  )
  with_files(case_file("{name}.csv"), case_file("{name}.terms"), () => {
    expect run_command("log.csv terms.txt")
      == CommandResult { stdout: case_file("{name}.statement") }
  })
}

test "a file that can't be read, or a wrong command line, exits with 2" with scenarios {
  with_files(example_log, example_terms, () => {
    expect run_command("log.csv x")
      == CommandResult { exit_code: 2, stderr: "demurrage: \"x\": no such file or folder\n" }
    expect run_command("missing.csv terms.txt") == CommandResult {
      exit_code: 2,
      stderr: "demurrage: \"missing.csv\": no such file or folder\n",
    }

    expect run_command("log.csv").exit_code == 2
    expect run_command("--help").stdout.contains("usage")
  })
}

test "the help describes --charges" with scenarios {
  with_files(example_log, example_terms, () => {
    lines = run_command("--help").stdout.lines()
    expect lines.any(line => line.contains("--charges") and line.contains("what each period"))
  })
}

test "a control character in a file never reaches the terminal" with scenarios {
  with_files(day_in_port, least_terms + "holiday = \u{1b}[2J\rx", () => {
    result = run_command("log.csv terms.txt")
    expect result.exit_code == 1 and result.stdout == ""
    expect result.stderr.starts_with("terms.txt:6: '\u{fffd}[2J\u{fffd}x' isn't one holiday")
  })
}

test "a reader that goes away ends the tool with 141" with scenarios {
  with_files(example_log, example_terms, () => {
    process = start_command("log.csv terms.txt")
    process.close_output()
    expect process.wait_for_exit(1m) == 141
  })
}
