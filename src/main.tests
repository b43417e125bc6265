// These tests run the real main on a simulated machine.
import server/scenarios { CommandResult, run_command, start_command }
import ./helpers { least_terms }

const example_log: [u8] = embed "../example/log.csv"
const example_terms: [u8] = embed "../example/terms.txt"
const example_statement: [u8] = embed "../example/statement.txt"

fn with_files(log: [u8], charter: [u8], scene: fn()) {
  scenarios.run(main, autostart: false, files: [("log.csv", log), ("terms.txt", charter)], scene)
}

const day_in_port = """
  time,event,cause
  2026-03-29 00:00,arrived,
  2026-03-29 12:00,work finished,
  2026-03-29 12:00,departed,

  """

test "prints the example's statement" with scenarios {
  with_files(example_log, example_terms, () => {
    expect run_command("log.csv terms.txt")
      == CommandResult { stdout: example_statement.utf8_lossy() }
  })
}

test "nothing is owed for a stay within laytime" {
  text = build_statement(day_in_port, least_terms.replace("10h", "1d"))
  expect text.contains("Laytime used  12:00  12:00 left\nOn demurrage   0:00\n")
  expect text.contains("AMOUNT OWED: 0.00 EUR\n")
}

test "times show their offsets if the clocks change" {
  text = build_statement(day_in_port, least_terms.replace("UTC", "Europe/Amsterdam"))
  expect text.contains("Sun 2026-03-29 00:00 +01:00  Sun 2026-03-29 11:00 +02:00  counted    10:00")
  expect text.contains("AMOUNT OWED: 100.00 EUR\n")
}

test "a stoppage outside the stay is listed, but changes nothing" {
  rain = "2026-03-29 12:00,stoppage began,rain\n2026-03-29 13:00,stoppage ended,rain\n"
  text = build_statement(day_in_port + rain, least_terms + "excused in laytime = rain")
  expect text.contains("13:00  rain   outside the stay\n")
  expect text.contains("AMOUNT OWED: 200.00 EUR\n")
}

test "a bad log gives its problems, and no statement" with scenarios {
  log = day_in_port.replace("work finished,", "stoppage began,rain")
  with_files(log, least_terms + "not excused = rain", () => {
    expect run_command("log.csv terms.txt") == CommandResult {
      exit_code: 1,
      stderr: """
        log.csv:3: 'rain' begins here, but never ends
        log.csv: the event 'work finished' is missing, and the terms stop the clock by it
        demurrage: no statement was made

        """,
    }
  })
}

test "an amount that's too large is refused" with scenarios {
  with_files(
    day_in_port,
    least_terms.replace("2400 EUR per day", "90000000000000000 EUR per hour"),
    () => {
      expect run_command("log.csv terms.txt") == CommandResult {
        exit_code: 1,
        stderr: "terms.txt: at this rate, the amount owed is too large to work out\n"
          + "demurrage: no statement was made\n",
      }
    },
  )
}

test "a file that can't be read, or a wrong command line, exits with 2" with scenarios {
  with_files(example_log, example_terms, () => {
    expect run_command("log.csv x")
      == CommandResult { exit_code: 2, stderr: "demurrage: \"x\": no such file or folder\n" }
    expect run_command("log.csv").exit_code == 2
    expect run_command("--help").stdout.contains("usage")
  })
}

test "a reader that goes away ends the tool with 141" with scenarios {
  with_files(example_log, example_terms, () => {
    process = start_command("log.csv terms.txt")
    process.close_output()
    expect process.wait_for_exit(1m) == 141
  })
}
