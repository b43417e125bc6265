// The column that --charges adds.
import server/scenarios { CommandResult, run_command }
import ../helpers { least_terms }
import ../main { statement_of }
import ./support { case_file, day_in_port, day_with_stoppage, section, with_files }

test "prints each case's charges, wherever the option comes" with scenarios {
  name = each(
    "rain_on_demurrage",
    "hourly_overtime",
    "no_demurrage",
    "rounded",
    "zero_rate",
    "millions",
    "equal_periods",
  )
  with_files(case_file("{name}.csv"), case_file("{name}.terms"), () => {
    expected = CommandResult { stdout: case_file("{name}.charges") }
    expect run_command("--charges log.csv terms.txt") == expected
    expect run_command("log.csv --charges terms.txt") == expected
    expect run_command("log.csv terms.txt --charges") == expected
  })
}

test "the charges add up to the amount owed, even where their nearest cents wouldn't" {
  log = day_with_stoppage("rain", "29 11:58", "29 11:59")
  charter = least_terms.replace("10h", "11h 57m").replace("2400", "1000") + "not excused = rain"
  text = statement_of(log, charter, shows_charges: true)
  expect section(text, "PERIODS").map(row => "{row[49..]}") == [
    "Status   Laytime  Demurrage  Excused  Charge (EUR)  Reason",
    "counted    11:57                                    within laytime",
    "counted                0:01                   0.70  on demurrage",
    "counted                0:01                   0.69  on demurrage; rain isn't excused",
    "counted                0:01                   0.69  on demurrage",
    "Total      11:57       0:03     0:00          2.08",
  ]
  expect text.contains("AMOUNT OWED: 2.08 EUR\n")
}

test "a stay of no length has no periods, and a total charge of nothing" {
  text = statement_of(day_in_port.replace("12:00", "00:00"), least_terms, shows_charges: true)
  expect section(text, "PERIODS") == [
    "No.  From  To  Status  Laytime  Demurrage  Excused  Charge (EUR)  Reason",
    "               Total      0:00       0:00     0:00          0.00",
  ]
}

test "files are refused in the same way with --charges" with scenarios {
  (log, charter) = (case_file("rounded.csv"), case_file("rounded.terms"))
  (given_log, given_terms, problem) = each(
    (log.replace("2027-01-13 03:10,work finished,\n", ""), charter, "'work finished' is missing"),
    (log, charter.replace("per day", "per week"), "terms.txt:4: "),
    (log, charter.replace("2500.00 EUR per day", "90000000000000000 EUR per hour"), "too large"),
  )
  with_files(given_log, given_terms, () => {
    result = run_command("--charges log.csv terms.txt")
    expect result.exit_code == 1 and result.stdout == "" and result.stderr.contains(problem)
    expect result == run_command("log.csv terms.txt")
  })
}
