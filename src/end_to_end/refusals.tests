// Logs and terms that get no statement.
import server/scenarios { run_command }
import ../helpers { least_terms }
import ../main { statement_of }
import ./support { day_in_port, day_with, refusal, with_files }

test "a bad log gives its problems, and no statement" with scenarios {
  log = day_in_port.replace("work finished,", "stoppage began,rain")
  with_files(log, least_terms + "not excused = rain", () => {
    expect run_command("log.csv terms.txt") == refusal(
      "log.csv:3: 'rain' begins here, but never ends\n"
        + "log.csv: the event 'work finished' is missing, and the terms stop the clock by it"
    )
  })
}

test "a stoppage that never ends isn't taken to last until departure" with scenarios {
  log = day_with("2026-03-29 10:00,stoppage began,breakdown\n")
  with_files(log, least_terms + "excused throughout = breakdown", () => {
    expect run_command("log.csv terms.txt")
      == refusal("log.csv:3: 'breakdown' begins here, but never ends")
  })
}

test "a range of times isn't billed as a time in another zone" {
  log = day_in_port.replace("00:00,arrived", "00:00-02:00,arrived")
  expect statement_of(log, least_terms) fails :bad_log(_)
}

test "ditto marks in the notes don't lose the stoppage between them" {
  log = """
    time,event,cause,note
    2026-03-29 00:00,arrived,,by the agent
    2026-03-29 01:00,work started,,"
    2026-03-29 02:00,stoppage began,rain,
    2026-03-29 04:00,stoppage ended,rain,"
    2026-03-29 12:00,work finished,,
    2026-03-29 12:00,departed,,
    """
  expect statement_of(log, least_terms + "excused in laytime = rain") fails :bad_log(_)
}

test "ditto marks don't hide a breakdown that has week dates or lone CRs" with scenarios {
  (date, line_break) = each(("2026-W13-7", "\n"), ("2026-03-29", "\r"))
  log = day_in_port.replace("cause\n", "cause,note\n").replace(",\n", ",,\n")
    + "2026-03-29 09:00,remark,,\"{line_break}"
    + "{date} 10:00,stoppage began,breakdown,{line_break}"
    + "{date} 11:00,stoppage ended,breakdown,\"\n"
  with_files(log, least_terms + "excused throughout = breakdown", () => {
    expect run_command("log.csv terms.txt") == refusal(
      "log.csv:5: this note has a line break: look for a stray quote, or put the note on one line"
    )
  })
}

test "terms that can't start the clock before it stops give no statement" {
  charter = least_terms.replace("at arrived", "at work finished")
  expect statement_of(day_in_port, charter) fails :bad_terms(_)
}

test "a comment after a term doesn't excuse a holiday or a strike" with scenarios {
  line = each(
    "holiday = 2026-03-29 # cancelled",
    "excused throughout = engine failure # not agreed: lock closure, strike",
  )
  with_files(day_in_port, least_terms + line, () => {
    expect run_command("log.csv terms.txt") == refusal(
      "terms.txt:6: this has a # with no digit after it: a comment needs a line of its own"
    )
  })
}

test "an amount that's too large is refused" with scenarios {
  with_files(
    day_in_port,
    least_terms.replace("2400 EUR per day", "90000000000000000 EUR per hour"),
    () => {
      expect run_command("log.csv terms.txt")
        == refusal("terms.txt: at this rate, the amount owed is too large to work out")
    },
  )
}
