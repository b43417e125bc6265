// Time off, overtime and office hours.
import server/scenarios { run_command }
import ../helpers { least_terms }
import ../main { statement_of }
import ./support { case_file, day_in_port, day_with_stoppage, refusal, section, with_files }

test "time off that ends before it starts gives no statement" with scenarios {
  charter = least_terms + "time off = 2027-01-11 08:00 to 2027-01-09 12:00\n"
  with_files(case_file("weekend.csv"), charter, () => {
    expect run_command("log.csv terms.txt")
      == refusal("terms.txt:6: '2027-01-11 08:00 to 2027-01-09 12:00' doesn't end after it starts")
  })
}

test "Sunday afternoon off doesn't excuse the rest of the week" with scenarios {
  with_files(day_in_port, least_terms + "time off = Sunday 12:00 to Sunday 00:00", () => {
    expect run_command("log.csv terms.txt") == refusal(
      "terms.txt:6: 'Sunday 12:00 to Sunday 00:00' names one day, but doesn't end after it starts: "
        + "the end of a day is 24:00"
    )
  })
}

test "overtime that the terms don't provide for gives no statement" with scenarios {
  charter = case_file("overtime_excused.terms").replace("overtime = excused\n", "")
  with_files(case_file("overtime_excused.csv"), charter, () => {
    expect run_command("log.csv terms.txt") == refusal(
      "log.csv:4: the log has overtime, so the terms need 'overtime = excused' or "
        + "'overtime = counts'"
    )
  })
}

test "a logged stoppage is never cut, or taken for overtime, whatever it's called" {
  cause = each("holiday", "overtime", "time off (daily 00:00 to 12:00)")
  log = day_with_stoppage(cause, "29 01:00", "29 02:00")
    + "2026-03-29 00:00,work started,\n"
    + "2026-03-29 00:00,overtime began,\n2026-03-29 12:00,overtime ended,\n"
  charter = least_terms
    + "holiday = 2026-03-29\ntime off = daily 00:00 to 12:00\n"
    + "overtime = counts\nexcused in laytime = {cause}"
  expect statement_of(log, charter).contains("AMOUNT OWED: 100.00 EUR\n")
}

// Notice is given at 01:00 on a Sunday. Work goes on, as overtime, from 02:00 to departure at noon.
fn with_notice(more_terms: Str) -> Text {
  log = day_in_port
    + "2026-03-29 01:00,notice given,\n2026-03-29 02:00,work started,\n"
    + "2026-03-29 02:00,overtime began,\n2026-03-29 12:00,overtime ended,\n"
  charter = least_terms.replace("10h", "0m").replace("at arrived", "1h after notice given")
  statement_of(log, "{charter}overtime = counts\n{more_terms}")
}

test "notice waits for office hours, and for time off to end even if it's worked" {
  (more_terms, took_effect, owed) = each(
    ("time off = daily 00:00 to 05:00", "", "1,000"),
    ("office hours = Sunday 01:00 to 01:01", "", "1,000"),
    ("office hours = Sunday 02:00 to 17:00", "02:00", "900"),
    ("office hours = Sunday 02:00 to 17:00\ntime off = daily 00:00 to 05:00", "05:00", "600"),
    ("office hours = Sunday 11:59 to 17:00", "11:59", "0"),
    ("office hours = Sunday 12:00 to 17:00", "", "0"),
    ("office hours = Sunday 00:00 to 01:00", "", "0"),
    ("office hours = Sunday 00:00 to 24:00\nholiday = every Sunday", "", "0"),
  )
  text = with_notice(more_terms)
  expect text.contains("AMOUNT OWED: {owed}.00 EUR\n")
  if took_effect.is_empty() {
    expect not text.contains("took effect")
  } else {
    expect section(text, "EVENTS")[3] == "Sun 2026-03-29 {took_effect}  notice took effect"
  }
}

test "the heading shows office hours and then overtime" {
  text = with_notice("office hours = sunday 02:00 to 17:00\noffice hours = Monday 08:00 to 12:00")
  expect text.contains(
    "Clock stops   at work finished\n"
      + "Office hours  Sunday 02:00 to 17:00, Monday 08:00 to 12:00\nOvertime      counts\n\n"
  )
}
