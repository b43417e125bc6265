// What the statement says of stoppages, reasons, totals and the amount.
import ../helpers { least_terms }
import ../main { statement_of }
import ./support { day_in_port, day_with_stoppage, reasons, section }

test "nothing is owed for a stay within laytime" {
  text = statement_of(day_in_port, least_terms.replace("10h", "1d"))
  expect text.contains("Laytime used  12:00  12:00 left\nOn demurrage   0:00\n")
  expect text.contains("AMOUNT OWED: 0.00 EUR\n")
}

test "a stoppage outside the stay is listed, but changes nothing" {
  rain = "2026-03-29 12:00,stoppage began,rain\n2026-03-29 13:00,stoppage ended,rain\n"
  text = statement_of(day_in_port + rain, least_terms + "excused in laytime = rain")
  expect text.contains("13:00  rain   outside the stay\n")
  expect text.contains("AMOUNT OWED: 200.00 EUR\n")
}

test "a stoppage is outside the stay only if none of it is inside" {
  (from, to, effect) = each(
    ("28 22:00", "29 00:00", "outside the stay"),
    ("28 22:00", "29 00:01", "excused while laytime remains"),
    ("28 22:00", "29 13:00", "excused while laytime remains"),
    ("29 11:59", "29 13:00", "excused while laytime remains"),
  )
  text =
    statement_of(day_with_stoppage("rain", from, to), least_terms + "excused in laytime = rain")
  expect section(text, "STOPPAGES AND HOLIDAYS")[1].ends_with("  rain   {effect}")
}

test "rain is the reason with one minute of laytime left, and not with none" {
  charter = least_terms + "excused in laytime = rain"
  expect reasons(statement_of(day_with_stoppage("rain", "29 09:59", "29 11:00"), charter))
    == ["within laytime", "rain", "within laytime", "on demurrage"]
  expect reasons(statement_of(day_with_stoppage("rain", "29 10:00", "29 11:00"), charter))
    == ["within laytime", "on demurrage; rain no longer stops the clock", "on demurrage"]
}

test "the statement names the event that stops the clock" {
  log = day_in_port.replace("12:00,work finished", "09:00,work finished")
  expect reasons(statement_of(log, least_terms))
    == ["within laytime", "clock stopped at work finished"]

  // No time is left after departure, so no period can give that as its reason.
  text = statement_of(log, least_terms + "clock stops = at departed")
  expect reasons(text) == ["within laytime", "on demurrage"]
  expect text.contains("Clock stops   at departed\n")
}

test "the sum under the amount divides by the rate's own unit" {
  (rate, laytime, lines) = each(
    ("95 USD per hour", "10h 10m", "174.17 USD\n110 minutes x 95.00 USD / 60"),
    ("2500.5 EUR per day", "11h 59m", "1.74 EUR\n1 minute x 2,500.50 EUR / 1,440"),
  )
  charter = least_terms.replace("2400 EUR per day", rate).replace("10h", laytime)
  expect statement_of(day_in_port, charter)
    .ends_with("\nAMOUNT OWED: {lines}, rounded to two decimals with a half going up\n")
}
