// Stays during which the port's clocks change.
import ../helpers { least_terms }
import ../main { statement_of }
import ./support { case_file, day_in_port, day_with_stoppage, section }

test "times show their offsets if the clocks change" {
  text = statement_of(day_in_port, least_terms.replace("UTC", "Europe/Amsterdam"))
  expect text.contains("Sun 2026-03-29 00:00 +01:00  Sun 2026-03-29 11:00 +02:00  counted    10:00")
  expect text.contains("AMOUNT OWED: 100.00 EUR\n")
}

test "a stoppage that began before the clocks changed brings the offsets with it" {
  log = day_with_stoppage("rain", "29 01:00", "29 05:00").replace("00:00,arrived", "04:00,arrived")
  text = statement_of(log, least_terms.replace("UTC", "Europe/Amsterdam") + "not excused = rain")
  expect text.contains("Sun 2026-03-29 01:00 +01:00  Sun 2026-03-29 05:00 +02:00  rain")
}

test "EST isn't taken for a port whose clocks never change" {
  log = day_in_port.replace("03-29", "03-08")  // New York's clocks go forward that night.
  expect statement_of(log, least_terms.replace("UTC", "America/New_York"))
    .contains("AMOUNT OWED: 100.00 EUR\n")
  expect statement_of(log, least_terms.replace("UTC", "EST")) fails :bad_terms(_)
}

test "Saturday's holiday isn't listed for a barge that comes after Sunday first began" {
  log = "time,event\n2010-11-06 23:45-03:30,arrived\n2010-11-07 02:00,departed\n"
  charter = case_file("clocks_back_over_midnight.terms").replace("Sunday", "Saturday")
  expect section(statement_of(log, charter), "STOPPAGES AND HOLIDAYS") == ["none"]
}
