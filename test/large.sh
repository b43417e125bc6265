#!/bin/sh
# Runs the built program on inputs far larger than any real stay.
set -eu

cat > terms.txt <<'END'
barge = Heron
time zone = UTC
laytime = 1000h
rate = 60 EUR per hour
clock starts = at arrived
excused in laytime = rain
excused throughout = breakdown
END

# 96,768 stoppages, newest first, in 48,384 hours. In each of those hours, rain and a breakdown
# overlap. So 30 minutes count while there's laytime, and 40 once it has run out.
awk 'BEGIN {
  print "time,event,cause"
  for (y = 2005; y >= 2000; y--) for (m = 12; m >= 1; m--) for (d = 28; d >= 1; d--)
    for (h = 23; h >= 0; h--) {
      hour = sprintf("%d-%02d-%02d %02d", y, m, d, h)
      print hour ":00,stoppage began,rain"
      print hour ":10,stoppage began,breakdown"
      print hour ":20,stoppage ended,rain"
      print hour ":30,stoppage ended,breakdown"
    }
  print "2000-01-01 00:00,arrived,"
  print "2006-01-01 00:00,work finished,"
  print "2006-01-01 00:00,departed,"
}' > log.csv
"$PROGRAM" log.csv terms.txt > out

# These figures come from counting the minutes one at a time, apart from the program.
grep -qx 'Whole stay  *52608:00' out
grep -qx 'AMOUNT OWED: 2,110,720.00 EUR' out

# A mistyped year makes a stay of 7,000 years, with a holiday in every week.
echo 'holiday = every Sunday' >> terms.txt
printf 'time,event\n2026-01-01 00:00,arrived\n9026-01-01 00:00,work finished\n9026-01-01 00:00,departed\n' > log.csv
"$PROGRAM" log.csv terms.txt | tail -n 9 > out
grep -qx 'Time excused  *168:00' out
