#!/bin/sh
# Runs the built program on inputs far larger than any real stay.
set -eu

cat > terms.txt <<'END'
barge = Heron
time zone = UTC
laytime = 1000h
rate = 60 EUR per hour
clock starts = at arrived
excused in laytime = rain
excused throughout = breakdown
END

# 96,768 stoppages, newest first, in 48,384 hours. In each of those hours, rain and a breakdown
# overlap. So 30 minutes count while there's laytime, and 40 once it has run out.
awk 'BEGIN {
  print "time,event,cause"
  for (y = 2005; y >= 2000; y--) for (m = 12; m >= 1; m--) for (d = 28; d >= 1; d--)
    for (h = 23; h >= 0; h--) {
      hour = sprintf("%d-%02d-%02d %02d", y, m, d, h)
      print hour ":00,stoppage began,rain"
      print hour ":10,stoppage began,breakdown"
      print hour ":20,stoppage ended,rain"
      print hour ":30,stoppage ended,breakdown"
    }
  print "2000-01-01 00:00,arrived,"
  print "2006-01-01 00:00,work finished,"
  print "2006-01-01 00:00,departed,"
}' > log.csv
"$PROGRAM" log.csv terms.txt > out

# These figures come from counting the minutes one at a time, apart from the program.
grep -qx 'Whole stay  *52608:00' out
grep -qx 'AMOUNT OWED: 2,110,720.00 EUR' out

# At this rate, most periods cost a fraction of a cent too, and their nearest cents would be far from
# the amount owed. Each charge must be within a cent of its minutes' cost, and they must add up.
sed 's/60 EUR per hour/1000 EUR per day/' terms.txt > daily_rate.txt
"$PROGRAM" --charges log.csv daily_rate.txt > out
grep -qx 'AMOUNT OWED: 1,465,777.78 EUR' out
grep -qx ' *Total .*  1,465,777.78' out
awk '/  on demurrage/ {
    split($9, time, ":")
    cents = $10
    gsub(/[,.]/, "", cents)
    error = cents * 1440 - (time[1] * 60 + time[2]) * 100000
    if (error <= -1440 || error >= 1440) wrong++
    total += cents
  }
  END { exit wrong || total != 146577778 }' out

# The same stay with overtime for one minute of each of those hours. It cuts every night, and
# cuts one long time off into over 70,000 pieces. Notice on the first day waits until Monday.
sed 's/at arrived/at notice given/' terms.txt - > working_hours.txt <<'END'
time off = daily 18:00 to 06:00
time off = 2000-02-01 00:00 to 2005-01-01 00:00
overtime = counts
office hours = Monday to Friday 08:00 to 17:00
END
awk '{ print }
  /began,rain/ {
    hour = substr($1, 1, 10) " " substr($2, 1, 2)
    print hour ":58,overtime began,"
    print hour ":59,overtime ended,"
  }
  /arrived/ { print $1 " 00:00,notice given,"; print $1 " 00:00,work started," }' log.csv > worked.csv
"$PROGRAM" worked.csv working_hours.txt > out
grep -qx 'Mon 2000-01-03 08:00  notice took effect' out
grep -qx 'AMOUNT OWED: 341,966.00 EUR' out

# A mistyped year makes a stay of 7,000 years, with a holiday in every week.
echo 'holiday = every Sunday' >> terms.txt
printf 'time,event\n2026-01-01 00:00,arrived\n9026-01-01 00:00,work finished\n9026-01-01 00:00,departed\n' > log.csv
"$PROGRAM" log.csv terms.txt | tail -n 9 > out
grep -qx 'Time excused  *168:00' out
