barge = Heron
time zone = Europe/Amsterdam
laytime = 16h
rate = 2400.00 EUR per day
clock starts = at arrived
time off = daily 18:00 to 06:00
time off = 2026-12-24 12:00 to 2026-12-25 24:00
Time Off = DAILY  18:00 to 06:00
excused throughout = barge breakdown
