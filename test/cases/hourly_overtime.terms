barge = Heron
time zone = America/Chicago
laytime = 12h
rate = 90 USD per hour
clock starts = at notice given
time off = daily 18:00 to 06:00
overtime = counts
not excused = no trucks
