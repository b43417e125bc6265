barge = Heron
time zone = Europe/Amsterdam
laytime = 6h
rate = 2400.00 EUR per day
clock starts = at arrived
time off = daily 20:00 to 02:30
