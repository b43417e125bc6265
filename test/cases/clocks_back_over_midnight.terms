barge = Heron
time zone = America/St_Johns
laytime = 1h
rate = 60 EUR per hour
clock starts = at arrived
clock stops = at departed
excused throughout = breakdown
holiday = every Sunday
