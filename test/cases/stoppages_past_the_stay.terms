barge = Heron
time zone = Europe/Amsterdam
laytime = 10h
rate = 60 EUR per hour
clock starts = at arrived
clock stops = at departed
excused throughout = breakdown
