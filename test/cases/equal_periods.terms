barge = Heron
time zone = Europe/Amsterdam
laytime = 21h
rate = 2500.00 EUR per day
clock starts = at arrived
clock stops = at departed
excused throughout = breakdown
excused in laytime = rain
