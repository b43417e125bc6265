barge = Heron
time zone = Europe/Amsterdam
laytime = 10h
rate = 60 EUR per hour
clock starts = at arrived
clock stops = at departed
excused throughout = breakdown
holiday = every Sunday
holiday = 2027-03-28 Easter Day
overtime = counts
