barge = Heron
time zone = Europe/Amsterdam
laytime = 10h
rate = 60 EUR per hour
clock starts = at notice given
clock stops = at departed
excused throughout = breakdown
office hours = Monday to Friday 08:00 to 17:00
