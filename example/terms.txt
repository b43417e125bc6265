barge = Heron
customer = Maas Grain BV
port = Rotterdam
time zone = Europe/Amsterdam

laytime = 36h
rate = 2500.00 EUR per day
clock starts = 6h after notice given or at work started
clock stops = at work finished

holiday = 2026-12-25 Christmas Day
holiday = every Sunday

excused in laytime = rain, fog, high wind
excused throughout = barge breakdown
not excused = crane breakdown
