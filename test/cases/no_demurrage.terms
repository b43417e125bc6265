barge = Heron
time zone = Europe/Amsterdam
laytime = 36h
rate = 2400.00 EUR per day
clock starts = at notice given
