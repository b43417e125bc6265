barge = Heron
time zone = Europe/Amsterdam
laytime = 12h
rate = 0 EUR per hour
clock starts = at notice given
excused in laytime = fog
