barge = Heron
time zone = Europe/Amsterdam
laytime = 12h
rate = 2400.00 EUR per day
clock starts = at work started
time off = Saturday 12:00 to Monday 08:00
overtime = counts
excused in laytime = rain
