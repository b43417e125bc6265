barge = Heron
time zone = Europe/Amsterdam
laytime = 36h
rate = 2400.00 EUR per day
clock starts = at arrived
time off = Saturday 12:00 to Monday 08:00
holiday = every Sunday
