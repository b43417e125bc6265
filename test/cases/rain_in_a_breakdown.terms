barge = Heron
customer = Maas Grain BV
port = Rotterdam
time zone = Europe/Amsterdam
laytime = 8h
rate = 2400.00 EUR per day
clock starts = 6h after notice given or at work started
excused in laytime = rain
excused throughout = barge breakdown
