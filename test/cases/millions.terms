barge = Heron
time zone = Asia/Jakarta
laytime = 48h
rate = 1500000 IDR per hour
clock starts = at notice given
holiday = every Sunday
