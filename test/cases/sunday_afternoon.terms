barge = Heron #4
time zone = Europe/Amsterdam
laytime = 10h
rate = 60 EUR per hour
clock starts = at arrived
clock stops = at departed
excused throughout = crane #2
# Sunday afternoon is free # clause 7
time off = Sunday 12:00 to Sunday 24:00
