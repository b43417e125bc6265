time,event,cause
2027-03-08 06:00,arrived,
2027-03-08 06:00,notice given,
2027-03-15 12:00,work finished,
2027-03-15 12:00,departed,
