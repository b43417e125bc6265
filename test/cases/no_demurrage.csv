time,event,cause
2027-01-11 06:00,arrived,
2027-01-11 08:00,notice given,
2027-01-12 20:00,work finished,
2027-01-12 21:00,departed,
