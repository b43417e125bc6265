time,event,cause
2027-01-11 06:00,arrived,
2027-01-11 08:00,notice given,
2027-01-13 03:10,work finished,
2027-01-13 04:00,departed,
