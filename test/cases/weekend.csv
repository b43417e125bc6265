time,event,cause
2027-01-08 18:00,arrived,
2027-01-13 02:30,work finished,
2027-01-13 04:00,departed,
