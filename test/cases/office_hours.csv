time,event,cause
2027-03-26 16:00,arrived,
2027-03-26 17:00,notice given,
2027-03-30 08:00,berthed,
2027-03-31 09:30,work finished,
2027-03-31 10:00,departed,
