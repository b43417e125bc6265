time,event,cause
2027-01-11 08:00,arrived,
2027-01-11 08:00,notice given,
2027-01-11 22:00,stoppage began,fog
2027-01-11 23:00,stoppage ended,fog
2027-01-12 02:00,work finished,
2027-01-12 02:00,departed,
