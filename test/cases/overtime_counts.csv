time,event,cause
2027-01-09 06:00,arrived,
2027-01-09 08:00,work started,
2027-01-10 08:00,overtime began,
2027-01-10 10:00,stoppage began,rain
2027-01-10 11:00,stoppage ended,rain
2027-01-10 14:00,overtime ended,
2027-01-11 17:00,overtime began,
2027-01-11 20:00,overtime ended,
2027-01-11 20:00,work finished,
2027-01-11 21:00,departed,
