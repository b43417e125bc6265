time,event,cause
2027-01-12 06:00,arrived,
2027-01-12 07:00,notice given,
2027-01-12 08:30,berthed,
2027-01-12 09:00,work started,
2027-01-12 10:00,stoppage began,barge breakdown
2027-01-12 11:00,stoppage began,rain
2027-01-12 12:00,stoppage ended,barge breakdown
2027-01-12 13:00,stoppage ended,rain
2027-01-12 20:00,stoppage began,rain
2027-01-12 22:00,stoppage ended,rain
2027-01-13 02:30,work finished,
2027-01-13 04:00,departed,
