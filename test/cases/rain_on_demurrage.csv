time,event,cause
2027-01-14 06:00,arrived,
2027-01-14 08:00,notice given,
2027-01-14 14:00,stoppage began,rain
2027-01-14 18:00,stoppage ended,rain
2027-01-16 09:00,stoppage began,rain
2027-01-16 10:30,stoppage began,barge breakdown
2027-01-16 12:00,stoppage ended,barge breakdown
2027-01-16 13:15,stoppage ended,rain
2027-01-18 07:30,work finished,
2027-01-18 09:00,departed,
