time,event,cause
2027-02-05 07:00,arrived,
2027-02-05 07:30,notice given,
2027-02-05 09:00,work started,
2027-02-05 18:00,overtime began,
2027-02-05 20:07,overtime ended,
2027-02-06 08:11,stoppage began,no trucks
2027-02-06 08:12,stoppage ended,no trucks
2027-02-06 11:43,work finished,
2027-02-06 12:00,departed,
