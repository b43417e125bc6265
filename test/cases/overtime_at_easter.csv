time,event
2027-03-27 18:00,arrived
2027-03-27 18:00,work started
2027-03-28 01:00,overtime began
2027-03-28 05:00,overtime ended
2027-03-29 06:00,work finished
2027-03-29 06:00,departed
