time,event
2027-01-08 16:00,arrived
2027-01-08 17:00,notice given
2027-01-10 17:00,departed
