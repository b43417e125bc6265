barge = Heron
time zone = Europe/Amsterdam
laytime = 12h
rate = 2400.00 EUR per day
clock starts = 6h after notice given
office hours = Monday to Friday 08:00 to 17:00
holiday = 2027-03-29 Easter Monday
