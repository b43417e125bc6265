time,event,cause,note
2026-12-23 06:00,arrived,,
2026-12-23 07:00,notice given,,by e-mail
2026-12-23 12:15,berthed,,
2026-12-23 14:00,work started,,
2026-12-23 18:00,stoppage began,barge breakdown,hatch motor
2026-12-23 20:00,stoppage began,rain,
2026-12-23 21:30,stoppage ended,barge breakdown,
2026-12-23 23:00,stoppage ended,rain,
2026-12-24 09:00,stoppage began,crane breakdown,
2026-12-24 11:00,stoppage ended,crane breakdown,
2026-12-26 15:00,stoppage began,rain,
2026-12-26 16:00,stoppage began,barge breakdown,
2026-12-26 17:10,stoppage ended,barge breakdown,
2026-12-26 19:00,stoppage ended,rain,
2026-12-28 10:25,work finished,,
2026-12-28 12:00,departed,,
