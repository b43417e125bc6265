time,event,cause
2026-12-23 10:00,arrived,
2026-12-26 20:00,stoppage began,barge breakdown
2026-12-26 21:00,stoppage ended,barge breakdown
2026-12-27 09:00,work finished,
2026-12-27 09:00,departed,
