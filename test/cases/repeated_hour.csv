time,event,cause
2026-10-24 18:00,arrived,
2026-10-25 12:00,work finished,
2026-10-25 12:00,departed,
