time,event,cause,note
2026-03-02 00:00,arrived,,
2026-03-02 22:00,stoppage began,rain,
2026-03-02 23:00,stoppage ended,rain,
2026-03-03 00:00,departed,,
