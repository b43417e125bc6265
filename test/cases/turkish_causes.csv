time,event,cause,note
2026-03-02 00:00,arrived,,
2026-03-02 12:00,stoppage began,TAMİR,
2026-03-02 14:00,stoppage ended,TAMİR,
2026-03-02 16:00,stoppage began,ARIZA,
2026-03-02 17:00,stoppage ended,ARIZA,
2026-03-03 00:00,departed,,
