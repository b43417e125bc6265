time,event,cause,note
2026-03-01 08:00,arrived,,
2026-03-02 11:00,remark,,"the 6"" hose leaks, so we changed it"
2026-03-02 12:00,stoppage began,crane #2,
2026-03-02 14:00,stoppage ended,crane #2,
2026-03-03 00:00,departed,,
