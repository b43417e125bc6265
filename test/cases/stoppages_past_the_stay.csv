Event,Cause,Time
departed,,2026-03-02 24:00
stoppage ended,Breakdown,2026-03-03 05:00
stoppage began,breakdown,2026-03-02 22:00
arrived,,2026-03-02 00:00
stoppage ended,breakdown,2026-03-02 00:00
stoppage began,breakdown,2026-03-01 20:00
