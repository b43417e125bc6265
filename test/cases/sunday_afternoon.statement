DEMURRAGE STATEMENT
Barge         Heron #4
Times         Europe/Amsterdam, with lengths in elapsed hours:minutes
Laytime       10:00
Rate          60.00 EUR per hour, charged by the minute
Clock starts  at arrived
Clock stops   at departed

EVENTS
Sun 2026-03-01 08:00  arrived
Tue 2026-03-03 00:00  departed

STOPPAGES AND HOLIDAYS
From                  To                    Cause                                    Under the charter
Sun 2026-03-01 12:00  Mon 2026-03-02 00:00  time off (Sunday 12:00 to Sunday 24:00)  excused while laytime remains
Mon 2026-03-02 12:00  Mon 2026-03-02 14:00  crane #2                                 excused throughout

PERIODS
No.  From                  To                    Status   Laytime  Demurrage  Excused  Reason
  1  Sun 2026-03-01 08:00  Sun 2026-03-01 12:00  counted     4:00                      within laytime
  2  Sun 2026-03-01 12:00  Mon 2026-03-02 00:00  excused                        12:00  time off (Sunday 12:00 to Sunday 24:00)
  3  Mon 2026-03-02 00:00  Mon 2026-03-02 06:00  counted     6:00                      within laytime
  4  Mon 2026-03-02 06:00  Mon 2026-03-02 12:00  counted                6:00           on demurrage
  5  Mon 2026-03-02 12:00  Mon 2026-03-02 14:00  excused                         2:00  crane #2
  6  Mon 2026-03-02 14:00  Tue 2026-03-03 00:00  counted               10:00           on demurrage
                                                 Total      10:00      16:00    14:00

TOTALS
Whole stay    40:00
Time excused  14:00
Time counted  26:00
Laytime used  10:00  0:00 left
On demurrage  16:00  from Mon 2026-03-02 06:00

AMOUNT OWED: 960.00 EUR
960 minutes x 60.00 EUR / 60, rounded to two decimals with a half going up
