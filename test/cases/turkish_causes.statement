DEMURRAGE STATEMENT
Barge         Heron
Times         Europe/Amsterdam, with lengths in elapsed hours:minutes
Laytime       10:00
Rate          60.00 EUR per hour, charged by the minute
Clock starts  at arrived
Clock stops   at departed

EVENTS
Mon 2026-03-02 00:00  arrived
Tue 2026-03-03 00:00  departed

STOPPAGES AND HOLIDAYS
From                  To                    Cause  Under the charter
Mon 2026-03-02 12:00  Mon 2026-03-02 14:00  tamir  excused throughout
Mon 2026-03-02 16:00  Mon 2026-03-02 17:00  arıza  excused throughout

PERIODS
No.  From                  To                    Status   Laytime  Demurrage  Excused  Reason
  1  Mon 2026-03-02 00:00  Mon 2026-03-02 10:00  counted    10:00                      within laytime
  2  Mon 2026-03-02 10:00  Mon 2026-03-02 12:00  counted                2:00           on demurrage
  3  Mon 2026-03-02 12:00  Mon 2026-03-02 14:00  excused                         2:00  tamir
  4  Mon 2026-03-02 14:00  Mon 2026-03-02 16:00  counted                2:00           on demurrage
  5  Mon 2026-03-02 16:00  Mon 2026-03-02 17:00  excused                         1:00  arıza
  6  Mon 2026-03-02 17:00  Tue 2026-03-03 00:00  counted                7:00           on demurrage
                                                 Total      10:00      11:00     3:00

TOTALS
Whole stay    24:00
Time excused   3:00
Time counted  21:00
Laytime used  10:00  0:00 left
On demurrage  11:00  from Mon 2026-03-02 10:00

AMOUNT OWED: 660.00 EUR
660 minutes x 60.00 EUR / 60, rounded to two decimals with a half going up
