DEMURRAGE STATEMENT
Barge         Heron
Times         Europe/Amsterdam, with lengths in elapsed hours:minutes
Laytime       10:00
Rate          60.00 EUR per hour, charged by the minute
Clock starts  at arrived
Clock stops   at departed

EVENTS
Mon 2026-03-02 00:00  arrived
Tue 2026-03-03 00:00  departed

STOPPAGES AND HOLIDAYS
From                  To                    Cause      Under the charter
Sun 2026-03-01 20:00  Mon 2026-03-02 00:00  breakdown  outside the stay
Mon 2026-03-02 22:00  Tue 2026-03-03 05:00  breakdown  excused throughout

PERIODS
No.  From                  To                    Status   Laytime  Demurrage  Excused  Reason
  1  Mon 2026-03-02 00:00  Mon 2026-03-02 10:00  counted    10:00                      within laytime
  2  Mon 2026-03-02 10:00  Mon 2026-03-02 22:00  counted               12:00           on demurrage
  3  Mon 2026-03-02 22:00  Tue 2026-03-03 00:00  excused                         2:00  breakdown
                                                 Total      10:00      12:00     2:00

TOTALS
Whole stay    24:00
Time excused   2:00
Time counted  22:00
Laytime used  10:00  0:00 left
On demurrage  12:00  from Mon 2026-03-02 10:00

AMOUNT OWED: 720.00 EUR
720 minutes x 60.00 EUR / 60, rounded to two decimals with a half going up
