DEMURRAGE STATEMENT
Barge         Heron
Times         Europe/Amsterdam, with lengths in elapsed hours:minutes
Laytime       21:00
Rate          2,500.00 EUR per day, charged by the minute
Clock starts  at arrived
Clock stops   at departed

EVENTS
Mon 2026-03-02 00:00  arrived
Tue 2026-03-03 00:00  departed

STOPPAGES AND HOLIDAYS
From                  To                    Cause  Under the charter
Mon 2026-03-02 22:00  Mon 2026-03-02 23:00  rain   excused while laytime remains

PERIODS
No.  From                  To                    Status   Laytime  Demurrage  Excused  Charge (EUR)  Reason
  1  Mon 2026-03-02 00:00  Mon 2026-03-02 21:00  counted    21:00                                    within laytime
  2  Mon 2026-03-02 21:00  Mon 2026-03-02 22:00  counted                1:00                 104.17  on demurrage
  3  Mon 2026-03-02 22:00  Mon 2026-03-02 23:00  counted                1:00                 104.17  on demurrage; rain no longer stops the clock
  4  Mon 2026-03-02 23:00  Tue 2026-03-03 00:00  counted                1:00                 104.16  on demurrage
                                                 Total      21:00       3:00     0:00        312.50

TOTALS
Whole stay    24:00
Time excused   0:00
Time counted  24:00
Laytime used  21:00  0:00 left
On demurrage   3:00  from Mon 2026-03-02 21:00

AMOUNT OWED: 312.50 EUR
180 minutes x 2,500.00 EUR / 1,440, rounded to two decimals with a half going up
