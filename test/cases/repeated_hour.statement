DEMURRAGE STATEMENT
Barge         Heron
Times         Europe/Amsterdam, with lengths in elapsed hours:minutes
Laytime       6:00
Rate          2,400.00 EUR per day, charged by the minute
Clock starts  at arrived
Clock stops   at work finished

EVENTS
Sat 2026-10-24 18:00 +02:00  arrived
Sun 2026-10-25 12:00 +01:00  work finished
Sun 2026-10-25 12:00 +01:00  departed

STOPPAGES AND HOLIDAYS
From                         To                           Cause                            Under the charter
Sat 2026-10-24 20:00 +02:00  Sun 2026-10-25 02:30 +02:00  time off (daily 20:00 to 02:30)  excused while laytime remains

PERIODS
No.  From                         To                           Status   Laytime  Demurrage  Excused  Reason
  1  Sat 2026-10-24 18:00 +02:00  Sat 2026-10-24 20:00 +02:00  counted     2:00                      within laytime
  2  Sat 2026-10-24 20:00 +02:00  Sun 2026-10-25 02:30 +02:00  excused                         6:30  time off (daily 20:00 to 02:30)
  3  Sun 2026-10-25 02:30 +02:00  Sun 2026-10-25 05:30 +01:00  counted     4:00                      within laytime
  4  Sun 2026-10-25 05:30 +01:00  Sun 2026-10-25 12:00 +01:00  counted                6:30           on demurrage
                                                               Total       6:00       6:30     6:30

TOTALS
Whole stay    19:00
Time excused   6:30
Time counted  12:30
Laytime used   6:00  0:00 left
On demurrage   6:30  from Sun 2026-10-25 05:30 +01:00

AMOUNT OWED: 650.00 EUR
390 minutes x 2,400.00 EUR / 1,440, rounded to two decimals with a half going up
