DEMURRAGE STATEMENT
Barge         Heron
Times         Europe/Amsterdam, with lengths in elapsed hours:minutes
Laytime       16:00
Rate          2,400.00 EUR per day, charged by the minute
Clock starts  at arrived
Clock stops   at work finished

EVENTS
Wed 2026-12-23 10:00  arrived
Sun 2026-12-27 09:00  work finished
Sun 2026-12-27 09:00  departed

STOPPAGES AND HOLIDAYS
From                  To                    Cause                                            Under the charter
Wed 2026-12-23 18:00  Thu 2026-12-24 06:00  time off (daily 18:00 to 06:00)                  excused while laytime remains
Thu 2026-12-24 12:00  Sat 2026-12-26 00:00  time off (2026-12-24 12:00 to 2026-12-25 24:00)  excused while laytime remains
Thu 2026-12-24 18:00  Fri 2026-12-25 06:00  time off (daily 18:00 to 06:00)                  excused while laytime remains
Fri 2026-12-25 18:00  Sat 2026-12-26 06:00  time off (daily 18:00 to 06:00)                  excused while laytime remains
Sat 2026-12-26 18:00  Sun 2026-12-27 06:00  time off (daily 18:00 to 06:00)                  excused while laytime remains
Sat 2026-12-26 20:00  Sat 2026-12-26 21:00  barge breakdown                                  excused throughout

PERIODS
No.  From                  To                    Status   Laytime  Demurrage  Excused  Reason
  1  Wed 2026-12-23 10:00  Wed 2026-12-23 18:00  counted     8:00                      within laytime
  2  Wed 2026-12-23 18:00  Thu 2026-12-24 06:00  excused                        12:00  time off (daily 18:00 to 06:00)
  3  Thu 2026-12-24 06:00  Thu 2026-12-24 12:00  counted     6:00                      within laytime
  4  Thu 2026-12-24 12:00  Thu 2026-12-24 18:00  excused                         6:00  time off (2026-12-24 12:00 to 2026-12-25 24:00)
  5  Thu 2026-12-24 18:00  Fri 2026-12-25 06:00  excused                        12:00  time off (2026-12-24 12:00 to 2026-12-25 24:00) + time off (daily 18:00 to 06:00) (deducted once)
  6  Fri 2026-12-25 06:00  Fri 2026-12-25 18:00  excused                        12:00  time off (2026-12-24 12:00 to 2026-12-25 24:00)
  7  Fri 2026-12-25 18:00  Sat 2026-12-26 00:00  excused                         6:00  time off (2026-12-24 12:00 to 2026-12-25 24:00) + time off (daily 18:00 to 06:00) (deducted once)
  8  Sat 2026-12-26 00:00  Sat 2026-12-26 06:00  excused                         6:00  time off (daily 18:00 to 06:00)
  9  Sat 2026-12-26 06:00  Sat 2026-12-26 08:00  counted     2:00                      within laytime
 10  Sat 2026-12-26 08:00  Sat 2026-12-26 18:00  counted               10:00           on demurrage
 11  Sat 2026-12-26 18:00  Sat 2026-12-26 20:00  counted                2:00           on demurrage; time off (daily 18:00 to 06:00) no longer stops the clock
 12  Sat 2026-12-26 20:00  Sat 2026-12-26 21:00  excused                         1:00  barge breakdown; time off (daily 18:00 to 06:00) no longer stops the clock
 13  Sat 2026-12-26 21:00  Sun 2026-12-27 06:00  counted                9:00           on demurrage; time off (daily 18:00 to 06:00) no longer stops the clock
 14  Sun 2026-12-27 06:00  Sun 2026-12-27 09:00  counted                3:00           on demurrage
                                                 Total      16:00      24:00    55:00

TOTALS
Whole stay    95:00
Time excused  55:00
Time counted  40:00
Laytime used  16:00  0:00 left
On demurrage  24:00  from Sat 2026-12-26 08:00

AMOUNT OWED: 2,400.00 EUR
1,440 minutes x 2,400.00 EUR / 1,440, rounded to two decimals with a half going up
