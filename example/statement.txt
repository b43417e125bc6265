DEMURRAGE STATEMENT
Barge         Heron
Customer      Maas Grain BV
Port          Rotterdam
Times         Europe/Amsterdam, with lengths in elapsed hours:minutes
Laytime       36:00
Rate          2,500.00 EUR per day, charged by the minute
Clock starts  6:00 after notice given or at work started, whichever is first
Clock stops   at work finished

EVENTS
Wed 2026-12-23 06:00  arrived
Wed 2026-12-23 07:00  notice given
Wed 2026-12-23 12:15  berthed
Wed 2026-12-23 14:00  work started
Mon 2026-12-28 10:25  work finished
Mon 2026-12-28 12:00  departed

STOPPAGES AND HOLIDAYS
From                  To                    Cause                    Under the charter
Wed 2026-12-23 18:00  Wed 2026-12-23 21:30  barge breakdown          excused throughout
Wed 2026-12-23 20:00  Wed 2026-12-23 23:00  rain                     excused while laytime remains
Thu 2026-12-24 09:00  Thu 2026-12-24 11:00  crane breakdown          not excused
Fri 2026-12-25 00:00  Sat 2026-12-26 00:00  holiday (Christmas Day)  excused while laytime remains
Sat 2026-12-26 15:00  Sat 2026-12-26 19:00  rain                     excused while laytime remains
Sat 2026-12-26 16:00  Sat 2026-12-26 17:10  barge breakdown          excused throughout
Sun 2026-12-27 00:00  Mon 2026-12-28 00:00  holiday (Sunday)         excused while laytime remains

PERIODS
No.  From                  To                    Status   Laytime  Demurrage  Excused  Reason
  1  Wed 2026-12-23 06:00  Wed 2026-12-23 13:00  excused                         7:00  clock not started
  2  Wed 2026-12-23 13:00  Wed 2026-12-23 18:00  counted     5:00                      within laytime
  3  Wed 2026-12-23 18:00  Wed 2026-12-23 20:00  excused                         2:00  barge breakdown
  4  Wed 2026-12-23 20:00  Wed 2026-12-23 21:30  excused                         1:30  barge breakdown + rain (deducted once)
  5  Wed 2026-12-23 21:30  Wed 2026-12-23 23:00  excused                         1:30  rain
  6  Wed 2026-12-23 23:00  Thu 2026-12-24 09:00  counted    10:00                      within laytime
  7  Thu 2026-12-24 09:00  Thu 2026-12-24 11:00  counted     2:00                      within laytime; crane breakdown isn't excused
  8  Thu 2026-12-24 11:00  Fri 2026-12-25 00:00  counted    13:00                      within laytime
  9  Fri 2026-12-25 00:00  Sat 2026-12-26 00:00  excused                        24:00  holiday (Christmas Day)
 10  Sat 2026-12-26 00:00  Sat 2026-12-26 06:00  counted     6:00                      within laytime
 11  Sat 2026-12-26 06:00  Sat 2026-12-26 15:00  counted                9:00           on demurrage
 12  Sat 2026-12-26 15:00  Sat 2026-12-26 16:00  counted                1:00           on demurrage; rain no longer stops the clock
 13  Sat 2026-12-26 16:00  Sat 2026-12-26 17:10  excused                         1:10  barge breakdown; rain no longer stops the clock
 14  Sat 2026-12-26 17:10  Sat 2026-12-26 19:00  counted                1:50           on demurrage; rain no longer stops the clock
 15  Sat 2026-12-26 19:00  Sun 2026-12-27 00:00  counted                5:00           on demurrage
 16  Sun 2026-12-27 00:00  Mon 2026-12-28 00:00  counted               24:00           on demurrage; holiday (Sunday) no longer stops the clock
 17  Mon 2026-12-28 00:00  Mon 2026-12-28 10:25  counted               10:25           on demurrage
 18  Mon 2026-12-28 10:25  Mon 2026-12-28 12:00  excused                         1:35  clock stopped at work finished
                                                 Total      36:00      51:15    38:45

TOTALS
Whole stay    126:00
Time excused   38:45
Time counted   87:15
Laytime used   36:00  0:00 left
On demurrage   51:15  from Sat 2026-12-26 06:00

AMOUNT OWED: 5,338.54 EUR
3,075 minutes x 2,500.00 EUR / 1,440, rounded to two decimals with a half going up
