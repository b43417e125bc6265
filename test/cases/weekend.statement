DEMURRAGE STATEMENT
Barge         Heron
Times         Europe/Amsterdam, with lengths in elapsed hours:minutes
Laytime       36:00
Rate          2,400.00 EUR per day, charged by the minute
Clock starts  at arrived
Clock stops   at work finished

EVENTS
Fri 2027-01-08 18:00  arrived
Wed 2027-01-13 02:30  work finished
Wed 2027-01-13 04:00  departed

STOPPAGES AND HOLIDAYS
From                  To                    Cause                                      Under the charter
Sat 2027-01-09 12:00  Mon 2027-01-11 08:00  time off (Saturday 12:00 to Monday 08:00)  excused while laytime remains
Sun 2027-01-10 00:00  Mon 2027-01-11 00:00  holiday (Sunday)                           excused while laytime remains

PERIODS
No.  From                  To                    Status   Laytime  Demurrage  Excused  Reason
  1  Fri 2027-01-08 18:00  Sat 2027-01-09 12:00  counted    18:00                      within laytime
  2  Sat 2027-01-09 12:00  Sun 2027-01-10 00:00  excused                        12:00  time off (Saturday 12:00 to Monday 08:00)
  3  Sun 2027-01-10 00:00  Mon 2027-01-11 00:00  excused                        24:00  time off (Saturday 12:00 to Monday 08:00) + holiday (Sunday) (deducted once)
  4  Mon 2027-01-11 00:00  Mon 2027-01-11 08:00  excused                         8:00  time off (Saturday 12:00 to Monday 08:00)
  5  Mon 2027-01-11 08:00  Tue 2027-01-12 02:00  counted    18:00                      within laytime
  6  Tue 2027-01-12 02:00  Wed 2027-01-13 02:30  counted               24:30           on demurrage
  7  Wed 2027-01-13 02:30  Wed 2027-01-13 04:00  excused                         1:30  clock stopped at work finished
                                                 Total      36:00      24:30    45:30

TOTALS
Whole stay    106:00
Time excused   45:30
Time counted   60:30
Laytime used   36:00  0:00 left
On demurrage   24:30  from Tue 2027-01-12 02:00

AMOUNT OWED: 2,450.00 EUR
1,470 minutes x 2,400.00 EUR / 1,440, rounded to two decimals with a half going up
