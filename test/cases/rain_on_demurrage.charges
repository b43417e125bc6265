DEMURRAGE STATEMENT
Barge         Heron
Times         Europe/Amsterdam, with lengths in elapsed hours:minutes
Laytime       36:00
Rate          2,400.00 EUR per day, charged by the minute
Clock starts  at notice given
Clock stops   at work finished

EVENTS
Thu 2027-01-14 06:00  arrived
Thu 2027-01-14 08:00  notice given
Mon 2027-01-18 07:30  work finished
Mon 2027-01-18 09:00  departed

STOPPAGES AND HOLIDAYS
From                  To                    Cause             Under the charter
Thu 2027-01-14 14:00  Thu 2027-01-14 18:00  rain              excused while laytime remains
Sat 2027-01-16 09:00  Sat 2027-01-16 13:15  rain              excused while laytime remains
Sat 2027-01-16 10:30  Sat 2027-01-16 12:00  barge breakdown   excused throughout
Sun 2027-01-17 00:00  Mon 2027-01-18 00:00  holiday (Sunday)  excused while laytime remains

PERIODS
No.  From                  To                    Status   Laytime  Demurrage  Excused  Charge (EUR)  Reason
  1  Thu 2027-01-14 06:00  Thu 2027-01-14 08:00  excused                         2:00                clock not started
  2  Thu 2027-01-14 08:00  Thu 2027-01-14 14:00  counted     6:00                                    within laytime
  3  Thu 2027-01-14 14:00  Thu 2027-01-14 18:00  excused                         4:00                rain
  4  Thu 2027-01-14 18:00  Sat 2027-01-16 00:00  counted    30:00                                    within laytime
  5  Sat 2027-01-16 00:00  Sat 2027-01-16 09:00  counted                9:00                 900.00  on demurrage
  6  Sat 2027-01-16 09:00  Sat 2027-01-16 10:30  counted                1:30                 150.00  on demurrage; rain no longer stops the clock
  7  Sat 2027-01-16 10:30  Sat 2027-01-16 12:00  excused                         1:30                barge breakdown; rain no longer stops the clock
  8  Sat 2027-01-16 12:00  Sat 2027-01-16 13:15  counted                1:15                 125.00  on demurrage; rain no longer stops the clock
  9  Sat 2027-01-16 13:15  Sun 2027-01-17 00:00  counted               10:45               1,075.00  on demurrage
 10  Sun 2027-01-17 00:00  Mon 2027-01-18 00:00  counted               24:00               2,400.00  on demurrage; holiday (Sunday) no longer stops the clock
 11  Mon 2027-01-18 00:00  Mon 2027-01-18 07:30  counted                7:30                 750.00  on demurrage
 12  Mon 2027-01-18 07:30  Mon 2027-01-18 09:00  excused                         1:30                clock stopped at work finished
                                                 Total      36:00      54:00     9:00      5,400.00

TOTALS
Whole stay    99:00
Time excused   9:00
Time counted  90:00
Laytime used  36:00  0:00 left
On demurrage  54:00  from Sat 2027-01-16 00:00

AMOUNT OWED: 5,400.00 EUR
3,240 minutes x 2,400.00 EUR / 1,440, rounded to two decimals with a half going up
