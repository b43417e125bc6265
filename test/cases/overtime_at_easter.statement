DEMURRAGE STATEMENT
Barge         Heron
Times         Europe/Amsterdam, with lengths in elapsed hours:minutes
Laytime       10:00
Rate          60.00 EUR per hour, charged by the minute
Clock starts  at arrived
Clock stops   at departed
Overtime      counts

EVENTS
Sat 2027-03-27 18:00 +01:00  arrived
Sat 2027-03-27 18:00 +01:00  work started
Mon 2027-03-29 06:00 +02:00  work finished
Mon 2027-03-29 06:00 +02:00  departed

STOPPAGES AND HOLIDAYS
From                         To                           Cause                             Under the charter
Sun 2027-03-28 00:00 +01:00  Sun 2027-03-28 01:00 +01:00  holiday (Easter Day)              excused while laytime remains
Sun 2027-03-28 01:00 +01:00  Sun 2027-03-28 05:00 +02:00  overtime in holiday (Easter Day)  not excused
Sun 2027-03-28 05:00 +02:00  Mon 2027-03-29 00:00 +02:00  holiday (Easter Day)              excused while laytime remains

PERIODS
No.  From                         To                           Status   Laytime  Demurrage  Excused  Reason
  1  Sat 2027-03-27 18:00 +01:00  Sun 2027-03-28 00:00 +01:00  counted     6:00                      within laytime
  2  Sun 2027-03-28 00:00 +01:00  Sun 2027-03-28 01:00 +01:00  excused                         1:00  holiday (Easter Day)
  3  Sun 2027-03-28 01:00 +01:00  Sun 2027-03-28 05:00 +02:00  counted     3:00                      within laytime; overtime in holiday (Easter Day) isn't excused
  4  Sun 2027-03-28 05:00 +02:00  Mon 2027-03-29 00:00 +02:00  excused                        19:00  holiday (Easter Day)
  5  Mon 2027-03-29 00:00 +02:00  Mon 2027-03-29 01:00 +02:00  counted     1:00                      within laytime
  6  Mon 2027-03-29 01:00 +02:00  Mon 2027-03-29 06:00 +02:00  counted                5:00           on demurrage
                                                               Total      10:00       5:00    20:00

TOTALS
Whole stay    35:00
Time excused  20:00
Time counted  15:00
Laytime used  10:00  0:00 left
On demurrage   5:00  from Mon 2027-03-29 01:00 +02:00

AMOUNT OWED: 300.00 EUR
300 minutes x 60.00 EUR / 60, rounded to two decimals with a half going up
