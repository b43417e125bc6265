DEMURRAGE STATEMENT
Barge         Heron
Times         America/St_Johns, with lengths in elapsed hours:minutes
Laytime       1:00
Rate          60.00 EUR per hour, charged by the minute
Clock starts  at arrived
Clock stops   at departed

EVENTS
Sat 2010-11-06 23:30 -02:30  arrived
Sat 2010-11-06 23:45 -03:30  departed

STOPPAGES AND HOLIDAYS
From                         To                           Cause             Under the charter
Sun 2010-11-07 00:00 -02:30  Mon 2010-11-08 00:00 -03:30  holiday (Sunday)  excused while laytime remains

PERIODS
No.  From                         To                           Status   Laytime  Demurrage  Excused  Reason
  1  Sat 2010-11-06 23:30 -02:30  Sun 2010-11-07 00:00 -02:30  counted     0:30                      within laytime
  2  Sun 2010-11-07 00:00 -02:30  Sat 2010-11-06 23:45 -03:30  excused                         0:45  holiday (Sunday)
                                                               Total       0:30       0:00     0:45

TOTALS
Whole stay    1:15
Time excused  0:45
Time counted  0:30
Laytime used  0:30  0:30 left
On demurrage  0:00

AMOUNT OWED: 0.00 EUR
0 minutes x 60.00 EUR / 60, rounded to two decimals with a half going up
