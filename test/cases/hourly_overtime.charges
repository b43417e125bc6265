DEMURRAGE STATEMENT
Barge         Heron
Times         America/Chicago, with lengths in elapsed hours:minutes
Laytime       12:00
Rate          90.00 USD per hour, charged by the minute
Clock starts  at notice given
Clock stops   at work finished
Overtime      counts

EVENTS
Fri 2027-02-05 07:00  arrived
Fri 2027-02-05 07:30  notice given
Fri 2027-02-05 09:00  work started
Sat 2027-02-06 11:43  work finished
Sat 2027-02-06 12:00  departed

STOPPAGES AND HOLIDAYS
From                  To                    Cause                                        Under the charter
Fri 2027-02-05 18:00  Fri 2027-02-05 20:07  overtime in time off (daily 18:00 to 06:00)  not excused
Fri 2027-02-05 20:07  Sat 2027-02-06 06:00  time off (daily 18:00 to 06:00)              excused while laytime remains
Sat 2027-02-06 08:11  Sat 2027-02-06 08:12  no trucks                                    not excused

PERIODS
No.  From                  To                    Status   Laytime  Demurrage  Excused  Charge (USD)  Reason
  1  Fri 2027-02-05 07:00  Fri 2027-02-05 07:30  excused                         0:30                clock not started
  2  Fri 2027-02-05 07:30  Fri 2027-02-05 18:00  counted    10:30                                    within laytime
  3  Fri 2027-02-05 18:00  Fri 2027-02-05 19:30  counted     1:30                                    within laytime; overtime in time off (daily 18:00 to 06:00) isn't excused
  4  Fri 2027-02-05 19:30  Fri 2027-02-05 20:07  counted                0:37                  55.50  on demurrage; overtime in time off (daily 18:00 to 06:00) isn't excused
  5  Fri 2027-02-05 20:07  Sat 2027-02-06 06:00  counted                9:53                 889.50  on demurrage; time off (daily 18:00 to 06:00) no longer stops the clock
  6  Sat 2027-02-06 06:00  Sat 2027-02-06 08:11  counted                2:11                 196.50  on demurrage
  7  Sat 2027-02-06 08:11  Sat 2027-02-06 08:12  counted                0:01                   1.50  on demurrage; no trucks isn't excused
  8  Sat 2027-02-06 08:12  Sat 2027-02-06 11:43  counted                3:31                 316.50  on demurrage
  9  Sat 2027-02-06 11:43  Sat 2027-02-06 12:00  excused                         0:17                clock stopped at work finished
                                                 Total      12:00      16:13     0:47      1,459.50

TOTALS
Whole stay    29:00
Time excused   0:47
Time counted  28:13
Laytime used  12:00  0:00 left
On demurrage  16:13  from Fri 2027-02-05 19:30

AMOUNT OWED: 1,459.50 USD
973 minutes x 90.00 USD / 60, rounded to two decimals with a half going up
