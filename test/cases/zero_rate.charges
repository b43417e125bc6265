DEMURRAGE STATEMENT
Barge         Heron
Times         Europe/Amsterdam, with lengths in elapsed hours:minutes
Laytime       12:00
Rate          0.00 EUR per hour, charged by the minute
Clock starts  at notice given
Clock stops   at work finished

EVENTS
Mon 2027-01-11 08:00  arrived
Mon 2027-01-11 08:00  notice given
Tue 2027-01-12 02:00  work finished
Tue 2027-01-12 02:00  departed

STOPPAGES AND HOLIDAYS
From                  To                    Cause  Under the charter
Mon 2027-01-11 22:00  Mon 2027-01-11 23:00  fog    excused while laytime remains

PERIODS
No.  From                  To                    Status   Laytime  Demurrage  Excused  Charge (EUR)  Reason
  1  Mon 2027-01-11 08:00  Mon 2027-01-11 20:00  counted    12:00                                    within laytime
  2  Mon 2027-01-11 20:00  Mon 2027-01-11 22:00  counted                2:00                   0.00  on demurrage
  3  Mon 2027-01-11 22:00  Mon 2027-01-11 23:00  counted                1:00                   0.00  on demurrage; fog no longer stops the clock
  4  Mon 2027-01-11 23:00  Tue 2027-01-12 02:00  counted                3:00                   0.00  on demurrage
                                                 Total      12:00       6:00     0:00          0.00

TOTALS
Whole stay    18:00
Time excused   0:00
Time counted  18:00
Laytime used  12:00  0:00 left
On demurrage   6:00  from Mon 2027-01-11 20:00

AMOUNT OWED: 0.00 EUR
360 minutes x 0.00 EUR / 60, rounded to two decimals with a half going up
