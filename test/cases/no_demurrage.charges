DEMURRAGE STATEMENT
Barge         Heron
Times         Europe/Amsterdam, with lengths in elapsed hours:minutes
Laytime       36:00
Rate          2,400.00 EUR per day, charged by the minute
Clock starts  at notice given
Clock stops   at work finished

EVENTS
Mon 2027-01-11 06:00  arrived
Mon 2027-01-11 08:00  notice given
Tue 2027-01-12 20:00  work finished
Tue 2027-01-12 21:00  departed

STOPPAGES AND HOLIDAYS
none

PERIODS
No.  From                  To                    Status   Laytime  Demurrage  Excused  Charge (EUR)  Reason
  1  Mon 2027-01-11 06:00  Mon 2027-01-11 08:00  excused                         2:00                clock not started
  2  Mon 2027-01-11 08:00  Tue 2027-01-12 20:00  counted    36:00                                    within laytime
  3  Tue 2027-01-12 20:00  Tue 2027-01-12 21:00  excused                         1:00                clock stopped at work finished
                                                 Total      36:00       0:00     3:00          0.00

TOTALS
Whole stay    39:00
Time excused   3:00
Time counted  36:00
Laytime used  36:00  0:00 left
On demurrage   0:00

AMOUNT OWED: 0.00 EUR
0 minutes x 2,400.00 EUR / 1,440, rounded to two decimals with a half going up
