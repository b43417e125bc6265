DEMURRAGE STATEMENT
Barge         Heron
Times         Europe/Amsterdam, with lengths in elapsed hours:minutes
Laytime       36:00
Rate          2,500.00 EUR per day, charged by the minute
Clock starts  at notice given
Clock stops   at work finished

EVENTS
Mon 2027-01-11 06:00  arrived
Mon 2027-01-11 08:00  notice given
Wed 2027-01-13 03:10  work finished
Wed 2027-01-13 04:00  departed

STOPPAGES AND HOLIDAYS
none

PERIODS
No.  From                  To                    Status   Laytime  Demurrage  Excused  Charge (EUR)  Reason
  1  Mon 2027-01-11 06:00  Mon 2027-01-11 08:00  excused                         2:00                clock not started
  2  Mon 2027-01-11 08:00  Tue 2027-01-12 20:00  counted    36:00                                    within laytime
  3  Tue 2027-01-12 20:00  Wed 2027-01-13 03:10  counted                7:10                 746.53  on demurrage
  4  Wed 2027-01-13 03:10  Wed 2027-01-13 04:00  excused                         0:50                clock stopped at work finished
                                                 Total      36:00       7:10     2:50        746.53

TOTALS
Whole stay    46:00
Time excused   2:50
Time counted  43:10
Laytime used  36:00  0:00 left
On demurrage   7:10  from Tue 2027-01-12 20:00

AMOUNT OWED: 746.53 EUR
430 minutes x 2,500.00 EUR / 1,440, rounded to two decimals with a half going up
