DEMURRAGE STATEMENT
Barge         Heron
Times         Europe/Amsterdam, with lengths in elapsed hours:minutes
Laytime       10:00
Rate          60.00 EUR per hour, charged by the minute
Clock starts  at notice given
Clock stops   at departed
Office hours  Monday to Friday 08:00 to 17:00

EVENTS
Fri 2027-01-08 16:00  arrived
Fri 2027-01-08 17:00  notice given
Sun 2027-01-10 17:00  departed

STOPPAGES AND HOLIDAYS
none

PERIODS
No.  From                  To                    Status   Laytime  Demurrage  Excused  Reason
  1  Fri 2027-01-08 16:00  Sun 2027-01-10 17:00  excused                        49:00  clock not started
                                                 Total       0:00       0:00    49:00

TOTALS
Whole stay    49:00
Time excused  49:00
Time counted   0:00
Laytime used   0:00  10:00 left
On demurrage   0:00

AMOUNT OWED: 0.00 EUR
0 minutes x 60.00 EUR / 60, rounded to two decimals with a half going up
