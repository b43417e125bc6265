DEMURRAGE STATEMENT
Barge         Heron
Times         Europe/Amsterdam, with lengths in elapsed hours:minutes
Laytime       12:00
Rate          2,400.00 EUR per day, charged by the minute
Clock starts  6:00 after notice given
Clock stops   at work finished
Office hours  Monday to Friday 08:00 to 17:00

EVENTS
Fri 2027-03-26 16:00 +01:00  arrived
Fri 2027-03-26 17:00 +01:00  notice given
Tue 2027-03-30 08:00 +02:00  berthed
Tue 2027-03-30 08:00 +02:00  notice took effect
Wed 2027-03-31 09:30 +02:00  work finished
Wed 2027-03-31 10:00 +02:00  departed

STOPPAGES AND HOLIDAYS
From                         To                           Cause                    Under the charter
Mon 2027-03-29 00:00 +02:00  Tue 2027-03-30 00:00 +02:00  holiday (Easter Monday)  excused while laytime remains

PERIODS
No.  From                         To                           Status   Laytime  Demurrage  Excused  Reason
  1  Fri 2027-03-26 16:00 +01:00  Tue 2027-03-30 14:00 +02:00  excused                        93:00  clock not started
  2  Tue 2027-03-30 14:00 +02:00  Wed 2027-03-31 02:00 +02:00  counted    12:00                      within laytime
  3  Wed 2027-03-31 02:00 +02:00  Wed 2027-03-31 09:30 +02:00  counted                7:30           on demurrage
  4  Wed 2027-03-31 09:30 +02:00  Wed 2027-03-31 10:00 +02:00  excused                         0:30  clock stopped at work finished
                                                               Total      12:00       7:30    93:30

TOTALS
Whole stay    113:00
Time excused   93:30
Time counted   19:30
Laytime used   12:00  0:00 left
On demurrage    7:30  from Wed 2027-03-31 02:00 +02:00

AMOUNT OWED: 750.00 EUR
450 minutes x 2,400.00 EUR / 1,440, rounded to two decimals with a half going up
