DEMURRAGE STATEMENT
Barge         Heron
Customer      Maas Grain BV
Port          Rotterdam
Times         Europe/Amsterdam, with lengths in elapsed hours:minutes
Laytime       8:00
Rate          2,400.00 EUR per day, charged by the minute
Clock starts  6:00 after notice given or at work started, whichever is first
Clock stops   at work finished

EVENTS
Tue 2027-01-12 06:00  arrived
Tue 2027-01-12 07:00  notice given
Tue 2027-01-12 08:30  berthed
Tue 2027-01-12 09:00  work started
Wed 2027-01-13 02:30  work finished
Wed 2027-01-13 04:00  departed

STOPPAGES AND HOLIDAYS
From                  To                    Cause            Under the charter
Tue 2027-01-12 10:00  Tue 2027-01-12 12:00  barge breakdown  excused throughout
Tue 2027-01-12 11:00  Tue 2027-01-12 13:00  rain             excused while laytime remains
Tue 2027-01-12 20:00  Tue 2027-01-12 22:00  rain             excused while laytime remains

PERIODS
No.  From                  To                    Status   Laytime  Demurrage  Excused  Reason
  1  Tue 2027-01-12 06:00  Tue 2027-01-12 09:00  excused                         3:00  clock not started
  2  Tue 2027-01-12 09:00  Tue 2027-01-12 10:00  counted     1:00                      within laytime
  3  Tue 2027-01-12 10:00  Tue 2027-01-12 11:00  excused                         1:00  barge breakdown
  4  Tue 2027-01-12 11:00  Tue 2027-01-12 12:00  excused                         1:00  barge breakdown + rain (deducted once)
  5  Tue 2027-01-12 12:00  Tue 2027-01-12 13:00  excused                         1:00  rain
  6  Tue 2027-01-12 13:00  Tue 2027-01-12 20:00  counted     7:00                      within laytime
  7  Tue 2027-01-12 20:00  Tue 2027-01-12 22:00  counted                2:00           on demurrage; rain no longer stops the clock
  8  Tue 2027-01-12 22:00  Wed 2027-01-13 02:30  counted                4:30           on demurrage
  9  Wed 2027-01-13 02:30  Wed 2027-01-13 04:00  excused                         1:30  clock stopped at work finished
                                                 Total       8:00       6:30     7:30

TOTALS
Whole stay    22:00
Time excused   7:30
Time counted  14:30
Laytime used   8:00  0:00 left
On demurrage   6:30  from Tue 2027-01-12 20:00

AMOUNT OWED: 650.00 EUR
390 minutes x 2,400.00 EUR / 1,440, rounded to two decimals with a half going up
