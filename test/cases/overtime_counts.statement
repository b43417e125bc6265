DEMURRAGE STATEMENT
Barge         Heron
Times         Europe/Amsterdam, with lengths in elapsed hours:minutes
Laytime       12:00
Rate          2,400.00 EUR per day, charged by the minute
Clock starts  at work started
Clock stops   at work finished
Overtime      counts

EVENTS
Sat 2027-01-09 06:00  arrived
Sat 2027-01-09 08:00  work started
Mon 2027-01-11 20:00  work finished
Mon 2027-01-11 21:00  departed

STOPPAGES AND HOLIDAYS
From                  To                    Cause                                                  Under the charter
Sat 2027-01-09 12:00  Sun 2027-01-10 08:00  time off (Saturday 12:00 to Monday 08:00)              excused while laytime remains
Sun 2027-01-10 08:00  Sun 2027-01-10 14:00  overtime in time off (Saturday 12:00 to Monday 08:00)  not excused
Sun 2027-01-10 10:00  Sun 2027-01-10 11:00  rain                                                   excused while laytime remains
Sun 2027-01-10 14:00  Mon 2027-01-11 08:00  time off (Saturday 12:00 to Monday 08:00)              excused while laytime remains

PERIODS
No.  From                  To                    Status   Laytime  Demurrage  Excused  Reason
  1  Sat 2027-01-09 06:00  Sat 2027-01-09 08:00  excused                         2:00  clock not started
  2  Sat 2027-01-09 08:00  Sat 2027-01-09 12:00  counted     4:00                      within laytime
  3  Sat 2027-01-09 12:00  Sun 2027-01-10 08:00  excused                        20:00  time off (Saturday 12:00 to Monday 08:00)
  4  Sun 2027-01-10 08:00  Sun 2027-01-10 10:00  counted     2:00                      within laytime; overtime in time off (Saturday 12:00 to Monday 08:00) isn't excused
  5  Sun 2027-01-10 10:00  Sun 2027-01-10 11:00  excused                         1:00  rain; overtime in time off (Saturday 12:00 to Monday 08:00) isn't excused
  6  Sun 2027-01-10 11:00  Sun 2027-01-10 14:00  counted     3:00                      within laytime; overtime in time off (Saturday 12:00 to Monday 08:00) isn't excused
  7  Sun 2027-01-10 14:00  Mon 2027-01-11 08:00  excused                        18:00  time off (Saturday 12:00 to Monday 08:00)
  8  Mon 2027-01-11 08:00  Mon 2027-01-11 11:00  counted     3:00                      within laytime
  9  Mon 2027-01-11 11:00  Mon 2027-01-11 20:00  counted                9:00           on demurrage
 10  Mon 2027-01-11 20:00  Mon 2027-01-11 21:00  excused                         1:00  clock stopped at work finished
                                                 Total      12:00       9:00    42:00

TOTALS
Whole stay    63:00
Time excused  42:00
Time counted  21:00
Laytime used  12:00  0:00 left
On demurrage   9:00  from Mon 2027-01-11 11:00

AMOUNT OWED: 900.00 EUR
540 minutes x 2,400.00 EUR / 1,440, rounded to two decimals with a half going up
