DEMURRAGE STATEMENT
Barge         Heron
Times         Asia/Jakarta, with lengths in elapsed hours:minutes
Laytime       48:00
Rate          1,500,000.00 IDR per hour, charged by the minute
Clock starts  at notice given
Clock stops   at work finished

EVENTS
Mon 2027-03-08 06:00  arrived
Mon 2027-03-08 06:00  notice given
Mon 2027-03-15 12:00  work finished
Mon 2027-03-15 12:00  departed

STOPPAGES AND HOLIDAYS
From                  To                    Cause             Under the charter
Sun 2027-03-14 00:00  Mon 2027-03-15 00:00  holiday (Sunday)  excused while laytime remains

PERIODS
No.  From                  To                    Status   Laytime  Demurrage  Excused    Charge (IDR)  Reason
  1  Mon 2027-03-08 06:00  Wed 2027-03-10 06:00  counted    48:00                                      within laytime
  2  Wed 2027-03-10 06:00  Sun 2027-03-14 00:00  counted               90:00           135,000,000.00  on demurrage
  3  Sun 2027-03-14 00:00  Mon 2027-03-15 00:00  counted               24:00            36,000,000.00  on demurrage; holiday (Sunday) no longer stops the clock
  4  Mon 2027-03-15 00:00  Mon 2027-03-15 12:00  counted               12:00            18,000,000.00  on demurrage
                                                 Total      48:00     126:00     0:00  189,000,000.00

TOTALS
Whole stay    174:00
Time excused    0:00
Time counted  174:00
Laytime used   48:00  0:00 left
On demurrage  126:00  from Wed 2027-03-10 06:00

AMOUNT OWED: 189,000,000.00 IDR
7,560 minutes x 1,500,000.00 IDR / 60, rounded to two decimals with a half going up
