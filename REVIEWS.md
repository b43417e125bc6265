# Reviews
All three bugs below have been fixed, and the inputs in questions 5, 9 and 10 are now refused. The
owner has decided that the other questions stand as built.

## 2027-01-06: the program at 139beb0
Two small bugs, both on rare input. No wrong answer was found for an ordinary, correct log and terms.

### What was tried
- 10,000 random stays against a new minute-by-minute model, comparing the periods, their times, the
  charges and the amount, with and without `--charges`. They mixed stoppages, holidays, time off,
  overtime and office hours around clock changes in 14 zones. One differed, which is bug 2.
- The 16 given cases, which all match.
- Odd times, zones, rates, lengths, holiday names, causes and options. Stray quotes, line endings,
  repeated columns, and files that were doubled, swapped, cut short, piped or not UTF-8.
- The years 1 and 9998, the largest rate, 100,000 bad rows, 500 stoppages at once and 50,000 dated
  times off. None panicked, and each took under a second.

### Bugs
Unless a case says otherwise, it uses these terms, and a stay from 2026-03-02 00:00 to 2026-03-03
00:00. With no stoppage, that owes 840.00.

    barge = Heron
    time zone = Europe/Amsterdam
    laytime = 10h
    rate = 60 EUR per hour
    clock starts = at arrived
    clock stops = at departed
    excused throughout = breakdown

**1. Two ditto marks can still hide valid rows, and so raise the bill.**

    time,event,cause,note
    2026-03-02 00:00,arrived,,
    2026-03-02 11:00,remark,,"
    2026-W10-1 12:00,stoppage began,breakdown,
    2026-W10-1 14:00,stoppage ended,breakdown,"
    2026-03-03 00:00,departed,,

- Right: a refusal. NOTES.md says that a note of several lines is refused if it has a time and an
  event as a row would. These week dates are accepted as times: without the quotes, 720.00 is owed.
- Seen: exit 0, no breakdown and no warning, and 840.00 owed.
- The same happens with ordinary dates if the two line breaks between the quotes are lone CRs.

**2. A holiday is left out if the barge departs just after the clocks go back across its midnight.**
Use `time zone = America/St_Johns` and `laytime = 1h`, and add `holiday = every Sunday`. That night,
the clocks went from Sunday 00:01 back to Saturday 23:01.

    time,event
    2010-11-06 23:30-02:30,arrived
    2010-11-06 23:45-03:30,departed

- Right: the holiday is listed from Sunday 00:00 -02:30, and 0.00 is owed. That's what the program
  gives if the barge leaves 15 minutes later, and leaving sooner can't cost more. Even if the
  repeated Saturday minutes count, the stay's one minute of Sunday should be excused.
- Seen: no holiday, and 15.00 owed.
- No zone's clocks go back across midnight in 2026 or 2027, so this needs an old log.

### For the owner to decide
These follow README.md and NOTES.md, but could hurt a user. Each gave a statement with no warning.

1. **Should a stay whose clock never starts be refused, or flagged?** With `clock starts = at notice
   given` and `office hours = Monday to Friday 08:00 to 17:00`, a barge that gives notice on Friday at
   17:00 and works for 48 hours until Sunday owes 0.00. So does every stay if the time off is typed
   backward, as `daily 06:00 to 18:00`, since the office is then never open.
2. **Should a stoppage that reaches far outside the stay be refused?** A breakdown from 12:00 to 14:00
   leaves 720.00 owed. With its end mistyped as 03-20, 120.00 is owed, and with its start in 2025, 0.00.
3. **Should weather and holidays under other names be kept out of `excused throughout`?** It accepts
   `heat`, `rough sea`, `thundershowers`, `hailstones`, `Good Friday`, `Boxing Day` and `New Year's
   Day`. Two hours of `heat` or `Good Friday` on demurrage take 120.00 off the bill, though SPEC.md
   counts them in full. It also refuses `barge ice damage`, which is a breakdown.
4. **Should a holiday's name be free text?** `holiday = 2026-03-02 p.m. only` excuses the whole day,
   so 0.00 is owed, where an afternoon off leaves 840.00. `after lunch`, `two-day holiday`, `unless
   used` and `(not observed)` are also taken as just names.
5. **Should every note of several lines be refused?** If the rows between two ditto marks have only
   bad dates (`02/03/2026 12:00`, or just `12:00`) or misspelled events, they're lost as in bug 1.
   Without the quotes, they'd be refused.
6. **Should an offset that isn't the port's need a T, whatever its sign?** In Amsterdam in summer,
   `2026-07-02 06:00+01:00`, with the offset that a refusal suggests, is taken as 07:00. And in Chicago
   in winter, the range `04:00-06:00` is taken as the time 04:00.
7. **May equal periods cost different amounts?** This is the open question in NOTES.md. At 1,000.00 a
   day, three single minutes show 0.70, 0.69 and 0.69, and the other party isn't told why.
8. **Should a stay's length have a limit?** Departure in 3026, with daily time off, prints a
   statement of 197 MB, and takes 3 seconds and over 800 MB of memory.

## 2027-01-06, second review: the program at 4c8adc0
The code is as it was for the review above, whose bugs and questions are still open. One more small
bug was found, in Turkish text. No wrong bill was found for a correct log and terms.

### What was tried
- 11,538 random stays in 552 zones, against a new model of the printed text: the events, the list of
  stoppages and holidays, overtime's pieces, each period's reason, the offsets and the totals. The
  logs had shuffled rows and columns, mixed case, quoted cells and CR LF. In some, a row was dropped,
  doubled or moved, and the 2,931 that this made invalid were all refused.
- Those ran on both the plain build and the release. One differed, in Chisinau in 2024, where the
  model's older zone data (2025b, against 2026f) changes the clocks an hour sooner.
- Aliases of zones, other ISO 8601 forms, control characters, other alphabets, comments after terms,
  lines run together, and rows with too few or too many cells.
- Files reached by links, pipes and odd names, a full disk and a closed output.
- 100,000 each of causes, holidays, clock starts and columns, a note of a million lines, and a
  century's wait for notice. None panicked, and each took under a second.

### Bugs
The cases use the terms and the stay of the review above, which owe 840.00.

**1. Case matters in a cause that has a Turkish İ or ı, so contradictory terms can give a bill.**
Add `excused throughout = TAMİR` and `not excused = tamir`, which are the same word, for "repair".

    time,event,cause
    2026-03-02 00:00,arrived,
    2026-03-02 12:00,stoppage began,TAMİR
    2026-03-02 14:00,stoppage ended,TAMİR
    2026-03-03 00:00,departed,

- Right: a refusal, as with `TAMIR`, which gives "'tamir' is listed twice". NOTES.md says that case
  doesn't matter in causes, with ß as the one exception, and that contradictory terms get no statement.
- Seen: exit 0 and 720.00 owed. With `tamir` in the log, the same terms give 840.00.
- The likelier case is a false refusal. With just `excused throughout = tamir`, this log should owe
  720.00, but is refused, since "the terms don't list 'tami̇r'". So is `ARIZA` where they list `arıza`.

### For the owner to decide
These follow README.md and NOTES.md, but could hurt a user. Each gave a statement with no warning.
The numbers go on from the list above.

9. **Should weekly time off that ends earlier on the same weekday be refused?** A clerk who means
   "until midnight" may write `time off = Sunday 12:00 to Sunday 00:00`. That excuses six and a half
   days of every week, so this Monday's stay owes 0.00. With `Sunday 24:00`, it owes 840.00.
10. **Should a comment after a term be refused?** It's read as part of the value, and can say the
    opposite of what's applied. `holiday = 2026-03-02 # cancelled` excuses the day, so 0.00 is owed.
    `excused throughout = engine failure # not agreed: lock closure, strike` excuses `strike`, so two
    hours of it leave 720.00 owed.
11. **Should a name that holds another term be refused?** Joining two files of terms, where the first
    has no final line break, can give `port = Rotterdamholiday = 2026-03-02`. The holiday is lost, so
    840.00 is owed for 0.00, and only the heading shows it. If the first file ends in a comment, nothing
    shows it.
12. **Should `time zone = Greenwich` be refused, as `GMT` is?** It's the same zone, with no summer time,
    though a Thames port could take it for its own. A stay from 2026-03-28 12:00 to 2026-03-29 12:00
    owes 840.00, where `Europe/London` gives 780.00.
