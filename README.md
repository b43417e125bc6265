# demurrage

Turns a port's event log and a barge's charter terms into a statement. It divides the stay into
periods, marks each one counted or excused with its reason, and ends with the amount owed.

    stet release -o out/demurrage
    out/demurrage example/log.csv example/terms.txt

That prints [example/statement.txt](example/statement.txt). If an event or a term is missing or
contradictory, it prints the problems with their files and lines instead, and exits with 1. It exits
with 2 for a wrong command line or a file that it can't read. Both files are UTF-8.

## What each period costs
    out/demurrage --charges example/log.csv example/terms.txt

`--charges` may come before or after the files. It adds a column such as `Charge (EUR)` to the periods,
and changes nothing else. A period on demurrage shows what its time costs at the charter's rate, and
every other period leaves it blank. The column adds up to its total, which is the amount owed.

Each charge is to the nearest cent, unless those wouldn't add up to the amount owed, which is rounded
only once. Then the charges nearest to half a cent are rounded the other way, as few as it takes. So a
charge can be one cent from a calculator's: at 1,000.00 a day, three periods of a minute each show
0.70, 0.69 and 0.69, for a total of 2.08.

## The log
A CSV file for one stay, such as [example/log.csv](example/log.csv). Its columns are `time`, `event`
and optionally `cause` and `note`. Rows may be in any order.

- **time** is on the port's clocks, as in `2026-12-24 06:30`, or has an offset, as in
  `2026-10-25 02:30+01:00`. In the hour that repeats when the clocks go back, it needs one. A range,
  such as `06:00-08:00`, isn't a time: give the start and the end a row each.
- **event** is one of these:
  - `arrived`, `notice given` (of readiness), `berthed`, `work started`, `work finished` and
    `departed`, each at most once. The first and last are required, as are any that the terms use.
  - `stoppage began` and `stoppage ended`, each with a **cause** that the terms list.
  - `overtime began` and `overtime ended`, with no cause. They take turns, from `work started` to
    `work finished`, which must then both be logged. The terms must then have an `overtime` line.
  - `remark`, which changes nothing.
- **note** is for your own use, and isn't printed.

## The terms
Lines of `name = value`, such as [example/terms.txt](example/terms.txt). A line that starts with `#`
is a comment. The first five are required, and the last six may be repeated.

| Name | Value |
|-|-|
| `barge` | its name |
| `time zone` | the port's, such as `Europe/Amsterdam`, and not an abbreviation such as `EST` |
| `laytime` | the allowance, such as `36h` or `1d 12h 30m` |
| `rate` | `2500.00 EUR per day` or `95 USD per hour`, with no thousands separator |
| `clock starts` | `at berthed`, `6h after notice given`, or several joined by `or`, of which the first to come applies |
| `clock stops` | `at work finished`, which is the default, or `at departed` |
| `customer`, `port` | names for the heading |
| `overtime` | `counts` or `excused`, for work that's done in a holiday or time off |
| `holiday` | `2026-12-25 Christmas Day` or `every Sunday`, from midnight to midnight. Give each day a line of its own |
| `time off` | `daily 18:00 to 06:00`, `Saturday 12:00 to Monday 08:00` or `2026-12-24 12:00 to 2026-12-27 06:00`. It's excused as a holiday is |
| `office hours` | when notice is accepted, such as `Monday to Friday 08:00 to 17:00` or `Saturday 08:00 to 12:00`. The days may wrap, as in `Sunday to Thursday` |
| `excused in laytime` | causes that stop the clock only while laytime remains, such as `rain, fog`. Weather goes here |
| `excused throughout` | causes that stop it on demurrage too, such as `barge breakdown` |
| `not excused` | causes that never stop it |

Weather is recognized only from a list of English words. `excused throughout` refuses those, but it
accepts other names for weather, such as `regen` or `heat`, which then stop the clock on demurrage.

- **Times** in time off and office hours are HH:MM on the port's clocks, and `24:00` ends its day. If
  the clocks repeat a time, it's the first, and if they skip it, it's the change itself. Daily and
  weekly time off ends when its end time next comes.
- **With `overtime = counts`,** holidays and time off are listed in pieces, and the worked ones aren't
  excused. A logged stoppage still applies during them. With `excused`, overtime changes nothing.
- **With office hours,** notice takes effect at the first minute that's in them and in no holiday or
  time off, worked or not. The closing minute is outside them. `clock starts` measures from that
  minute, and if none comes before departure, notice doesn't start the clock.

[test/cases](test/cases) has a log, terms and a statement for each of these.

Time is counted in whole minutes. Demurrage is charged by the minute, and rounded once, on the total,
to two decimals with a half going up. The zones' rules are built in, so rebuild with a newer
toolchain if the port's country changes its clock rules.

## What's proved, and what's tested
The proofs begin once the two files have been read into events and terms, and end at the periods,
the totals, the charges and the printed amount. They cover every run that doesn't crash or run out
of memory.

**Proved of the log and the terms:**
- A log's events are refused just when one that's needed is missing, one of the six that come once
  is repeated or out of order, the starts and ends of a cause or of overtime don't take turns, the
  terms don't list a cause, or there's overtime outside the work or with no `overtime` term.
- The stay runs from the logged arrival to the logged departure, with the terms' allowance. The
  clock stops at the terms' event, and starts at the first of their starts, unless it has stopped by
  then. A start by notice is measured from when notice took effect, if it did.
- Without office hours, notice takes effect when it's given. With them, it does at the first minute
  from then, and before departure, that's in those hours and in no holiday or time off, worked or
  not. Adding office hours to terms that have none never starts the clock earlier.
- The stay has each of the log's stoppages, under the excuse that the terms give its cause, and has
  nothing else but holidays and time off, or pieces of them. Whatever the order of the rows, a minute
  of the stay gets an excuse only from a holiday, time off or a cause that has by then begun more often
  than it has ended, and always does from those, apart from overtime that counts.
- Overtime that counts takes away only a holiday's or time off's excuse, in just the minutes worked.
  The same log never has less demurrage under `counts` than under `excused`. Where the pieces are cut
  beyond that, and what they're called, is only tested.
- The stay's holidays are whole days that the terms name, none is left out, and they're excused only
  in laytime. Finding the port's date, and the instant at which its day starts, is only tested.
- Its time off is every occurrence that overlaps it, and no other, and is excused only in laytime.
  For time off and office hours, finding the instant at which the clocks show a time is only tested.
- Accepted terms start the clock by at least one event that comes before the one that stops it.
- No cause that's recognized as weather is excused throughout. Recognizing one is only tested.

**Proved of the periods:**
- They run from arrival to departure with no gap or overlap, and add up to the totals.
- Each has the status, and the laytime left, that it would get by going through the stay a minute at
  a time.
- While the clock runs, each lists all the stoppages in force and no others, and they lasted for all
  of it. It's excused just when one of those stops the clock. Putting that into words is only
  tested.
- There's no demurrage until all the laytime is used. No minute is counted outside the clock's
  hours, or during a stoppage that's excused throughout.
- Once laytime is used, a stoppage that's excused only in laytime no longer stops the clock.
- One more stoppage never adds demurrage. It changes no total if its minutes are already covered by
  stoppages that are excused in the same way, or throughout.

**Proved of the amount:**
- The statement has an `AMOUNT OWED` line with the charge for the minutes counted beyond the
  allowance, at the terms' rate, to the nearest cent with a half going up.
- If either file is refused, the command prints no statement and exits with 1. If a statement is
  made, it exits with 0 only after printing all of it.
- Given two files, it exits with 0 only with a statement, which is made from the text of those files.
- Terms and a log that are accepted always get a statement, unless the amount is too large to hold.

**Proved of the column of charges:**
- Only a period on demurrage has a charge, and it's less than a cent from the exact cost of its time.
- The charges add up to the column's total, which is the amount owed.
- Each is the nearest cent, with a half going up, whenever those add up to the amount owed. Which ones
  are rounded the other way when they don't is only tested.
- Putting the column into the table is only tested. So is the rule that `--charges` changes nothing
  else, and that there's no such column without it.

**Only tested:** reading the two files and refusing a bad row or term, time zones, the wording of
problems, and all the rest of the printed text, including the periods' lines, their reasons, the
totals and the sum under the amount. So is the rule that the stay lists each stoppage, holiday and
occurrence of time off only once.
- One test makes up stays and compares each whole statement with that of a separate model
  (src/model.tests). They have times a minute apart, clock changes in several zones, repeated
  stoppages, both kinds of holiday and both kinds of rate. A second adds time off, overtime and
  office hours, with many of their times in the hour that the clocks skip or repeat. A third adds
  `--charges`.
- Others drop or repeat rows of those logs, and expect a refusal unless nothing needs the
  row. One more drops all the overtime, and expects a bill that's no higher.
- A script runs the built program on nearly 100,000 stoppages and 50,000 spells of overtime, and
  checks over 90,000 charges.
