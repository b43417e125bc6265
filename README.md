# demurrage

Turns a port's event log and a barge's charter terms into a statement. It divides the stay into
periods, marks each one counted or excused with its reason, and ends with the amount owed.

    stet release -o out/demurrage
    out/demurrage example/log.csv example/terms.txt

That prints [example/statement.txt](example/statement.txt). If an event or a term is missing or
contradictory, it prints the problems with their files and lines instead, and exits with 1. It exits
with 2 for a wrong command line or a file that it can't read. Both files are UTF-8.

## What each period costs
    out/demurrage --charges example/log.csv example/terms.txt

`--charges` may come before or after the files. It adds a column such as `Charge (EUR)` to the periods,
and changes nothing else. A period on demurrage shows what its time costs at the charter's rate, and
every other period leaves it blank. The column adds up to its total, which is the amount owed.

Each charge is to the nearest cent, unless those wouldn't add up to the amount owed, which is rounded
only once. Then the charges nearest to half a cent are rounded the other way, as few as it takes. So a
charge can be one cent from a calculator's: at 1,000.00 a day, three periods of a minute each show
0.70, 0.69 and 0.69, for a total of 2.08.

## The log
A CSV file for one stay, such as [example/log.csv](example/log.csv). Its columns are `time`, `event`
and optionally `cause` and `note`. Rows may be in any order.

- **time** is on the port's clocks, as in `2026-12-24 06:30`, or has an offset, as in
  `2026-10-25 02:30+01:00`. In the hour that repeats when the clocks go back, it needs one. A range,
  such as `06:00-08:00`, isn't a time: give the start and the end a row each.
- **event** is one of these:
  - `arrived`, `notice given` (of readiness), `berthed`, `work started`, `work finished` and
    `departed`, each at most once. The first and last are required, as are any that the terms use.
  - `stoppage began` and `stoppage ended`, each with a **cause** that the terms list.
  - `overtime began` and `overtime ended`, with no cause. They take turns, from `work started` to
    `work finished`, which must then both be logged. The terms must then have an `overtime` line.
  - `remark`, which changes nothing.
- **note** is for your own use, and isn't printed. It must be on one line: a note with a line break
  of any kind is refused, since two stray quotes, such as ditto marks, would hide the rows between
  them. A quoted note may hold commas and doubled quotes.

## The terms
Lines of `name = value`, such as [example/terms.txt](example/terms.txt). A line that starts with `#`
is a comment. A comment needs a line of its own: a term is refused if it has a `#` that isn't directly
followed by a digit. So `crane #2` is a fair name. The first five terms are required, and the last six
may be repeated.

| Name | Value |
|-|-|
| `barge` | its name |
| `time zone` | the port's, such as `Europe/Amsterdam`, and not an abbreviation such as `EST` |
| `laytime` | the allowance, such as `36h` or `1d 12h 30m` |
| `rate` | `2500.00 EUR per day` or `95 USD per hour`, with no thousands separator |
| `clock starts` | `at berthed`, `6h after notice given`, or several joined by `or`, of which the first to come applies |
| `clock stops` | `at work finished`, which is the default, or `at departed` |
| `customer`, `port` | names for the heading |
| `overtime` | `counts` or `excused`, for work that's done in a holiday or time off |
| `holiday` | `2026-12-25 Christmas Day` or `every Sunday`, from midnight to midnight. Give each day a line of its own |
| `time off` | `daily 18:00 to 06:00`, `Saturday 12:00 to Monday 08:00` or `2026-12-24 12:00 to 2026-12-27 06:00`. It's excused as a holiday is |
| `office hours` | when notice is accepted, such as `Monday to Friday 08:00 to 17:00` or `Saturday 08:00 to 12:00`. The days may wrap, as in `Sunday to Thursday` |
| `excused in laytime` | causes that stop the clock only while laytime remains, such as `rain, fog`. Weather goes here |
| `excused throughout` | causes that stop it on demurrage too, such as `barge breakdown` |
| `not excused` | causes that never stop it |

Weather is recognized only from a list of English words. `excused throughout` refuses those, but it
accepts other names for weather, such as `regen` or `heat`, which then stop the clock on demurrage.

- **Case** doesn't matter in a cause, in either file, though ß isn't SS. Wherever case doesn't matter,
  I, i, İ and ı are one letter, so the terms can't list two causes that differ only in those. The
  statement prints a cause as the terms spell it, in lower case: I and İ become `i`, and `ı` stays.
- **Accents** do matter, even where capitals usually drop them, so `βλάβη` and `ΒΛΑΒΗ` are two causes.
- **Times** in time off and office hours are HH:MM on the port's clocks, and `24:00` ends its day. If
  the clocks repeat a time, it's the first, and if they skip it, it's the change itself. Daily and
  weekly time off ends when its end time next comes. But weekly time off that names the same day twice
  is refused unless it ends at a later time than it starts: for Sunday afternoon and evening, write
  `Sunday 12:00 to Sunday 24:00`, and not `to Sunday 00:00`.
- **With `overtime = counts`,** holidays and time off are listed in pieces, and the worked ones aren't
  excused. A logged stoppage still applies during them. With `excused`, overtime changes nothing.
- **With office hours,** notice takes effect at the first minute that's in them and in no holiday or
  time off, worked or not. The closing minute is outside them. `clock starts` measures from that
  minute, and if none comes before departure, notice doesn't start the clock.

[test/cases](test/cases) has a log, terms and a statement for each of these.

Time is counted in whole minutes. Demurrage is charged by the minute, and rounded once, on the total,
to two decimals with a half going up. The zones' rules are built in, so rebuild with a newer
toolchain if the port's country changes its clock rules.

## What's proved, and what's tested
The proofs begin once the two files have been read into events and terms, and end at the periods,
the totals, the charges and the printed amount. They cover every run that doesn't crash or run out
of memory. They take the port's clocks on trust: turning a date or a time there into an instant, and
back, is only tested.

**Proved of the log:**
- Once its rows are read, a log is refused for these reasons, and no others:
  - An event that's needed is missing.
  - One of the six events that come once is repeated or out of order.
  - The starts and ends of a cause, or of overtime, don't take turns.
  - The terms don't list a cause.
  - There's overtime outside the work, or with no `overtime` term.
- The stay runs from the logged arrival to the logged departure, and has the terms' laytime.

**Proved of the clock:**
- It stops at the event that the terms name. It starts at the earliest of the starts that they give,
  and a start by notice is measured from when notice took effect.
- Accepted terms start it by at least one event that comes before the one that stops it. It may still
  never run, if a delay outlasts the work or notice takes effect too late. Then nothing is owed.
- Without office hours, notice takes effect when it's given. With them, it waits for the first minute
  before departure that's in those hours and in no holiday or time off, worked or not.
- Adding office hours to terms that have none never starts the clock earlier.

**Proved of what's excused:**
- Every logged stoppage applies from its start to its end, whatever the order of the rows, and is
  excused as the terms say. Nothing else stops the clock but holidays and time off.
- Holidays and time off are excused only while laytime remains.
- Every holiday and occurrence of time off that overlaps the stay applies, and no other. Each holiday
  is a whole day that the terms name.
- Every minute of a holiday that's in the stay has its excuse, unless it's in overtime that counts.
- Overtime that counts takes away only a holiday's or time off's excuse, in just the minutes worked.
  The same log never has less demurrage under `counts` than under `excused`.
- No cause that's recognized as weather is excused throughout. Recognizing one is only tested.

**Proved of the periods:**
- They run from arrival to departure with no gap or overlap, and add up to the totals.
- Each is laytime, demurrage or excused just as it would be if you went through the stay a minute at
  a time.
- Between the clock's start and its stop, a period's reasons are just the stoppages, holidays and time
  off that are in force, and each lasts for all of it. It's excused just when one of them stops the
  clock.
- There's no demurrage until all the laytime is used. No minute is counted before the clock starts,
  after it stops, or during a stoppage that's excused throughout.
- Once laytime is used, a stoppage that's excused only in laytime no longer stops the clock.
- One more stoppage never adds demurrage. It changes no total if its minutes are already covered by
  stoppages that are excused in the same way, or throughout.

**Proved of the amount and the command:**
- The statement has an `AMOUNT OWED` line with the charge for the minutes counted beyond the
  allowance, at the terms' rate, to the nearest cent with a half going up.
- Terms and a log that are accepted always get a statement, unless the amount is too large to hold.
- If either file is read and then refused, the command prints no statement and exits with 1.
- Given two files and no `--help`, it exits with 0 only after printing the whole of a statement that
  was made from their text.

**Proved of the charges:**
- Only a period on demurrage has a charge, and it's less than a cent from the exact cost of its time.
- The charges add up to the column's total, which is the amount owed.
- Each is the nearest cent, with a half going up, whenever those add up to the amount owed. Which ones
  are rounded the other way when they don't is only tested.

**Only tested:**
- Reading the two files, and refusing a bad row or term. That includes finding every row of the log,
  refusing a comment after a term, matching a cause whatever its case, and working out which days and
  hours a holiday, time off or office hours line means.
- The printed text, apart from the `AMOUNT OWED` line and the figures of the charges. That includes
  the problems, the periods' lines and their reasons, the totals, and the sum under the amount.
- That each stoppage, holiday and occurrence of time off is listed only once, and how the pieces that
  overtime cuts are listed.
- That `--charges` puts each charge on its period's line and changes nothing else, and that there's no
  such column without it.

[REVIEWS.md](REVIEWS.md) has inputs that can give a surprising bill.

**How it's tested:**
- One test makes up stays and compares each whole statement with that of a separate model
  (src/model.tests). They have times a minute apart, clock changes in several zones, repeated
  stoppages, both kinds of holiday and both kinds of rate. A second adds time off, overtime and
  office hours, with many of their times in the hour that the clocks skip or repeat. A third adds
  `--charges`.
- Others drop or repeat rows of those logs, and expect a refusal unless nothing needs the
  row. One more drops all the overtime, and expects a bill that's no higher.
- Others hide rows in a note, put a comment after each term, change the case of each of Unicode's
  letters in a cause, and find holidays where the clocks skip or repeat a midnight or a whole day.
- A script runs the built program on nearly 100,000 stoppages and 50,000 spells of overtime, and
  checks over 90,000 charges.
