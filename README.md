# demurrage

This command works out what a customer owes for keeping a hired barge in port too long. The contract
of hire, called a charter, allows some time for loading and unloading, which is the **laytime**. Once
that's used up, the customer pays for the extra time, and that charge is **demurrage**. The charter
also says when the clock starts, and what stops it, such as rain, a holiday or a breakdown.

You give the command the port's log of events and the charter's terms. It prints a statement that
divides the stay into periods, marks each one counted or excused with its reason, and ends with the
amount owed.

## Making a statement
In this folder, build the program once, and then run it on a log and its terms:

    stet release -o out/demurrage
    out/demurrage example/log.csv example/terms.txt

That prints [example/statement.txt](example/statement.txt). The barge went 51 hours and 15 minutes over
its laytime, so the statement ends with these lines:

    AMOUNT OWED: 5,338.54 EUR
    3,075 minutes x 2,500.00 EUR / 1,440, rounded to two decimals with a half going up

| Exit code | What happened |
|-|-|
| 0 | The whole statement was printed. |
| 1 | A file was refused, as when an event or a term is missing or contradictory. The problems are printed with their files and lines, and there's no statement. |
| 2 | The command line is wrong, or a file can't be read. Both files must be UTF-8. |
| 3 | The statement couldn't be written in full, as on a full disk. Don't use what was written. |

To see what each period costs, add `--charges` before or after the files:

    out/demurrage --charges example/log.csv example/terms.txt

That adds a column such as `Charge (EUR)`, which is blank unless the period is on demurrage, and adds
up to the amount owed. Each charge is to the nearest cent, unless those wouldn't add up. Then the
charges nearest to half a cent are rounded the other way, as few as it takes.

## The log
The log is a CSV file for one stay, such as [example/log.csv](example/log.csv). Its columns are `time`,
`event` and optionally `cause` and `note`. Rows may be in any order.

- **time** is on the port's clocks, as in `2026-12-24 06:30`, or has an offset, as in
  `2026-10-25 02:30+01:00`. In the hour that repeats when the clocks go back, it needs one. A range,
  such as `06:00-08:00`, isn't a time: give the start and the end a row each.
- **event** is one of these:
  - `arrived`, `notice given` (of readiness), `berthed`, `work started`, `work finished` and
    `departed`, each at most once. The first and last are required, as are any that the terms use.
  - `stoppage began` and `stoppage ended`, each with a **cause** that the terms list.
  - `overtime began` and `overtime ended`, with no cause. They take turns, from `work started` to
    `work finished`, which must then both be logged. The terms must then have an `overtime` line.
  - `remark`, which changes nothing.
- **note** is for your own use, and isn't printed. It must be on one line: a note with a line break
  of any kind is refused, since two stray quotes, such as ditto marks, would hide the rows between
  them. A quoted note may hold commas and doubled quotes.

## The terms
The terms are lines of `name = value`, as in [example/terms.txt](example/terms.txt). A line that starts
with `#` is a comment. A comment needs a line of its own: a term is refused if it has a `#` that isn't
directly followed by a digit. So `crane #2` is a fair name. The first five terms are required, and the
last six may be repeated.

| Name | Value |
|-|-|
| `barge` | its name |
| `time zone` | the port's, such as `Europe/Amsterdam`, and not an abbreviation such as `EST` |
| `laytime` | the allowance, such as `36h` or `1d 12h 30m` |
| `rate` | `2500.00 EUR per day` or `95 USD per hour`, with no thousands separator |
| `clock starts` | `at berthed`, `6h after notice given`, or several joined by `or`, of which the first to come applies |
| `clock stops` | `at work finished`, which is the default, or `at departed` |
| `customer`, `port` | names for the heading |
| `overtime` | `counts` or `excused`, for work that's done in a holiday or time off |
| `holiday` | `2026-12-25 Christmas Day` or `every Sunday`, from midnight to midnight. Give each day a line of its own |
| `time off` | `daily 18:00 to 06:00`, `Saturday 12:00 to Monday 08:00` or `2026-12-24 12:00 to 2026-12-27 06:00`. It's excused as a holiday is |
| `office hours` | when notice is accepted, such as `Monday to Friday 08:00 to 17:00` or `Saturday 08:00 to 12:00`. The days may wrap, as in `Sunday to Thursday` |
| `excused in laytime` | causes that stop the clock only while laytime remains, such as `rain, fog`. Weather goes here |
| `excused throughout` | causes that stop it on demurrage too, such as `barge breakdown`. Common words for weather and holidays are refused |
| `not excused` | causes that never stop it |

- **Case** doesn't matter in a cause, in either file, though ß isn't SS. Wherever case doesn't matter,
  I, i, İ and ı are one letter, so the terms can't list two causes that differ only in those. The
  statement prints a cause as the terms spell it, in lower case: I and İ become `i`, and `ı` stays.
- **Accents** do matter, even where capitals usually drop them, so `βλάβη` and `ΒΛΑΒΗ` are two causes.
- **Times** in time off and office hours are HH:MM on the port's clocks, and `24:00` ends its day. If
  the clocks repeat a time, it's the first, and if they skip it, it's the change itself. Daily and
  weekly time off ends when its end time next comes. But weekly time off that names the same day twice
  is refused unless it ends at a later time than it starts: for Sunday afternoon and evening, write
  `Sunday 12:00 to Sunday 24:00`, and not `to Sunday 00:00`.
- **With `overtime = counts`,** holidays and time off are listed in pieces, and the worked ones aren't
  excused. A logged stoppage still applies during them. With `excused`, overtime changes nothing.
- **With office hours,** notice takes effect at the first minute that's in them and in no holiday or
  time off, worked or not. The closing minute is outside them. `clock starts` measures from that
  minute, and if none comes before departure, notice doesn't start the clock.

[test/cases](test/cases) has more logs and terms, with their statements.

Time is counted in whole minutes. Demurrage is charged by the minute, and rounded once, on the total,
to two decimals with a half going up. The zones' rules are built in, so rebuild with a newer
toolchain if the port's country changes its clock rules.

## Inputs that can give a surprising bill
Each of these gets a statement with no warning, so check for them before you send one.

- **If the clock never starts, nothing is owed.** That happens if it starts by notice, and the barge
  leaves before the office next opens. Time off that's typed backward, as `daily 06:00 to 18:00`, can
  keep the office shut for every stay.
- **A stoppage may reach far outside the stay,** so one mistyped date can excuse most or all of it.
- **Weather and holidays are recognized only from a list of English words.** `excused throughout`
  accepts `heat`, `regen` or `Good Friday`, which then stop the clock on demurrage. It also refuses
  `barge ice damage`, though that's a breakdown.
- **A holiday's name doesn't change what it excuses.** With `p.m. only`, `two-day holiday` or
  `(not observed)` after its date, it still excuses that one whole day.
- **An offset that's accepted is taken as given.** In Amsterdam in summer, `06:00+01:00` is 07:00. In
  Chicago in winter, the range `04:00-06:00` is read as 04:00 with the port's own offset.
- **Equal periods can differ by a cent.** At 1,000.00 a day, three periods of a minute each show 0.70,
  0.69 and 0.69, for a total of 2.08. The statement doesn't say why.
- **A stay's length has no limit.** A departure in 3026 is billed for a thousand years, and its
  statement can run to hundreds of megabytes.
- **Joining two files of terms can lose a term,** if the first has no final line break.
  `port = Rotterdamholiday = 2026-03-02` is just a port's name, and a term that's joined to a comment
  leaves no trace.
- **`time zone = Greenwich` has no summer time.** A port on the Thames needs `Europe/London`.

## What's proved, and what's only tested
The proofs begin once the two files have been read, and cover every run that doesn't crash or run out
of memory. These things are proved:

- A log whose rows were read is refused just when its events are missing, repeated, out of order or
  unpaired, its overtime is outside the work, or the terms don't provide for a cause or for overtime
  that it has.
- The stay, the clock's start and stop, and each minute's excuses are those that the log and the terms
  give. Counting overtime never lowers the bill, and adding office hours to terms that have none
  never starts the clock earlier.
- The periods cover the stay with no gap or overlap, and add up to the totals. Each is counted or
  excused as it would be a minute at a time, so no minute is deducted twice.
- There's no demurrage until all the laytime is used. After that, holidays, time off and causes that
  are recognized as weather no longer stop the clock.
- The `AMOUNT OWED` line has the time on demurrage at the terms' rate, to the nearest cent. Only periods
  on demurrage have charges, which add up to that amount and are each within a cent of the exact cost.
- Accepted files get a statement unless the amount is too large to hold, and refused ones get none.
  Given two files and no `--help`, the command exits with 0 only after printing their whole statement.

The rest is only tested. That includes reading the files, matching causes, recognizing weather, and
turning times on the port's clocks into instants and back. It also includes the rest of the printed
text, listing each stoppage only once, and choosing which charges are rounded the other way. The tests
compare whole statements for made-up stays with those of a separate model, and a script runs the built
program on nearly 100,000 stoppages.
