# demurrage

Turns a port's event log and a barge's charter terms into a statement. It divides the stay into
periods, marks each one counted or excused with its reason, and ends with the amount owed.

    stet release -o out/demurrage
    out/demurrage example/log.csv example/terms.txt

That prints [example/statement.txt](example/statement.txt). If an event or a term is missing or
contradictory, it prints the problems with their files and lines instead, and exits with 1. It exits
with 2 for a wrong command line or a file that it can't read. Both files are UTF-8.

## The log
A CSV file for one stay, such as [example/log.csv](example/log.csv). Its columns are `time`, `event`
and optionally `cause` and `note`. Rows may be in any order.

- **time** is on the port's clocks, as in `2026-12-24 06:30`, or has an offset, as in
  `2026-10-25 02:30+01:00`. In the hour that repeats when the clocks go back, it needs one.
- **event** is one of these:
  - `arrived`, `notice given` (of readiness), `berthed`, `work started`, `work finished` and
    `departed`, each at most once. The first and last are required, as are any that the terms use.
  - `stoppage began` and `stoppage ended`, each with a **cause** that the terms list.
  - `remark`, which changes nothing.
- **note** is for your own use, and isn't printed.

## The terms
Lines of `name = value`, such as [example/terms.txt](example/terms.txt). A line that starts with `#`
is a comment. The first five are required, and the last four may be repeated.

| Name | Value |
|-|-|
| `barge` | its name |
| `time zone` | the port's, such as `Europe/Amsterdam` |
| `laytime` | the allowance, such as `36h` or `1d 12h 30m` |
| `rate` | `2500.00 EUR per day` or `95 USD per hour`, with no thousands separator |
| `clock starts` | `at berthed`, `6h after notice given`, or several joined by `or`, of which the first to come applies |
| `clock stops` | `at work finished`, which is the default, or `at departed` |
| `customer`, `port` | names for the heading |
| `holiday` | `2026-12-25 Christmas Day` or `every Sunday`, from midnight to midnight |
| `excused in laytime` | causes that stop the clock only while laytime remains, such as `rain, fog`. Weather goes here |
| `excused throughout` | causes that stop it on demurrage too, such as `barge breakdown` |
| `not excused` | causes that never stop it |

Time is counted in whole minutes. Demurrage is charged by the minute, and rounded once, on the total,
to two decimals with a half going up. The zones' rules are built in, so rebuild with a newer
toolchain if the port's country changes its clock rules.

## What's proved, and what's tested
Given a stay's times, allowance and stoppages, it's **proved** that:
- The periods run from arrival to departure with no gap or overlap, and add up to the totals.
- Each period has the status that it would get by going through the stay a minute at a time, and the
  stoppages that it lists lasted for all of it.
- There's no demurrage until all the laytime is used. No minute is counted outside the clock's
  hours, or during a stoppage that's excused throughout.
- Once laytime is used, a stoppage that's excused only in laytime no longer stops the clock.
- One more stoppage never adds demurrage. It changes no total if its minutes are already covered by
  stoppages that are excused in the same way, or throughout.
- The charge for a length of time is within half a cent of the exact amount.

These are **only tested:** reading the two files, finding missing or contradictory events, time
zones, finding the holidays and the clock's start, telling that a cause is weather, and printing the
statement with its reasons and amount. One test makes up logs and checks every printed period and
total against a separate model. Another runs the built program on nearly 100,000 stoppages.
