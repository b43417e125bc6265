# Notes

## Open questions about the spec
- **Is dropping an accent in capitals a change of case?** Greek is written that way, so `βλάβη` becomes
  `ΒΛΑΒΗ`. Here accents always matter, so those are two causes. A log's `ΒΛΑΒΗ` is refused where the
  terms list only `βλάβη`, but terms may list both, under different excuses.

## Rules that must always hold
1. Every minute of the stay is in exactly one period, and the periods add up to the totals.
2. No minute is deducted twice, however many stoppages overlap in it.
3. Nobody is charged before all of their laytime is used, or for time that the charter excuses.
4. Weather and holidays stop the clock only while laytime remains. After that they count in full.
5. The amount owed is the time on demurrage at the charter's rate, rounded once, to the cent.
6. No statement is made from missing or contradictory events or terms. Nothing is guessed.
7. Overtime removes only a holiday's or time off's excuse, in just the minutes worked. It never
   lowers the bill, or overrides a logged stoppage.
8. Time off is deducted once, whatever it overlaps, and counts in full on demurrage.
9. Office hours never start the clock earlier.
10. Only a period on demurrage carries a charge.
11. `--charges` adds its column, and changes nothing else in a statement or a refusal.
12. No row of the log is ever lost inside a note.
13. Every holiday that overlaps the stay is excused while laytime remains, unless overtime that counts
    was worked in it.
14. Changing the case of a cause never changes the bill, apart from ß.

## Other rules that a user would notice
- A log is one barge's one stay, and any loading and unloading in that stay share one allowance.
- Rain that starts at the very minute that laytime runs out counts, since no laytime remains.
- A delay in `clock starts` is elapsed time, so it runs through rain, holidays and time off.
- The stay runs from `arrived` to `departed`. Time before the clock starts or after it stops is
  shown as excused. If a delay outlasts the work, nothing counts. But terms are refused unless they
  start the clock by some event that comes before the one that stops it.
- Events must keep the order arrived, berthed, work started, work finished, departed, though they
  may share a minute. Notice may be given at any time from arrival until work finishes.
- Every event that `clock starts` names must be in the log, since a missing one might have been first.
- A stoppage needs both its start and its end, and must end before the same cause begins again. Two
  breakdowns at once need two causes.
- Only the part of a stoppage that's inside the stay matters. One that's wholly outside is listed
  as such. One may run past departure, so a mistyped end date excuses the rest of the stay.
- A cause that the terms don't list is an error, so that a misspelling can't change the bill.
- `excused throughout` refuses a cause that has a common English word for weather or a holiday in it,
  such as rained, windy or Sunday. It can't recognize any other name for weather.
- `excused throughout` accepts a cause named "time off" or "night", since some charters excuse those
  hours on demurrage. It's a logged stoppage like any other, so it applies through overtime too.
- A holiday is one whole day. Part of a day, or several days, is given as time off.
- A holiday runs from the first instant that the port's clocks show its date or a later one, to the
  first that they show any later date. It applies, and is listed, just when that overlaps the stay.
  So one on a date that the clocks skip is dropped.
- Time off is daily, weekly or dated, and is excused as a holiday is. Each occurrence that overlaps
  the stay is listed whole. A value that's given twice counts once, but two values for the same hours,
  such as `to 24:00` and `to 00:00`, are both listed.
- Time off is refused if it starts and ends at the same time of its day or week. So are dated time
  off and office hours that don't end after they start, and `Monday to Monday` as office days.
- A time in time off or office hours is the first instant at which the port's clocks show it or
  later. An occurrence that this leaves with no length is dropped.
- Overtime's starts and ends take turns, from `work started` to `work finished` inclusive. A log that
  has any, even of no length, needs both of those events, and an `overtime` term.
- A holiday or time off is excused even if work went on, unless overtime is logged and the terms say
  `overtime = counts`. It's then cut wherever overtime begins or ends inside it, even if one spell
  ends as the next begins, and the pieces that overlap the stay are listed instead. Overtime at
  other times, or of no length, isn't shown.
- With office hours, notice takes effect at the first minute from when it's given that's in those
  hours and in no holiday or time off, worked or not. If that's later than it was given, the statement
  shows it, even if the clock doesn't start by notice. If none comes before departure, notice doesn't
  start the clock.
- A holiday's name is refused if it looks like a time, a second date or a length: if it has a colon, a
  word such as half, noon, from, to or every, or a number other than its own day, its year or a feast's
  "day 2". Any other words, even "and Boxing Day", are only its name.
- A day that's given as a holiday twice is one holiday. It takes the name of its last dated line.
- A day of laytime or demurrage is 24 elapsed hours, but a holiday is the port's calendar day, which
  may have 23 or 25. If the clocks change, every time on the statement shows its offset from UTC.
- A time zone can't be an abbreviation other than UTC, or have GMT in its name. Places that share EST,
  CET or GMT differ on summer time.
- Times must be on a whole minute, in the years 1 to 9998, and that includes dated time off. `24:00`
  is the end of its day.
- `06:00-08:00` looks like a range, so an offset with a minus sign must be the port's own, unless the
  time is written with a T, as in `2026-12-24T06:00-08:00`. Any other offset is taken as given,
  even if it isn't the port's.
- Case and spacing don't matter in events, causes, columns or the names of terms, though ß isn't SS.
  Letters with the same capital are the same, such as σ and ς, or ﬁ and fi. Accents do matter.
- A currency is three capitals, and always has two decimals.
- The digit that lets a `#` stand in a term may be of any script.
- Lines end with LF or CR LF. The other kinds of line break are a lone CR, VT, FF, NEL, U+2028 and
  U+2029. One is refused inside a line of the terms, and in a note, even if its row is otherwise blank.
- A period's charge is its exact cost to the nearest cent, with a half going up, whenever those add up
  to the amount owed. Otherwise as few as possible are rounded the other way: those nearest to half
  a cent. Of periods with the same fraction of a cent, the earlier ones are rounded up. The
  statement doesn't remark on that.
- Unused laytime is shown, but earns the customer nothing.
- Problems are reported in rounds: the terms' lines, how the terms fit together, the log's rows, and
  then how its events fit together. A line that isn't valid CSV hides the problems below it.
