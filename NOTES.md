# Notes

## Rules that must always hold
1. Every minute of the stay is in exactly one period, and the periods add up to the totals.
2. No minute is deducted twice, whatever stoppages, holidays and time off overlap in it.
3. Nobody is charged before all of their laytime is used, or for time that the charter excuses. Only
   a period on demurrage carries a charge.
4. Weather, holidays and time off stop the clock only while laytime remains. After that they count in
   full.
5. Every holiday that overlaps the stay is excused while laytime remains, apart from any overtime that
   counts. Overtime removes only a holiday's or time off's excuse, in just the minutes worked. It never
   lowers the bill, or overrides a logged stoppage.
6. Office hours never start the clock earlier.
7. The amount owed is the time on demurrage at the charter's rate, rounded once, to the cent.
8. No statement is made from missing or contradictory events or terms. Nothing is guessed, and no row
   of the log is ever lost inside a note.
9. Changing the case of a cause never changes the bill, apart from ß.
10. `--charges` adds its column, and changes nothing else in a statement or a refusal.

## Other rules that a user would notice
These are the ones that neither SPEC.md nor README.md gives.

### The stay and its clock
- Any loading and unloading in one stay share one allowance. Unused laytime is shown, but earns the
  customer nothing.
- Events must keep the order arrived, berthed, work started, work finished, departed, though they
  may share a minute. Notice may be given at any time from arrival until work finishes.
- Time before the clock starts or after it stops is shown as excused.
- A delay in `clock starts` is elapsed time, so it runs through rain, holidays and time off.
- If notice takes effect later than it was given, the statement shows when, even if the clock doesn't
  start by notice.

### Stoppages and overtime
- A stoppage must end before the same cause begins again, so two breakdowns at once need two causes.
- Only the part of a stoppage that's inside the stay matters. One that's wholly outside is listed
  as such.
- Rain that starts at the very minute that laytime runs out counts, since no laytime remains.
- A word for weather or a holiday is recognized anywhere in a cause, and in forms such as rained,
  windy or Sundays.
- `excused throughout` accepts a cause named "time off" or "night", since some charters excuse those
  hours on demurrage. It's a logged stoppage like any other, so it applies through overtime too.
- Even overtime of no length needs `work started`, `work finished` and an `overtime` term.
- Overtime that counts cuts a holiday or time off wherever it begins or ends inside it, even if one
  spell ends as the next begins, and only the pieces that overlap the stay are listed. Overtime at
  other times, or of no length, isn't shown.

### Holidays and time off
- A holiday or time off is excused even if work went on, unless that's logged as overtime that counts.
- A holiday runs from the first instant that the port's clocks show its date or a later one, to the
  first that they show any later date.
- A holiday or an occurrence of time off is listed just when it overlaps the stay, and is listed whole
  unless overtime cuts it. If the clocks skip all of one, or of a day's office hours, it's dropped.
- A day that's given as a holiday twice is one holiday. It takes the name of its last dated line.
- A holiday's name is refused if it looks like a time, a second date or a length: if it has a colon, a
  word such as half, noon, from, to or every, or a number other than its own day, its year or a feast's
  "day 2". Any other words are accepted.
- Time off that's given twice counts once, but two values for the same hours, such as `to 24:00` and
  `to 00:00`, are both listed.
- Time off is refused if it starts and ends at the same time of its day or week. So are dated time
  off and office hours that don't end after they start, and `Monday to Monday` as office days.

### Times
- A day of laytime or demurrage is 24 elapsed hours, but a holiday is the port's calendar day, which
  may have 23 or 25. If the clocks change, every time on the statement shows its offset from UTC.
- UTC is the one abbreviation that's accepted as a time zone. A zone can't have GMT in its name.
- Times must be on a whole minute, in the years 1 to 9998, and that includes dated time off. `24:00`
  is the end of its day in the log too.
- `06:00-08:00` looks like a range, so an offset with a minus sign must be the port's own, unless the
  time is written with a T, as in `2026-12-24T06:00-08:00`. Any other offset is accepted.

### Money
- A currency is three capitals, and always has two decimals.
- If periods have the same fraction of a cent and only some can be rounded up, the earlier ones are.

### Reading the files
- Case and spacing don't matter in events, causes, columns or the names of terms. Letters with the
  same capital are the same, such as σ and ς, or ﬁ and fi.
- The digit that lets a `#` stand in a term may be of any script.
- Lines end with LF or CR LF. The other kinds of line break are a lone CR, VT, FF, NEL, U+2028 and
  U+2029. One is refused inside a line of the terms, and in a note, even if its row is otherwise blank.
- Problems are reported in rounds: the terms' lines, how the terms fit together, the log's rows, and
  then how its events fit together. A line that isn't valid CSV hides the problems below it.
