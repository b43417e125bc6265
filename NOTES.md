# Notes

## Open questions about the spec
- **Do other excused stoppages stop the clock on demurrage?** The spec says only that weather and
  holidays don't. Charters differ, so the terms say for each cause whether it's excused
  throughout or only in laytime. Weather and holidays can't be excused throughout.
- **Does rain count if it starts at the very minute that laytime runs out?** Here it does, since no
  laytime remains.
- **Does a notice period run through rain and holidays?** Here it does: "6h after notice" is six
  elapsed hours.
- **Can a log cover several barges or several ports?** Here a log is one barge's one stay, and any
  loading and unloading in that stay share one allowance.
- **Which causes are weather?** Here a list of English words decides, so terms can still excuse
  "regen", "heat", "flood" or "rough sea" throughout, and can't so excuse "storm damage repairs". The
  alternative is a fixed list of the causes that may be excused throughout.
- **Can a holiday be half a day, or several days?** Here each line is one whole day, and its name is
  free text. The alternative is a way to write a holiday's hours or its last date.
- **Is a stoppage that runs past departure a contradiction?** Here it isn't, since rain may outlast a
  stay. So a mistyped month in a breakdown's end excuses the rest of the stay. It could be refused.
- **Is an offset that isn't the port's a contradiction?** Here it isn't, so summer's +02:00 at
  Rotterdam in December moves the event by an hour. All but UTC and the port's own could be refused.
- **Can a comment follow a term?** Here it can't, since "crane #2" is a fair name. So
  `breakdown # , strike` still lists strike. A # in a list of causes could be refused.

## Rules that must always hold
1. Every minute of the stay is in exactly one period, and the periods add up to the totals.
2. No minute is deducted twice, however many stoppages overlap in it.
3. Nobody is charged before all of their laytime is used, or for time that the charter excuses.
4. Weather and holidays stop the clock only while laytime remains. After that they count in full.
5. The amount owed is the time on demurrage at the charter's rate, rounded once, to the cent.
6. No statement is made from missing or contradictory events or terms. Nothing is guessed.

## Other rules that a user would notice
- The stay runs from `arrived` to `departed`. Time before the clock starts or after it stops is
  shown as excused. If a delay outlasts the work, nothing counts. But terms are refused unless they
  start the clock by some event that comes before the one that stops it.
- Events must keep the order arrived, berthed, work started, work finished, departed, though they
  may share a minute. Notice may be given at any time from arrival until work finishes.
- Every event that `clock starts` names must be in the log, since a missing one might have been first.
- A stoppage needs both its start and its end, and must end before the same cause begins again. Two
  breakdowns at once need two causes.
- A note of several lines is refused if it has both a time and an event as a row would, since stray
  quotes, such as ditto marks, would otherwise hide the rows between them.
- Only the part of a stoppage that's inside the stay matters. One that's wholly outside is listed
  as such.
- A cause that the terms don't list is an error, so that a misspelling can't change the bill.
- `excused throughout` refuses a cause that has a common English word for weather or a holiday in it,
  such as rained, windy or Sunday. It can't recognize any other name for weather.
- A holiday is excused even if work went on. Part of a day is logged as a stoppage instead.
- A holiday's name is refused if it looks like a time, a second date or a length: if it has a colon, a
  word such as half, noon, from, to or every, or a number other than its own day, its year or a feast's
  "day 2". Any other words, even "and Boxing Day", are only its name.
- A day that's given as a holiday twice is one holiday. It takes the name of its last dated line.
- A day of laytime or demurrage is 24 elapsed hours, but a holiday is the port's calendar day, which
  may have 23 or 25. If the clocks change, every time on the statement shows its offset from UTC.
- A time zone can't be an abbreviation other than UTC, or have GMT in its name. Places that share EST,
  CET or GMT differ on summer time.
- Times must be on a whole minute, in the years 1 to 9998. `24:00` is the end of its day.
- `06:00-08:00` looks like a range, so an offset with a minus sign must be the port's own, unless the
  time is written with a T, as in `2026-12-24T06:00-08:00`. Any other offset is taken as given.
- Case and spacing don't matter in events, causes, columns or the names of terms, though ß isn't SS.
  A currency is three capitals, and always has two decimals.
- Lines end with LF or CR LF. Any other kind of line break inside a line of the terms is refused.
- Unused laytime is shown, but earns the customer nothing.
- Problems are reported in rounds: the terms' lines, how the terms fit together, the log's rows, and
  then how its events fit together. A line that isn't valid CSV hides the problems below it.
