# Notes

## Open questions about the spec
- **Do other excused stoppages stop the clock on demurrage?** The spec says only that weather and
  holidays don't. Charters differ, so the terms say for each cause whether it's excused
  throughout or only in laytime. Weather and holidays can't be excused throughout.
- **Does rain count if it starts at the very minute that laytime runs out?** Here it does, since no
  laytime remains.
- **Does a notice period run through rain and holidays?** Here it does: "6h after notice" is six
  elapsed hours.
- **Can a log cover several barges or several ports?** Here a log is one barge's one stay, and any
  loading and unloading in that stay share one allowance.

## Rules that must always hold
1. Every minute of the stay is in exactly one period, and the periods add up to the totals.
2. No minute is deducted twice, however many stoppages overlap in it.
3. Nobody is charged before all of their laytime is used, or for time that the charter excuses.
4. Weather and holidays stop the clock only while laytime remains. After that they count in full.
5. The amount owed is the time on demurrage at the charter's rate, rounded once, to the cent.
6. No statement is made from missing or contradictory events or terms. Nothing is guessed.
