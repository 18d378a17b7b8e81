# Notes

## Open questions
- **Should the limit on arrivals be lower?** A count that's just within it can still use up a small
  machine's memory, as README.md's example of 6 GB shows. Such a list is accepted, with the warning.

## Rules that must always hold
1. Someone who joins my band after me never moves ahead of me.
2. My chance of having had an offer never falls from one month to the next.
3. If the confidence I asked for isn't reached within the horizon, I'm given no date. If it is, I'm
   given the first month that reaches it. That goes for a list's summary and for the comparison.
4. Every chance I'm shown is the exact chance, rounded down. I'm told 100% only if an offer is certain.
5. A promotion never makes my chances worse.
6. A list is called the quickest only if no other list reaches my confidence sooner.
7. A file with a count over a limit is refused before any forecast starts. The limits change no chance
   in a file that's within them.

## Other rules
- Each promotion says whom it passes, by one of README.md's three policies. Someone who was in the
  higher band before the household moved up to it isn't a later arrival, so only
  `lower_bands_and_newcomers` can pass them, and only if they joined it after today.
- The odds are the same in every month, for now, and each month is independent of the others.
- The horizon is at most 12,000 months.
- A list that's within the limits may take minutes. If README.md counts it as large, the caseworker is
  told so on standard error, whatever the horizon. A file that's refused gets no such warning.
- The limits and that warning go by the household's band today, even if a promotion is due at once.
- The comparison gives only the first month that reaches the confidence, since the chance of an offer
  inside a range can be lower than that. Each list's own summary keeps its range.
- The household itself never withdraws, and its first offer counts whether or not it accepts.
- Someone who declines a home keeps their place, and may be offered another in the same month.
- With a confidence of 10% or less, the range is a single month.
- If no list reaches the confidence, the comparison names the best chance by the horizon. Lists are
  compared by their printed figures, and a tie names them all.
- Each list is forecast alone. There's no combined chance for being on several at once.
- Unknown fields are refused. Two lists, or two bands of one list, can't share a name, even in
  different capitals, spacing or invisible characters.
- Odds can't give the same count twice, even as "1" and "01".
- Only a file's first mistake is reported, and the limits are checked last. A `waiting` or `position`
  over 4,294,967,295 is refused as it's read, so the message gives that field and that number.
