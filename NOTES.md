# Notes

## Open questions
- Should a double quote inside a name be refused, or escaped in the verdict? It's printed as it's
  written, so a list named `North" and "South` would still read as a tie of two others.

## Rules that must always hold
1. Someone who joins my band after me never moves ahead of me.
2. My chance of having had an offer never falls from one month to the next.
3. If the confidence I asked for isn't reached within the horizon, I'm given no date. If it is, I'm
   given the first month that reaches it. That goes for a list's summary and for the comparison. The
   months that a change covers aren't a date for an offer, so I'm told those either way. An
   even-chance month is one, so I'm told it only if the confidence is reached.
4. Every chance I'm shown is the exact chance, rounded down, with or without changes. I'm told 100%
   only if an offer is certain.
5. A promotion never makes my chances worse.
6. A list is called the quickest only if no other list reaches my confidence sooner.
7. A file with a count over a limit is refused before any forecast starts. The limits change no chance
   in a file that's within them.
8. A change never alters my chance for any month before it begins.
9. Extra homes never make my chances worse.
10. Any even-chance month that I'm given is the first in which my chance reaches 50%.
11. `--even-chance` changes no chance, no range and no verdict.
12. A promotion never alters my chance for any month before it starts.
13. Being told that the program is still working changes nothing in my report.

## Other rules
- Each promotion says whom it passes, by one of README.md's three policies. Someone who was in the
  higher band before the household moved up to it isn't a later arrival, so only
  `lower_bands_and_newcomers` can pass them, and only if they joined it after today.
- Each month has the list's own odds, except where a change replaces them or adds homes. Each month is
  independent of the others.
- The months of a change that are already past have no effect, since the file gives the list as it
  stands today. They're still checked for mistakes, as are those beyond the horizon.
- A month number counts from the coming month on every run, so only dates keep a saved file usable. It's
  written without quotes, and it may be beyond the longest horizon.
- Two changes can't replace the same thing in the same month, even with the same odds, or for a band
  that isn't above the household's. A change's `arrivals` can't be empty, even beside something else.
- The limit on a count is 10,000, though a count near it can use up a small machine's memory. Each set
  of odds is judged alone, so a month's vacancies and extra homes may add up to more.
- The horizon is at most 12,000 months.
- A list that's within the limits may take minutes. If README.md counts it as large, the caseworker is
  told so on standard error, whatever the horizon. A file that's refused gets no such warning.
- If the system refuses the thread that keeps time, the report is made without the "still working" line.
- The limits and the large-list warning go by the household's band today, even if a promotion is due
  at once.
- The comparison gives the first month that reaches the confidence and not a range, since the chance of
  an offer inside a range can be lower than that. Each list's own summary keeps its range.
- The household itself never withdraws, and its first offer counts whether or not it accepts.
- Someone who declines a home keeps their place, and may be offered another in the same month.
- A length of time has commas, as in "1,054 to 1,076 months". A month's own number, as in "month 1054",
  has none.
- With a confidence of 10% or less, the range is a single month.
- If no list reaches the confidence, the comparison names the best chance by the horizon. Lists are
  compared by their printed figures, and a tie names them all.
- A name has the word "and" if it looks that way: any kind of space separates its words, and invisible
  characters are ignored.
- Each list is forecast alone. There's no combined chance for being on several at once.
- Unknown fields are refused. Two lists, or two bands or two changes of one list, can't share a name,
  even in different capitals, spacing or invisible characters.
- Odds can't give the same count twice, even as "1" and "01".
- Only a file's first mistake is reported, and the limits are checked last. A `waiting` or `position`
  over 4,294,967,295 is refused as it's read, so the message gives that field and that number.
