# Notes

## Rules that must always hold
1. Someone who joins my band after me never moves ahead of me. Someone who was in a higher band before
   I moved up to it didn't join it after me.
2. My chance of having had an offer never falls from one month to the next.
3. If the confidence I asked for isn't reached within the horizon, I'm given no date for an offer, not
   even an even-chance month. If it is, I'm given the first month that reaches it, and any even-chance
   month is the first that reaches 50%. That goes for a list's summary and for the comparison. The
   months that a change covers aren't a date for an offer, so I'm told those either way.
4. Every chance I'm shown is the exact chance, rounded down. I'm told 100% only if an offer is certain.
5. Neither a promotion nor extra homes ever make my chances worse.
6. Neither a promotion nor a change alters my chance for any month before it starts.
7. A list is called the quickest only if no other list reaches my confidence sooner.
8. A file with a count over a limit is refused before any forecast starts.

## Other rules
The forecast:
- Each month is independent of the others.
- The household itself never withdraws, and its first offer counts whether or not it accepts.
- Someone who declines a home may be offered another in the same month.
- Each list is forecast alone. There's no combined chance for being on several at once.

The file:
- Unknown fields are refused.
- Two lists, or two bands or two changes of one list, can't share a name, even in different capitals,
  spacing or invisible characters.
- Odds can't give the same count twice, even as "1" and "01".
- A change's month number is written without quotes, and may be beyond the longest horizon.
- Two changes that replace the same thing in the same month are refused even if they give the same odds,
  or are for a band that isn't above the household's.
- A change's `arrivals` can't be empty, even beside something else.
- The limits and the large-list warning go by the household's band today, even if a promotion is due
  at once.
- Only a file's first mistake is reported, and the limits are checked last. But a number over
  4,294,967,295 is refused as it's read, so the message gives that field and that number.

The report:
- With a confidence of 10% or less, the range is a single month.
- If no list reaches the confidence, the comparison names the best chance by the horizon. Lists are
  compared by their printed figures, and a tie names them all.
- A length of time has commas, as in "1,054 to 1,076 months". A month's own number, as in "month 1054",
  has none.
- A name has the word "and" if it looks that way: any kind of space separates its words, and invisible
  characters are ignored.
- If the system refuses the thread that keeps time, the report is made without the "still working" line.
