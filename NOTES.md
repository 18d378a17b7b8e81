# Notes

## Open questions
- **Whom does a promotion pass?** The spec doesn't say, and landlords differ. So each promotion in
  the input has to say: nobody, the lower bands, or the new band's newcomers too. With the first two,
  someone who arrived in the higher band before the household was moved up to it stays ahead. They
  were in that band first, so they don't count as "a later arrival in the same band".
- **What happens to someone who declines?** Here they keep their place, and the home is offered to
  the next person. A list that strikes people off for declining moves faster than forecast, unless
  the caseworker counts those people as withdrawals.
- **Do the odds change over time?** Here they're the same every month, and each month is independent
  of the others. A block of new homes that's due on a known date can't be entered.
- **Is "Wait at 90%" clear enough?** The 90% is the chance of an offer by the end of the range. The
  chance of one inside the range can be as low as about 80%, since up to 10% comes before it. The
  comparison could show just the last month instead.

## Rules that must always hold
1. Someone who joins my band after me never moves ahead of me.
2. My chance of having had an offer never falls from one month to the next.
3. If the confidence I asked for isn't reached within the horizon, I'm given no date. If it is, I'm
   given the first month that reaches it.
4. Every chance I'm shown is the exact chance, rounded down. I'm told 100% only if an offer is certain.
5. A promotion never makes my chances worse.
6. A list is called the quickest only if no other list reaches my confidence sooner.
7. A file with a count over a limit is refused before any forecast starts. The limits change no chance
   in a file that's within them.

## Other rules
- The household itself never withdraws, and its first offer counts whether or not it accepts.
- Someone who declines one home may be offered another in the same month.
- With a confidence of 10% or less, the range is a single month.
- If no list reaches the confidence, the comparison names the best chance by the horizon. Lists are
  compared by their printed figures, and a tie names them all.
- Each list is forecast alone. There's no combined chance for being on several at once.
- Unknown fields are refused. Two lists, or two bands of one list, can't share a name, even in
  different capitals, spacing or invisible characters.
- Odds can't give the same count twice, even as "1" and "01".
- Only a file's first mistake is reported, and the limits are checked last. A `waiting` or `position`
  over 4,294,967,295 is refused as it's read, so the message gives that field and that number.
