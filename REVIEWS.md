# Reviews

## 2027-01-09, at 5632b40

One bug, which is about time. No wrong figure, date or verdict was found, and no panic.

### What was tried
- 2,000 generated files of small lists, with up to three promotions of every kind and with numbered and
  dated changes, against a separate model of every person in exact fractions. Every figure, confidence
  month, even-chance month and quickest list agreed.
- About 90 odd files and options: cut short, doubled, other encodings, repeated fields, odd numbers, far
  and malformed dates, look-alike and wide names, ties, a link, a full disk, and the report piped back in.
  Each was read rightly or refused with a message.
- About 35 timed runs, up to 100,000 ahead (13 s) and 12,000 months. Times are from four runs at once on
  four cores.

### Bug: promotions that come after the horizon turn an instant answer into minutes, with no warning

    {"lists": [{"name": "Town", "band": "C", "position": 200,
      "bands": [
        {"name": "A", "waiting": 150, "arrivals": {"0": 40, "1": 40, "2": 20}},
        {"name": "B", "waiting": 150, "arrivals": {"0": 40, "1": 40, "2": 20}},
        {"name": "C", "waiting": 250}],
      "vacancies": {"2": 20, "4": 40, "6": 30, "8": 10},
      "withdrawal_percent": 1.5, "decline_percent": 20,
      "promotions": [
        {"after_months": 60, "to": "B", "passes": "lower_bands"},
        {"after_months": 120, "to": "A", "passes": "lower_bands"}]}]}

- **Input:** that file, with no options. The household moves up after five years, and again after ten.
- **Right answer:** the report at once. The first promotion starts in month 61, so neither can alter any
  of the 60 figures. Without `promotions` the run takes 0.1 s, and its report differs only in the two
  "Moves up" lines.
- **What it did:** it printed the right report after 255 s, and used 357 MB. Standard error was empty,
  since 499 ahead isn't a large list, so it looked like a hang.

Asking about a shorter time doesn't get around it. Both of these were stopped after 400 s with no report:
- `--months 12`, with the same odds, 125 waiting in each of bands A to C, position 125 in band D, and
  `lower_bands` promotions after 12, 24 and 36 months. It had reached 3.3 GB, and gave no warning. Without
  the promotions it takes under 0.1 s.
- `--months 24`, on test/city.json with `lower_bands` for `nobody`. It did warn. Without the promotion it
  takes 1.4 s.

### For the owner to decide
Each of these follows README.md or NOTES.md, but could hurt a user.

1. **Should more lists get the "may take minutes" warning?** With 500 or fewer ahead, promotions never
   bring one. Take the odds above, four bands, and `lower_bands` promotions after 12, 24 and 36 months. With
   50 in each higher band and position 50, five years takes 207 s and 900 MB in silence. With 75 of each,
   it takes 475 s and 2.3 GB.
2. **Is it acceptable that an even chance of a big block is so slow?** README.md names this gap, at 100 s
   with 2,000 ahead, but with a promotion it comes on shorter lists. Take the odds above, 50 in A, 200 in B,
   position 250 in C, a `lower_bands` promotion to B after 36 months, and `extra_homes` of
   `{"0": 50, "500": 50}` in month 24. That takes 96 s with no warning, where odds of 49.99 and 50.01 take
   2.5 s. With 100 in A, 400 in B, position 500 and 1,000 homes, it warned, and was stopped after 400 s,
   against 4 s.
3. **Should `Even chance by` say `no date` for a list that does reach 50%?** This is the open question in
   NOTES.md, and it can point a household at the wrong list. Both of these have nobody ahead. Near has an
   80% chance of a home in month 1 and then closes, and Far has 5% each month. The column makes Far look
   like the only one with an even chance, though Near has it 13 months sooner:

       List  Ahead today  Even chance by  90% chance by  Offer within 60 months
       Near            0  no date         no date                         80.0%
       Far             0  month 14        month 45                        95.3%

4. **Does a horizon of centuries have to finish?** README.md says that finishing is only tested. Take a
   household with nobody ahead, no withdrawals or declines, urgent arrivals of `{"0": 50, "1": 50}` and
   vacancies of `{"0": 80, "1": 20}`. Its chance creeps up toward 25%. `--months 1200` takes 2 s, 3000 takes
   121 s, and 12000 was stopped after 400 s, all with no warning. Few users would look that far ahead.
