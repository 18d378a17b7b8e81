# Reviews

## 2027-01-09, at 5632b40

One bug, which is about time. No wrong figure, date or verdict was found, and no panic.

### What was tried
- 2,000 generated files of small lists, with up to three promotions of every kind and with numbered and
  dated changes, against a separate model of every person in exact fractions. Every figure, confidence
  month, even-chance month and quickest list agreed.
- About 90 odd files and options: cut short, doubled, other encodings, repeated fields, odd numbers, far
  and malformed dates, look-alike and wide names, ties, a link, a full disk, and the report piped back in.
  Each was read rightly or refused with a message.
- About 35 timed runs, up to 100,000 ahead (13 s) and 12,000 months. Times are from four runs at once on
  four cores.

### Bug: promotions that come after the horizon turn an instant answer into minutes, with no warning

    {"lists": [{"name": "Town", "band": "C", "position": 200,
      "bands": [
        {"name": "A", "waiting": 150, "arrivals": {"0": 40, "1": 40, "2": 20}},
        {"name": "B", "waiting": 150, "arrivals": {"0": 40, "1": 40, "2": 20}},
        {"name": "C", "waiting": 250}],
      "vacancies": {"2": 20, "4": 40, "6": 30, "8": 10},
      "withdrawal_percent": 1.5, "decline_percent": 20,
      "promotions": [
        {"after_months": 60, "to": "B", "passes": "lower_bands"},
        {"after_months": 120, "to": "A", "passes": "lower_bands"}]}]}

- **Input:** that file, with no options. The household moves up after five years, and again after ten.
- **Right answer:** the report at once. The first promotion starts in month 61, so neither can alter any
  of the 60 figures. Without `promotions` the run takes 0.1 s, and its report differs only in the two
  "Moves up" lines.
- **What it did:** it printed the right report after 255 s, and used 357 MB. Standard error was empty,
  since 499 ahead isn't a large list, so it looked like a hang.

Asking about a shorter time doesn't get around it. Both of these were stopped after 400 s with no report:
- `--months 12`, with the same odds, 125 waiting in each of bands A to C, position 125 in band D, and
  `lower_bands` promotions after 12, 24 and 36 months. It had reached 3.3 GB, and gave no warning. Without
  the promotions it takes under 0.1 s.
- `--months 24`, on test/city.json with `lower_bands` for `nobody`. It did warn. Without the promotion it
  takes 1.4 s.

### For the owner to decide
Each of these follows README.md or NOTES.md, but could hurt a user.

1. **Should more lists get the "may take minutes" warning?** With 500 or fewer ahead, promotions never
   bring one. Take the odds above, four bands, and `lower_bands` promotions after 12, 24 and 36 months. With
   50 in each higher band and position 50, five years takes 207 s and 900 MB in silence. With 75 of each,
   it takes 475 s and 2.3 GB.
2. **Is it acceptable that an even chance of a big block is so slow?** README.md names this gap, at 100 s
   with 2,000 ahead, but with a promotion it comes on shorter lists. Take the odds above, 50 in A, 200 in B,
   position 250 in C, a `lower_bands` promotion to B after 36 months, and `extra_homes` of
   `{"0": 50, "500": 50}` in month 24. That takes 96 s with no warning, where odds of 49.99 and 50.01 take
   2.5 s. With 100 in A, 400 in B, position 500 and 1,000 homes, it warned, and was stopped after 400 s,
   against 4 s.
3. **Should `Even chance by` say `no date` for a list that does reach 50%?** This is the open question in
   NOTES.md, and it can point a household at the wrong list. Both of these have nobody ahead. Near has an
   80% chance of a home in month 1 and then closes, and Far has 5% each month. The column makes Far look
   like the only one with an even chance, though Near has it 13 months sooner:

       List  Ahead today  Even chance by  90% chance by  Offer within 60 months
       Near            0  no date         no date                         80.0%
       Far             0  month 14        month 45                        95.3%

4. **Does a horizon of centuries have to finish?** README.md says that finishing is only tested. Take a
   household with nobody ahead, no withdrawals or declines, urgent arrivals of `{"0": 50, "1": 50}` and
   vacancies of `{"0": 80, "1": 20}`. Its chance creeps up toward 25%. `--months 1200` takes 2 s, 3000 takes
   121 s, and 12000 was stopped after 400 s, all with no warning. Few users would look that far ahead.

## 2027-01-09, at 0fe1c43

A second look at the same code, where the review above didn't go. One bug, which is again about time. No
wrong figure or date was found, and no panic.

### What was tried
- 30,000 generated files of up to four lists, half of them with a value swapped, dropped or repeated, under
  varied options. A separate reader of README.md's and NOTES.md's rules refused the same 19,701, once it
  allowed a percentage in quotes, as the program does. Each of the other 10,299 reports was rebuilt from its
  own monthly figures, and matched to the byte. Taking away a promotion never raised a figure.
- 65,000 generated lists with round odds, new blocks and up to 450 ahead, for five years, to look for panics
  and slow runs. Eight took over 8 s, and three of those were stopped at 20 s. All eight had an even chance
  of a big block, which is question 2 above.
- About 25 timed runs: many promotions on short lists, hundreds of homes a month, a yearly purge of the
  list, nearly everyone declining, 300 lists in a file, and 1,200 changes to one list.
- A named pipe, a writer and a reader that stall for 35 s, closed input and output, odd file names, other
  spellings of the options, huge exponents, and a month nested a million deep. Each was read rightly or
  refused with a message.

### Bug: a list with eight people ahead takes minutes, with no warning, if it has many promotions

    {"lists": [{"name": "Town", "band": "H", "position": 2,
      "bands": [
        {"name": "A", "waiting": 1, "arrivals": {"0": 95, "1": 5}},
        {"name": "B", "waiting": 1, "arrivals": {"0": 95, "1": 5}},
        {"name": "C", "waiting": 1, "arrivals": {"0": 95, "1": 5}},
        {"name": "D", "waiting": 1, "arrivals": {"0": 95, "1": 5}},
        {"name": "E", "waiting": 1, "arrivals": {"0": 95, "1": 5}},
        {"name": "F", "waiting": 1, "arrivals": {"0": 95, "1": 5}},
        {"name": "G", "waiting": 1, "arrivals": {"0": 95, "1": 5}},
        {"name": "H", "waiting": 85}],
      "vacancies": {"0": 50, "1": 50}, "withdrawal_percent": 1.5, "decline_percent": 20,
      "promotions": [
        {"after_months": 6, "to": "G", "passes": "lower_bands"},
        {"after_months": 12, "to": "F", "passes": "lower_bands"},
        {"after_months": 18, "to": "E", "passes": "lower_bands"},
        {"after_months": 24, "to": "D", "passes": "lower_bands"},
        {"after_months": 30, "to": "C", "passes": "lower_bands"},
        {"after_months": 36, "to": "B", "passes": "lower_bands"},
        {"after_months": 42, "to": "A", "passes": "lower_bands"}]}]}

- **Input:** that file, with no options. It's a small list that's ranked by points, where the household
  earns one every six months. Every promotion is within the horizon, so this isn't the bug above.
- **Right answer:** the report in seconds, with a wait of 13 to 29 months. README.md says that promotions
  multiply the work "if many people also stay ahead", and here there are eight. A separate model in floats,
  with a lower and an upper bound on each chance, settles the same 60 figures in 4 s and 30 MB.
- **What it did:** it printed the right report after 99 s, and used 830 MB. Standard error was empty.
- **It gets worse quickly.** With two more such bands and promotions, after 48 and 54 months, there are ten
  people ahead. That was stopped after 400 s, at 6.5 GB, with no report and no warning.

Those two runs had the machine to themselves. This also bears on question 1 above: a warning that goes by
the number of people ahead would miss these lists, even if its 500 were lowered to ten.

### For the owner to decide
These carry on from the four above. Each follows README.md or NOTES.md, but could mislead a user.

5. **Should a promotion take a date, as a change does?** Changes have dates "so that a saved file stays
   usable", but `after_months` counts from the coming month on every run. Run Riverside with
   `--start 2027-02`, and its promotion is due in Feb 2028. Run the saved file with `--start 2028-02`, and it
   has slipped to Feb 2029. The summary still says "after 12 months", and gives a wait of 13 to 24 months,
   where `"after_months": 0` gives 5 to 13. README.md doesn't say to count it down by hand.
6. **Should the verdict set names apart when a name has "and" in it?** Take lists named `North`, `South`
   and `North and South`, each with nobody ahead. Give the first two a 50% chance of a home each month and
   the third 20%, and the verdict seems to name the slowest list, which takes 11 months to their 4:

       Quickest to reach 90% confidence: North and South.

   Swap the odds, and the line is the same. A tie of two real boroughs reads "Barking and Dagenham and
   Hammersmith and Fulham". The table above the verdict is right in each case.
