# Reviews

## 2027-01-09, at 51cfd56
Three bugs were found, none of them in `--table`. In the first two, the verdict is wrong when a
run's defect shows only at some ages.

**Tried, with nothing wrong:** 4,000 random logs, half with sales, with no panic or broken SVG, and
every table equal to a separate count in exact fractions. Odd values of N, README.md's examples,
line endings, encodings and a log that's pasted in twice. A log that's cut in mid-row, piped in or
linked to `--out`, and a full disk. Ten years of production, and twenty runs in one log. Runs that
are equally bad at every age were outlined with a hotline that opens late, a warranty that ends,
seasons, monthly batches and a stop to sales.

This makes the logs for bugs 1 and 2. Each of 2026-W01 to W26 has 10,000 units, and each cell has 5
failures unless it's said otherwise, so there's no news, no wear and no noise. Run it as
`python3 logs.py early` or `late`, and then `tmp/main p.csv c.csv --out map.svg`.

    import sys
    from datetime import date, timedelta
    weeks, count = {
        "early": (30, lambda week, age: 500 if 11 <= week <= 14 and age < 2 else 5),
        "late": (40, lambda week, age: 50 if 7 <= week <= 19 and age >= 15 else 5),
    }[sys.argv[1]]
    with open("p.csv", "w") as p, open("c.csv", "w") as c:
        print("week,made", file=p)
        print("serial,week,failed", file=c)
        for week in range(1, 27):
            print(f"2026-W{week:02},10000", file=p)
            for age in range(weeks - week + 1):
                day = date.fromisocalendar(2026, week, 3) + timedelta(weeks=age)
                for n in range(count(week, age)):
                    print(f"S{week}-{age}-{n},2026-W{week:02},{day}", file=c)

### Bug 1: a run that fails when it's new is called a surge, and isn't outlined
- **Input:** `early`. Units of W11 to W14 have 500 failures a week at ages 0 and 1, so a tenth of
  them fail. `--table 4` gives those weeks 101.00, and every other week 2.00.
- **Right answer:** W11 to W14 is outlined, and there's no surge. No other batch ever has an extra
  call. Telling these apart is the point of SPEC.md, and it's rule 5 of NOTES.md.
- **What it did:** it exited with 0, and said:

      No run of production weeks stands out.
      Surge: failures across the batches rose to 18.2× a quiet week's in 2026-W11 to 2026-W14.

With 200 failures at ages 0 to 2, it outlines only W13 to W14, and marks a surge too. A milder case
with noise, 1% a week at ages 0 and 1 against 0.05%, got a false surge in 59 of 100 logs, and the
run was missed or cut short in 9.

### Bug 2: a run that wears out early gets sound weeks outlined, and a surge that never happened
- **Input:** `late`. Units of W07 to W19 have 50 failures a week from age 15.
- **Right answer:** just W07 to W19 is outlined, and there's no surge. W20 to W26 have 5 failures in
  every cell, and W20 to W25 have reached age 15. Every cell before calendar week W22 has 5 as well.
- **What it did:** it blamed 70,000 sound units, and found news in weeks that had none:

      Suspect run: units made in 2026-W07 to 2026-W26 fail at 8.6× the rate of the others.
      Surge: failures across the batches rose to 3.5× a quiet week's in 2026-W04 to 2026-W06.

With noise, 84 of 100 such logs got a false surge, and 10 got that outline.

### Bug 3: two notes can still swallow a call
- **Input:** production of `2026-W02,1000`, and this log. It takes stray quotes in neighboring rows,
  and a comma in another typed column, so it's rare.

      serial,note,week,failed,action
      A1,"smoke,2026-W02,2026-01-05,refund, collect
      A2,crack of 2",2026-W02,2026-01-06,none

- **Right answer:** two failures, or a refusal, by rule 7 and README.md. Without the comma in
  `refund, collect`, it's refused.
- **What it did:** it exited with 0, and said `1 failure up to 2026-01-11, from 1 call (0 repeats).`
  The same happens with no comma if the first row's date is mistyped, as `2026-1-5`.

### For the owner to decide
Each of these was seen, with exit code 0 and no warning.
1. **Quotes in the production file's notes can drop a week from the table.** With a ditto mark (`"`)
   as the note of both W05 and W06, W06 has no row, if nobody called about it. Its 9,000 units were
   missing from `all`, which was 0.24 in place of 0.08. NOTES.md names this gap, but the
   ticket asks for a row for each listed week. Should that file be checked as the others are?
2. **A log has an end, but no start.** If the hotline opened in W15, `--table 4` gives 0.00 to W01 to
   W11, which are just as bad as the weeks that get 2.00, and `all` is 1.04. Should the weeks before
   it opened count as free of failures?
3. **Without `--as-of`, a log that was cut off on a Monday counts as whole up to Sunday.** With a
   failure a day from 2026-01-05 to 01-12, `--table 2` gives W02 the figure 8.00, from 8 of its 14
   days. README.md says to give `--as-of`. Is that enough for a quality report?
4. **A run's ratio is over its whole life, so early failures fade.** A run with ten times the
   failures at ages 0 to 3 is outlined in a log of 40 weeks, and not in one of 60. And a single batch
   that loses a tenth of its units at age 0 isn't outlined, since that's one calendar week.
5. **Serial numbers are taken as typed.** Three calls with the serial `unknown`, about three
   different production weeks, are one failure. `A1` with an invisible zero-width space or
   byte-order mark is a second unit beside `A1`.
