# Reviews
Bugs 1, 2, 4 and 5 below have since been fixed, and so has question 6. The owner settled bug 3 and
the other questions as built, and README.md gives those limits.

## 2027-01-09, at 51cfd56
Three bugs were found, none of them in `--table`. In the first two, the verdict is wrong when a
run's defect shows only at some ages.

**Tried, with nothing wrong:** 4,000 random logs, half with sales, with no panic or broken SVG, and
every table equal to a separate count in exact fractions. Odd values of N, README.md's examples,
line endings, encodings and a log that's pasted in twice. A log that's cut in mid-row, piped in or
linked to `--out`, and a full disk. Ten years of production, and twenty runs in one log. Runs that
are equally bad at every age were outlined with a hotline that opens late, a warranty that ends,
seasons, monthly batches and a stop to sales.

This makes the logs for bugs 1 and 2. Each of 2026-W01 to W26 has 10,000 units, and each cell has 5
failures unless it's said otherwise, so there's no news, no wear and no noise. Run it as
`python3 logs.py early` or `late`, and then `tmp/main p.csv c.csv --out map.svg`.

    import sys
    from datetime import date, timedelta
    weeks, count = {
        "early": (30, lambda week, age: 500 if 11 <= week <= 14 and age < 2 else 5),
        "late": (40, lambda week, age: 50 if 7 <= week <= 19 and age >= 15 else 5),
    }[sys.argv[1]]
    with open("p.csv", "w") as p, open("c.csv", "w") as c:
        print("week,made", file=p)
        print("serial,week,failed", file=c)
        for week in range(1, 27):
            print(f"2026-W{week:02},10000", file=p)
            for age in range(weeks - week + 1):
                day = date.fromisocalendar(2026, week, 3) + timedelta(weeks=age)
                for n in range(count(week, age)):
                    print(f"S{week}-{age}-{n},2026-W{week:02},{day}", file=c)

### Bug 1: a run that fails when it's new is called a surge, and isn't outlined
- **Input:** `early`. Units of W11 to W14 have 500 failures a week at ages 0 and 1, so a tenth of
  them fail. `--table 4` gives those weeks 101.00, and every other week 2.00.
- **Right answer:** W11 to W14 is outlined, and there's no surge. No other batch ever has an extra
  call. Telling these apart is the point of SPEC.md, and it's rule 5 of NOTES.md.
- **What it did:** it exited with 0, and said:

      No run of production weeks stands out.
      Surge: failures across the batches rose to 18.2× a quiet week's in 2026-W11 to 2026-W14.

With 200 failures at ages 0 to 2, it outlines only W13 to W14, and marks a surge too. A milder case
with noise, 1% a week at ages 0 and 1 against 0.05%, got a false surge in 59 of 100 logs, and the
run was missed or cut short in 9.

### Bug 2: a run that wears out early gets sound weeks outlined, and a surge that never happened
- **Input:** `late`. Units of W07 to W19 have 50 failures a week from age 15.
- **Right answer:** just W07 to W19 is outlined, and there's no surge. W20 to W26 have 5 failures in
  every cell, and W20 to W25 have reached age 15. Every cell before calendar week W22 has 5 as well.
- **What it did:** it blamed 70,000 sound units, and found news in weeks that had none:

      Suspect run: units made in 2026-W07 to 2026-W26 fail at 8.6× the rate of the others.
      Surge: failures across the batches rose to 3.5× a quiet week's in 2026-W04 to 2026-W06.

With noise, 84 of 100 such logs got a false surge, and 10 got that outline.

### Bug 3: two notes can still swallow a call
- **Input:** production of `2026-W02,1000`, and this log. It takes stray quotes in neighboring rows,
  and a comma in another typed column, so it's rare.

      serial,note,week,failed,action
      A1,"smoke,2026-W02,2026-01-05,refund, collect
      A2,crack of 2",2026-W02,2026-01-06,none

- **Right answer:** two failures, or a refusal, by rule 7 and README.md. Without the comma in
  `refund, collect`, it's refused.
- **What it did:** it exited with 0, and said `1 failure up to 2026-01-11, from 1 call (0 repeats).`
  The same happens with no comma if the first row's date is mistyped, as `2026-1-5`.

### For the owner to decide
Each of these was seen, with exit code 0 and no warning.
1. **Quotes in the production file's notes can drop a week from the table.** With a ditto mark (`"`)
   as the note of both W05 and W06, W06 has no row, if nobody called about it. Its 9,000 units were
   missing from `all`, which was 0.24 in place of 0.08. NOTES.md names this gap, but the
   ticket asks for a row for each listed week. Should that file be checked as the others are?
2. **A log has an end, but no start.** If the hotline opened in W15, `--table 4` gives 0.00 to W01 to
   W11, which are just as bad as the weeks that get 2.00, and `all` is 1.04. Should the weeks before
   it opened count as free of failures?
3. **Without `--as-of`, a log that was cut off on a Monday counts as whole up to Sunday.** With a
   failure a day from 2026-01-05 to 01-12, `--table 2` gives W02 the figure 8.00, from 8 of its 14
   days. README.md says to give `--as-of`. Is that enough for a quality report?
4. **A run's ratio is over its whole life, so early failures fade.** A run with ten times the
   failures at ages 0 to 3 is outlined in a log of 40 weeks, and not in one of 60. And a single batch
   that loses a tenth of its units at age 0 isn't outlined, since that's one calendar week.
5. **Serial numbers are taken as typed.** Three calls with the serial `unknown`, about three
   different production weeks, are one failure. `A1` with an invisible zero-width space or
   byte-order mark is a second unit beside `A1`.

## 2027-01-09, at 91e21db
The code is the same as in the review above, so this one looked elsewhere: at runs whose weeks
aren't equally bad, batches of unlike sizes, news that's uneven by age, and the picture itself. Two
more bugs were found, and both outline sound weeks. They're numbered on from those above.

**Tried, with nothing wrong:** one bad batch among three to six, every second to thirteenth batch
bad, a run at either end or at both, a run in which most units fail, one giant batch, growing
production and a shutdown of 33 weeks. Even surges of one to eight weeks at the start, middle and
end of a log, and a spike of wear at one age. Sales at a launch, newest first or after one early
unit. Week 53, a log with no calls, the largest counts, and `-` or `/dev/stdout` as a file. Two
pictures were looked at in a browser, one with unsold batches inside its run.

This makes the logs for bugs 4 and 5, and for question 6. Each cell has 5 failures and each week has
10,000 units, unless it's said otherwise. Run it as `python3 logs.py ramp`, `news` or `small`, and
then `tmp/main p.csv c.csv --out map.svg --table 13`.

    import sys
    from datetime import date, timedelta
    batches, weeks, count = {
        "ramp": (40, 52, lambda week, age: 5 + 2 * (week - 10) if 11 <= week <= 30 else 5),
        "small": (26, 40, lambda week, age: 5),
        "news": (26, 40, lambda week, age: (100 if age < 3 else 7) if week + age in (20, 21) else 5),
    }[sys.argv[1]]
    with open("p.csv", "w") as p, open("c.csv", "w") as c:
        print("week,made", file=p)
        print("serial,week,failed", file=c)
        for week in range(1, batches + 1):
            made = 1000 if sys.argv[1] == "small" and 11 <= week <= 14 else 10000
            print(f"2026-W{week:02},{made}", file=p)
            for age in range(weeks - week + 1):
                day = date.fromisocalendar(2026, week, 3) + timedelta(weeks=age)
                for n in range(count(week, age)):
                    print(f"S{week}-{age}-{n},2026-W{week:02},{day}", file=c)

### Bug 4: a defect that grows until it's fixed gets all earlier weeks outlined, at a false ratio
- **Input:** `ramp`. Of 40 batches, W11 has 7 failures in every cell, W12 has 9, and so on up to 45
  for W30, as when a tool wears and is then replaced. There's no wear, news or noise.
- **Right answer:** an outline within W11 to W30, at about 5×. W01 to W10 have exactly the same
  counts as W31 to W40, and the table gives both 6.50. The worst batch is about 9 times as bad. Half
  of production is sound, so this isn't README.md's case of too few sound batches. Nor is it a
  steady trend: the batch profile has the right shape, with W01 at 0.997× and W30 at 9.4×.
- **What it did:** it exited with 0, blamed 100,000 sound units, and gave a ratio that's about twice
  the worst batch's. Those 30 weeks together have less than 4 times the others' early failures.

      Suspect run: units made in 2026-W01 to 2026-W30 fail at 18.0× the rate of the others.

With noise, 99 of 100 such logs got that outline, and so did 100 of 100 where the defect only grew
to threefold. A defect that starts at its worst in W11 and fades by W30 gets W11 to W40 outlined, in
100 of 100. If W11 to W30 are equally bad, all 100 are right.

### Bug 5: two weeks of news that mostly reach new owners are outlined as a bad run
- **Input:** `news`. In calendar weeks W20 and W21, every batch's calls rise: to 100 at ages 0 to 2,
  and to 7 at the other ages. Every other cell has 5.
- **Right answer:** no outline, by SPEC.md and rule 4. The rise hits all batches in the same weeks.
  Before and after those two weeks, W18 to W21 have the same counts as every other batch.
- **What it did:** it exited with 0, marked no surge, and said:

      Suspect run: units made in 2026-W18 to 2026-W21 fail at 1.9× the rate of the others.

With noise, 36 of 100 such logs got an outline. None did when the news lasted one week, which is all
that the proof covers. Without noise, it's rightly called a surge if the older batches' calls double.

### For the owner to decide
6. **A bad run of small batches can be missed, however much worse it is.** This one matters as much
   as the bugs. In `small`, W11 to W14 have 1,000 units each, and fail at ten times the rate of the
   rest in every week. The table gives them 65.00 against 6.50, and W11's bar is 9.15× (7.68 to
   10.8), but the finding is "No run of production weeks stands out." With noise, a fivefold run of
   that size was missed in 99 of 100 logs, and in 59 with wear and uneven batches. It was found in
   all 100 when the *sound* batches were cut to 1,000 units too. A twofold run of half-size batches
   was missed in 81. README.md does let news that brings as many calls from every batch clear a run,
   but these logs have no news, and none of its limits warns of this. Should a pilot run or a short
   week be taken to be bad, as a slow seller is with `--sales`?
7. **With just two batches, the worse one isn't outlined.** With 1 and 300 failures from 1,000 units
   each, no run "stands out". README.md says that a steady trend can't be told apart, and any two
   batches are one. Should the finding say that there are too few to judge?
8. **A long log with many runs takes minutes.** Ten years of batches that differ by about a third
   either way, with 282,000 calls, gave 45 findings in 190 s on four cores. That's about four
   seconds for each, where README.md says about two. Is that acceptable?
