# Limits, and how often the findings are wrong

[README.md](README.md) says how to run the program, and what's proved. This page says how it
decides, and where it can go wrong.

The shares were measured on made-up logs with known causes, which include shutdowns, a last week
that's cut short and units that run out. The tests hold fixed samples, and the shares come from
longer runs by hand. Unless it's said otherwise, a run is equally bad at every age and in every
week.

## Reading the files
Columns that aren't used may share a name. A file that isn't UTF-8 is read as Latin-1.

Serial numbers are taken as typed, apart from case and the spaces around them. So all the calls with
the serial `unknown` are one failure, and an invisible character makes a second unit.

A quote mark is plain text in a cell that doesn't begin with one, spaces aside, as in `a 2" crack`.
An unclosed quote, text after a closing quote and a row of the wrong length are refused. So is a
quoted note that runs on over another call or another row of sales, as when one note is `"smoke` and
a later one is `2"`.

Stray quotes can still hide a row without a warning. They can hide a call if one of the two rows has
another mistake, such as an extra comma or a mistyped date. And the production file isn't checked
for this, so a ditto mark (`"`) as the note of two weeks hides the second, unless a call names it.

## Dates
The log has no start, so any weeks before the hotline opened count as free of failures.

Give `--as-of` for a log that was cut off in the middle of an earlier week, or that week counts as
whole and its figures are too low. If it was cut off on a Monday, they're a seventh of what they
should be. Give it too if the log goes on past the week of its latest failure.

One mistyped date can add weeks of empty cells, and change every figure. So without `--as-of`, a log
is refused if it has *lone late failures*: four or more weeks in a row have no failure, just one to
three failures come later, and the four weeks before that silence have 40 or more. Repeat calls
don't count. The message names the first late failure, so correct its date, or give `--as-of`. Ten
idle years and a failure that's later than tomorrow are refused too. Other mistyped dates in the
past are believed.

## Bad runs
Weeks in which calls rise across the batches are surges, and say nothing about batches or wear. A
run is outlined if, in the other weeks, it fails at least 1.5 times as much as the rest, with a
clear start and end, and by more than chance explains. That has to hold without any one calendar
week, and even if news adds calls at every age, or as many to every batch. To save time, a clear
case in a log of over two years is tried without many weeks at once. Batches inside a run that are
clearly ordinary split it in two. If two different runs would fit about as well, the one that needs
less news is outlined.

- A threefold run with plenty of calls was outlined exactly through wear and a one-week surge in 99%
  of logs, or 98% with a shutdown beside it. In about 1 in 400, the outline took in good batches.
- Two runs close together, or one beside a mild change in quality, were outlined exactly in 98%.
- Where ordinary batches differed by up to a quarter either way, 1 log in 100 had some outlined.

### Long runs, and few batches
Some batches have to be left to say what's ordinary. One unbroken run may take all but three of
them, or all but a quarter, rounded up, if that's fewer. Separate runs together leave a quarter.
With fewer sound batches than that, a run may be missed or cut short. And a few unusually good weeks
at either end of production can get the rest outlined. Two batches are too few to judge, with or
without `--sales`, so no run stands out between them, even with 1 failure against 300.

- A threefold run of over three quarters of the batches was outlined exactly in 99% of logs with
  plenty of calls, and in 95% if a part of it was worse still. That fell to 86% with uneven batches,
  81% with two failures to a cell and 73% under months of news. The rest were mostly missed or cut
  short, but up to 3% took in good batches.
- A long run with a worse part and three failures to a cell was wrong in 8% of logs.

### Runs whose weeks differ
If a run's defect grows or fades, the weeks at its mild end are outlined from about 1.5 times the
rest, and its ratio lies between those of its weeks.

- Under months of news, such a run was wrong in 17% of logs, and got sound weeks outlined in 11%.

### Runs that fail at some ages
A run may fail only when it's new, or only when it's old. Batches that haven't reached that age
aren't outlined, and surges are looked for in the other batches alone.

A run's ratio covers its whole life so far, so early failures fade. A run that only failed when it
was new has a lower ratio in a longer log, and is no longer outlined once that's below 1.5.

- A run that fails only in the week it's made was missed in 23% of logs, since it's so like news.
- One that fails when it's new is also missed if one calendar week decides it, as can happen if it's
  just two batches, or if it starts in the first few weeks and is never fixed.
- With stock, two runs that both fail when they're new were wrong in 17% of logs, and got sound
  weeks outlined in 4%.

### Small batches and slow sellers
A small batch that brings as many calls as a full one is taken to be bad. So is a slow seller, or
any batch that differs from the others in the share that's sold. News that brings as many calls from
every batch only clears it by fitting clearly better, as it does if the batch is ordinary in the
calm weeks.

- Months of such news got a run of small, sound batches outlined in 6% of logs. News of up to six
  weeks never did.

## News
- No outline depended on a one-week surge, whatever its size and shape, as judged by a separate,
  plain fit. Chance alone caused an outline in well under 1% of logs. Those logs were of up to a
  year, and logs of over two years have only a few fixed cases.
- A surge was marked in under 1% of logs that had no news, even with only a few batches.
- Publicity that goes on for months got no false run in 1,000 logs with plenty of calls. With a few
  hundred calls, 1 log in 200 got one, and 1 in 15 of the hardest kind that's known.
- With months of news on top, about 1 real run in 8 was missed or cut short, and 1 in 50 had good
  batches outlined with it.

News may reach mostly new owners, or old ones. Its weeks are then left out, though they're only
marked as a surge if the other batches clearly rose too. Such news lies along diagonals, and a run
that fails at those ages lies along columns. The run has to fit clearly better, or nothing is
outlined. At a single age the two are the same cells, so it's a run only if there's no sign that
other batches rose.

## Five harder kinds of log, compared
This is how many of 1,000 noisy logs got a wrong outline, a missing one or a false surge. The plain
logs have 16 or 20 batches of 10,000, with 2 to 5 failures in a sound cell. The varied ones have 12
to 40 batches, wear, about 8 in a sound cell, and many places and strengths.

| The log has | Plain | Varied | Varied, with stock |
|-|-:|-:|-:|
| a defect that grows or fades | 14 to 18 | 5 | 45 |
| a bad run of small batches | 1 | about 30 | about 130 |
| a run that fails when it's new | up to 3 | about 20 | about 45 |
| a run that wears out early | 3 | 11 | about 190 |
| news that mostly reaches new owners | 0 | up to 2 | up to 2 |

Most were missed or cut short, as when a run's whole life is under 1.5 times the rest, or its last
batches have hardly reached the age. Sound weeks were outlined in up to 18 of any 1,000. The worst
cases that are known are under [Bad runs](#bad-runs), with their own kinds.

## The profiles and their ranges
No data can say whether a *steady* trend comes from the batches, or from the calendar and wear
together. The profiles take ordinary batches to be alike, so a slow drift in quality shows up in the
other two. With only a few batches, that split is rough.

A bar's 95% range allows for chance in the bar's own count, and in the other two effects. It takes
the outlines as right, so it's too narrow if a bad run was missed. Where a long run leaves only a
few ordinary batches, they alone settle the trend, and all the ranges are wide.

- The ranges held the planted value about 95% of the time for each kind of bar, and more often in
  short or sparse logs.
- With `--sales`, they did so too, in 100 logs for each way of selling. A surge's held it about 91%
  to 98% of the time, but 83% if all units went on sale together.

## Units in stock
In the file of sales, rows for the same two weeks add up. Units without a row are in stock, and so
are those that are sold after the log's last week. Sales are refused if a row can't be read, is of
an unlisted week or is sold before it was made, if a batch has more sold than made, if it has had
more failures than sales by some week of the log, or if nothing was sold by the last week.

A unit is in service from the Monday of the week it's sold. A row of the map is still weeks since
production, but in the runs, the surges and all three profiles, wear follows time in service. So the
wear profile's bars are weeks in service, on the same scale as the rows. If any units waited in
stock, they're single weeks for the first four, then four at a time, and 13 after a year.

The hotline doesn't know when a failed unit was sold. A cell's expected failures are the sum over
its batch's sales, each with the wear of its own time in service. Each week's failures are then
taken out of those sales in proportion to the units that each still has working. That's an
approximation where a large share of new units fail, and it doesn't change a cell's total of working
units. For the wear profile, a cell's failures are shared by those units times their fitted rates.

Stock adds to what can't be told apart. If most units went on sale in the same week, a rise in calls
may as well be wear, and is then put down to that, and isn't marked as a surge. A run that's sold
long after all the sound batches may as well be a steady trend.

These shares are of 1,000 logs each, of 12 to 40 batches, whose sales were steady, seasonal,
delayed, at different speeds or in a rush.
- No harmless log got an outline or a surge. Nor did one whose units went on sale together, or 2,250
  more with sharp wear, in which up to 30% of new units failed.
- A threefold run that was shipped ten weeks late was outlined exactly in all of them, with plenty
  of calls. With any of those sales and a one-week surge, a run was in 99%.
- That fell to 93% for a run of half of production or more. The rest were mostly missed or cut
  short, as when the newest batches had hardly been sold.
- A fivefold surge was marked in over 99% of logs, but in 80% where units went on sale together, at
  a launch or every eighth week.
- News of up to six weeks got no false run, and months of it got one in 1 log in 250. That rose to 1
  in 40 where batches sold at very different speeds, mostly under news that brought as many calls
  from each. Where some batches sold just one unit in 1,000, it was 1 in 13 of 200 logs, and 1 in
  100 for the shorter news.
- Where ordinary batches differed by up to a quarter either way, 1 log in 100 had some outlined.

## The table
N is a whole number, 1 or more, and a batch's first N weeks are the map's ages 0 to N − 1. `--table`
can't be used with `--sales`, since the hotline doesn't know when a failed unit was sold.

`per_1000` is empty if nothing was made, or if the log ends before the Sunday of the batch's Nth
week. Such a young batch would look better than it is. Its row has the failures so far, and `all`
leaves it out, so `all` can be less than the sum of the rows.

## Speed
Ten years of production and a million calls take a few seconds, and two to four more for each run.
So such a log with dozens of runs takes minutes.

With `--sales`, five years of production take a few seconds, or about ten if every batch sells in
every later week. Five runs in such a log took 19 s on four cores, and 30 s of processor time.
