# Notes

## Open questions
- **Is a rise at age 0 alone a run, or news for the newest owners?** The two have the very same cells, as they do at any single age. It's taken as a run if the other batches' calls rose by under a tenth in those weeks, and by no more than chance explains. Otherwise nothing is outlined.

## Rules that must always hold
1. However often people call about one serial number, it counts as one failure.
2. Every failure up to the end of the log is counted in the cell of its own production week and age, or the input is refused.
3. An age that a batch hasn't reached is blank, and stays out of every rate.
4. A surge that hits all batches in the same calendar week is never outlined as a bad batch.
5. A run of weeks that plainly fails more than the others is outlined, even if it's most of production, and with wear and news on top of it. It's outlined without the plainly sound weeks beside it, and isn't called a surge.
6. The picture never replaces an input file, and the sales are one.
7. No call is lost or merged with another because of what's typed in a note: it's counted, or the log is refused. Nor is a row of sales lost that way. The owner accepts one gap: stray quotes can hide a call if one of the two rows has another mistake.
8. A log that an earlier version drew keeps the same cells and table, unless it's refused for a lone late date, or for rule 7.
9. Waiting in stock never gets a batch outlined or a week marked as a surge, and doesn't hide a run whose sold units plainly fail more.
10. An unsold unit is in no rate. In a run's numbers, each unit made is exactly one of failed, in service and in stock.
11. If every unit is sold in the week it's made, the cells, runs and surges are the same as without `--sales`.
12. A failure that's in the table is also in the map, under the same production week.
13. Asking for the table changes neither the saved picture nor the findings.

## Other rules
- The owner has settled these as built, and README.md gives each limit: a week that isn't N weeks old has no figure in the table, and stays out of `all`; stray quotes can hide a production row; the log has no start; a run's ratio covers its whole life; serial numbers are taken as typed; two batches are too few to judge, with or without `--sales`; and a ten-year log with dozens of runs takes minutes.
- `--as-of` stays optional, as the owner has settled. So without it, a log that was cut off on a Monday, and is read a week later, shows a seventh of its last week's rates.
- If two calls about one serial number disagree, the earliest failure date wins, and then the earliest production week.
- A spike in one calendar week is shaded but not outlined, even if it's in only a few batches.
- Weeks of news that mostly reached new owners, or old ones, are left out of the verdict, and a wave of up to eight is also left out of the batch and wear profiles. They're only marked as a surge if the other batches' calls clearly rose too.
- Rule 4 comes ahead of rule 5, so a run that news could explain as well is shaded but not outlined. The owner accepts the limits that README.md gives for months of news.
- Where a run's batches are smaller than the others, or differ from them in the share that's sold, news that brings as many calls from every batch clears the run only if it fits clearly better. It does so if the run only stands out in weeks when all the batches' calls were up. The owner accepts the limits that README.md gives for a slow seller.
- The map's rates are per working unit, and only the table's are per unit made. With `--sales`, a cell's working units are those sold up to and including its week, less the failures in earlier weeks.
- A unit's age is the ISO week that it failed in minus the one that it was made in, so it starts at 0.
- If the log ends partway through a week, that week's rates in the map are scaled by the days that it covers. The table scales nothing, and waits for the week to end.
- A week with no production is a blank column. So is a batch with nothing sold, and like a shutdown it's off the axis if it's at either end. A cell with no working units is blank, and its column resumes if more are sold.
- Serial numbers are compared without surrounding spaces of any kind or ASCII case, and column names likewise. Commas, semicolons, tabs and bars all work as separators.
- A quoted note that runs on over another call or another row of sales is refused, even if it's a row that was pasted into a note. Other notes of several lines are read, and the production file isn't checked for this.
- A cell with spaces before an opening quote, or after a closing one, is refused.
- One byte that isn't UTF-8 has the whole file read as Latin-1. A UTF-8 byte-order mark or space in it keeps its meaning, for the sake of rule 1.
- These stop the run, with nothing drawn: a row that can't be read, a production week that's listed twice, a failure from an unlisted week or from before its week, and more failures than units. Of the calls about one serial number, only the one that counts is checked against production.
- Without `--as-of`, ten years with no production and no failure is refused as a mistyped year, and so is a failure that's later than tomorrow in UTC. `--as-of` is taken at its word, even if it's in the future.
- The four busy weeks before a lone late failure are Monday-to-Sunday weeks too: that of the last failure before the silence, and the three before it. That refusal comes ahead of the two above, and gives the serial number in capitals.
- Several separate runs may be outlined. Where there isn't room for them all, the first that's found is kept. The picture's heading names the worst run and the highest surge, and standard error lists them all.
- A run's ratio is its failures over those that ordinary batches would have had. If its weeks clearly differ, each is measured by itself, so the ratio lies between theirs. Weeks at the mild end of such a run are left out if they're under about 1.5 times the others.
- A run that fails only at some ages is outlined as far as its batches have reached those ages and failed. Surges are then looked for in the other batches alone, and the run's extra failures are in its own bars, not in those of wear or news. With `--sales`, those ages are a cell's mean time in service.
- A run's ratio leaves out a calendar week that would alone more than double it.
- One outline may span a shutdown, whose blank columns are then inside it. A shutdown doesn't break a run, and its weeks don't count as batches.
- The ranges come from random draws with a fixed seed, so the same input and end date always give the same picture.
- A surge lasts up to about eight weeks. A longer rise shows in the news profile, but isn't marked.
- A batch or an age that has only been seen during a surge, or during such a wave for some ages, has no bar in its profile, and such a batch isn't judged.
- The darkest shade covers about the top 1% of the cells that have failures. A bar that's too long for its chart is cut off with a white slash.
- A unit is in service from the Monday of the week it's sold, so a sale in the log's last week counts even if its date is after `--as-of`. Later sales are stock, and sales never move the log's end.
- With `--sales`, wear follows time in service in the runs, the surges and all three profiles. A row of the map is still weeks since production.
- With `--sales`, each suspect run is followed by its numbers at the log's end, with any unsold batches inside it. The picture has them for the worst run.
- The last findings are the stretches of batches that were made by the log's end and had nothing sold, oldest first. A shutdown doesn't break a stretch, and doesn't begin or end one.
- Sales are refused for the first of these: a row that can't be read, is of an unlisted week or is sold before its week, even if it has no units; the oldest batch with more sold than made; the oldest batch that has had more failures than sales by some week of the log; and nothing sold by the last week. The first two cover sales after the log's end.
- With `--sales`, a rise in calls that wear can explain as well, as when most units went on sale together, isn't marked as a surge.
- The table has a row for each week that's listed, even one that's after the log's end, and none for a week that isn't.
- The picture is saved before the table is printed, so there's no table if it can't be saved.
- `--table` with `--sales` is refused before any file is read. So is an N that doesn't fit in 64 bits.
