# Notes

## Rules that must always hold
1. However often people call about one serial number, it counts as one failure.
2. Every failure up to the end of the log is counted in the cell of its own production week and age, or the input is refused. Nothing that's typed in a note may lose a call or a row of sales, or merge two. The owner accepts one gap: stray quotes can hide a call if one of the two rows has another mistake.
3. An age that a batch hasn't reached is blank. Neither it nor an unsold unit is in any rate.
4. A surge that hits all batches in the same calendar week is never outlined as a bad batch.
5. A run of weeks that plainly fails more than the others is outlined, even if it's most of production, and with wear and news on top of it. It's outlined without the plainly sound weeks beside it, and isn't called a surge. Rule 4 comes first, so a run that news could explain as well is shaded but not outlined.
6. Waiting in stock never gets a batch outlined or a week marked as a surge, and doesn't hide a run whose sold units plainly fail more. If every unit is sold in the week it's made, the cells, runs and surges are the same as without `--sales`.
7. In a run's numbers, each unit made is exactly one of failed, in service and in stock.
8. A failure that's in the table is also in the map, under the same production week. Asking for the table changes neither the saved picture nor the findings.
9. The picture never replaces an input file, and the sales are one.

## Other rules
These are the rules that aren't in SPEC.md, README.md or LIMITS.md.

### Reading the files
- Commas, semicolons, tabs and bars all work as separators. Column names are compared as serial numbers are, without ASCII case or surrounding spaces of any kind.
- A quoted note may have several lines, but a row that was pasted into one is refused as if the quote had run on. So is a cell with spaces before an opening quote, or after a closing one.
- One byte that isn't UTF-8 has the whole file read as Latin-1. A UTF-8 byte-order mark or space in it keeps its meaning, for the sake of rule 1.
- If two calls about one serial number give the same earliest date, the earliest production week wins. Only the call that counts is checked against production.

### Refusals
- Nothing is drawn if a row can't be read, a production week is listed twice, a failure is from an unlisted week or from before its week, or a batch has more failures than units.
- Sales are refused for the first of these: a row that can't be read, is of an unlisted week or is sold before its week, even if it has no units; the oldest batch with more sold than made; the oldest batch that has had more failures than sales by some week of the log; and nothing sold by the last week. The first two cover sales after the log's end.
- Without `--as-of`, a date is refused as mistyped for the first of these: a lone late failure, whose serial number is given in capitals; ten years with no production and no failure; and a failure that's later than tomorrow in UTC. The four busy weeks before a lone late failure run from Monday to Sunday: they're that of the last failure before the silence, and the three before it. `--as-of` is taken at its word, even if it's in the future.
- `--table` with `--sales` is refused before any file is read. So is an N that doesn't fit in 64 bits.

### The picture
- If the log ends partway through a week, that week's rates in the map are scaled by the days that it covers. The table scales nothing.
- A sale in the log's last week counts even if its date is after `--as-of`. Sales never move the log's end.
- A week with no production, or with nothing sold, is a blank column, and is off the axis if it's at either end. A cell with no working units is blank, and its column resumes if more are sold.
- The darkest shade covers about the top 1% of the cells that have failures. A bar that's too long for its chart is cut off with a white slash.
- The batch and wear profiles leave out the weeks of a surge, and those of a wave of up to eight weeks that mostly reached new owners, or old ones. A batch or an age that has only been seen in those weeks has no bar, and such a batch isn't judged.
- The ranges come from random draws with a fixed seed, so the same input and end date always give the same picture.
- The heading names the worst run, with its numbers if there are sales, and the highest surge. Standard error lists them all.

### Runs and surges
- Several separate runs may be outlined. Where there isn't room for them all, the first that's found is kept.
- A shutdown doesn't break a run, and its weeks don't count as batches. Its blank columns are then inside the outline.
- A spike in one calendar week is shaded but not outlined, even if it's in only a few batches. A run's ratio leaves out a week that would alone more than double it.
- A run's ratio is its failures over those that ordinary batches would have had. If its weeks clearly differ, each is measured by itself.
- A run that fails only at some ages is outlined as far as its batches have reached those ages and failed. Its extra failures are in its own bars, not in those of wear or news. With `--sales`, those ages are a cell's mean time in service.
- A rise at a single age, such as age 0, is a run if the other batches' calls rose by under a tenth in those weeks, and by no more than chance explains. Otherwise nothing is outlined.
- A surge lasts up to about eight weeks. A longer rise shows in the news profile, but isn't marked.

### The other findings, and the table
- With `--sales`, each suspect run is followed by its numbers at the log's end, with any unsold batches inside it.
- The last findings are the stretches of batches that were made by the log's end and had nothing sold, oldest first. A shutdown doesn't break a stretch, and doesn't begin or end one.
- The table has a row for each week that's listed, even one that's after the log's end, and none for a week that isn't.
- The picture is saved before the table is printed, so there's no table if it can't be saved.
