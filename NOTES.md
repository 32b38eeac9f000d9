# Notes

## Open questions
- **Should a quoted note that holds another whole call be refused?** `"smoke` in one note and `crack of 2"` in a later one are well-formed CSV for one long note, which swallows the calls between them. That can't be told from a row that was pasted into a note. Such a log used to be drawn, so "no call is lost" and "a log that was drawn keeps its cells" can't both hold. Rule 2 wins, and it's refused. Other notes of several lines are read, and the production file isn't checked for this.

## Rules that must always hold
1. However often people call about one serial number, it counts as one failure.
2. Every failure up to the end of the log is counted in the cell of its own production week and age, or the input is refused.
3. An age that a batch hasn't reached is blank, and stays out of every rate.
4. A surge that hits all batches in the same calendar week is never outlined as a bad batch.
5. A run of weeks that plainly fails more than the others is outlined, even if it's most of production, and with wear and news on top of it.
6. The picture never replaces an input file.
7. No call is lost or merged with another because of what's typed in a note: it's counted, or the log is refused.
8. A log that an earlier version drew keeps the same cells, unless it's refused for a lone late date, or for rule 7.

## Other rules
- `--as-of` is optional. So without it, a log that was cut off on a Monday, and is read a week later, shows a seventh of its last week's rates.
- If two calls about one serial number disagree, the earliest failure date wins, and then the earliest production week.
- A spike in one calendar week is shaded but not outlined, even if it's in only a few batches.
- Rule 4 comes ahead of rule 5, so a run that news could explain as well is shaded but not outlined. The owner accepts the limits that README.md gives for months of news.
- Rates are per working unit, and not per unit made.
- A unit's age is the ISO week that it failed in minus the one that it was made in, so it starts at 0.
- If the log ends partway through a week, that week's rates are scaled by the days that it covers.
- A week with no production is a blank column. So is the rest of a column once all its units have failed.
- Serial numbers are compared without surrounding spaces of any kind or ASCII case, and column names likewise. Commas, semicolons, tabs and bars all work as separators.
- A cell with spaces before an opening quote, or after a closing one, is refused.
- One byte that isn't UTF-8 has the whole file read as Latin-1. A UTF-8 byte-order mark or space in it keeps its meaning, for the sake of rule 1.
- These stop the run, with nothing drawn: a row that can't be read, a production week that's listed twice, a failure from an unlisted week or from before its week, and more failures than units. Of the calls about one serial number, only the one that counts is checked against production.
- Without `--as-of`, ten years with no production and no failure is refused as a mistyped year, and so is a failure that's later than tomorrow in UTC. `--as-of` is taken at its word, even if it's in the future.
- The four busy weeks before a lone late failure are Monday-to-Sunday weeks too: that of the last failure before the silence, and the three before it. That refusal comes ahead of the two above, and gives the serial number in capitals.
- Several separate runs may be outlined. Where there isn't room for them all, the first that's found is kept. The picture's heading names the worst run and the highest surge, and standard error lists them all.
- A run's ratio leaves out a calendar week that would alone more than double it.
- One outline may span a shutdown, whose blank columns are then inside it. A shutdown doesn't break a run, and its weeks don't count as batches.
- The ranges come from random draws with a fixed seed, so the same input and end date always give the same picture.
- A surge lasts up to about eight weeks. A longer rise shows in the news profile, but isn't marked.
- A batch or an age that has only been seen during a surge has no bar in its profile, and such a batch isn't judged.
- The darkest shade covers about the top 1% of the cells that have failures. A bar that's too long for its chart is cut off with a white slash.
