# Notes

## Open questions
- **When does the log end?** The spec doesn't say how old each batch is by now. It ends with the week of the latest failure, unless `--as-of` gives a day.
- **What if two calls about one serial number disagree?** The earliest failure date wins, and then the earliest production week.
- **Is a spike in one calendar week, in only a few batches, a bad run?** One week can't be told from news that reached some owners more than others. The spec says "never" of surges, so such a spike is shaded but not outlined.

## Rules that must always hold
1. However often people call about one serial number, it counts as one failure.
2. Every failure up to the end of the log is counted in the cell of its own production week and age, or the input is refused.
3. An age that a batch hasn't reached is blank, and stays out of every rate.
4. A surge that hits all batches in the same calendar week is never outlined as a bad batch.
5. A run of weeks that plainly fails more than the others is outlined, even with wear and news on top of it.
6. The picture never replaces an input file.
