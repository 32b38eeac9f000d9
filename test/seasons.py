#!/usr/bin/env python3
# Runs the built program on five years of production with seasonal sales. Every batch sells some
# units in every later week, which is the most work for the fit. New units fail the most, and there's
# a known bad run and a known surge.
import datetime
import math
import os
import random
import subprocess
import time
from xml.etree import ElementTree

WEEKS = 260
MADE = 100_000
BAD_BATCHES = range(100, 108)
SURGE_WEEK = 200

rng = random.Random(1)
days = [str(datetime.date(2020, 1, 6) + datetime.timedelta(weeks=week)) for week in range(WEEKS)]
wear = [5e-5 * (0.4 + 5 * math.exp(-served / 3)) for served in range(WEEKS)]
failures = run_failed = run_sold = 0
with open("made.csv", "w") as made, open("calls.csv", "w") as calls, open("sales.csv", "w") as sales:
    made.write("week,made\n")
    calls.write("serial,week,failed\n")
    sales.write("week,sold,units\n")
    for batch in range(WEEKS):
        made.write(f"{days[batch]},{MADE}\n")
        is_bad = batch in BAD_BATCHES
        sold = []  # the newest sale comes first
        for week in range(batch, WEEKS):
            season = 0.3 + max(math.sin(week * math.tau / 52), 0)
            sold.insert(0, int((MADE - sum(sold)) * season / (WEEKS - week + 3)))
            sales.write(f"{days[batch]},{days[week]},{sold[0]}\n")
            mean = sum(units * rate for units, rate in zip(sold, wear))
            mean *= (3 if is_bad else 1) * (5 if week == SURGE_WEEK else 1)
            while (mean := mean - rng.expovariate(1)) > 0:
                failures += 1
                run_failed += is_bad
                calls.write(f"S{failures},{days[batch]},{days[week]}\n")
        run_sold += is_bad * sum(sold)

started = time.monotonic()
run = subprocess.run(
    [os.environ["PROGRAM"], "made.csv", "calls.csv", "--sales", "sales.csv"], capture_output=True, check=True
)
seconds = time.monotonic() - started
assert seconds < 60, f"it took {seconds} s"

caption, suspect, numbers, surge = run.stderr.decode().splitlines()
assert caption.startswith(f"{failures:,} failures up to 2024-12-29"), caption
assert "made in 2021-W49 to 2022-W04 fail at 3.0×" in suspect, suspect
assert numbers == (
    f"In that run: 800,000 made, {run_failed:,} failed, {run_sold - run_failed:,} in service, "
    f"{800_000 - run_sold:,} in stock."
), numbers
assert surge.endswith("in 2023-W45."), surge

picture = ElementTree.fromstring(run.stdout)
assert len(picture.find(".//*[@id='cells']")) == WEEKS * (WEEKS + 1) // 2
assert len(picture.findall(".//*[@class='outline']")) == 1
