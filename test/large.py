#!/usr/bin/env python3
# Runs the built program on ten years of production and about a million calls, with a known bad run
# and a known surge, and checks the SVG with a real XML parser. Then it does the same run with a
# table.
import datetime
import os
import random
import subprocess
from xml.etree import ElementTree

WEEKS = 520
BAD_BATCHES = range(200, 208)
SURGE_WEEK = 400
SPAN = 13

rng = random.Random(1)
days = [str(datetime.date(2016, 1, 4) + datetime.timedelta(weeks=week)) for week in range(WEEKS)]
failures = repeats = 0
early = [0] * WEEKS
with open("made.csv", "w") as made, open("calls.csv", "w") as calls:
    made.write("week,made\n")
    calls.write("serial,week,failed\n")
    for batch in range(WEEKS):
        made.write(f"{days[batch]},100000\n")
        for week in range(batch, WEEKS):
            mean = (3 + (week - batch) / 50) * (3 if batch in BAD_BATCHES else 1)
            mean += 40 if week == SURGE_WEEK else 0
            for _ in range(max(round(rng.gauss(mean, mean**0.5)), 0)):
                failures += 1
                early[batch] += week - batch < SPAN
                is_repeated = rng.random() < 0.1
                repeats += is_repeated
                calls.write(f"S{failures},{days[batch]},{days[week]}\n" * (1 + is_repeated))

run = subprocess.run([os.environ["PROGRAM"], "made.csv", "calls.csv"], capture_output=True, check=True)
caption, suspect, surge = run.stderr.decode().splitlines()
assert caption == (
    f"{failures:,} failures up to 2025-12-21, from {failures + repeats:,} calls ({repeats:,} repeats)."
), caption
assert "made in 2019-W45 to 2019-W52 fail at 3.0×" in suspect, suspect
assert surge.endswith("in 2023-W36."), surge

picture = ElementTree.fromstring(run.stdout)
assert len(picture.find(".//*[@id='cells']")) == WEEKS * (WEEKS + 1) // 2
assert len(picture.findall(".//*[@class='outline']")) == 1

with_table = subprocess.run(
    [*run.args, "--table", str(SPAN), "--out", "map.svg"], capture_output=True, check=True
)
with open("map.svg", "rb") as saved:
    assert saved.read() == run.stdout and with_table.stderr == run.stderr

old_enough = WEEKS - SPAN + 1
expected = ["week,made,failed,per_1000"]
for batch, failed in enumerate(early):
    year, week, _ = datetime.date.fromisoformat(days[batch]).isocalendar()
    figure = f"{failed / 100:.2f}" if batch < old_enough else ""
    expected.append(f"{year}-W{week:02},100000,{failed},{figure}")

failed = sum(early[:old_enough])
expected.append(f"all,{old_enough * 100000},{failed},{failed / old_enough / 100:.2f}")
assert with_table.stdout.decode() == "\n".join(expected) + "\n"
