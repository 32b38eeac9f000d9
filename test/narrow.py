#!/usr/bin/env python3
# Runs the built program on ten batches that are followed for ten years. Such a log has few cells but
# many weeks, and its fits settle slowly, so refitting it for each week would take over a minute.
import datetime
import os
import random
import resource
import subprocess

rng = random.Random(1)
days = [str(datetime.date(2016, 1, 4) + datetime.timedelta(weeks=week)) for week in range(520)]
with open("made.csv", "w") as made, open("calls.csv", "w") as calls:
    made.write("week,made\n")
    calls.write("serial,week,failed\n")
    for batch in range(10):
        made.write(f"{days[batch]},100000\n")
        mean = 15 if batch == 5 else 5
        for week in range(batch, len(days)):
            for unit in range(max(round(rng.gauss(mean, mean**0.5)), 0)):
                calls.write(f"S{batch}-{week}-{unit},{days[batch]},{days[week]}\n")

run = subprocess.run([os.environ["PROGRAM"], "made.csv", "calls.csv"], capture_output=True, check=True)

# It has three times the failures, from units that dwindle faster.
assert "made in 2016-W06 fail at 3.1×" in run.stderr.decode(), run.stderr

seconds = resource.getrusage(resource.RUSAGE_CHILDREN).ru_utime
assert seconds < 20, f"it took {seconds} s of processor time"
