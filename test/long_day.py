#!/usr/bin/env python3
"""Runs the built program on ten hours of readings at 1,000 Hz, and checks every pull's total, peaks,
hardest stretch and overloads against a plain calculation. Only a built program runs the real vector
instructions."""
import itertools
import os
import random
import shutil
import subprocess
from pathlib import Path

RATE = 1000
REPEATS = 30  # The same 20 minutes are written this many times.
TAUT = 200
LIMITS = [1500, 3200]  # These are in example/horse.txt.
STRETCH = 10 * RATE  # So is this.


def twenty_minutes():
    readings = []
    while len(readings) < 17 * 60 * RATE:
        readings += [random.randint(-40, 199) for _ in range(random.choice([2999, 3000, 20_011]))]
        low, high = random.choice([(150, 400), (900, 1700), (1000, 3300), (30_000, 32_767)])
        readings += [random.randint(low, high) for _ in range(random.choice([70, 3001, 99_999]))]
    return readings + [0] * (20 * 60 * RATE - len(readings))


def split_into_pulls(readings):
    spans = []
    for at, force in enumerate(readings):
        if force < TAUT:
            continue
        if spans and at - spans[-1][1] < 3 * RATE:
            spans[-1][1] = at + 1
        else:
            spans.append([at, at + 1])
    return [readings[start:end] for start, end in spans]


def peak_cells(readings):
    return [str(max(readings)), f"+{readings.index(max(readings)) / RATE:.3f}s"]


def stretch_cells(pull, start_size):
    before = [0, *itertools.accumulate(force if force >= TAUT else 0 for force in pull)]
    sums = [before[at + STRETCH] - before[at] for at in range(start_size, len(pull) - STRETCH + 1)]
    if not sums:
        return ["-", "-"]
    return [str(-(-max(sums) // STRETCH)), f"+{(start_size + sums.index(max(sums))) / RATE:.3f}s"]


def overload_cell(readings, limit, repeats=1):
    count = repeats * sum(force > limit for force in readings)
    if count >= 60 * RATE:
        minutes, seconds = divmod(-(-count // RATE), 60)
        hours = f"{minutes // 60}h{minutes % 60:02}" if minutes >= 60 else minutes
        return f"{hours}m{seconds:02}s"
    return f"{-(-10 * count // RATE) / 10}s" if count else "-"


def expected_cells(pull):
    taut = [force for force in pull if force >= TAUT]
    total = sum(taut)
    reaches_mean = next(at for at, force in enumerate(pull) if force * len(taut) >= total)
    start = pull[: reaches_mean + 3 * RATE]
    body = [force for force in pull[len(start) :] if force >= TAUT]
    sustained = str(-(-sum(body) // len(body))) if body else "-"
    overloads = [overload_cell(pull, limit) for limit in LIMITS]
    forces = [*peak_cells(start), sustained, *stretch_cells(pull, len(start)), *peak_cells(pull)]
    return [f"{total / RATE:.3f}", *forces, *overloads]


random.seed(7)
readings = twenty_minutes()
example = Path(__file__).parent.parent / "example"
shutil.copytree(example, "diary", ignore=shutil.ignore_patterns("readings"))
os.mkdir("diary/readings")
with open("diary/readings/long.txt", "w") as file:
    file.write(f"2027-01-06 07:00:00 {RATE} Hz\n")
    file.writelines(["".join(f"{force}\n" for force in readings)] * REPEATS)

command = [os.environ["PROGRAM"], "diary"]
listing = subprocess.check_output(command + ["--pulls", "2027-01-06"], encoding="utf-8")
printed = [line.split()[2:12] for line in listing.splitlines()[2:]]
expected = [expected_cells(pull) for pull in split_into_pulls(readings)] * REPEATS
assert len(printed) == len(expected), (len(printed), len(expected))
for got, wanted in zip(printed, expected):
    assert got == wanted, (got, wanted)

report = subprocess.check_output(command, encoding="utf-8")
day = report.splitlines()[2].split()
day_total = REPEATS * sum(force for force in readings if force >= TAUT)
assert (int(day[1]), int(day[4])) == (len(expected), (day_total + RATE // 2) // RATE), day
assert day[8:10] == [overload_cell(readings, limit, REPEATS) for limit in LIMITS], day

# Without stretch_s, just its two columns go.
horse = Path("diary/horse.txt")
horse.write_text(horse.read_text().replace("stretch_s = 10", ""))
listing = subprocess.check_output(command + ["--pulls", "2027-01-06"], encoding="utf-8")
printed = [line.split()[2:10] for line in listing.splitlines()[2:]]
assert printed == [cells[:4] + cells[6:] for cells in expected]
