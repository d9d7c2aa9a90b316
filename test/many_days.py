#!/usr/bin/env python3
"""Runs the built program on eight-hour days at 100 Hz, and checks each day's workload against a
plain calculation. Then it damages lines, which the real vector instructions have to notice.

To make five seasons for timing, run it in an empty folder as `PROGRAM=… many_days.py 1000`."""
import datetime
import math
import os
import random
import shutil
import subprocess
import sys
from pathlib import Path

DAYS = int(sys.argv[1]) if len(sys.argv) > 1 else 12
RATE = 100
HAULS = 30
HAUL_SECONDS = 16 * 60
GROUNDS = ["dry", "mud", "frozen", "snow"]


def slack(seconds):
    return random.choices(range(-40, 41), k=seconds * RATE)


def pull(force, jerk_second):
    for step in range(random.randint(55 * RATE, 65 * RATE)):
        second = step / RATE
        start = math.exp(-(((second - 0.8) / 0.4) ** 2))
        jerk = 1.3 * math.exp(-(((second - jerk_second) / 0.3) ** 2))
        stride = 0.12 * math.sin(second * 9)
        yield round(force * (min(1, second * 3) + start + jerk + stride) + random.uniform(-40, 40))


def one_day():
    readings = []
    for haul in range(HAULS):
        force = random.uniform(400, 1800)
        for jerk_second in [-99, 20 if haul % 2 else -99, -99]:
            readings += slack(30) + list(pull(force, jerk_second))
        readings += slack(HAUL_SECONDS)[: (haul + 1) * HAUL_SECONDS * RATE - len(readings)]
    return readings


def expected_cells(readings):
    total = sum(force for force in readings if force >= 200)
    minutes, second = divmod(readings.index(max(readings)) // RATE, 60)
    peak_at = f"{8 + minutes // 60:02}:{minutes % 60:02}:{second:02}"
    return [str(3 * HAULS), str((total + RATE // 2) // RATE), str(max(readings)), peak_at]


def write_notes(dates):
    trails = [f"Trail {number},{150 + 10 * number},{GROUNDS[number % 4]}\n" for number in range(12)]
    Path("diary/trails.csv").write_text("trail,length_m,ground\n" + "".join(trails))
    with open("diary/hauls.csv", "w") as file:
        file.write("date,from,to,trail,ground,wood,length_m,diameter_cm\n")
        for date in dates:
            for haul in range(HAULS):
                times = [f"{8 + at // 60:02}:{at % 60:02}" for at in (16 * haul, 16 * haul + 5)]
                route = f"Trail {random.randrange(12)},{random.choice(GROUNDS)}"
                file.write(f"{date},{','.join(times)},{route},fir,4,{random.randint(20, 35)}\n")
    logs = [f"L{log},Trail {log % 12},fir,4,{random.randint(15, 40)}\n" for log in range(2000)]
    Path("diary/waiting.csv").write_text("log,trail,wood,length_m,diameter_cm\n" + "".join(logs))


def run(*options):
    command = [os.environ["PROGRAM"], "diary", *options]
    return subprocess.run(command, capture_output=True, encoding="utf-8")


random.seed(8)
os.makedirs("diary/readings")
shutil.copy(Path(__file__).parent.parent / "example" / "horse.txt", "diary")
dates = [datetime.date(2022, 1, 3) + datetime.timedelta(day) for day in range(DAYS)]
write_notes(dates)

readings = one_day()
text = "".join(f"{force}\n" for force in readings)
for day, date in enumerate(dates):
    with open(f"diary/readings/{day}.txt", "w", newline="\r\n" if day == 1 else "\n") as file:
        file.writelines([f"{date} 08:00:00 {RATE} Hz\n", text])

report = run().stdout.splitlines()
wanted = expected_cells(readings)
for date, line in zip(dates, report[2 : 2 + DAYS], strict=True):
    cells = line.split()
    assert [cells[column] for column in (0, 1, 4, 6, 7)] == [str(date), *wanted], (line, wanted)
assert not any("is left out" in line for line in report)
assert len(run("--pulls", str(dates[1])).stdout.splitlines()) == 2 + 3 * HAULS

# The first haul has slack and pulls in it.
for bad in ["32768", "-", "1-2", "12\r3", "12J4", "12é", "100000"] * 3:
    lines = [str(force) for force in readings[: 300 * RATE]]
    at = random.randrange(len(lines))
    lines[at] = bad
    damaged = f"2021-01-01 08:00:00 {RATE} Hz\n" + "\n".join(lines)
    Path("diary/readings/0-damaged.txt").write_bytes(damaged.encode())
    for result in [run(), run("--pulls", str(dates[0]))]:
        assert result.returncode == 1 and f"line {at + 2}:" in result.stderr, (bad, at, result)
os.remove("diary/readings/0-damaged.txt")
