"""Makes up a gauge's readings for the hauls in hauls.csv, and writes them to readings/."""
import csv
import math
import random
from collections import Counter, defaultdict
from pathlib import Path

FOLDER = Path(__file__).parent
RATE = 50
DENSITY = {"spruce": 850, "fir": 950, "beech": 1100}
NEWTONS_PER_KG = {"frozen": 3.6, "mud": 5.6}

# Each trail's length, how its slope scales the drag, and how far along it there's a stump.
TRAILS = {"Pârâul Rece": (180, 1.0, 70), "Culmea": (260, 0.8, 205)}


def pull(force, seconds, stump_second):
    for step in range(int(seconds * RATE)):
        second = step / RATE
        start = 0.9 * math.exp(-(((second - 0.8) / 0.4) ** 2))
        stump = 1.3 * math.exp(-(((second - stump_second) / 0.3) ** 2))
        stride = 0.12 * math.sin(second * 9)
        yield round(force * (min(1, second * 3) + start + stump + stride) + random.gauss(0, 25))


def slack(count):
    return [round(random.gauss(5, 8)) for _ in range(count)]


def haul(trail, ground, kilograms):
    meters, slope, stump = TRAILS[trail]
    force = kilograms * NEWTONS_PER_KG[ground] * slope * random.uniform(0.95, 1.05)
    speed = random.uniform(0.95, 1.15)
    readings = []
    for done in range(0, int(meters / speed), 90):
        readings += pull(force, min(90, meters / speed - done), stump / speed - done)
        readings += slack(30 * RATE)
    return readings


def noted_loads():
    loads = Counter()
    with open(FOLDER / "hauls.csv", encoding="utf-8") as notes:
        for row in csv.DictReader(notes):
            volume = math.pi * (int(row["diameter_cm"]) / 200) ** 2 * float(row["length_m"])
            key = (row["date"], row["from"], row["trail"], row["ground"])
            loads[key] += volume * DENSITY[row["wood"]]
    return loads


random.seed(1)
days = defaultdict(list)
for (date, clock, trail, ground), kilograms in noted_loads().items():
    hour, minute = map(int, clock.split(":"))
    seconds_after_eight = (hour - 8) * 3600 + minute * 60 + random.randrange(5, 40)
    days[date] += slack(seconds_after_eight * RATE - len(days[date]))
    days[date] += haul(trail, ground, kilograms)

(FOLDER / "readings").mkdir(exist_ok=True)
for date, readings in days.items():
    readings += slack(120 * RATE)  # The gauge stays on until the last haul's noted end.
    lines = [f"{date} 08:00:00 {RATE} Hz", *map(str, readings)]
    (FOLDER / "readings" / f"{date}.txt").write_text("\n".join(lines) + "\n")
