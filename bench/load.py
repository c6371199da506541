"""Times builds of `dairy` on ten years of desert weather, for three dairies of 40 barns.

    python3 bench/load.py PROGRAM... [--runs N] [--water LITERS] [--danger-first]

The inputs and the schedules go in tmp/load. Builds that print the same have the same checksum.
"""
import argparse
import datetime
import math
import pathlib
import random
import statistics
import subprocess
import time
import zlib

FORMULA = "1.8*t + 32 - (0.55 - 0.0055*rh) * (1.8*t - 26) - wind"
FOLDER = pathlib.Path("tmp/load")


def weather_rows(rng):
    yield "date,hour,temperature_c,humidity_pct"
    spell = 0
    for day in range(3650):
        date = datetime.date(2016, 1, 1) + datetime.timedelta(day)
        season = -math.cos(2 * math.pi * (day - 15) / 365)
        spell = 0.7 * spell + rng.gauss(0, 1.8)
        damp = rng.uniform(-5, 8)
        humid_night = 38 if rng.random() < (0.25 if season > 0.5 else 0.08) else 0
        for hour in range(24):
            sun = math.sin((hour - 9) * math.pi / 12)
            celsius = 23.5 + 11 * season + 8 * sun + spell + rng.gauss(0, 0.4)
            percent = 30 - 6 * season - 14 * sun + damp + humid_night * max(0, -sun)
            yield f"{date},{hour},{celsius:.1f},{min(100, max(3, percent + rng.gauss(0, 2))):.0f}"


def barn_rows(rng, herds, dairy):
    yield "name,cows,width_m,height_m,fan_m3_per_s,mist_l_per_h,soak_l_per_h"
    for at, cows in enumerate(herds):
        fan, mist, soak = 0.6, 9, 0 if dairy == "no-soakers" else 11
        if dairy == "varied":
            fan = rng.uniform(0.35, 0.85)
            mist = 0 if at % 7 == 3 else rng.uniform(5, 14)
            soak = 0 if at % 5 == 1 else rng.uniform(7, 14)
        section = f"{rng.uniform(18, 36):.1f},{rng.uniform(3.5, 5.5):.1f}"
        yield f"Barn {at + 1},{cows},{section},{cows * fan:.1f},{cows * mist:.0f},{cows * soak:.0f}"


def save(name, rows):
    (FOLDER / name).write_text("".join(row + "\n" for row in rows))
    return FOLDER / name


def run(command):
    """Returns the milliseconds that a run took, and its peak memory in MB."""
    (FOLDER / "schedule").unlink(missing_ok=True)
    with open(FOLDER / "schedule", "wb") as out:
        start = time.perf_counter()
        done = subprocess.run(["time", "-f", "%M", *command], stdout=out, stderr=subprocess.PIPE)
        elapsed = time.perf_counter() - start
    done.check_returncode()
    return 1000 * elapsed, int(done.stderr) / 1024


parser = argparse.ArgumentParser()
parser.add_argument("programs", nargs="+")
parser.add_argument("--runs", type=int, default=9)
parser.add_argument("--water", type=int, default=100, help="each day's liters for a cow")
parser.add_argument("--danger-first", action="store_true")
options = parser.parse_args()

FOLDER.mkdir(parents=True, exist_ok=True)
rng = random.Random(1)
weather = save("weather.csv", weather_rows(rng))
herds = [rng.randint(100, 900) for _ in range(40)]
for dairy in ["varied", "by-the-cow", "no-soakers"]:
    arguments = [save(f"{dairy}.csv", barn_rows(rng, herds, dairy)), weather, "--stress", FORMULA]
    arguments += ["--water", str(options.water * sum(herds)), "--comfort", "68", "--danger", "80"]
    arguments += ["--danger-first"] if options.danger_first else []
    runs, checksums = {program: [] for program in options.programs}, {}
    for turn in range(options.runs):
        for program in options.programs:
            runs[program].append(run([program, *arguments]))
            if turn == 0:
                checksums[program] = zlib.crc32((FOLDER / "schedule").read_bytes())

    for program in options.programs:
        ms, mb = (statistics.median(column) for column in zip(*runs[program]))
        print(f"{dairy:12}{program:20}{ms:8.1f} ms{mb:8.1f} MB  {checksums[program]:08x}")

(FOLDER / "schedule").unlink()
