#!/usr/bin/env python3
"""Flies many transmitters past three receivers, and checks all that $PROGRAM says about them.

The optional argument is how many seconds to fly for.
"""
import math
import os
import random
import re
import subprocess
import sys

TRANSMITTERS = 500
SECONDS = int(sys.argv[1]) if len(sys.argv) > 1 else 120
STEPS = 1 << 17
START_MS = 1_700_000_000_000


def zone_number(latitude):
    if abs(latitude) >= 87:
        return 2 if abs(latitude) == 87 else 1
    ratio = (1 - math.cos(math.pi / 30)) / math.cos(math.radians(latitude)) ** 2
    return min(59, math.floor(2 * math.pi / math.acos(1 - ratio)))


def encode(latitude, longitude, odd):
    """Returns the two fields, the zone number and the position that the fields stand for."""
    height = 360 / (60 - odd) / STEPS
    north = math.floor(latitude / height + 0.5)
    zones = zone_number(north * height)
    width = 360 / max(zones - odd, 1) / STEPS
    east = math.floor(longitude / width + 0.5)
    return north % STEPS, east % STEPS, zones, (north * height, east * width)


def to_ms(seconds):
    return round(float(seconds) * 1000)


rng = random.Random(1)
heard = [[], [], []]
positions = {}
copies = crossings = 0
for number in range(TRANSMITTERS):
    name = f"{number:06X}"
    latitude, longitude = rng.uniform(-80, 80), rng.uniform(-180, 180)
    heading = rng.uniform(0, 2 * math.pi)
    latest = [None, None]
    for tick in range(SECONDS * 2):
        latitude += 0.001 * math.cos(heading)
        longitude += 0.001 * math.sin(heading)
        odd = tick % 2
        north, east, zones, position = encode(latitude, longitude, odd)
        chance = 0.6 if number % 4 else 0.04  # Some are barely in range.
        times = []
        for lines in heard:
            if rng.random() < chance:
                time = START_MS + tick * 500 + number + rng.randrange(200)
                lines.append((time, f"{name} {('even', 'odd')[odd]} {north} {east} {time / 1000:.3f}\n"))
                times.append(time)
        if not times:
            continue
        copies += len(times) - 1
        latest[odd] = (min(times), zones)
        other = latest[1 - odd]
        if other and min(times) - other[0] <= 10_000:
            if other[1] == zones:
                positions[min(times), name] = position
            else:
                crossings += 1

for receiver, lines in enumerate(heard):
    with open(f"heard{receiver}", "w") as file:
        file.writelines(line for _, line in sorted(lines))

# One decoder starts well after the others, which then have to wait for it.
decoders = ["cat heard0", "cat heard1", "sleep 1; cat heard2"]
run = subprocess.run([os.environ["PROGRAM"], "--wait", "1m", *decoders], capture_output=True, text=True)
assert run.returncode == 0, run.stderr[-1000:]

tracks = [line.split() for line in run.stdout.splitlines()]
keys = [(to_ms(time), name) for time, name, _, _ in tracks]
assert sorted(keys) == sorted(positions), "each pair gives one position, at its earliest time"
assert all(a[0] <= b[0] for a, b in zip(keys, keys[1:])), "the feed is in order of time"
for key, (_, _, latitude, longitude) in zip(keys, tracks):
    assert abs(float(latitude) - positions[key][0]) < 6e-7, key
    assert abs((float(longitude) - positions[key][1] + 180) % 360 - 180) < 6e-7, key

reasons = re.findall(r'reason="(\w+)"', run.stderr)
assert set(reasons) == {"duplicate", "different_zones", "no_partner", "superseded"}
assert reasons.count("duplicate") == copies
assert reasons.count("different_zones") == crossings
print(f"{sum(map(len, heard))} messages gave {len(tracks)} positions")
