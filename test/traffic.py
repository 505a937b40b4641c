#!/usr/bin/env python3
"""Flies many transmitters past three receivers, and checks all that $PROGRAM says about them.

The optional argument is how many seconds to fly for.
"""
import math
import os
import random
import re
import subprocess
import sys

TRANSMITTERS = 500
SECONDS = int(sys.argv[1]) if len(sys.argv) > 1 else 120
STEPS = 1 << 17
START_MS = 1_700_000_000_000


def zone_number(latitude):
    if abs(latitude) >= 87:
        return 2 if abs(latitude) == 87 else 1
    ratio = (1 - math.cos(math.pi / 30)) / math.cos(math.radians(latitude)) ** 2
    return min(59, math.floor(2 * math.pi / math.acos(1 - ratio)))


def encode(latitude, longitude, odd):
    """Returns the two fields, the zone number and the position that the fields stand for."""
    height = 360 / (60 - odd) / STEPS
    north = math.floor(latitude / height + 0.5)
    zones = zone_number(north * height)
    width = 360 / max(zones - odd, 1) / STEPS
    east = math.floor(longitude / width + 0.5)
    return north % STEPS, east % STEPS, zones, (north * height, east * width)


def to_ms(seconds):
    return round(float(seconds) * 1000)


def is_same(a, b):
    return abs(a[0] - b[0]) < 6e-7 and abs((a[1] - b[1] + 180) % 360 - 180) < 6e-7


def metres_between(a, b):
    def vector(place):
        north, east = map(math.radians, place)
        return math.cos(north) * math.cos(east), math.cos(north) * math.sin(east), math.sin(north)

    return 2 * 6_371_000 * math.asin(math.dist(vector(a), vector(b)) / 2)


rng = random.Random(1)
heard = [[], [], []]
positions = {}
sent = {}  # Every message that counts, with or without a partner.
truth = {}  # Every line, even a copy.
copies = crossings = 0
for number in range(TRANSMITTERS):
    name = f"{number:06X}"
    latitude, longitude = rng.uniform(-80, 80), rng.uniform(-180, 180)
    heading = rng.uniform(0, 2 * math.pi)
    latest = [None, None]
    for tick in range(SECONDS * 2):
        latitude += 0.001 * math.cos(heading)
        longitude += 0.001 * math.sin(heading)
        odd = tick % 2
        north, east, zones, position = encode(latitude, longitude, odd)
        chance = 0.6 if number % 4 else 0.04  # Some are barely in range.
        times = []
        for lines in heard:
            if rng.random() < chance:
                time = START_MS + tick * 500 + number + rng.randrange(200)
                lines.append((time, f"{name} {('even', 'odd')[odd]} {north} {east} {time / 1000:.3f}\n"))
                times.append(time)
                truth[time, name] = position
        if not times:
            continue
        copies += len(times) - 1
        sent[min(times), name] = position
        latest[odd] = (min(times), zones)
        other = latest[1 - odd]
        if other and min(times) - other[0] <= 10_000:
            if other[1] == zones:
                positions[min(times), name] = position
            else:
                crossings += 1


def fuse(*options):
    for receiver, lines in enumerate(heard):
        with open(f"heard{receiver}", "w") as file:
            file.writelines(line for _, line in sorted(lines))

    # One decoder starts well after the others, which then have to wait for it.
    decoders = ["cat heard0", "cat heard1", "sleep 1; cat heard2"]
    command = [os.environ["PROGRAM"], "--wait", "1m", *options, *decoders]
    run = subprocess.run(command, capture_output=True, text=True)
    assert run.returncode == 0, run.stderr[-1000:]
    return run


run = fuse()
tracks = [line.split() for line in run.stdout.splitlines()]
keys = [(to_ms(time), name) for time, name, _, _ in tracks]
assert sorted(keys) == sorted(positions), "each pair gives one position, at its earliest time"
assert all(a[0] <= b[0] for a, b in zip(keys, keys[1:])), "the feed is in order of time"
for key, (_, _, latitude, longitude) in zip(keys, tracks):
    assert is_same((float(latitude), float(longitude)), positions[key]), key

reasons = re.findall(r'reason="(\w+)"', run.stderr)
assert set(reasons) == {"duplicate", "different_zones", "no_partner", "superseded"}
assert reasons.count("duplicate") == copies
assert reasons.count("different_zones") == crossings
print(f"{sum(map(len, heard))} messages gave {len(tracks)} positions")

# --every only leaves lines out, and adds their reasons to the log.
due, printed_at = set(), {}
for time, name in keys:
    if time - printed_at.get(name, 0) >= 10_000:
        due.add((time, name))
        printed_at[name] = time
thinned = fuse("--every", "10s")
assert thinned.stdout.splitlines() == [line for key, line in zip(keys, run.stdout.splitlines()) if key in due]
left_out = re.findall(r'reason="thinned" from="\S+" id="(\w+)" received="(\S+)" partner=', thinned.stderr)
assert [(to_ms(time), name) for name, time in left_out] == [key for key in keys if key not in due]
assert [reason for reason in re.findall(r'reason="(\w+)"', thinned.stderr) if reason != "thinned"] == reasons
print(f"with --every, they gave {len(due)}")


def follow(*options):
    """Returns the lines that --max-speed gives, and checks their reach."""
    lines, previous = [], {}
    for line in fuse("--max-speed", "400", *options).stdout.splitlines():
        time, name, latitude, longitude, word = line.split()
        time, place = to_ms(time), (float(latitude), float(longitude))
        then, before = previous.get(name, (None, None))
        if word != "new":
            assert word in ("pair", "single") and 0 <= time - then <= 60_000, line
            assert metres_between(before, place) <= 501 + 0.4 * (time - then), line
        lines.append(((time, name), place, word))
        previous[name] = (time, place)
    return lines


# The transmitters keep to the speed, so every line is true, and none is missed while there's a track.
lines = follow()
words = {key: word for key, _, word in lines}
assert len(words) == len(lines) and all(is_same(place, sent[key]) for key, place, _ in lines)
printed_at = {}
for time, name in sorted(sent):
    if time - printed_at.get(name, 0) <= 60_000:
        assert words.get((time, name)) == ("pair" if (time, name) in positions else "single"), (time, name)
    if (time, name) in words:
        printed_at[name] = time
assert all(f"{number:06X}" in printed_at for number in range(TRANSMITTERS) if number % 4)
print(f"with --max-speed, they gave {len(lines)}, of which {list(words.values()).count('single')} were singles")

# In a long flight, some that are barely in range go over a minute between lines, once they're thinned.
expected, printed_at, resumed = [], {}, 0
for (time, name), place, word in lines:
    gap = time - printed_at.get(name, 0)
    if gap >= 30_000 and (gap <= 60_000 or word != "single"):
        expected.append(((time, name), place, word if gap <= 60_000 else "new"))
        printed_at[name] = time
        resumed += gap > 60_000 and word == "pair"
assert follow("--every", "30s") == expected
print(f"with both, they gave {len(expected)}, of which {resumed} were pairs printed as new")

# Flip one bit of a field in one line of every 1,000. A damaged copy counts as a message of its own.
damaged = set()
for received in heard:
    for at in range(0, len(received), 1000):
        time, line = received[at]
        parts = line.split()
        field = rng.choice((2, 3))
        parts[field] = str(int(parts[field]) ^ (1 << rng.randrange(17)))
        received[at] = (time, " ".join(parts) + "\n")
        damaged.add((time, parts[0]))

lines_with_damage = follow()
for key, place, word in lines_with_damage:
    assert key in damaged or is_same(place, truth[key]), (key, word)
assert len(lines_with_damage) > 0.99 * len(lines)
worst = max(metres_between(place, truth[key]) for key, place, _ in lines_with_damage)
assert worst < 11_000, worst
print(f"with {len(damaged)} damaged lines, the worst position was {worst:.0f} m off")
