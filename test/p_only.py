#!/usr/bin/env python3
"""Works on 10,000 events that each have five full readings and five P-only ones. It checks how soon
the keys answer, and that no reading is lost."""
import math
import pathlib
import random
import time

from sequence import readings_in, write_sequence
from terminal import Sitting, check_catalog, type_into

end_of_frame = "\x1b[?2026l"


def position(north, east, depth):
    north, east, radius = math.radians(north), math.radians(east), 6371 - depth
    across = radius * math.cos(north)
    return across * math.cos(east), across * math.sin(east), radius * math.sin(north)


def arrivals(event, stations):
    source = position(random.uniform(-33, -30), random.uniform(-72.5, -71.5), 25)
    for number, station in enumerate(random.sample(stations, 10)):
        _, north, east = station
        travel = math.dist(source, position(north, east, 0)) / 6.5
        p_seconds = event * 30 + travel + random.gauss(0, 0.1)
        s_seconds = event * 30 + travel * 1.75 if number < 5 else None
        yield station, p_seconds, s_seconds


def seconds_to_answer(sitting, key):
    began = time.monotonic()
    sitting.type(key)
    sitting.wait_for(end_of_frame)
    return time.monotonic() - began


written = write_sequence("both.csv", station_count=40, event_count=10_000, arrivals=arrivals)

# In this order each key changes the screen, without which there'd be no frame to wait for. The
# quickest of ten tries is judged, since other scripts are using the machine too.
limits = {"l": 0.1, "x": 0.5, "u": 0.5, "+": 0.5, "\t": 0.1}
with Sitting(["both.csv", "both.txt"]) as sitting:
    sitting.wait_for(end_of_frame)
    tries = [{key: seconds_to_answer(sitting, key) for key in limits} for _ in range(10)]
    for key, limit in limits.items():
        quickest = min(times[key] for times in tries)
        print(f"{key!r}: {quickest:.3f} s")
        assert quickest < limit, f"{key!r} took {quickest:.3f} s"

type_into(["both.csv", "both.txt"], "sghg" + "dxjcmlm" * 3 + "+uwq")
assert readings_in("both.txt") == written

bulletin = pathlib.Path("both.txt").read_bytes()
type_into(["both.txt"], "wq")
assert pathlib.Path("both.txt").read_bytes() == bulletin

type_into(["both.txt", "copy.txt"], "s-ewq")
check_catalog("copy.csv", "copy.txt")
