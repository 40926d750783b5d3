#!/usr/bin/env python3
"""Works on a year-long sequence of 100,000 readings, and checks that none is lost or doubled."""
import datetime
import random
import time

from terminal import read_bulletin, type_into

random.seed(1)
stations = [(f"S{n}", random.uniform(-34, -29), random.uniform(-71.6, -70)) for n in range(2000)]
start = datetime.datetime(2027, 1, 1)
expected = []


def stamp(seconds):
    return (start + datetime.timedelta(seconds=seconds)).isoformat(timespec="milliseconds") + "Z"


with open("large.csv", "w") as file:
    file.write("event,station,latitude,longitude,p_time,s_time\n")
    for event in range(9801):
        # Every station records the main shock, and ten record each aftershock.
        for code, north, east in random.sample(stations, 10 if event else 2000):
            travel = random.uniform(5, 40)
            began = event * 3000 + random.choice([0, 0, 0, 9])
            p_time, s_time = stamp(began + travel), stamp(began + travel * 1.75)
            name = f"E{event}" if random.random() < 0.9 else ""
            file.write(f"{name},{code},{north:.4f},{east:.4f},{p_time},{s_time}\n")
            expected.append((code, p_time, s_time))

for arguments in (["large.csv", "large.txt"], ["large.txt"]):
    began = time.monotonic()
    type_into(arguments, "sghg" + "dxjcmlm" * 3 + "\tnm\tm" + "+uuurwq")
    print(f"{arguments[0]}: {time.monotonic() - began:.1f} s")

    lines = [line for section in read_bulletin("large.txt").values() for line in section]
    found = [(line[0], line[3], line[4]) for line in lines if line[0].isupper()]
    assert sorted(found) == sorted(expected)
