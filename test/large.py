#!/usr/bin/env python3
"""Works on a year-long sequence of 100,000 readings, and checks that none is lost or doubled."""
import pathlib
import re
import time

from sequence import readings_in, write_year
from terminal import Sitting, check_catalog, type_into

expected = write_year("large.csv")
for arguments in (["large.csv", "large.txt"], ["large.txt"]):
    began = time.monotonic()
    type_into(arguments, "sghg" + "dxjcmlm" * 3 + "\tnm\tm" + "+uuurwq")
    print(f"{arguments[0]}: {time.monotonic() - began:.1f} s")
    assert readings_in("large.txt") == expected

# The catalog of a copy gives every event as the bulletin does. Beside the readings, it's refused.
began = time.monotonic()
type_into(["large.txt", "copy.txt"], "sewq")
print(f"exporting and saving: {time.monotonic() - began:.1f} s")
check_catalog("copy.csv", "copy.txt")

readings = pathlib.Path("large.csv").read_bytes()
with Sitting(["large.txt"]) as sitting:
    sitting.wait_for("Leftovers")
    sitting.type("e")
    sitting.wait_for("exported:")  # The blank after "Not" is already there, so it isn't drawn.
assert pathlib.Path("large.csv").read_bytes() == readings

# One row that's missing among so many is noticed.
bulletin = pathlib.Path("large.txt")
lines = bulletin.read_text().splitlines(keepends=True)
del lines[-3]  # This is the last leftover.
bulletin.write_text("".join(lines))
with Sitting(["large.txt"]) as sitting:
    sitting.wait_for("Missing 1 of the 100,000 readings")

# So are two ditto marks and a lost minus sign, near the end of the readings.
lines = [line + "," for line in readings.decode().splitlines()]
lines[-3] += '"'
lines[-2] += '"'
lines[-1] = lines[-1].replace(",-", ",", 1)
pathlib.Path("noted.csv").write_text("\n".join(lines) + "\n")
with Sitting(["noted.csv", "noted.txt"]) as sitting:
    sitting.wait_for(
        "Lines 99999 to 100000 were read as one row, so readings may be missing. "
        f"{lines[-1].split(',')[1]} has different coordinates in different rows."
    )

# If all the events have one name, that event keeps a reading from each station, and no more.
stations = re.findall(r"^E\d+,(\w+),", readings.decode(), re.M)
left_over = len(stations) - len(set(stations))
pathlib.Path("one.csv").write_text(re.sub(r"^E\d+,", "A,", readings.decode(), flags=re.M))
with Sitting(["one.csv", "one.txt"]) as sitting:
    sitting.wait_for(f"Left over {left_over:,} readings whose event already had that station.")
