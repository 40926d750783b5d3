#!/usr/bin/env python3
"""Works on a year-long sequence of 100,000 readings, and checks that none is lost or doubled."""
import time

from sequence import readings_in, write_sequence
from terminal import type_into

expected = write_sequence("large.csv")
for arguments in (["large.csv", "large.txt"], ["large.txt"]):
    began = time.monotonic()
    type_into(arguments, "sghg" + "dxjcmlm" * 3 + "\tnm\tm" + "+uuurwq")
    print(f"{arguments[0]}: {time.monotonic() - began:.1f} s")
    assert readings_in("large.txt") == expected
