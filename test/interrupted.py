#!/usr/bin/env python3
"""Interrupts work on 100,000 readings, where keeping it takes long enough for more to go wrong."""
import pathlib
import time

from sequence import write_sequence
from terminal import Sitting, type_into

write_sequence("large.csv")
type_into(["large.csv", "saved.txt"], "nwq")
saved = pathlib.Path("saved.txt").read_bytes()


def check_work_is_kept(case, interrupt):
    with Sitting(["large.csv", "large.txt"]) as sitting:
        sitting.wait_for("Leftovers")
        sitting.type("n")
        sitting.wait_for("unsaved")
        interrupt(sitting)
        sitting.wait_for_exit()

    kept = list(pathlib.Path().glob("quakesort-unsaved/*"))
    assert len(kept) == 1 and kept[0].read_bytes() == saved, f"{case} lost her work"
    kept[0].unlink()


def ctrl_c_twice(sitting):
    sitting.type("\x03")
    sitting.wait_for("\x1b[?1049l")  # This leaves the full screen.
    time.sleep(0.1)
    sitting.type("\x03")


check_work_is_kept("Ctrl-C twice", ctrl_c_twice)
