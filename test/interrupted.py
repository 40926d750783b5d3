#!/usr/bin/env python3
"""Interrupts work on 100,000 readings, where keeping it takes long enough for more to go wrong."""
import pathlib
import signal
import tempfile
import time

from sequence import write_year
from terminal import Sitting, type_into

write_year("large.csv")
type_into(["large.csv", "saved.txt"], "nwq")
saved = pathlib.Path("saved.txt").read_bytes()


def make_a_change(sitting):
    sitting.wait_for("Leftovers")
    sitting.type("n")
    sitting.wait_for("unsaved")


def check_work_is_kept(case, interrupt, folder=pathlib.Path()):
    with Sitting(["large.csv", folder / "large.txt"]) as sitting:
        make_a_change(sitting)
        interrupt(sitting)
        interrupted = time.monotonic()
        sitting.wait_for_exit()
        assert time.monotonic() - interrupted < 20, f"{case} took too long to stop it"

    kept = list(folder.glob("quakesort-unsaved/*"))
    assert len(kept) == 1 and kept[0].read_bytes() == saved, f"{case} lost her work"
    kept[0].unlink()


ways_to_stop = {
    "Ctrl-C": lambda sitting: sitting.type("\x03"),
    "SIGINT": lambda sitting: sitting.program.send_signal(signal.SIGINT),
    "SIGQUIT": lambda sitting: sitting.program.send_signal(signal.SIGQUIT),
    "SIGTERM": lambda sitting: sitting.program.send_signal(signal.SIGTERM),
    "a hangup": Sitting.hang_up,
}


def one_after_another(first, second):
    def interrupt(sitting):
        ways_to_stop[first](sitting)
        sitting.wait_for("\x1b[?1049l")  # This leaves the full screen.
        time.sleep(0.25)  # The runtime takes a quicker SIGINT for an echo of the first.
        ways_to_stop[second](sitting)

    return interrupt


for first in ["Ctrl-C", "SIGTERM"]:
    for second in ways_to_stop:
        check_work_is_kept(f"{first} and then {second}", one_after_another(first, second))


def with_keys_waiting(way):
    def interrupt(sitting):
        sitting.type("jk" * 2000)  # To carry out all of these would take about a minute.
        time.sleep(0.25)
        ways_to_stop[way](sitting)

    return interrupt


# Ctrl-C is left out, since it's a key that waits its turn.
for way in ["SIGINT", "SIGQUIT", "SIGTERM", "a hangup"]:
    check_work_is_kept(f"{way} with keys waiting", with_keys_waiting(way))

# With the working folder blocked, it's kept beside the bulletin. Only the built program has the
# limits in package.stet, which have to allow that.
pathlib.Path("quakesort-unsaved").rmdir()
pathlib.Path("quakesort-unsaved").touch()
with tempfile.TemporaryDirectory() as elsewhere:
    for way, interrupt in ways_to_stop.items():
        check_work_is_kept(f"{way} in a blocked folder", interrupt, pathlib.Path(elsewhere))

# Keeping the work may take its time. Here it has to be printed, to a terminal that's slow to read.
with Sitting(["large.csv", "large.txt"]) as sitting:
    make_a_change(sitting)
    ways_to_stop["SIGTERM"](sitting)
    time.sleep(8)
    sitting.wait_for("End of bulletin")
