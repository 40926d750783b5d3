#!/usr/bin/env python3
"""Untangles the example with the keys in README.md, and checks the bulletin against the earthquakes
that the example's readings were made from."""
import os

from terminal import check_catalog, read_bulletin, type_into

example = os.path.join(os.path.dirname(os.path.abspath(__file__)), "../examples/aftershocks.csv")
type_into([example, "bulletin.txt"], "sghg" + "llmlmg" + "d lt" + "e" + "wq")
check_catalog("bulletin.csv", "bulletin.txt")
bulletin = read_bulletin("bulletin.txt")

# Seconds after 03:14, degrees south, degrees west and the number of stations.
truth = {
    "Event A": (7.2, 31.45, 71.95, 6),
    "Event A.2": (16.0, 32.20, 71.80, 5),
    "Event B": (161.5, 30.90, 71.90, 6),
    "Event D": (305.0, 31.70, 71.60, 5),
    "Event E": (311.0, 31.10, 72.10, 5),
}
assert list(bulletin) == [*truth, "Leftovers"], list(bulletin)
for name, (seconds, south, west, stations) in truth.items():
    began, counts, location, _, *rows = bulletin[name]
    _, minute, second = began[1].rstrip("Z").split(":")
    assert abs((int(minute) - 14) * 60 + float(second) - seconds) < 0.5, began
    assert abs(float(location[1].rstrip("S")) - south) < 0.05, location
    assert abs(float(location[2].rstrip("W,")) - west) < 0.05, location
    assert len(rows) == stations and counts[4] == "0", counts
assert [row[0] for row in bulletin["Leftovers"][1:]] == ["MT02"]

# Carrying on with the bulletin and saving it again changes nothing.
type_into(["bulletin.txt"], "xuwq")
assert read_bulletin("bulletin.txt") == bulletin
