"""Long sequences of made-up readings. The scripts here import this."""
import datetime
import random

from terminal import read_bulletin


def stamp(seconds):
    moment = datetime.datetime(2027, 1, 1) + datetime.timedelta(seconds=seconds)
    return moment.isoformat(timespec="milliseconds") + "Z"


def write_sequence(name, station_count, event_count, arrivals):
    """Writes readings as CSV, and returns the station and times of each, sorted.

    `arrivals(event, stations)` gives each of an event's stations, with the seconds at which its P
    wave and its S wave arrived. A P-only reading has None for the second.
    """
    random.seed(1)
    stations = [
        (f"S{n}", random.uniform(-34, -29), random.uniform(-71.6, -70))
        for n in range(station_count)
    ]
    written = []
    with open(name, "w") as file:
        file.write("event,station,latitude,longitude,p_time,s_time\n")
        for event in range(event_count):
            for (code, north, east), p_seconds, s_seconds in arrivals(event, stations):
                p_time = stamp(p_seconds)
                s_time = "" if s_seconds is None else stamp(s_seconds)
                label = f"E{event}" if random.random() < 0.9 else ""
                file.write(f"{label},{code},{north:.4f},{east:.4f},{p_time},{s_time}\n")
                written.append((code, p_time, s_time or "-"))
    return sorted(written)


def write_year(name):
    """Writes a year-long sequence of 100,000 full readings, in which most events are mixed."""

    def arrivals(event, stations):
        # Every station records the main shock, and ten record each aftershock.
        for station in random.sample(stations, 10 if event else len(stations)):
            travel = random.uniform(5, 40)
            began = event * 3000 + random.choice([0, 0, 0, 9])
            yield station, began + travel, began + travel * 1.75

    return write_sequence(name, station_count=2000, event_count=9801, arrivals=arrivals)


def readings_in(bulletin):
    """Returns the station and times of each reading in a bulletin's file, sorted."""
    lines = [line for section in read_bulletin(bulletin).values() for line in section]
    return sorted((line[0], line[3], line[4]) for line in lines if line[0].isupper())
