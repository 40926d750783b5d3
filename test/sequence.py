"""A year-long sequence of 100,000 made-up readings. The scripts here import this."""
import datetime
import random

from terminal import read_bulletin


def stamp(seconds):
    moment = datetime.datetime(2027, 1, 1) + datetime.timedelta(seconds=seconds)
    return moment.isoformat(timespec="milliseconds") + "Z"


def write_sequence(name):
    """Writes the readings as CSV, and returns the station and times of each, sorted."""
    random.seed(1)
    stations = [(f"S{n}", random.uniform(-34, -29), random.uniform(-71.6, -70)) for n in range(2000)]
    written = []
    with open(name, "w") as file:
        file.write("event,station,latitude,longitude,p_time,s_time\n")
        for event in range(9801):
            # Every station records the main shock, and ten record each aftershock.
            for code, north, east in random.sample(stations, 10 if event else 2000):
                travel = random.uniform(5, 40)
                began = event * 3000 + random.choice([0, 0, 0, 9])
                p_time, s_time = stamp(began + travel), stamp(began + travel * 1.75)
                label = f"E{event}" if random.random() < 0.9 else ""
                file.write(f"{label},{code},{north:.4f},{east:.4f},{p_time},{s_time}\n")
                written.append((code, p_time, s_time))
    return sorted(written)


def readings_in(bulletin):
    """The same, for the readings in a bulletin's file."""
    lines = [line for section in read_bulletin(bulletin).values() for line in section]
    return sorted((line[0], line[3], line[4]) for line in lines if line[0].isupper())
