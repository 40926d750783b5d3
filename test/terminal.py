"""Runs the built program, $PROGRAM, on a pseudo-terminal. The scripts here import this."""
import csv
import fcntl
import os
import pty
import re
import resource
import select
import signal
import struct
import subprocess
import termios


def start_as_from_a_shell():
    fcntl.ioctl(0, termios.TIOCSCTTY, 0)
    resource.setrlimit(resource.RLIMIT_CORE, (0, 0))  # SIGQUIT would leave a core file.

    # A script that's run in the background inherits these as ignored.
    for kind in [signal.SIGINT, signal.SIGQUIT, signal.SIGHUP]:
        signal.signal(kind, signal.SIG_DFL)


class Sitting:
    """The program on a terminal of its own, for as long as a `with` block lasts."""

    def __init__(self, arguments):
        self.keyboard, terminal = pty.openpty()
        fcntl.ioctl(terminal, termios.TIOCSWINSZ, struct.pack("4H", 40, 160, 0, 0))
        self.program = subprocess.Popen(
            [os.environ["PROGRAM"], *arguments],
            stdin=terminal,
            stdout=terminal,
            stderr=terminal,
            start_new_session=True,
            preexec_fn=start_as_from_a_shell,
        )
        os.close(terminal)

    def __enter__(self):
        return self

    def __exit__(self, *_):
        self.program.kill()
        self.hang_up()

    def read(self):
        assert select.select([self.keyboard], [], [], 60)[0], "the program has gone quiet"
        try:
            return os.read(self.keyboard, 65536)
        except OSError:
            return b""  # On Linux, this is how a read says that the program has ended.

    def wait_for(self, text):
        screen = b""
        while text.encode() not in screen:
            output = self.read()
            assert output, f"the program ended before it drew {text!r}: {screen[-500:]}"
            screen = screen[-500:] + output

    def type(self, keys):
        os.write(self.keyboard, keys.encode())

    def hang_up(self):
        if self.keyboard is not None:
            os.close(self.keyboard)
            self.keyboard = None

    def wait_for_exit(self):
        while self.keyboard is not None and self.read():
            pass
        return self.program.wait(60)


def type_into(arguments, keys):
    """Types the keys once the lanes are on the screen, and expects them to end the program."""
    with Sitting(arguments) as sitting:
        sitting.wait_for("Leftovers")
        sitting.type(keys)
        assert sitting.wait_for_exit() == 0


def read_bulletin(name):
    """Returns the lines under each heading, such as "Event A", as lists of words."""
    with open(name) as file:
        sections = [section.splitlines() for section in file.read().split("\n\n")]
    return {lines[0]: [line.split() for line in lines[1:]] for lines in sections[1:-1]}


def signed(place):
    """Such as "-31.45" for "31.45S"."""
    return ("-" if place[-1] in "SW" else "") + place[:-1]


def check_catalog(name, bulletin):
    """Expects the catalog to give each event just as the bulletin does."""
    expected = []
    for heading, lines in read_bulletin(bulletin).items():
        if heading == "Leftovers":
            continue
        began, counts, location = lines[:3]
        places = [signed(word) for word in re.findall(r"[\d.]+[NSEW]", " ".join(location))]
        places += [""] * (4 - len(places))
        misfit = location[-2] if "misfit" in location else ""
        expected.append(
            [heading.removeprefix("Event "), began[1].replace("unknown", "")]
            + [*places[:2], misfit, *places[2:], counts[1].rstrip(","), counts[4]]
        )
    with open(name, newline="") as file:
        assert list(csv.reader(file))[1:] == expected
