"""Runs the built program, $PROGRAM, on a pseudo-terminal. The scripts here import this."""
import fcntl
import os
import pty
import select
import struct
import subprocess
import termios


def type_into(arguments, keys):
    """Types the keys once the lanes are on the screen, and expects them to end the program."""
    keyboard, terminal = pty.openpty()
    fcntl.ioctl(terminal, termios.TIOCSWINSZ, struct.pack("4H", 40, 160, 0, 0))
    program = subprocess.Popen([os.environ["PROGRAM"], *arguments], stdin=terminal, stdout=terminal)
    os.close(terminal)

    def read():
        assert select.select([keyboard], [], [], 60)[0], "the program has gone quiet"
        try:
            return os.read(keyboard, 65536)
        except OSError:
            return b""  # On Linux, this is how a read says that the program has ended.

    try:
        screen = b""
        while b"Leftovers" not in screen:
            output = read()
            assert output, "the program ended before it drew anything"
            screen += output

        os.write(keyboard, keys.encode())
        while read():
            pass
        assert program.wait(60) == 0
    finally:
        program.kill()
        os.close(keyboard)


def read_bulletin(name):
    """Returns the lines under each heading, such as "Event A", as lists of words."""
    with open(name) as file:
        sections = [section.splitlines() for section in file.read().split("\n\n")]
    return {lines[0]: [line.split() for line in lines[1:]] for lines in sections[1:-1]}
