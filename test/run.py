#!/usr/bin/env python3
"""Types into the built program, PROGRAM, on a pseudo-terminal, and checks what it saves."""
import fcntl
import json
import os
import pty
import select
import struct
import termios
import time


class Program:
    def __init__(self, *arguments):
        self.pid, self.terminal = pty.fork()
        if self.pid == 0:
            fcntl.ioctl(0, termios.TIOCSWINSZ, struct.pack("HHHH", 30, 120, 0, 0))
            os.execv(os.environ["PROGRAM"], ["textiles", *arguments])

    def read(self):
        assert select.select([self.terminal], [], [], 60)[0], "the program has gone quiet"
        try:
            return os.read(self.terminal, 1 << 16)
        except OSError:  # The program has closed the terminal.
            return b""

    def press(self, keys, expected):
        """Types the keys, and returns how many seconds it takes to draw the expected text."""
        began, output = time.monotonic(), b""
        os.write(self.terminal, keys.encode())
        while expected.encode() not in output:
            more = self.read()
            assert more and time.monotonic() - began < 60, f"no {expected!r} in {output[-3000:]!r}"
            output += more
        return time.monotonic() - began

    def quit(self):
        os.write(self.terminal, b"q")
        while self.read():
            pass
        assert os.waitpid(self.pid, 0)[1] == 0


def load(folder):
    with open(f"{folder}/museum.json", encoding="utf-8") as file:
        return json.load(file)


def try_the_sample():
    program = Program("plan", "--sample")
    program.press("", "Gala huipil")
    before = load("plan")
    program.press("+", "stays for 9 months")
    program.quit()
    assert load("plan")["bookings"] != before["bookings"]


try_the_sample()
