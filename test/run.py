#!/usr/bin/env python3
"""Types into the built program, PROGRAM, on a pseudo-terminal, and checks what it saves."""
import calendar
import csv
import datetime
import fcntl
import json
import os
import pty
import random
import select
import shutil
import struct
import termios
import time
from collections import defaultdict
from decimal import Decimal
from pathlib import Path


class Program:
    def __init__(self, *arguments):
        self.pid, self.terminal = pty.fork()
        if self.pid == 0:
            fcntl.ioctl(0, termios.TIOCSWINSZ, struct.pack("HHHH", 30, 120, 0, 0))
            os.execv(os.environ["PROGRAM"], ["textiles", *arguments])

    def read(self):
        assert select.select([self.terminal], [], [], 60)[0], "the program has gone quiet"
        try:
            return os.read(self.terminal, 1 << 16)
        except OSError:  # The program has closed the terminal.
            return b""

    def press(self, keys, expected):
        """Types the keys, and returns how many seconds it takes to draw the expected text."""
        began, output = time.monotonic(), b""
        os.write(self.terminal, keys.encode())
        while expected.encode() not in output:
            more = self.read()
            assert more and time.monotonic() - began < 60, f"no {expected!r} in {output[-3000:]!r}"
            output += more
        return time.monotonic() - began

    def quit(self, exit_code=0):
        """Returns what the program prints as it leaves."""
        os.write(self.terminal, b"q")
        output = b"".join(iter(self.read, b""))
        assert os.waitstatus_to_exitcode(os.waitpid(self.pid, 0)[1]) == exit_code
        return output.decode(errors="replace")


def load(folder):
    with open(f"{folder}/museum.json", encoding="utf-8") as file:
        return json.load(file)


def try_the_sample():
    program = Program("plan", "--sample")
    program.press("", "Gala huipil")
    before = load("plan")
    program.press("+", "stays for 9 months")
    program.quit()
    assert load("plan")["bookings"] != before["bookings"]


def files_in(folder):
    return {path: path.read_bytes() for path in Path(folder).rglob("*") if path.is_file()}


def try_a_restored_folder():
    """The lock stays with the folder that's moved away, so a second window can open the copy."""
    first = Program("restored", "--sample")
    first.press("", "Gala huipil")
    shutil.copytree("restored", "backup")
    os.rename("restored", "moved")
    shutil.copytree("backup", "restored")

    second = Program("restored")
    second.press("", "Gala huipil")
    second.press("2/red wedding\rraPuebla\t2026-01\t2026-09\t50\t240\r\x0c", "Sep 2026")
    second.press("\x1bw", "Wrote")
    second.quit()
    assert Path("restored/light-records/piece-2.csv").read_bytes().count(b"Puebla") == 9
    before = files_in("restored")

    first.press("+w\x0c", "museum.json was changed outside this window")
    assert '"name": "Heron servilleta"' in first.quit(exit_code=1)
    assert files_in("restored") == before


def try_a_deleted_folder():
    program = Program("deleted", "--sample")
    program.press("", "Gala huipil")
    shutil.rmtree("deleted")
    program.press("+\x0c", "NOT SAVED")
    assert '"name": "Heron servilleta"' in program.quit(exit_code=1)
    assert not os.path.exists("deleted")


WEEK = [0, 8, 8, 8, 8, 9.25, 5.5]
END = 2199 * 12 + 11
HOURS_AWAY = 200.5


def code(month):
    return f"{month // 12}-{month % 12 + 1:02}"


def open_hours(month, after=0, until=31):
    """The museum keeps WEEK, and closes for the first two days of November from 2000 to 2049."""
    year, number = month // 12, month % 12 + 1
    first = 3 if number == 11 and 2000 <= year < 2050 else 1
    days = range(first, calendar.monthrange(year, number)[1] + 1)
    return sum(Decimal(WEEK[calendar.weekday(year, number, day)]) for day in days if after < day <= until)


def draw_absences(rng, now, bookings, rests):
    """2,000 absences that clash with nothing. A quarter are dark, and some of those have no end.

    The first is a loan for nearly the whole calendar.
    """
    taken = defaultdict(list)
    for piece, _, first, last in bookings:
        taken[piece].append((first, last))
    for piece, _, month, _ in rests:
        taken[piece].append((month, month))
    absences = [(41, 1900 * 12, END - 1, 1)]
    taken[41].append((1900 * 12, END))
    while len(absences) < 2000:
        piece, first = rng.randint(2, 10_000), now + rng.randint(-36, 120)
        lux = rng.choice([0, 20, 50, 80])
        last = END if lux == 0 and rng.random() < 0.5 else first + rng.randint(0, 23)
        if all(last < start or end < first for start, end in taken[piece]):
            taken[piece].append((first, last))
            absences.append((piece, first, last, lux))
    return absences


def large_museum():
    """10,000 related pieces, and 40 cases that are booked from 30 years ago to 10 years ahead.

    The first piece has the first case for the whole calendar. Half of the pieces share one name,
    and about 1,000 of the bookings that have begun followed a rest partway through a month.
    There are 2,000 absences.
    """
    rng, size = random.Random(1), {"width": 100, "height": 100}
    now = datetime.date.today().year * 12
    bookings = [(1, 1, 1900 * 12, END)]
    for case in range(2, 41):
        month = now - 360
        while month < now + 120:
            length = rng.randint(2, 8)
            bookings.append((rng.randrange(case, 10_000, 40), case, month, month + length - 1))
            month += length
    rests = [
        (rng.randrange(case, 10_000, 40), case, first, rng.randint(1, 28))
        for _, case, first, _ in bookings[1:]
        if first < now and rng.random() < 0.35
    ]
    absences = draw_absences(rng, now, bookings, rests)
    museum = {
        "weeks": [{"from": "1900-01-01", "hours": WEEK}],
        "special_days": [
            {"first": f"{year}-11-01", "last": f"{year}-11-02", "hours": 0, "reason": "Muertos"}
            for year in range(2000, 2050)
        ],
        "cases": [
            {"id": id, "name": f"Case {id}", "size": size, "first_lux": 30 + id}
            for id in range(1, 41)
        ],
        "pieces": [
            {
                "id": id,
                "name": "Huipil" if id % 2 else f"Huipil {id}",
                "community": f"Yalálag {id % 50}",
                "technique": "Brocade",
                "size": size,
                "allowance": {"lux_hours": 60_000, "years": 5},
            }
            for id in range(1, 10_001)
        ],
        "bookings": [
            {"piece": piece, "case": case, "span": {"first": code(first), "last": code(last)}}
            for piece, case, first, last in bookings
        ],
        "part_months": [
            {"piece": piece, "case": case, "until": f"{code(month)}-{day:02}"}
            for piece, case, month, day in rests
        ],
        "absences": [
            {
                "piece": piece,
                "place": f"Museo {piece % 70}",
                "first": code(first),
                "last": None if last == END else code(last),
                "lux": lux,
                "hours": HOURS_AWAY,
            }
            for piece, first, last, lux in absences
        ],
    }
    return museum, bookings, rests, absences


def check_records(bookings, rests, absences, duplicate, kept):
    """Works out every total again with Python's calendar and decimals, after one merge."""
    doses, taken = defaultdict(lambda: defaultdict(list)), defaultdict(int)
    for piece, case, month, day in rests:
        doses[piece][month].append((30 + case) * open_hours(month, until=day))
        taken[case, month] = day  # A piece keeps to one case, which has one rest a month at most.
    for piece, case, first, last in bookings:
        for month in range(first, last + 1):
            doses[piece][month].append((30 + case) * open_hours(month, after=taken[case, month]))
    for piece, first, last, lux in absences:
        for month in range(first, last + 1) if lux else []:
            doses[piece][month].append(lux * Decimal(HOURS_AWAY))
    for month, stays in doses.pop(duplicate).items():
        doses[kept][month] += stays
    assert not os.path.exists(f"large/light-records/piece-{duplicate}.csv")
    for piece in set(range(1, 10_001)) - {duplicate}:
        expected = []
        for month, stays in sorted(doses[piece].items()):
            total = sum(sum(doses[piece].get(month - back, [])) for back in range(60))
            for dose in stays:
                expected.append((code(month), dose, total, "yes" if total > 60_000 else "no"))
        with open(f"large/light-records/piece-{piece}.csv", encoding="utf-8-sig") as file:
            rows = list(csv.reader(file))[5:]
        assert [(row[0], Decimal(row[5]), Decimal(row[6]), row[7]) for row in rows] == expected


def choose_a_pair(bookings, rests, absences):
    """The two busiest pieces that can be merged, of those that a search for their number finds."""
    taken = defaultdict(set)
    for piece, _, first, last in bookings:
        taken[piece].update(range(first, last + 1))
    for piece, _, month, _ in rests:
        taken[piece].add(month)
    for piece, first, last, _ in absences:
        taken[piece].update(range(first, last + 1))
    rested, lent = {each[0] for each in rests}, {each[0] for each in absences if each[3]}
    busy = [id for id in range(1002, 10_000, 2) if id in rested and id in lent]
    pairs = [(one, other) for one in busy for other in busy if not taken[one] & taken[other]]
    return max(pairs, key=lambda pair: len(taken[pair[0]] | taken[pair[1]]))


def try_a_large_museum():
    museum, bookings, rests, absences = large_museum()
    duplicate, kept = choose_a_pair(bookings, rests, absences)
    # Queuing this piece in the second case would push its own booking back.
    pushed = [piece for piece, case, _, _ in bookings if case == 2][-1]
    os.mkdir("large")
    with open("large/museum.json", "w", encoding="utf-8") as file:
        json.dump(museum, file)

    program = Program("large")
    for keys, expected in [
        ("", "must come down"),
        ("r", "Light record"),
        ("\x1bs", "Stand-in"),
        ("\r", "stands in"),
        ("u", "Undone"),
        ("\x1b[B", "Case 2 ·"),
        ("\r", "Safe for"),
        ("\x1b\x1b[6~x", "Removed the booking"),
        (f"\r{pushed}\x0c", f"Huipil {pushed}"),
        ("\x1bu", "Undone"),
        ("2", "Technique"),
        ("5", "Take down"),
        # Only the cells that change are drawn, so Ctrl-L keeps each text in one piece.
        ("2s\x0c", "First month"),
        ("\x1b6\x0c", "Most lux"),
        ("x\x0c", "Erase light"),
        ("y", "Removed the absence"),
        ("\x0cu", "Undone"),
        ("w", "Wrote"),
        (f"2/{duplicate}\rm\x0c", "piece to keep"),
        ("1\r\x0c", "Not possible"),
        (f"\x15{kept}\r\x0c", "Merge these two"),
        ("y", "Merged"),
    ]:
        print(f"{expected}: {program.press(keys, expected):.3f} s")
    program.quit()
    check_records(bookings, rests, absences, duplicate, kept)


try_the_sample()
try_a_restored_folder()
try_a_deleted_folder()
try_a_large_museum()
