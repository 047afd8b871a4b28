#!/usr/bin/env python3
"""Types into the built program, $PROGRAM, on a pseudo-terminal, and checks what it saves."""
import fcntl
import json
import os
import pty
import select
import struct
import subprocess
import termios
import time
from pathlib import Path

DOWN, LEFT, END = "\x1b[B", "\x1b[D", "\x1b[F"


def run(folder, keys):
    """Types the keys once the program has drawn its screen, and then quits it."""
    ours, theirs = pty.openpty()
    fcntl.ioctl(theirs, termios.TIOCSWINSZ, struct.pack("4H", 24, 80, 0, 0))
    program = subprocess.Popen([os.environ["PROGRAM"], folder], stdin=theirs, stdout=theirs)
    os.close(theirs)
    drawn, unsent = b"", (keys + "q").encode()
    try:
        while select.select([ours], [], [], 60)[0]:
            try:
                more = os.read(ours, 65536)
            except OSError:
                more = b""  # Linux reports a closed terminal as an error.
            if not more:
                break
            drawn += more
            if unsent and b"Heat Sheet" in drawn:
                unsent = unsent[os.write(ours, unsent):]
        assert program.wait(5) == 0, drawn[-2000:]
    finally:
        program.kill()
        os.close(ours)


def example_over_two_runs():
    run("home", f"x\r{DOWN}t1.2\rt0.7\r")
    run("home", f"\r{LEFT}{END}t2000\rvs")
    expected = (Path(__file__).parent / "comparison.txt").read_bytes()
    assert Path("home/comparison-1.txt").read_bytes() == expected


def write_house(folder, count, unheated=0, change={"u_value": 1}):
    """Each room has ten walls with a window in each, one of them to the next room, and an upgrade."""
    rooms, surfaces, upgrades = [], [], []
    for number in range(count):
        room = 100 * number
        rating = {"watts": 3000 + number, "exponent": 1.3}
        radiator = {"id": room + 1, "name": "Radiator", "rating": rating}
        kept_at = None if number < unheated else 20
        rooms.append({"id": room, "name": f"Room {number}", "temperature": kept_at, "volume": 50,
                      "ventilation": {"air_changes": 0.5, "recovery": 0}, "radiators": [radiator]})
        for wall in range(10):
            beyond = {"room": 100 * ((number + 1) % count)} if wall == 0 else "outside"
            window = {"id": room + 20 + wall, "name": "Window", "area": 1, "u_value": 2}
            surfaces.append({"id": room + 10 + wall, "name": "Wall", "room": room, "beyond": beyond,
                             "area": 3, "u_value": 0.5, "windows": [window]})
        upgrades.append({"part": room + 21, "change": change, "is_ticked": True})

    os.mkdir(folder)
    pump = {"coolest": 20, "hottest": 55, "drop": 5}
    conditions = {"outside": -10, "ground": 9, "neighbors": 15, "pump": pump}
    house = {"conditions": conditions, "rooms": rooms, "surfaces": surfaces, "upgrades": upgrades}
    Path(folder, "house.json").write_text(json.dumps(house))


def mansion(folder, count, change, watts_saved):
    write_house(folder, count, change=change)
    started = time.monotonic()
    run(folder, f"v{DOWN * 50}  s")
    print(f"{count} rooms, {folder}: start, 50 moves, two changes and a save in {time.monotonic() - started:.2f} s")

    # Each room loses 255 W to air and 9 × 90 W through its walls.
    comparison = Path(folder, "comparison-1.txt").read_text(encoding="utf-8")
    assert f" {1065 * count} W" in comparison and f" {(1065 - watts_saved) * count} W" in comparison


def seconds_to_untick(count, unheated):
    """Unticks the first upgrade and checks the results. Returns the whole run's processor time,
    which doesn't depend on what else the machine is doing."""
    folder = f"unheated-{unheated}"
    write_house(folder, count, unheated)
    before = os.times()
    run(folder, "v s")
    after = os.times()
    seconds = after.children_user - before.children_user + after.children_system - before.children_system
    print(f"{count} rooms, {unheated} unheated: start, a change and a save in {seconds:.2f} s")

    # A room loses 35.5 W/K to the outside, or 1 less with its upgrade, and 3 W/K to each neighbor.
    to_outside = [35.5] + [34.5] * (count - 1)
    inside = [20] * count
    for _ in range(30):
        for at in range(unheated):
            neighbors = inside[at - 1] + inside[(at + 1) % count]
            inside[at] = (3 * neighbors - 10 * to_outside[at]) / (6 + to_outside[at])

    comparison = Path(folder, "comparison-1.txt").read_text(encoding="utf-8")
    loss = sum(per_degree * (degrees + 10) for per_degree, degrees in zip(to_outside, inside))
    assert f" {round(loss)} W" in comparison.split("\n\nROOM BY ROOM")[0].splitlines()[-1]
    shown = [float(line.split()[-2]) for line in comparison.splitlines()[-unheated:]]
    assert shown == [round(degrees, 1) for degrees in inside[:unheated]]
    return seconds


example_over_two_runs()
mansion("reglazed", 100, {"u_value": 1}, watts_saved=30)
mansion("resized", 100, {"resized": {"u_value": 1, "area": 2}}, watts_saved=15)
mansion("smaller", 100, {"area": 0.2}, watts_saved=36)
assert seconds_to_untick(30, unheated=10) < 0.5
seconds_to_untick(100, unheated=99)
