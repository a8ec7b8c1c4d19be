#!/usr/bin/env python3
"""Compares the memory that the built program, $PROGRAM, takes with a long name and a short one."""
import random
import sys
from collections import Counter

from program import run

EVENTS = int(sys.argv[1]) if len(sys.argv) > 1 else 50_000
MEGABYTE = 1 << 20

# It's too wide to line up in a table, so an answer is padded just as it is with a long name.
SHORT = "/short" * 10
AMBIENT_KILL = ("permitted=kill effective=kill inheritable=kill bounding=all ambient=kill"
                " securebits=none")


def write_trace(path, lines, name):
    with open(path, "w") as trace:
        trace.writelines(line.replace("NAME", name) + "\n" for line in lines)


# A child's peak starts at its parent's size, so a small process has to start the program.
METER = """
import os, sys
_, status, usage = os.wait4(os.spawnv(os.P_NOWAIT, sys.argv[1], sys.argv[1:]), 0)
print(usage.ru_maxrss * 1024, file=sys.stderr)
sys.exit(os.waitstatus_to_exitcode(status))
"""


def measure(command, trace):
    """Returns the exit code, the answer, and the most memory that the program held."""
    done = run(f"{command} {trace}", launcher=[sys.executable, "-S", "-c", METER])
    return done.returncode, done.stdout, int(done.stderr.splitlines()[-1])


def compare(lines, name, commands):
    """NAME is in just one of the lines, and the commands' answers have it only a few times."""
    write_trace("short", lines, SHORT)
    write_trace("long", lines, name)
    for command in commands:
        short_code, short_answer, short_peak = measure(command, "short")
        code, answer, peak = measure(command, "long")
        expected_code = 1 if command == "check" and answer else 0
        assert short_code == code == expected_code, (command, lines[:9], short_code, code)
        assert answer == short_answer.replace(SHORT, name), (command, lines[:9])
        assert peak <= 1.1 * short_peak + 8 * MEGABYTE, (
            f"{command} took {peak // MEGABYTE} MB, and not {short_peak // MEGABYTE}", lines[:9])


def execs_carry_a_grant():
    lines = [f"0 7 1 start NAME {AMBIENT_KILL}"]
    lines += [f"{turn} 7 {turn} exec /bin/sh uid=1000" for turn in range(2, EVENTS + 1)]
    compare(lines, "/abc" * 1000, ["check", "grew", "show"])


def children_carry_a_grant():
    lines = [f"0 7 1 start NAME {AMBIENT_KILL}"]
    for turn in range(2, EVENTS // 3):
        child = turn + 10
        lines.append(f"{turn} 7 {turn} fork {child}")
        lines.append(f"{turn}.1 {child} 1 exec /bin/sh uid=1000")
        lines.append(f"{turn}.2 {child} 2 exit")
    compare(lines, "/" + "%20" * 1333, ["who sys_module"])


# Each way for a name to get into a process. They all leave kill ambient, and sys_module nowhere.
ROOT = ("permitted=all,-sys_module effective=all,-sys_module inheritable=kill"
        " bounding=all,-sys_module ambient=kill securebits=none uid=0 euid=0 suid=0")
ARRIVALS = [
    [f"start NAME {ROOT}"],
    [f"start /init {ROOT}", "exec NAME uid=0"],
    [f"start /init {ROOT}", "securebits noroot", "exec NAME uid=0"],
    [f"start /init {ROOT}", "securebits noroot",
     "exec NAME uid=0 file_permitted=kill,setpcap file_effective", "raise ambient kill"],
]

# No set grows at any of these, so `grew` doesn't print the name for each.
CHANGES = [
    "exec /bin/sh uid=0",
    "exec /bin/sh uid=0 file_permitted=sys_module file_effective",  # This one is always ignored.
    "drop bounding chown",
    "capset permitted=kill effective=kill inheritable=kill",
    "drop ambient chown",
    "raise ambient kill",
    "securebits noroot",
    "setuid uid=0 euid=0 suid=0",
]


def drawn_trace(rng, arrival, changes):
    """Process 7 gets the name. Then it, or a line of heirs, makes changes and forks children."""
    lines, counts = [], Counter()

    def add(pid, action, threads=1):
        thread = f"{pid}/{pid + rng.randrange(threads)}"
        counts[thread] += 1
        lines.append(f"{len(lines)} {thread} {counts[thread]} {action}")

    # From here on, an exec grants nothing, so the ambient set has to carry the name's grant.
    for action in arrival + ["securebits noroot"]:
        add(7, action)
    holder = 7
    while len(lines) < EVENTS:
        child = len(lines) + 10
        actor = rng.choice(["holder", "child", "heir"])
        if actor != "holder":
            add(holder, f"fork {child}", threads=3)
        if actor == "child":
            add(child, rng.choice(changes))
            add(child, "exit")
        elif actor == "heir":
            add(holder, "exit")
            holder = child
        else:
            add(holder, rng.choice(changes), threads=3)
    return lines


def drawn_traces():
    """Every arrival meets every kind of change. They come two at a time, so each is frequent."""
    rng = random.Random(1)
    for arrival in ARRIVALS:
        changes = rng.sample(CHANGES, len(CHANGES))
        for pair in zip(changes[::2], changes[1::2]):
            name = rng.choice(["/abc", "/%20"]) * rng.randint(1000, 2000)
            commands = ["check", "grew", "show", "who sys_module", f"who kill --after {EVENTS}"]
            compare(drawn_trace(rng, arrival, pair), name, commands)


execs_carry_a_grant()
children_carry_a_grant()
drawn_traces()
