#!/usr/bin/env python3
"""Compares the memory that the built program, $PROGRAM, takes with a long name and a short one."""
import os
import subprocess
import sys

EVENTS = int(sys.argv[1]) if len(sys.argv) > 1 else 50_000
MEGABYTE = 1 << 20

# It's too wide to line up in a table, so an answer is padded just as it is with a long name.
SHORT = "/short" * 10
AMBIENT_KILL = ("permitted=kill effective=kill inheritable=kill bounding=all ambient=kill"
                " securebits=none")


def write_trace(path, lines, name):
    with open(path, "w") as trace:
        trace.writelines(line.replace("NAME", name) + "\n" for line in lines)


def run(command, trace):
    """Returns the exit code, the answer, and the most memory that the program held."""
    with open("answer", "w+") as answer:
        child = subprocess.Popen([os.environ["PROGRAM"], *command.split(), trace], stdout=answer)
        _, status, usage = os.wait4(child.pid, 0)
        child.returncode = os.waitstatus_to_exitcode(status)
        answer.seek(0)
        return child.returncode, answer.read(), usage.ru_maxrss * 1024


def compare(lines, name, commands):
    """NAME is in just one of the lines, and the commands' answers have it only a few times."""
    write_trace("short", lines, SHORT)
    write_trace("long", lines, name)
    for command in commands:
        short_code, short_answer, short_peak = run(command, "short")
        code, answer, peak = run(command, "long")
        assert (short_code, code) == (0, 0), (command, lines[:9], short_code, code)
        assert answer == short_answer.replace(SHORT, name), (command, lines[:9])
        assert peak <= 1.1 * short_peak + 8 * MEGABYTE, (
            f"{command} took {peak // MEGABYTE} MB, and not {short_peak // MEGABYTE}", lines[:9])


def execs_carry_a_grant():
    lines = [f"0 7 1 start NAME {AMBIENT_KILL}"]
    lines += [f"{turn} 7 {turn} exec /bin/sh uid=1000" for turn in range(2, EVENTS + 1)]
    compare(lines, "/abc" * 1000, ["check", "grew", "show"])


def children_carry_a_grant():
    lines = [f"0 7 1 start NAME {AMBIENT_KILL}"]
    for turn in range(2, EVENTS // 3):
        child = turn + 10
        lines.append(f"{turn} 7 {turn} fork {child}")
        lines.append(f"{turn}.1 {child} 1 exec /bin/sh uid=1000")
        lines.append(f"{turn}.2 {child} 2 exit")
    compare(lines, "/" + "%20" * 1333, ["who sys_module"])


execs_carry_a_grant()
children_carry_a_grant()
