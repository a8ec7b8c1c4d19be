#!/usr/bin/env python3
"""Runs each command of the built program, $PROGRAM, with an output that can't be written."""
import os
import signal

from program import run

CERTAIN = ("0 1 1 start /init permitted=kill effective=none inheritable=none bounding=all"
           " ambient=none securebits=none\n"
           "1 1 2 exec /bin/sh uid=0\n")
REFUSED = CERTAIN + "2 1 3 raise ambient kill\n"
TIED = CERTAIN + "2 1/2 1 drop bounding kill\n2 1/3 1 fork 5\n"
NEW_REAL_ID = CERTAIN.replace("securebits=none", "securebits=none uid=7 euid=7 suid=7")
QUESTIONS = ["who sys_module -", "who sys_module - --set ambient", "show -", "grew -"]
COMMANDS = ["show", "who", "grew", "check"]
HELP = ["help", "help help", *(f"help {command}" for command in COMMANDS)]
HELP += [f"{before} {flag}" for before in ["", *COMMANDS, "who kill - --after 1"]
         for flag in ["--help", "-h"]]


def full_disk():
    return open("/dev/full", "w")


def pipe_with_no_reader():
    reader, writer = os.pipe()
    os.close(reader)
    return open(writer, "w")


def read_only():
    return open(os.devnull)


def expect_exits(command, trace, if_written, if_lost):
    """Standard output has to be the same, whatever becomes of standard error."""
    written = run(command, trace)
    assert written.returncode == if_written, (trace, written)
    for broken in [full_disk, pipe_with_no_reader, read_only]:
        with broken() as stderr:
            lost = run(command, trace, stderr=stderr)
        assert (lost.returncode, lost.stdout) == (if_lost, written.stdout), (
            trace, broken.__name__, lost)


for command in QUESTIONS + ["check -"]:
    expect_exits(command, CERTAIN, if_written=0, if_lost=0)

for trace in [REFUSED, TIED, NEW_REAL_ID]:
    expect_exits("check -", trace, if_written=1, if_lost=1)
    for command in QUESTIONS:
        expect_exits(command, trace, if_written=0, if_lost=3)

# Whatever a command line prints, losing it gives 3. A reader that goes away ends it as `| head` does.
for command in HELP + ["who sys_module -", "show -", "grew -", "check -"]:
    written = run(command, REFUSED)
    assert written.returncode == (1 if command == "check -" else 0) and written.stdout, written
    assert written.stdout.startswith("usage: ") == (command in HELP), written
    for broken, if_lost in [(full_disk, 3), (read_only, 3), (pipe_with_no_reader, -signal.SIGPIPE)]:
        with broken() as stdout:
            lost = run(command, REFUSED, stdout=stdout)
        assert lost.returncode == if_lost, (broken.__name__, lost)
        if if_lost == 3:
            assert "the output is incomplete" in lost.stderr, (broken.__name__, lost)

# An answer whose warning was lost is still the right one, here from a trace in a file.
with open("doubtful", "w") as doubtful:
    doubtful.write(REFUSED)
with full_disk() as stderr:
    lost = run("who kill doubtful", stderr=stderr)
assert lost.returncode == 3 and "start of /init" in lost.stdout, lost
