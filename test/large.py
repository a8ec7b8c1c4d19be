#!/usr/bin/env python3
"""Runs each command of the built program, $PROGRAM, on large traces of several shapes."""
import random
import sys

from program import run

EVENTS = int(sys.argv[1]) if len(sys.argv) > 1 else 200_000
START = ("0 1 1 start /init permitted=all effective=all inheritable=none bounding=all"
         " ambient=none securebits=none")


def write_trace(lines):
    with open("trace", "w") as trace:
        trace.writelines(line + "\n" for line in lines)


def answer(command):
    done = run(f"{command} trace")
    assert (done.returncode, done.stderr) == (0, ""), (command, done.returncode, done.stderr)
    return done.stdout.splitlines()


def check(lines, running, holders, growths):
    random.Random(1).shuffle(lines)
    write_trace(lines)
    assert answer("check") == []
    assert sum(line.startswith("process ") for line in answer("show")) == running
    assert {int(row.split()[0]) for row in answer("who sys_module")[1:]} == holders
    assert len(answer("grew")[1:]) == growths


def busy_runtime():
    """500 threads of one process take turns to fork. One of them drops sys_module halfway."""
    children = range(1000, 1000 + EVENTS // 4)
    halfway = children[len(children) // 2]
    lines, counts = [START], [0] * 500

    def by_runtime(time, thread, action):
        counts[thread] += 1
        lines.append(f"{time} 1/{thread + 2} {counts[thread]} {action}")

    for pid in children:
        if pid == halfway:
            by_runtime(f"{pid}.1", 7, "drop bounding sys_module")
            by_runtime(f"{pid}.2", 8, "exec /init uid=0")
        by_runtime(f"{pid}.3", pid % 500, f"fork {pid}")
        lines.append(f"{pid}.4 {pid} 1 exec /bin/sh uid=1000")
        lines.append(f"{pid}.5 {pid} 2 exec /bin/sudo uid=1000 euid=0")
        lines.append(f"{pid}.6 {pid} 3 exit")
    check(lines, 1, {1, *range(children[0], halfway)}, 2 * len(children))


def long_ancestry():
    """Each process forks the next, all at the same time, so nearly every thread has to wait."""
    pids = range(EVENTS, 1, -1)
    lines = [START, f"0 1 2 fork {pids[0]}"]
    lines += [f"0 {pid} 1 fork {pid - 1}" for pid in pids[:-1]]
    check(lines, EVENTS, {1, *pids}, 0)


def one_reused_pid():
    lines = [START]
    for turn in range(2, EVENTS // 2):
        lines += [f"{turn} 1 {turn} fork 2", f"{turn}.5 2 1 exit"]
    check(lines, 1, {1, 2}, 0)


def workers_leave_root():
    """Every other worker keeps its capabilities. Each puts root aside, and takes it back, first."""
    workers = range(2, EVENTS // 5)
    lines = [START + " uid=0 euid=0 suid=0"]
    for pid in workers:
        lines.append(f"{pid} 1 {pid} fork {pid}")
        lines.append(f"{pid}.1 {pid} 1 securebits {'keep_caps' if pid % 2 else 'none'}")
        lines.append(f"{pid}.2 {pid} 2 setuid uid=0 euid={pid} suid=0")
        lines.append(f"{pid}.3 {pid} 3 setuid uid=0 euid=0 suid=0")
        lines.append(f"{pid}.4 {pid} 4 setuid uid={pid} euid={pid} suid={pid}")
    check(lines, 1 + len(workers), {1, *workers}, len(workers))
    left = [row.split()[:2] for row in answer(f"who sys_module --after {EVENTS}")[1:]]
    assert left == [["1", "0,0,0"]] + [[f"{pid}", f"{pid},{pid},{pid}"] for pid in workers if pid % 2]


def containers_get_bounds():
    """Each child gives all four sets in one capset, and every other one keeps sys_module."""
    children = range(2, EVENTS // 3)
    lines = [START]
    for pid in children:
        bounding = "kill,sys_module" if pid % 2 else "kill"
        lines.append(f"{pid} 1 {pid} fork {pid}")
        lines.append(f"{pid}.1 {pid} 1 capset permitted=kill effective=kill inheritable=none"
                     f" bounding={bounding}")
        lines.append(f"{pid}.2 {pid} 2 exec /app uid=0")
    keepers = [pid for pid in children if pid % 2]
    check(lines, 1 + len(children), {1, *children}, 2 * len(keepers))
    left = answer(f"who sys_module --set bounding --after {EVENTS}")[1:]
    assert [int(row.split()[0]) for row in left] == [1, *keepers]


def late_gap():
    """One long thread has lost its last event but one, so no command may give an answer."""
    lines = [START] + [f"{turn} 1 {turn} drop ambient none" for turn in range(2, EVENTS + 1)]
    del lines[-2]
    write_trace(lines)
    problem = f"line {EVENTS - 1}: thread 1/1 should be at event {EVENTS - 1}, not {EVENTS}"
    for command in ["check", "show", "who sys_module", "grew"]:
        done = run(f"{command} trace")
        assert (done.returncode, done.stdout, done.stderr) == (2, "", f"capreplay: {problem}\n"), done


for shape in [busy_runtime, long_ancestry, one_reused_pid, workers_leave_root,
              containers_get_bounds, late_gap]:
    shape()
