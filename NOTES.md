# Notes

## Rules that must always hold
1. A fork and a `capset` each take effect whole. A child starts with exactly its parent's five sets, security bits and user ids as they stood at one moment, and no child or answer has a mix of before and after a change.
2. No event leaves an ambient capability outside the permitted or the inheritable set, or an effective one outside the permitted set.
3. Only an exec adds to the permitted set, so a `capset` never does.
4. No event adds to the bounding set. So a drop, by a `drop` or a `capset`, is never undone, in the process or in a child that it forks later.
5. A `setuid` that gives up a process's last id of 0 leaves nothing permitted, effective or ambient, unless `keep_caps` or `no_setuid_fixup` is set. No other `setuid` changes the permitted set.
6. No process ever has the user id 4294967295.
7. However the threads are scheduled, the answers are those of applying every event once, one at a time, in the order that the trace recorded.
8. Nobody who held a capability is left out of an answer, and no step where a set grew is.
9. A trace is refused, and never half replayed, if it has no events, a SET that begins with a removal, a gap in a thread's numbers or an impossible order.
10. No command answers while ignoring an option that it was given.
11. `show` never answers about a pid that the trace didn't create, or a time before its earliest event.
12. An answer about a trace with doubts never exits with 0 unless its warning was written.
13. If no `start` in a trace gives ids, no answer shows any, and no exec raises a doubt about them.
14. A long name that's in the trace once costs about what a short one does, unless the answer prints it many times. It's still accepted and shown whole.

## Other rules
### Events
- Events follow Linux's rules. So a change to any security bit but `keep_caps` needs `setpcap` in the effective set. An event that isn't allowed is ignored.
- A `capset` is allowed if all of these hold. It then gives every set that it names, cuts the ambient set down to fit, and changes nothing else.
  - It adds nothing to the permitted set, and its effective set is within its permitted set.
  - Whatever it adds to the inheritable set was in the bounding set. Unless `setpcap` was effective, it was permitted too.
  - It leaves the bounding set as it was, or `setpcap` was effective and it only removes from that set.
- A drop from the bounding set is allowed if `setpcap` is effective. It removes just what it names, and changes nothing else. So the capability can stay permitted, or become permitted again by an exec if it's inheritable.
- An exec works out the sets from its own line, whatever the ids were. One that changes the real id is still applied. One that's ignored raises no doubt about its ids, and nor does leaving out `euid=`.
- An exec clears the ambient set if the file has capabilities, even empty ones, or if it's `setgid` without `no_new_privs`, or if its euid differs from its uid.
- A `setuid` is allowed if the `setuid` capability is effective, or if each new id is among the process's three. It replaces the ids. Under `no_setuid_fixup`, that's all. Otherwise, in this order:
  1. If some id was 0 and now none is, the ambient set is emptied. So are the permitted and effective sets, unless `keep_caps` is set.
  2. If the effective id was 0 and now isn't, the effective set is emptied, even with `keep_caps`.
  3. If it wasn't 0 and now is, the effective set becomes the permitted set.
- A capability is credited to the latest exec that granted it, as root or by its file, even if the process already had it. Through a fork, the ambient set or any other event, it keeps its earlier credit, which may be a `start`.

### Answers
- `show` and `who` list processes in order of birth, and by pid if that ties. `grew` goes by time, and `check` by line. An answer with no rows prints nothing, not even a heading.
- `show --at T` gives the state after every event at T. A time after the trace's last event shows the end.
- `who --after T` takes any time. It also lists a process that lost the capability exactly at T, or held it for no measurable time.
- `who` begins a new row at each exec, at each change of ids, and when the capability becomes or stops being permitted or effective. A process with no `exit` holds it to the end.
- `show` has a line `uids` where they're known. `who` has a column `UIDS` if any `start` in the trace gives ids, even one that has no row, with `-` where they aren't known.
- A reader that goes away, as with `| head`, ends the tool by SIGPIPE.
- A process's first sets, from a `start` or a fork, don't count as growth.
- `check` lists a tie once for each process and time, before any other doubt about the same line. It names the first change, and the first event of another thread. A birth or an exit never ties, and nor do forks alone.
- For an ignored `capset`, `check` gives a reason about its other three sets if there is one, then that its `bounding=` needs setpcap, and last that it adds to the bounding set.

### Refusals
- If several processes have a `setuid` with no known ids, the refusal names the first such event of the one that was born first.
- `show` reports a bad trace first, then an unknown pid, then an early time, and gives no warning about doubts with any of them. A thread's id doesn't count as a pid.
- An option that's repeated before `--help` is refused. If the repeat comes after it, the help is printed.
