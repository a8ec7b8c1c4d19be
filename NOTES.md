# Notes

## Rules that must always hold
1. A forked child starts with exactly its parent's five sets, security bits and user ids as they stood at one moment, never a mix of before and after a change.
2. No exec, or any other event, leaves an ambient capability outside the permitted or the inheritable set, or an effective one outside the permitted set.
3. A capset never adds to the permitted set. Only an exec does.
4. A drop from the bounding set, by a `drop` or a `capset`, is never undone, in the process or in a child that it forks later. No event adds to that set.
5. However the threads are scheduled, the answers are those of applying every event once, one at a time, in the order that the trace recorded.
6. Nobody who held a capability is left out of an answer, and no step where a set grew is.
7. A trace with a gap in a thread's numbers, or an impossible order, is refused and never half replayed. Events that are lost from the end of a thread leave no gap, so they can't be noticed.
8. No command answers from a trace that has no events, or that has a SET beginning with a removal.
9. An answer about a trace with doubts never exits with 0 unless its warning was written.
10. A `setuid` that gives up a process's last id of 0 leaves nothing permitted, effective or ambient, unless `keep_caps` or `no_setuid_fixup` is set. No other `setuid` changes the permitted set.
11. If no `start` in a trace gives ids, no answer shows any, and no exec raises a doubt about them.
12. A `capset` takes effect whole or not at all, so no answer and no child has some of its sets without the others.
13. No command answers while ignoring an option that it was given.
14. No process ever has the user id 4294967295.
15. `show` never answers about a pid that the trace didn't create, or a time before its earliest event.
16. A long name that's in the trace once costs about what a short one does, unless the answer prints it many times. It's still accepted and shown whole.

## Other rules
- A process's threads share its sets, security bits and user ids, so a change by one thread is a change for all.
- A trace needn't mark its end.
- Besides SPEC.md's four kinds of event, a trace has `start`, `exit`, `raise`, `securebits` and `setuid`. It has no group ids, no setfsuid and no user namespaces.
- A thread id that's used again in one process goes on counting. If it counts from 1 again, that's a repeat, and the trace is refused.
- `no_new_privs` is about the one exec that it marks, and not about later ones or a child's.
- "Could load kernel modules" means having `sys_module` in the permitted set, since a process can make that effective whenever it likes.
- Events follow Linux's rules. So a drop from the bounding set needs setpcap in the effective set, as does a change to any security bit but `keep_caps`.
- A drop from the bounding set leaves the other sets alone. A capability that's still inheritable can become permitted again by an exec.
- For an ignored `capset`, `check` gives a reason about its other three sets if there is one, then that its `bounding=` needs setpcap, and last that it adds to the bounding set.
- An exec clears the ambient set if the file has capabilities, even empty ones, or if it's `setgid` without `no_new_privs`, or if its euid differs from its uid.
- If several processes have a `setuid` with no known ids, the refusal names the first such event of the one that was born first.
- A `setuid` needs `setuid` in the effective set, unless each new id is among the process's current three. Otherwise it's ignored, and is a doubt.
- An allowed `setuid` replaces the ids. Under `no_setuid_fixup`, that's all. Otherwise, in this order:
  1. If some id was 0 and now none is, the ambient set is emptied. So are the permitted and effective sets, unless `keep_caps` is set.
  2. If the effective id was 0 and now isn't, the effective set is emptied, even with `keep_caps`.
  3. If it wasn't 0 and now is, the effective set becomes the permitted set.
- A `setuid` changes no capability's credit. It's ordered, and ties, like any other change.
- An exec works out the sets from its own line, whatever the ids were. One that changes the real id is a doubt, but is still applied. One that's ignored changes no id, and doesn't raise that doubt.
- A capability is credited to the latest exec that granted it, as root or by its file, even if the process already had it. One that a fork or the ambient set carried keeps its earlier credit, which may be a `start`.
- `show --at T` gives the state after every event at T. `who --after T` also lists a process that lost the capability exactly at T, or held it for no measurable time.
- When `show` refuses a pid or a time, it gives no warning about doubts. A time after the trace's last event is allowed, and shows the end.
- `show` has a line `uids` where they're known. `who` has a column `UIDS` if any `start` in the trace gives ids, even one that has no row, with `-` where they aren't known.
- `who` begins a new row at each exec, at each change of ids, and when the capability becomes or stops being permitted or effective. A process with no `exit` holds it to the end.
- A process's first sets, from a `start` or a fork, don't count as growth.
- `show` and `who` list processes in order of birth, and by pid if that ties. `grew` goes by time, and `check` by line, with a tie before any other doubt about the same line. An answer with no rows prints nothing, and exits with 0 unless a warning was lost.
- `check` lists a tie once for each process and time, however many events share it. It names the first change, and the first event of another thread. A birth or an exit never ties, and nor do forks alone.
- A fork or a `start` of a pid that hasn't exited is refused.
- The tool knows the 41 capabilities up to `checkpoint_restore`, and refuses a mask with a higher bit.
- An option that's repeated before `--help` is refused. If the repeat comes after it, the help is printed.
- Spaces or tabs separate a line's words, and it may end in CR LF. A PROGRAM that has a space before it runs to the next space, even past a tab.
- A byte of a program's name that isn't printable ASCII is shown as `%XX`.
