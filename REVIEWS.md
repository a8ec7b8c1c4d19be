# Reviews

## 2027-01-07, at b80c22d
**No bug was found in any answer.** One figure in README.md was too low. It gave 2 GB for a million events, but `show` took 3.1 GB where a million processes were still running, each with `0xa80425fb` in all five sets.

### What was tried
- All four commands on 10,000 generated traces, against a model written for this review. They had all 41 capabilities, every kind of event, several threads, reused pids, shuffled lines, CR LF, and times that are equal, negative or a nanosecond apart. All agreed, as did the 24 given cases and README.md's two examples. Nothing was compared with a running kernel.
- Odd times, masks, lists and options, and a bad or repeated `bounding=`. A trace that's cut short, doubled, padded with zero bytes, or reached by a link or a slow pipe, and the tool's own output as a trace. A full or closed standard output or error.
- Ten shapes of a million events, among them a chain of forks at one time, a million threads in one process, and a million doubts. No command took over 4 seconds.

### Gaps for the owner to decide
Each was seen in the built program, and none breaks a written rule. `START` stands for `0 7 1 start /init permitted=all effective=all inheritable=none bounding=all ambient=none securebits=none`. In 1 to 5, `who sys_module --after 3` prints nothing and exits with 0, and `check` finds nothing.

1. **An exec with no `euid=` hides a root shell,** even where the tool knew that the euid was 0. The ticket asks for this, and README.md warns of it. Should it be a doubt?

       START uid=1000 euid=0 suid=0
       1 7 2 exec /bin/sh uid=1000

2. **One thread's capset hides its whole process, and a later child.** On Linux, 7 and 9 both keep `sys_module`, so a program under review could do this on purpose. README.md warns of it. Should a change in a process with several threads be a doubt?

       START
       1 7/8 1 capset permitted=none effective=none inheritable=none
       2 7 2 fork 9

3. **A trace that's cut between two lines passes for a whole one.** Without its last line, this one hides `sudo`. README.md warns of it. Should a trace be able to mark its end?

       START
       1 7 2 exec /bin/sh uid=1000
       2 7 3 exec /bin/sudo uid=1000 euid=0

4. **Under `no_new_privs`, an exec keeps an euid that differs from its uid.** That's README.md's rule, so below the `setuid` gives up root, and the capabilities go. As the reviewer recalls Linux's source, such an exec resets the euid to the uid but keeps the capabilities, so the `setuid` would change nothing and /app would still hold them. This wasn't tried on a kernel, and may depend on its version. README.md doesn't warn of it. Is it worth checking on a real host?

       START uid=1000 euid=0 suid=0
       1 7 2 exec /app uid=1000 euid=0 no_new_privs
       2 7 3 setuid uid=1000 euid=1000 suid=1000

5. **Two slips by a recorder lose an euid of 0.** After `START`, `1 7 2 exec /bin/su<TAB>euid=0 uid=1000` makes `euid=0` part of the program's name. And an exec's `euid=4294967295`, which to Linux means "unchanged", is taken as an ordinary user, though a `setuid` with it is refused. Only NOTES.md gives these rules. Should either be a doubt?

6. **A `bounding=` that names one capability that's already gone loses the whole capset.** This is NOTES.md's open question, and it can hide a holder as well as show a false one. Below, `who sys_module --after 3` leaves out /app, though it does warn of a doubt. A recorder that copies a container's configuration could easily write such a line. Should the capset apply, without the capability that's gone?

       0 7 1 start /init permitted=all effective=all inheritable=none bounding=all,-sys_boot ambient=none securebits=none
       1 7 2 capset permitted=sys_module effective=none inheritable=sys_module bounding=sys_module,sys_boot
       2 7 3 exec /app uid=1000 file_inheritable=sys_module

7. **Only the last `--set` counts.** README.md says that "`--set bounding` and `--set inheritable` show who could get it from an exec". Given both at once, `who sys_module` prints nothing for `START`, and exits with 0. Should a repeated option be refused?

8. **`no_new_privs` doesn't last.** After an exec that's marked with it, an unmarked `exec /sudo uid=1000 euid=0` is listed as a holder, with no doubt, though on Linux it would get nothing. README.md tells a recorder to mark each one. Should a missing mark be a doubt?

README.md's other gaps (unknown ids, group ids, setfsuid and user namespaces) are things that a trace can't say, so there was no wrong answer to try for.

## 2027-01-07, at b8f11cc
**One bug was found, in the use of memory. No wrong answer was.** This review looked where the one above didn't.

### Bug: a long program name can take far more than README.md's 2 GB
The first process has a path of 4,000 bytes, which Linux allows, and an ambient capability that a million execs then carry. The trace is 38 MB, and has the long name just once.

    python3 -c "
    print('0 7 1 start', '/abc' * 1000, 'permitted=kill effective=kill inheritable=kill bounding=all ambient=kill securebits=none')
    for n in range(2, 1000001): print(n, 7, n, 'exec /bin/sh uid=1000')" > /tmp/long.trace
    /usr/bin/time -f %MKB tmp/main check /tmp/long.trace

- **What's right:** README.md says that a million events take "about 2 GB at most unless the answer is very long", and this answer is empty. The same trace takes 0.5 GB with the name `/abc`, or with `ambient=none`.
- **What it did:** `check` took 4.8 GB, as did `grew` and `show`. The answers were right. A million events of children that fork, exec and exit took 5.0 GB in `who`, where the path was mostly spaces, written as `%20`.
- **Who it hurts:** An ordinary name doesn't do it (200 bytes took 0.7 GB). But as README.md says, whoever is under review chooses the names, so they could run a reviewer's machine out of memory.

### What was tried
- **A running kernel,** Linux 7.3. One thread with uid 0 made 1,000 random runs of capsets, drops, raises, changes of security bits, and execs with and without `no_new_privs`. At all 25,000 steps, `show --at` had the kernel's five sets and security bits, and `check` listed just the 8,747 calls that the kernel refused. This left out other users, `setuid`, file capabilities and `bounding=`, so gap 4 above is still untried.
- **Interruptions.** Signals while it reads or replays, a reset socket, pipes that don't block, a pause of two minutes in the input, the reader or the program itself, and a file that's replaced or emptied as it's read. None gave part of an answer with exit code 0.
- **More large shapes.** Half a million threads that are all live at once, ids and line numbers at wide even strides, a million `start`s, and 740 MB of long lists of capabilities. None took over 6 seconds, and only those with the long name took over 1.4 GB.
- Empty options, two traces at once, a folder or a closed standard input as the trace, a file name that isn't UTF-8, a byte order mark, and programs that are named like fields.

### More gaps for the owner to decide
Each was seen in the built program, and none breaks a written rule. `START` is as above. In 9 to 11, the tool exits with 0, and `check` finds nothing.

9. **README.md's way around threads can still hide a holder.** It says to give each thread a PID of its own. But when a thread other than the first runs an exec, Linux gives it the first one's id, as this review confirmed. A recorder that writes the id from after the exec then uses the wrong thread's sets. Below, it's thread 8 that runs /app, with its bounding set whole, but `who sys_module --after 4` prints nothing. Should README.md say that the thread has to keep its old PID, for the exec and all that follows?

       START
       1 7 2 fork 8
       2 7 3 drop bounding sys_module
       3 8 1 exit
       3 7 4 exec /app uid=0

10. **One thread's `exit` ends its whole process.** README.md says so, but not that a thread's own end has to be left out. If a recorder writes `1 7/8 1 exit` after `START`, and the other threads have no later event, `who sys_module --after 3` leaves out a daemon that's still running. Should an `exit` whose TID isn't its PID be a doubt?

11. **`show --pid` prints nothing for a pid that the trace never had.** In examples/host.trace, thread 101 has every capability, but `--pid 101` looks just like `--pid 310`, which has exited, or `--pid 999`. So does an `--at` from before the trace began, as with a time from another clock. Should those say why there's no answer?

12. **A pid that's used again within one clock tick refuses the whole trace.** After `START`, the lines `1 7 2 fork 8`, `2 8 1 exit` and `2 7 3 fork 8` give exit code 2 and no answer. That's README.md's rule, but a recorder with a coarse clock could meet it on a busy host. Should the exit go first?
