# Reviews

## 2027-01-07, at b80c22d
**No bug was found in any answer.** One figure in README.md was too low. It gave 2 GB for a million events, but `show` took 3.1 GB where a million processes were still running, each with `0xa80425fb` in all five sets.

### What was tried
- All four commands on 10,000 generated traces, against a model written for this review. They had all 41 capabilities, every kind of event, several threads, reused pids, shuffled lines, CR LF, and times that are equal, negative or a nanosecond apart. All agreed, as did the 24 given cases and README.md's two examples. Nothing was compared with a running kernel.
- Odd times, masks, lists and options, and a bad or repeated `bounding=`. A trace that's cut short, doubled, padded with zero bytes, or reached by a link or a slow pipe, and the tool's own output as a trace. A full or closed standard output or error.
- Ten shapes of a million events, among them a chain of forks at one time, a million threads in one process, and a million doubts. No command took over 4 seconds.

### Gaps for the owner to decide
Each was seen in the built program, and none breaks a written rule. `START` stands for `0 7 1 start /init permitted=all effective=all inheritable=none bounding=all ambient=none securebits=none`. In 1 to 5, `who sys_module --after 3` prints nothing and exits with 0, and `check` finds nothing.

1. **An exec with no `euid=` hides a root shell,** even where the tool knew that the euid was 0. The ticket asks for this, and README.md warns of it. Should it be a doubt?

       START uid=1000 euid=0 suid=0
       1 7 2 exec /bin/sh uid=1000

2. **One thread's capset hides its whole process, and a later child.** On Linux, 7 and 9 both keep `sys_module`, so a program under review could do this on purpose. README.md warns of it. Should a change in a process with several threads be a doubt?

       START
       1 7/8 1 capset permitted=none effective=none inheritable=none
       2 7 2 fork 9

3. **A trace that's cut between two lines passes for a whole one.** Without its last line, this one hides `sudo`. README.md warns of it. Should a trace be able to mark its end?

       START
       1 7 2 exec /bin/sh uid=1000
       2 7 3 exec /bin/sudo uid=1000 euid=0

4. **Under `no_new_privs`, an exec keeps an euid that differs from its uid.** That's README.md's rule, so below the `setuid` gives up root, and the capabilities go. As the reviewer recalls Linux's source, such an exec resets the euid to the uid but keeps the capabilities, so the `setuid` would change nothing and /app would still hold them. This wasn't tried on a kernel, and may depend on its version. README.md doesn't warn of it. Is it worth checking on a real host?

       START uid=1000 euid=0 suid=0
       1 7 2 exec /app uid=1000 euid=0 no_new_privs
       2 7 3 setuid uid=1000 euid=1000 suid=1000

5. **Two slips by a recorder lose an euid of 0.** After `START`, `1 7 2 exec /bin/su<TAB>euid=0 uid=1000` makes `euid=0` part of the program's name. And an exec's `euid=4294967295`, which to Linux means "unchanged", is taken as an ordinary user, though a `setuid` with it is refused. Only NOTES.md gives these rules. Should either be a doubt?

6. **A `bounding=` that names one capability that's already gone loses the whole capset.** This is NOTES.md's open question, and it can hide a holder as well as show a false one. Below, `who sys_module --after 3` leaves out /app, though it does warn of a doubt. A recorder that copies a container's configuration could easily write such a line. Should the capset apply, without the capability that's gone?

       0 7 1 start /init permitted=all effective=all inheritable=none bounding=all,-sys_boot ambient=none securebits=none
       1 7 2 capset permitted=sys_module effective=none inheritable=sys_module bounding=sys_module,sys_boot
       2 7 3 exec /app uid=1000 file_inheritable=sys_module

7. **Only the last `--set` counts.** README.md says that "`--set bounding` and `--set inheritable` show who could get it from an exec". Given both at once, `who sys_module` prints nothing for `START`, and exits with 0. Should a repeated option be refused?

8. **`no_new_privs` doesn't last.** After an exec that's marked with it, an unmarked `exec /sudo uid=1000 euid=0` is listed as a holder, with no doubt, though on Linux it would get nothing. README.md tells a recorder to mark each one. Should a missing mark be a doubt?

README.md's other gaps (unknown ids, group ids, setfsuid and user namespaces) are things that a trace can't say, so there was no wrong answer to try for.
