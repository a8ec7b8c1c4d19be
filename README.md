# capreplay

Replays a trace of fork, exec, capset, drop and setuid events from a Linux host, all of its threads at once. It rebuilds each process's permitted, effective, inheritable, bounding and ambient sets, its security bits and its user ids, and says who held which capability when, and which exec granted it.

Build it with `stet build`, which writes tmp/main. Who could load kernel modules from 8 seconds on?

    $ tmp/main who sys_module examples/host.trace --after 8
    PID  FROM  UNTIL  EFFECTIVE  PROGRAM              GRANTED BY
    100  0     end    yes        /usr/bin/containerd  start of /usr/bin/containerd in 100 at 0 (line 4)
    311  7.2   end    yes        /usr/bin/sudo        exec of /usr/bin/sudo as root in 310 at 7.1 (line 23)
    400  9     9.2    yes        /usr/bin/containerd  start of /usr/bin/containerd in 100 at 0 (line 4)

| Command | What it prints |
|-|-|
| `who CAPABILITY TRACE [--after TIME] [--set NAME]` | Each stretch of time in which a process had the capability in its permitted set, or in the set that you name, with its user ids if any `start` gives them. `--set bounding` and `--set inheritable` show who could get it from an exec. |
| `show TRACE [--at TIME] [--pid PID]` | Each running process's sets, security bits and any known user ids, and what granted its capabilities, at that time or at the end. |
| `grew TRACE` | Every step where a set grew. |
| `check TRACE` | Events that Linux would have refused, which the replay ignores; each exec that changes the real user id, which suggests a missing `setuid`; and each time at which a change ties with another thread's event in its process. The other commands warn if there are any. |

A TRACE of `-` is standard input. An option that takes a value is refused if it's given twice, even with the same value. The exit code is 1 if `check` found something, 2 for a wrong command line, a trace that can't be replayed or a question that `show` refuses, and 3 if output was lost. That includes help, and a warning that couldn't be written, though the answer is then still printed. A million events take up to 8 seconds, and about 2 GB at most unless the answer is very long. `show` took 3 GB to print a million running processes. A long name costs about what a short one does, unless the trace or the answer has it many times.

`show` refuses a PID that no `start` or `fork` in the trace creates, even if a thread has that id, and a TIME before the trace's earliest event. A bad trace is reported first, then the pid, then the time. A process that's in the trace, but isn't running at that moment, gives an empty answer and exit code 0. `who --after` takes any time.

## The trace
Each line is `TIME PID[/TID] SEQUENCE EVENT`, as in [examples/host.trace](examples/host.trace), and ends with a newline. Blank lines, and those that begin with `#`, are skipped. A trace with no events is refused, since that's what a failed recorder leaves.
- TIME is when the event took effect, in seconds with up to 9 places.
- TID is the thread, and is the same as PID if it's left out. A process's threads share its sets and ids.
- SEQUENCE counts each thread's events from 1. If a process uses a thread id again, its count goes on.

| Event | Meaning |
|-|-|
| `start PROGRAM permitted=SET effective=SET inheritable=SET bounding=SET ambient=SET securebits=BITS` | A process that was running before the recording began. It may also have `uid=N euid=N suid=N`, all three or none. |
| `fork PID` | A new process. A new thread needs no event. |
| `exec PROGRAM uid=N` | It may also have `euid=N`, `setgid` and `no_new_privs`, and the file's capabilities: `file_permitted=SET`, `file_inheritable=SET` and `file_effective`. The euid is the one after any setuid bit, and is the uid if it's left out. `setgid` means that the file's setgid bit names another group. Linux ignores both bits under `no_new_privs`, so there the euid is the one from before. Mark every exec that runs under `no_new_privs`, and not just the first. |
| `capset permitted=SET effective=SET inheritable=SET` | Replaces those three sets. It may also have `bounding=SET`, which replaces the bounding set in the same step. |
| `drop bounding SET`, `drop ambient SET`, `raise ambient SET` | Removes or adds those capabilities. |
| `securebits BITS` | Replaces the security bits. |
| `setuid uid=N euid=N suid=N` | The real, effective and saved user ids, after any call that sets them. |
| `exit` | The whole process ends. Its pid may be used again at a later time. |

A SET is `none`, `all`, a list such as `chown,CAP_KILL` or `all,-sys_module`, or a mask such as `0xa80425fb`. A list is read from left to right. If it begins with a removal, as `-sys_module` does, the trace is refused. BITS is `none`, or a list of `noroot`, `no_setuid_fixup`, `keep_caps` and `no_cap_ambient_raise`, and of those names with `_locked`.

A `capset` takes effect whole or not at all, and is judged by the sets from just before it. So the same line may give up `setpcap`, and its other sets needn't lie within its new bounding set:

    1 7 2 capset permitted=chown,kill effective=kill inheritable=none bounding=chown,kill

A `bounding=` that changes the set needs `setpcap` in the effective set, and one that only repeats it needs nothing. It can never add to the set, since a drop can't be undone. A `capset` that breaks either rule is ignored, and `check` lists it. So if a container's configuration lists a capability that's already gone from the bounding set, a recorder has to leave that one out.

**Leaving out an euid of 0 can hide a holder.** An exec with no `euid=` takes its uid as its euid, whatever the ids were, and raises no doubt for that. If a process whose effective id is 0 runs `exec /bin/sh uid=1000`, `who` leaves the shell out, though on Linux it has root's capabilities. So a recorder has to write `euid=` whenever it differs from the uid.

Whoever is under review chooses the programs' names, so a recorder has to escape them, or a name could forge fields or whole lines. In a PROGRAM, write a space as `%20`, a tab as `%09`, a newline as `%0A` and `%` as `%25`, and never leave it empty.

Lines may come in any order. A child waits for its fork, and a process's events go by time. At one time, its birth is first, its exit is last, and the rest go by thread id and then by sequence number. So a trace always gives the same answers. A gap in a thread's numbers, a time that runs backward, or an event outside its process's life makes the tool refuse the trace. Events that are lost from the end of a thread leave no gap, so the tool can't tell that a trace was cut between two lines.

## User ids
Ids are known only in a process whose `start` gave them, and in its descendants. A `setuid` in any other process makes the tool refuse the trace, even after an exec. So does a missing id in a `start` or a `setuid`, and any id that isn't from 0 to 4294967294, even an exec's in a process whose ids aren't known. Linux takes 4294967295 to mean "leave unchanged", and audit logs have it for an unset login id. So a recorder has to write the ids that a call left, and not its arguments or the login id. Where ids are known, an exec makes the real id its uid, and the other two its euid.

A `setuid` that gives up a process's last id of 0 takes its capabilities too, unless `keep_caps` or `no_setuid_fixup` is set. In [examples/daemon.trace](examples/daemon.trace), a daemon leaves root with `keep_caps`, and its helper leaves without:

    0    500  1 start /usr/sbin/ntpd permitted=all effective=all inheritable=none bounding=all ambient=none securebits=none uid=0 euid=0 suid=0
    1    500  2 fork 501
    2    500  3 securebits keep_caps
    2.1  500  4 setuid uid=123 euid=123 suid=123
    1.1  501  1 setuid uid=123 euid=123 suid=123

Ids are written real, effective, saved. A row with no 0 among them is a holder that isn't root, as the daemon is from 2.1 on:

    $ tmp/main who sys_module examples/daemon.trace
    PID  UIDS         FROM  UNTIL  EFFECTIVE  PROGRAM         GRANTED BY
    500  0,0,0        0     2.1    yes        /usr/sbin/ntpd  start of /usr/sbin/ntpd in 500 at 0 (line 2)
    500  123,123,123  2.1   end    no         /usr/sbin/ntpd  start of /usr/sbin/ntpd in 500 at 0 (line 2)
    501  0,0,0        1     1.1    yes        /usr/sbin/ntpd  start of /usr/sbin/ntpd in 500 at 0 (line 2)

## Where it differs from Linux
- **Threads.** Here a process's threads share its sets and ids, but Linux keeps them for each thread. So a change that only one thread makes can hide a holder, with no warning. If one thread gives up `sys_module` and another then forks, `who` leaves out both the process and its child from then on, though on Linux both have it. To avoid that, a recorder can give each thread a PID of its own, such as its thread id. It then writes a `start` for each thread that was already running, a `fork` by the thread that creates a new one, and an `exit` for each that ends.
- **Unknown ids.** If a recorder can't give a `start` its ids, it has to write the effect of a setuid in that process or its descendants as a `capset` and a `drop ambient`. Otherwise the tool reports capabilities that were lost, and can be wrong about which are effective.
- **Group ids.** The tool follows none, and has no event for setgid or setgroups, which change no set. It relies on an exec's `setgid` mark to know that the group changed.
- **Setfsuid.** There's no event for it. On Linux, moving the filesystem id away from 0 takes the capabilities about files, such as `chown` and `dac_override`, out of the effective set, and moving it back restores those that are permitted. Unless a recorder writes that as a `capset`, the tool can be wrong about whether they're effective.
- **User namespaces.** The tool knows of none, so a container's root counts as the host's, and `who` lists a process whose capability only counts inside its own namespace.

## What's proved
These proofs begin at the events that were read from the trace, and end at each process's history, what `who` and `grew` find in it, and when `show` refuses. They hold however the threads are scheduled. Reading the trace, choosing what to print by `--at`, `--after` and `--pid`, and printing the answers are only tested.

**What an exec grants is only tested,** apart from the limits below. So it isn't proved that an exec as root, or of a file with capabilities, gets all that Linux would give it, or that it's ignored only when Linux would refuse it. The exact effects of `raise ambient`, `drop ambient` and `securebits` are only tested too.

What events do:
- The effective set is always within the permitted set, and the ambient set is always within both the permitted and the inheritable set. That includes the state after any exec.
- Only an exec adds to the permitted set, so a capset never does. An exec adds only what's in the bounding or the inheritable set, and nothing if it's marked `no_new_privs`.
- An exec keeps every ambient capability, and makes it effective, unless its file has capabilities, its euid differs from its uid, or it's `setgid` without `no_new_privs`.
- An allowed capset gives every set that it names, and cuts the ambient set down to fit. It changes nothing else.
- A capset is allowed if all of these hold, and is ignored otherwise:
  - It adds nothing to the permitted set, and its effective set is within its permitted set.
  - Whatever it adds to the inheritable set was in the bounding set. Unless `setpcap` was effective, it was permitted too.
  - It adds nothing to the bounding set. Unless `setpcap` was effective, it removes nothing from it either.
- A drop from the bounding set removes just what it names if `setpcap` is effective, and is ignored otherwise. No event adds to the bounding set, or changes it without `setpcap`.
- What a drop or a capset removes from the bounding set never returns to that set, in the process, in a child that it forks later, or in that child's descendants. The capability can still stay permitted, or become permitted again if it's inheritable.
- A `setuid` is allowed if the `setuid` capability is effective, or if each new id is among the process's three. It's ignored otherwise.
- An allowed `setuid` that gives up a process's last id of 0 leaves nothing permitted, effective or ambient, unless `keep_caps` or `no_setuid_fixup` is set. No other `setuid` changes the permitted set.
- A `setuid` leaves the inheritable set, the bounding set and the security bits alone, and adds nothing to the ambient set. It makes nothing newly effective unless its euid is 0. The rest of what it does to the effective and ambient sets is only tested.
- Known ids change only at an allowed `setuid` or exec, and just as "User ids" says.

The replay:
- Each fork begins a child with the pid that it names. The child has all five sets, the security bits and the user ids of its parent, as they stood just before the fork.
- Each event goes to the process that had its pid at that time. It's applied in the order that "The trace" gives, to the state that the event before it left, and never twice. That none is left unapplied is checked on every run, before any answer is printed.
- An ignored event, a fork and an exit leave the process's sets, security bits and ids as they were.
- A trace is refused if it has a gap or a repeat in a thread's numbers, a thread whose time runs backward, an event outside its process's life, or a start or fork of a pid that hasn't exited at an earlier time. It's only tested that a good trace is accepted, and that one is refused if processes fork each other or a `setuid` has no known ids.

The answers:
- Each permitted capability is credited to exactly one start or exec. That it's the right one is only tested.
- The stretches of time that `who` finds for a process cover every step at which it had the capability, and no other. Its ids never change within a stretch. That a row's EFFECTIVE, PROGRAM and GRANTED BY hold for the whole stretch is only tested.
- What `grew` finds at a step is just what that step added.
- `show` answers just if some replayed process had the PID that it was given, and some process had been born by the TIME. Otherwise, which of the two it reports, its message and its exit code are only tested.

Three more are about the command as a whole:
- No command prints an answer unless at least one event was read from the trace.
- A doubt is anything that `check` lists. If one is found, no command exits with 0 unless a write to standard error succeeded. Finding the doubts, the wording of the reasons and the warning, and that a lost warning still gives the answer and exit code 3, are only tested.
- If writing an answer or the help to standard output fails, the exit code is 3. A reader that goes away, as with `| head`, ends the tool by SIGPIPE instead, which is only tested.

## What's only tested
- Each event's exact result, and which exec gets the credit, are compared with a model of capabilities(7) on generated traces. Those use four capabilities, three users, and times as little as a nanosecond apart. Every `setuid` among those users is also tried, from generated sets, and so is every `bounding=` of those capabilities. No test uses a running kernel. The rules were compared with one by hand, but only for a single thread with uid 0, and not those for `setuid` or a capset's `bounding=`.
- What `show`, `who`, `grew` and `check` print is compared with that model too, with `--at` and `--after` on either side of every event. The reason that `check` gives for a refusal is tested by examples.
- A second model says which traces are possible. The tool has to refuse just the others, among generated traces with an event lost, repeated or altered, and among all traces of up to four starts, forks and exits over two pids and three times.
- That a replay finishes is only tested. Simulated replays, in many orders of their threads, also check the subset rules at every moment, that no fork is ever seen half done, and that the results match a sequential order of the trace.
- Reading the format is tested by examples, by the generated traces, by generated SETs in each place where one may stand, and by programs' names with any byte in them. The command line is tested by examples. The built program is run on traces of 200,000 events, and with a standard output or error that can't be written. Its memory with a long name is compared with that for a short one, on generated traces of 50,000 events.
