# capreplay

capreplay tells a security reviewer which processes on a Linux host held which capabilities, when they held them, and which exec granted them. It reads a recorded trace of fork, exec, capset, drop and setuid events, and replays all of its threads at once. That rebuilds each process's permitted, effective, inheritable, bounding and ambient sets, its security bits and its user ids.

## Running it
Build the program with `stet build`, which writes tmp/main. This command then asks who could load kernel modules from 8 seconds on:

    $ tmp/main who sys_module examples/host.trace --after 8
    PID  FROM  UNTIL  EFFECTIVE  PROGRAM              GRANTED BY
    100  0     end    yes        /usr/bin/containerd  start of /usr/bin/containerd in 100 at 0 (line 4)
    311  7.2   end    yes        /usr/bin/sudo        exec of /usr/bin/sudo as root in 310 at 7.1 (line 23)
    400  9     9.2    yes        /usr/bin/containerd  start of /usr/bin/containerd in 100 at 0 (line 4)

Each row is a stretch of time in which a process had `sys_module` in its permitted set, and so could make it effective whenever it liked. Process 311 has it because its parent, 310, ran sudo at line 23 of the trace.

| Command | What it does |
|-|-|
| `who CAPABILITY TRACE [--after TIME] [--set NAME]` | It lists who had the capability in their permitted set, or in the set that you name. The `bounding` and `inheritable` sets show who could get it from an exec. |
| `show TRACE [--at TIME] [--pid PID]` | It prints each running process's sets, security bits and known user ids, and what granted its capabilities, at that time or at the end. |
| `grew TRACE` | It lists every step where a set grew. |
| `check TRACE` | It lists the doubts about a trace. The other commands warn if there are any. |

A *doubt* is one of three things:
- Linux would have refused an event, so the replay ignored it.
- An exec changed the real user id, so a `setuid` may be missing.
- A change has the same time as another thread's event in its process.

A TRACE of `-` is standard input. An option that takes a value is refused if it's given twice, even with the same value. `show` refuses a PID that no `start` or `fork` creates, and a TIME before the trace's earliest event.

| Exit code | Meaning |
|-|-|
| 0 | The answer was printed. It may be empty, as it is for a process that isn't running at that moment. |
| 1 | `check` found a doubt. |
| 2 | The command line, the trace or a question to `show` was refused. |
| 3 | An answer, the help or a warning couldn't be written. If it was only the warning, the answer is still printed. |

A million events take up to 8 seconds and about 2 GB. A very long answer takes more, and `show` has taken 3 GB to print a million running processes.

## The trace
Each line is `TIME PID[/TID] SEQUENCE EVENT`, as in [examples/host.trace](examples/host.trace), and ends with LF or CR LF. Spaces or tabs separate its words. Blank lines, and those that begin with `#`, are skipped.
- TIME is when the event took effect, in seconds with up to 9 places.
- TID is the thread, and is the same as PID if it's left out. A process's threads share its sets, security bits and ids.
- SEQUENCE counts each thread's events from 1. If a process uses a thread id again, its count goes on.

| Event | Meaning |
|-|-|
| `start PROGRAM permitted=SET effective=SET inheritable=SET bounding=SET ambient=SET securebits=BITS` | The process was running before the recording began. The line may also have `uid=N euid=N suid=N`, all three or none. |
| `fork PID` | A new process begins. A new thread needs no event. |
| `exec PROGRAM uid=N` | The process runs a program. The line may also have `euid=N`, `setgid`, `no_new_privs`, and the file's capabilities as `file_permitted=SET`, `file_inheritable=SET` and `file_effective`. |
| `capset permitted=SET effective=SET inheritable=SET` | It replaces those three sets. With `bounding=SET`, it replaces the bounding set in the same step. |
| `drop bounding SET`, `drop ambient SET`, `raise ambient SET` | It removes or adds those capabilities. |
| `securebits BITS` | It replaces the security bits. |
| `setuid uid=N euid=N suid=N` | It gives the real, effective and saved user ids, after any call that sets them. |
| `exit` | The whole process ends. Its pid may be used again at a later time. |

- A SET is `none`, `all`, a list such as `chown,CAP_KILL` or `all,-sys_module`, or a mask such as `0xa80425fb`. A list is read from left to right, and can't begin with a removal. The tool knows the 41 capabilities up to `checkpoint_restore`, and refuses a mask with a higher bit.
- BITS is `none`, or a list of `noroot`, `no_setuid_fixup`, `keep_caps` and `no_cap_ambient_raise`, and of those names with `_locked`.
- N is a user id from 0 to 4294967294, even in a process whose ids aren't known.
- A PROGRAM with a space before it runs to the next space, even past a tab. Answers show any byte of it that isn't printable ASCII as `%XX`.

An exec's `euid` is the one after any setuid bit, and is its `uid` if it's left out. `setgid` means that the file's setgid bit names another group. Linux ignores both bits under `no_new_privs`, so there the euid is the one from before.

A `capset` takes effect whole or not at all, and is judged by the sets from just before it. So the same line may give up `setpcap`, and its other sets needn't lie within its new bounding set. A `bounding=` that changes the set needs `setpcap` to be effective, and can never add to it.

Lines may come in any order. A child waits for its fork, and a process's events go by time. At one time, its birth is first, its exit is last, and the rest go by thread id and then by sequence number. So a trace always gives the same answers.

The tool refuses a trace that breaks this format, or that has any of these faults:
- It has no events, which is what a failed recorder leaves.
- A thread's numbers have a gap or a repeat, or its time runs backward.
- An event is outside its process's life, or a `start` or `fork` reuses a pid that hasn't exited at an earlier time.
- A process doesn't descend from one that has a `start`.
- A process has a `setuid`, but its ids aren't known.

### User ids
Ids are known only in a process whose `start` gave them, and in its descendants. There, an exec makes the real id its uid, and the other two its euid. Elsewhere, not even an exec makes them known.

Answers give the ids as real, effective, saved. In [examples/daemon.trace](examples/daemon.trace), daemon 500 sets `keep_caps`, and so keeps its capabilities when it leaves root. Its helper 501 doesn't:

    $ tmp/main who sys_module examples/daemon.trace
    PID  UIDS         FROM  UNTIL  EFFECTIVE  PROGRAM         GRANTED BY
    500  0,0,0        0     2.1    yes        /usr/sbin/ntpd  start of /usr/sbin/ntpd in 500 at 0 (line 2)
    500  123,123,123  2.1   end    no         /usr/sbin/ntpd  start of /usr/sbin/ntpd in 500 at 0 (line 2)
    501  0,0,0        1     1.1    yes        /usr/sbin/ntpd  start of /usr/sbin/ntpd in 500 at 0 (line 2)

## What a recorder must get right
Most of these mistakes give a wrong answer with no warning.
- **Escape each PROGRAM.** Whoever is under review chooses the names, and could forge fields or whole lines. Write a space as `%20`, a tab as `%09`, a newline as `%0A` and `%` as `%25`. Never leave a name empty, and put a space after it, or the next field can become part of it.
- **Write `euid=` whenever it differs from the uid.** If a process whose effective id is 0 runs `exec /bin/sh uid=1000`, `who` leaves the shell out, though on Linux it has root's capabilities.
- **Write the ids that a call left,** and not its arguments or the login id. Those can be 4294967295, for "leave unchanged" or "unset", which refuses the trace.
- **Mark every exec that runs under `no_new_privs`.** The mark doesn't carry over to a later exec or to a child.
- **Mark each `setgid` exec.** The tool follows no group ids, and has no event for setgid or setgroups, so only the mark tells it that the group changed.
- **Leave out of `bounding=` whatever is already gone,** even if a container's configuration lists it. Otherwise the whole `capset` is ignored, as a doubt.
- **Where a `start` can't give its ids,** write the effect of a setuid in that process or its descendants as a `capset` and a `drop ambient`. Otherwise the tool reports capabilities that were lost, and can be wrong about which are effective.
- **Write the effect of setfsuid as a `capset`.** On Linux, moving the filesystem id away from 0 takes the capabilities about files, such as `chown`, out of the effective set. Moving it back restores those that are permitted.
- **Don't lose the end of a thread's events.** That leaves no gap, so the tool can't tell that a trace was cut between two lines.

Linux keeps sets and ids for each thread, but the tool keeps them for each PID. So a recorder has two choices:
- **Threads can share a PID.** A thread's own end then has to be left out, since `exit` ends the process. A change that only one thread makes can hide a holder. If one gives up `sys_module` and another then forks, `who` leaves out both the process and its child from then on, though on Linux both have it.
- **Each thread can have its own PID,** such as its thread id. Write a `start` for each thread that was already running, a `fork` by the thread that creates a new one, and an `exit` for each that ends. A thread that runs an exec has to keep its old PID, though Linux gives it the first thread's.

## Other limits
- The tool knows of no user namespaces. So a container's root counts as the host's, and `who` lists a process whose capability only counts inside its own namespace.
- An exec under `no_new_privs` whose euid differs from its uid hasn't been compared with a kernel, which may reset the euid.

## What's proved
`stet prove` proves these rules for all events that were read from a trace, however the threads are scheduled.

**Events**
- The effective set is always within the permitted set, and the ambient set within both the permitted and the inheritable set.
- Only an exec adds to the permitted set. It adds only what's in the bounding or the inheritable set, and nothing under `no_new_privs`.
- An exec keeps every ambient capability, and makes it effective, unless its file has capabilities, its euid differs from its uid, or it's `setgid` without `no_new_privs`.
- One start or exec always has the credit for a process's whole permitted set.
- No event adds to the bounding set, or changes it unless `setpcap` is effective. What's removed never returns to that set, in the process, in a child that it forks later, or in that child's descendants.
- A capset and a drop from the bounding set are allowed just when [NOTES.md](NOTES.md) says, and then change just what it says.
- A `setuid` is also allowed just when NOTES.md says. Giving up the last id of 0 leaves nothing permitted, effective or ambient, unless `keep_caps` or `no_setuid_fixup` is set. No other `setuid` changes the permitted set.
- A `setuid` leaves the inheritable set, the bounding set and the security bits alone, and adds nothing to the ambient set. It makes nothing newly effective unless its euid is 0.
- Known ids change only at an allowed `setuid` or exec, and just as "The trace" says.
- An ignored event, a fork and an exit leave the process's sets, security bits and ids as they were.

**The replay**
- Each fork begins a child with the pid that it names, and with its parent's five sets, security bits and user ids from just before the fork.
- Each event goes to the process that had its pid at that time. It's applied in the order that "The trace" gives, to the state that the event before it left, and never twice.
- A trace is refused if it has a gap or a repeat in a thread's numbers, a thread whose time runs backward, an event outside its process's life, or a pid that's reused too soon.

**The answers**
- The stretches of time that `who` finds for a process cover every step at which it had the capability, and no other. Its ids never change within a stretch.
- What `grew` finds at a step is just what that step added.
- `show` answers just if some replayed process had the PID that it was given, and some process had been born by the TIME.
- No command prints an answer unless at least one event was read.
- If a doubt is found, no command exits with 0 unless a write to standard error succeeded.
- If writing an answer or the help to standard output fails, the exit code is 3, unless SIGPIPE ends the tool first.

## What's only tested
`stet test --scripts` runs the tests. None of the following is proved.
- **The rest of what each event does.** That includes whether an exec gets all that Linux would give it, when it's ignored, and which exec gets the credit. It also includes the exact effects of `raise ambient`, `drop ambient` and `securebits`, and the rest of a `setuid`'s. These are compared with a model of capabilities(7), on generated traces with four capabilities and three users.
- **What the commands print.** That includes the choice by `--at`, `--after` and `--pid`, finding the doubts, and that a row's EFFECTIVE, PROGRAM and GRANTED BY hold for its whole stretch. These are compared with the same model.
- **That a good trace is accepted,** and that one is refused if processes fork each other or a `setuid` has no known ids. A second model judges damaged traces, and all very short traces of starts, forks and exits.
- **That a replay finishes.** Simulated replays, in many orders of their threads, also check that no fork is seen half done, and that the results match a sequential order of the trace. Every real run checks that no event was left unapplied before it answers.
- **Reading the format.** It's tested by examples, and by generated traces, SETs and programs' names.
- **The command line, the messages and the other exit codes.** They're tested by examples, among them `check`'s reasons, which refusal `show` reports, a lost warning and SIGPIPE.
- **Large traces.** The built program is run on 200,000 events, and its memory with a long name is compared with that for a short one.

No test uses a running kernel. The rules were compared with one by hand, but only for a single thread with uid 0, and not those for `setuid` or a capset's `bounding=`.
