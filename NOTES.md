# Notes

## Open questions
- **Do the threads of a process share its sets?** SPEC.md speaks of "each process's" sets, and of a change that's concurrent with a fork, so here they do. Linux keeps them for each thread. To replay that, a recorder can give each thread a process id of its own.
- **Are four kinds of event enough?** With only fork, exec, capset and drop, no process has a first state or ever ends, no ambient set grows and no security bit is set. So the format also has `start`, `exit`, `raise` and `securebits`. It has no setuid event and no user namespaces.
- **What does "could load kernel modules" mean?** Here it's having `sys_module` in the permitted set, since a process can make that effective whenever it likes.

## Rules that must always hold
1. A forked child starts with exactly its parent's five sets and security bits as they stood at one moment, never a mix of before and after a change.
2. No exec, or any other event, leaves an ambient capability outside the permitted or the inheritable set, or an effective one outside the permitted set.
3. A capset never adds to the permitted set. Only an exec does.
4. A drop from the bounding set is never undone, in the process or in a child that it forks later.
5. However the threads are scheduled, the answers are those of applying every event once, one at a time, in the order that the trace recorded.
6. Nobody who held a capability is left out of an answer, and no step where a set grew is.
7. A trace with a gap or an impossible order is refused, and never half replayed.
