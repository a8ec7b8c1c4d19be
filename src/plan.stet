// Sorts a trace's events into processes and threads, and refuses a trace whose order is impossible,
// or that has a setuid which can't be replayed. Every event in a plan gets its turn, so a replay
// can't wait forever.
import ./events { BadTrace, Event, lines_rise }
import ./scripts {
  Script, are_made_from, is_in_order, lives_never_overlap, own_events, scripts_of, turn_count,
}

// One thread's stream: the position of its process's Script, and its turns in that.
pub data Thread { process: Int, turns: List<Int> }

pub type Plan {
  pub readonly scripts: List<Script>,  // by time of birth
  pub readonly threads: List<Thread>,
  child_by_line: Map<Int, Int>,
}
  // Each process's events are in the trace's order, with none missing and none after its exit.
  claim every script in @scripts { is_in_order(script.events[1..]) }
  claim every script in @scripts {
    has_no_gap(own_events(script.events)) and ends_at_exit(script.events)
  }

  // A pid is only used again after its exit, and at a later time.
  claim exits_before_reuse(@scripts) and lives_never_overlap(@scripts)

  // No event has two turns, so a child has just one parent.
  claim every event: Event { turn_count(@scripts, event) <= 1 }

  // Each fork leads to the Script that it begins.
  claim every script in @scripts {
    every event in script.events {
      if @child_by_line.get(event.line) is some(child) {
        0 <= child < @scripts.size and @scripts[child].events[0] == event
      } else {
        event.action is not :fork(_)
      }
    }
  }

proof fn lines_name_one_event(events: [Event]) {
  require lines_rise(events)
  claim every event: Event { events.count_of(event) <= 1 }
  claim every a in events {
    every b in events {
      if a.line == b.line { a == b }
    }
  }
}

// Each event's number is its position among its thread's, counting from 1.
spec fn has_no_gap(events: [Frozen<Event>]) -> Bool {
  every at, event in events { event.sequence == thread_size(events[..at], event.tid) + 1 }
}

spec fn thread_size(events: [Frozen<Event>], tid: u32) -> Int {
  events.count(event => event.tid == tid)
}

spec fn ends_at_exit(events: [Frozen<Event>]) -> Bool {
  every turn in 0..events.size - 1 { events[turn].action is not :exit }
}

spec fn has_exit(script: Script) -> Bool {
  any event in script.events { event.action is :exit }
}

spec fn exits_before_reuse(scripts: [Script]) -> Bool {
  every later in 0..scripts.size {
    every earlier in 0..later {
      if scripts[earlier].pid == scripts[later].pid { has_exit(scripts[earlier]) }
    }
  }
}

pub fn Plan.of(take events: List<Event>) -> Plan fails BadTrace {
  proved require lines_rise(events)

  // No event is lost, repeated or made up.
  claim if succeeds {
    every event: Event { turn_count(result.scripts, event) == events.count_of(event) }
  }

  claim if succeeds { are_made_from(result.scripts, events) }

  proof lines_name_one_event(events)
  scripts = scripts_of(events)
  var threads = List<Thread>(), child_by_line = Map<Int, Int>()
  for process, script in scripts {
    invariant every done in scripts[..process] {
      has_no_gap(own_events(done.events)) and ends_at_exit(done.events)
    }

    invariant every line, child in child_by_line {
      0 <= child < process and scripts[child].events[0].line == line
    }

    invariant every done in scripts[..process] {
      if done.events[0].action is :fork(_) { child_by_line.has(done.events[0].line) }
    }

    check_ends_at_exit(script)
    threads.append(threads_of(process, script))
    if script.events[0].action is :fork(_) { child_by_line[script.events[0].line] = process }
  }

  check_reused_pids(scripts)
  plan = Plan { scripts, threads, child_by_line }
  check_setuids(plan.scripts, plan.founders_or_refuse())
  plan
}

// Returns the position of the Script that the event begins, if it's a fork.
pub fn Plan.child_of(self, event: Event) -> Int? { @child_by_line.get(event.line) }

fn check_ends_at_exit(script: Script) {
  claim succeeds == ends_at_exit(script.events)

  exit = script.events.find_where(event => event.action is :exit) else return
  late = script.events.get(exit + 1) else return
  fail bad(
    late.value,
    "process {script.pid} has already exited, at line {script.events[exit].line}",
  )
}

// A thread's numbers have to count up from 1 in the order of its turns. That finds an event that's
// lost or repeated, and a time that runs backward.
fn threads_of(process: Int, script: Script) -> List<Thread> {
  claim succeeds == has_no_gap(own_events(script.events))

  var turns_by_tid = Map<u32, List<Int>>()
  for turn, event in script.events {
    spec done = own_events(script.events[..turn])

    invariant every tid: u32 {
      (turns_by_tid.get(tid)?.size else 0) == thread_size(done, tid)
    }

    invariant has_no_gap(done)

    if turn == 0 and event.action is :fork(_) { continue }  // The parent's thread takes this turn.
    edit turns = turns_by_tid.get_or_insert(event.tid, [])
    turns.push(turn)
    if event.sequence != u64(turns.size) {
      fail bad(
        event.value,
        "thread {event.pid}/{event.tid} should be at event {turns.size}, not {event.sequence}",
      )
    }
  }

  turns_by_tid.map((_, turns) => Thread { process, turns })
}

fn check_reused_pids(scripts: [Script]) {
  claim succeeds == exits_before_reuse(scripts)

  var running = Map<u32, Int>()
  for at, script in scripts {
    invariant every pid: u32 {
      running.has(pid) == any earlier in 0..at {
        scripts[earlier].pid == pid and not has_exit(scripts[earlier])
      }
    }

    birth = script.events[0]
    if running.get(script.pid) is some(line) {
      fail bad(
        birth.value,
        "process {script.pid}, from line {line}, hasn't exited before this time",
      )
    }

    if not script.events.any(event => event.action is :exit) { running[script.pid] = birth.line }
  }
}

// Returns the position of each process's founder: the one with a `start` that it is, or descends
// from. Processes that fork each other at the same time have none. They pass every other check, so
// their trace is refused here.
fn Plan.founders_or_refuse(self) -> List<Int> {
  var founders = List<Int?>(), pending = List<Int>()
  for process, script in @scripts {
    is_started = script.events[0].action is :start(_, _)
    founders.push(if is_started { process } else { none })
    if is_started { pending.push(process) }
  }

  while pending.pop() is some(process) {
    for event in @scripts[process].events[1..] {
      child = @child_of(event.value) else continue
      founders[child] = founders[process]
      pending.push(child)
    }
  }

  if founders.find(none) is some(process) {
    orphan = @scripts[process]
    problem = "process {orphan.pid} doesn't descend from one that has a start"
    fail bad(orphan.events[0].value, problem)
  }

  founders.filter_map(founder => founder)
}

// What a setuid does depends on the ids before it, and only a founder's `start` can give those.
fn check_setuids(scripts: [Script], founders: [Int]) {
  for process, script in scripts {
    start = scripts[founders[process]].events[0]
    if start.action is :start(_, credentials) and credentials.uids is not none { continue }
    setuid = script.events.first_where(event => event.action is :change(:setuid(_))) else continue
    fail bad(
      setuid.value,
      "process {script.pid} has a setuid, but the start at line {start.line} gives no user ids",
    )
  }
}

fn bad(event: Event, problem: Str) -> BadTrace { BadTrace { line: event.line, problem } }
