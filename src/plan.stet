// Sorts a trace's events into processes and threads, and refuses a trace whose order is impossible.
// Every event in a plan gets its turn, so a replay can't wait forever.
import ./events { BadTrace, Event }

// One process, from its birth to its exit. A pid that's used again gets a new Script.
pub data Script {
  pid: u32,

  // An event's position here is its turn. Turn 0 is the `start`, or the parent's `fork`.
  events: List<Frozen<Event>>,
}

// One thread's stream: the position of its process's Script, and its turns in that.
pub data Thread { process: Int, turns: List<Int> }

pub type Plan {
  pub readonly scripts: List<Script>,  // by time of birth
  pub readonly threads: List<Thread>,
  child_by_line: Map<Int, Int>,
}

pub fn Plan.of(take events: List<Event>) -> Plan fails BadTrace {
  var scripts = sort_into_scripts(events)
  var threads = List<Thread>(), child_by_line = Map<Int, Int>()
  for process, edit script in scripts {
    script.events[1..].sort_by(event => order_in_process(event.value))
    check_ends_at_exit(script)
    threads.append(threads_of(process, script))
    if script.events[0].action is :fork(_) { child_by_line[script.events[0].line] = process }
  }

  check_reused_pids(scripts)
  plan = Plan { scripts, threads, child_by_line }
  plan.check_ancestry()
  plan
}

// Returns the position of the Script that the event begins, if it's a fork.
pub fn Plan.child_of(self, event: Event) -> Int? { @child_by_line.get(event.line) }

// The trace doesn't order two threads' events that have the same time. Going by their ids, and not
// by their lines, gives the same answers however the threads' lines were merged.
fn order_in_process(event: Event) -> (Int, Bool, u32, u64) {
  (event.time.units, event.action is :exit, event.tid, event.sequence)
}

// Returns the pid of the process that the event begins, if it begins one.
fn newborn(event: Event) -> u32? {
  match event.action {
    :start(_, _) => event.pid
    :fork(child) => child
    :change(_) | :exit => none
  }
}

// Gives each event to the latest process to have been born with its pid.
fn sort_into_scripts(take unsorted: List<Event>) -> List<Script> {
  var events = List<Frozen<Event>>(), scripts = List<Script>()
  for event in take unsorted { events.push(Frozen.of(event)) }
  for event in events {
    if newborn(event.value) is some(pid) { scripts.push(Script { pid, events: [event] }) }
  }

  scripts.sort_by(script => (script.events[0].time, script.pid))
  var processes_by_pid = Map<u32, List<Int>>()
  for process, script in scripts { processes_by_pid.get_or_insert(script.pid, []).push(process) }

  for event in take events {
    if event.action is :start(_, _) { continue }
    candidates = processes_by_pid.get(event.pid) else fail unborn(event.value)
    born = candidates.partition_point(process => scripts[process].events[0].time <= event.time)
    if born == 0 { fail unborn(event.value) }
    scripts[candidates[born - 1]].events.push(event)
  }

  scripts
}

fn unborn(event: Event) -> BadTrace {
  bad(event, "process {event.pid} hasn't been started or forked by this time")
}

fn check_ends_at_exit(script: Script) {
  exit = script.events.find_where(event => event.action is :exit) else return
  late = script.events.get(exit + 1) else return
  fail bad(
    late.value,
    "process {script.pid} has already exited, at line {script.events[exit].line}",
  )
}

// A thread's numbers have to count up from 1 in the order of its turns. That finds an event that's
// lost or repeated, and a time that runs backward.
fn threads_of(process: Int, script: Script) -> List<Thread> {
  var turns_by_tid = Map<u32, List<Int>>()
  for turn, event in script.events {
    if turn == 0 and event.action is :fork(_) { continue }  // The parent's thread takes this turn.
    edit turns = turns_by_tid.get_or_insert(event.tid, [])
    turns.push(turn)
    if event.sequence != u64(turns.size) {
      fail bad(
        event.value,
        "thread {event.pid}/{event.tid} should be at event {turns.size}, not {event.sequence}",
      )
    }
  }

  turns_by_tid.map((_, turns) => Thread { process, turns })
}

fn check_reused_pids(scripts: [Script]) {
  var running = Map<u32, Int>()
  for script in scripts {
    birth = script.events[0]
    if running.get(script.pid) is some(line) {
      fail bad(
        birth.value,
        "process {script.pid}, from line {line}, hasn't exited before this time",
      )
    }

    if not script.events.any(event => event.action is :exit) { running[script.pid] = birth.line }
  }
}

// Processes that fork each other at the same time pass every other check.
fn Plan.check_ancestry(self) {
  var is_reached = @scripts.map(script => script.events[0].action is :start(_, _))
  var pending = List<Int>()
  for process, is_started in is_reached {
    if is_started { pending.push(process) }
  }

  while pending.pop() is some(process) {
    for event in @scripts[process].events[1..] {
      child = @child_of(event.value) else continue
      is_reached[child] = true
      pending.push(child)
    }
  }

  orphan = @scripts[is_reached.find(false) else return]
  fail bad(orphan.events[0].value, "process {orphan.pid} doesn't descend from one that has a start")
}

fn bad(event: Event, problem: Str) -> BadTrace { BadTrace { line: event.line, problem } }
