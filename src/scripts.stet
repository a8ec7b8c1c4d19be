// Gives each of a trace's events to its process, and puts each process's events in order.
import ./events { BadTrace, Event }

// One process, from its birth to its exit. A pid that's used again gets a new Script.
pub type Script {
  pub readonly pid: u32,

  // An event's position here is its turn. Turn 0 is the `start`, or the parent's `fork`.
  pub readonly events: List<Frozen<Event>>,
} where events.size > 0
  claim newborn(@events[0].value) == @pid
  claim every event in @events[1..] { is_own(event.value, @pid, @events[0].value) }

// Whether a process that was born by `birth` could go on to have this event.
spec fn is_own(event: Event, pid: u32, birth: Event) -> Bool {
  event.pid == pid and event.time >= birth.time and event.action is not :start(_, _)
}

// The events that the process's own threads apply. The fork that began it is its parent's.
pub spec fn own_events(events: [Frozen<Event>]) -> [Frozen<Event>] {
  if events.size > 0 and events[0].action is :fork(_) { events[1..] } else { events }
}

spec fn copies(events: [Frozen<Event>], event: Event) -> Int {
  events.count(each => each.value == event)
}

// How many times a replay of these scripts applies the event.
pub spec fn turn_count(scripts: [Script], event: Event) -> Int {
  scripts.sum(script => copies(own_events(script.events), event))
}

// An event that's applied once is at just one turn of one process.
pub proof fn one_turn(scripts: [Script], process: Int, turn: Int, other: Int, other_turn: Int) {
  require 0 <= process < scripts.size and 0 < turn < scripts[process].events.size
  require 0 <= other < scripts.size and 0 < other_turn < scripts[other].events.size
  require scripts[process].events[turn] == scripts[other].events[other_turn]
  require turn_count(scripts, scripts[process].events[turn].value) <= 1
  claim process == other and turn == other_turn

  event = scripts[process].events[turn].value
  prove copies(own_events(scripts[process].events), event) >= 1
  prove copies(own_events(scripts[other].events), event) >= 1
}

// The order that README.md gives, stated apart from the key that the code sorts by.
pub spec fn is_in_order(events: [Frozen<Event>]) -> Bool {
  every later in 0..events.size {
    every earlier in 0..later { may_precede(events[earlier].value, events[later].value) }
  }
}

spec fn may_precede(first: Event, second: Event) -> Bool {
  if first.time != second.time { return first.time < second.time }
  if (first.action is :exit) != (second.action is :exit) { return second.action is :exit }
  if first.tid != second.tid { return first.tid < second.tid }
  first.sequence <= second.sequence
}

// All of a process's events come before the next birth with its pid.
pub spec fn lives_never_overlap(scripts: [Script]) -> Bool {
  every later in 0..scripts.size {
    every earlier in 0..later {
      if scripts[earlier].pid == scripts[later].pid {
        every event in scripts[earlier].events[1..] { event.time < scripts[later].events[0].time }
      }
    }
  }
}

// The scripts have only the trace's events, and each of its starts and forks begins one of them.
pub spec fn are_made_from(scripts: [Script], events: [Event]) -> Bool {
  (every script in scripts {
    every event in script.events { events.has(event.value) }
  })
    and every event in events {
      if event.action is :start(_, _) | :fork(_) {
        any script in scripts { script.events[0].value == event }
      }
    }
}

// Returns the scripts in order of birth.
pub fn scripts_of(take events: List<Event>) -> List<Script> fails BadTrace {
  claim if succeeds { are_made_from(result, events) }
  claim if succeeds {
    every event: Event { turn_count(result, event) == events.count_of(event) }
  }

  claim if succeeds {
    lives_never_overlap(result) and every script in result { is_in_order(script.events[1..]) }
  }

  var scripts = sort_into_scripts(events)
  put_in_order(edit scripts)
  scripts
}

// Gives each event to the latest process to have been born with its pid.
fn sort_into_scripts(take unsorted: List<Event>) -> List<Script> {
  claim if succeeds {
    every event: Event { turn_count(result, event) == unsorted.count_of(event) }
  }

  claim if succeeds {
    lives_never_overlap(result) and are_made_from(result, unsorted)
  }

  var events = List<Frozen<Event>>()
  for event in take unsorted { events.push(Frozen.of(event)) }
  prove every event: Event { copies(events, event) == (old unsorted).count_of(event) }

  prove events.map(event => event.value) == old unsorted
  var scripts = births(events)
  processes_by_pid = index_by_pid(scripts)

  spec all = events
  for at, event in take events {
    invariant is_by_birth(scripts) and is_index(processes_by_pid, scripts, scripts.size)
    invariant lives_never_overlap(scripts)
    invariant are_made_from(scripts, old unsorted)
    invariant every wanted: Event {
      turn_count(scripts, wanted)
        == if wanted.action is :start(_, _) {
          copies(all, wanted)
        } else {
          copies(all[..at], wanted)
        }
    }

    prove every wanted: Event {
      copies(all[..at + 1], wanted) == copies(all[..at], wanted) + Int(event.value == wanted)
    }

    if event.action is :start(_, _) { continue }
    process = owner_of(event.value, scripts, processes_by_pid) else fail unborn(event.value)
    give(edit scripts, process, event)
  }

  scripts
}

// Returns the pid of the process that the event begins, if it begins one.
fn newborn(event: Event) -> u32? {
  match event.action {
    :start(_, _) => event.pid
    :fork(child) => child
    :change(_) | :exit => none
  }
}

// Returns a Script for each start and each fork, with just that event in it.
fn births(events: [Frozen<Event>]) -> List<Script> {
  claim every script in result { script.events.size == 1 }
  claim is_by_birth(result)
  claim every script in result { events.has(script.events[0]) }
  claim every event in events {
    if event.action is :start(_, _) | :fork(_) {
      any script in result { script.events[0] == event }
    }
  }

  claim every event: Event {
    turn_count(result, event)
      == if event.action is :start(_, _) { copies(events, event) } else { 0 }
  }

  var scripts = List<Script>()
  for at, event in events {
    invariant every wanted: Event {
      turn_count(scripts, wanted)
        == if wanted.action is :start(_, _) { copies(events[..at], wanted) } else { 0 }
    }

    if newborn(event.value) is some(pid) { scripts.push(Script { pid, events: [event] }) }
  }

  scripts.sort_by(script => (script.events[0].time, script.pid))
  scripts
}

spec fn is_by_birth(scripts: [Script]) -> Bool {
  every later in 0..scripts.size {
    every earlier in 0..later {
      scripts[earlier].events[0].time <= scripts[later].events[0].time
    }
  }
}

// Gives the positions of all of each pid's scripts, in order.
fn index_by_pid(scripts: [Script]) -> Map<u32, List<Int>> {
  claim is_index(result, scripts, scripts.size)

  var index = Map<u32, List<Int>>()
  for process, script in scripts {
    invariant is_index(index, scripts, process)

    index.get_or_insert(script.pid, []).push(process)
  }

  index
}

// Whether the index has just the scripts before `end`.
spec fn is_index(index: Map<u32, List<Int>>, scripts: [Script], end: Int) -> Bool {
  0 <= end <= scripts.size
    and (every pid, processes in index {
      every at in 0..processes.size {
        0 <= processes[at] < end
          and scripts[processes[at]].pid == pid
          and every earlier in 0..at { processes[earlier] < processes[at] }
      }
    })
    and every process in 0..end {
      index.get(scripts[process].pid) is some(processes) and processes.has(process)
    }
}

// Returns the latest process to have been born with the event's pid by its time.
fn owner_of(event: Event, scripts: [Script], processes_by_pid: Map<u32, List<Int>>) -> Int? {
  proved require is_by_birth(scripts), is_index(processes_by_pid, scripts, scripts.size)
  claim if result is some(owner) {
    0 <= owner < scripts.size and could_own(scripts[owner], event)
  }

  claim every later in (result else -1) + 1..scripts.size { not could_own(scripts[later], event) }

  candidates = try processes_by_pid.get(event.pid)
  born = candidates.partition_point(process => scripts[process].events[0].time <= event.time)
  if born == 0 { none } else { candidates[born - 1] }
}

spec fn could_own(script: Script, event: Event) -> Bool {
  script.pid == event.pid and script.events[0].time <= event.time
}

// Adds the event to the end of that process's script.
fn give(edit scripts: List<Script>, process: Int, take event: Frozen<Event>) {
  proved require 0 <= process < scripts.size
  proved require is_own(event.value, scripts[process].pid, scripts[process].events[0].value)
  claim every wanted: Event {
    turn_count(scripts, wanted) == turn_count(old scripts, wanted) + Int(event.value == wanted)
  }

  spec given = event
  scripts[process].events.push(event)
  prove own_events(scripts[process].events) == own_events((old scripts)[process].events) + [given]
}

fn unborn(event: Event) -> BadTrace {
  problem = "process {event.pid} hasn't been started or forked by this time"
  BadTrace { line: event.line, problem }
}

fn put_in_order(edit scripts: List<Script>) {
  proved require lives_never_overlap(scripts)
  claim lives_never_overlap(scripts)
  claim every script in scripts { is_in_order(script.events[1..]) }
  claim scripts.size == old scripts.size
  claim every at, script in scripts { has_same_events(script, (old scripts)[at]) }
  claim every event: Event { turn_count(scripts, event) == turn_count(old scripts, event) }

  for edit script in scripts { script.sort() }
}

spec fn has_same_events(sorted: Script, script: Script) -> Bool {
  sorted.events[0] == script.events[0] and every event in sorted.events { script.events.has(event) }
}

fn Script.sort(edit self) {
  claim is_in_order(@events[1..])
  claim @pid == old @pid and @events[0] == old @events[0]
  claim is_permutation(@events[1..], (old @events)[1..])
  claim every event: Event {
    copies(own_events(@events), event) == copies(own_events(old @events), event)
  }

  @events[1..].sort_by(event => order_in_process(event.value))
}

// The trace doesn't order two threads' events that have the same time. Going by their ids, and not
// by their lines, gives the same answers however the threads' lines were merged.
fn order_in_process(event: Event) -> (Int, Bool, u32, u64) {
  (event.time.units, event.action is :exit, event.tid, event.sequence)
}
