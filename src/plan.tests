import ./model { Seed }
import ./possible { Damage, damaged, is_possible, on_own_threads }
import ./replay { replay }
import ./samples { plan_of, plan_of_records, root_start }
import ./stories { Deed, Record, Story }

// Gives each process's lines in the order of their turns, or what's wrong with the trace.
fn planned(lines: Str) -> Text {
  plan = plan_of(lines.split_text("; ").list()) catch BadTrace(e) { return "{e.line}: {e.problem}" }
  plan.scripts.map(script => "{script.pid}: {script.events.map(event => event.line)}").join(", ")
}

test "lines may come in any order" {
  expect planned("3 2 1 exit; 2 1 3 exit; 1 1 2 fork 2; 0 1 1 {root_start}")
    == "1: [4, 3, 2], 2: [3, 1]"
}

test "at one time, a birth is first, an exit is last, and the rest go by thread and number" {
  expect planned(
    "0 1/2 1 exit; 0 1/4 1 fork 7; 0 1/3 2 fork 6; 0 1/3 1 fork 5; 0 1/9 1 {root_start}"
  ) == "1: [5, 4, 3, 2, 1], 5: [4], 6: [3], 7: [2]"
  expect planned("0 2 1 exit; 0 5 2 fork 2; 0 5 1 {root_start}") == "2: [2, 1], 5: [3, 2]"
}

test "one nanosecond orders two threads' events, whatever their ids" {
  (earlier, later) = each(
    ("1799999999.123456788", "1799999999.123456789"),
    ("1799999999.999999999", "1800000000"),
    ("-0.000000002", "-0.000000001"),
    ("9223372036.854775806", "9223372036.854775807"),
  )
  expect planned("-1 1 1 {root_start}; {later} 1/2 1 drop bounding kill; {earlier} 1/3 1 fork 5")
    == "1: [1, 3, 2], 5: [3]"
  expect planned("-1 1 1 {root_start}; {later} 1/2 1 drop bounding kill; {earlier} 1/3 1 exit")
    == "2: process 1 has already exited, at line 3"
  expect planned("-1 1 1 {root_start}; {later} 1 2 fork 5; {earlier} 5 1 exit")
    == "3: process 5 hasn't been started or forked by this time"
  expect planned("-1 1 1 {root_start}; {later} 1 2 fork 5; {earlier} 1 3 fork 6")
    == "3: thread 1/1 should be at event 2, not 3"
  expect planned("-1 1 1 {root_start}; {later} 1 1 {root_start}; {earlier} 1 2 exit")
    == "1: [1, 3], 1: [2]"
}

test "a pid can be used again after its exit" {
  expect planned("0 1 1 {root_start}; 1 1 2 fork 2; 2 2 1 exit; 3 1 3 fork 2; 3 2 1 exit")
    == "1: [1, 2, 4], 2: [2, 3], 2: [4, 5]"
}

test "a setuid needs ids from the start that its process descends from" {
  ids = "uid=0 euid=0 suid=0"

  // A child may come before its parent in the plan.
  family = "0 9 2 fork 5; 0 5 1 fork 2; 0 2 1 exec /a uid=0; 0 2 2 setuid {ids}"
  expect planned("0 9 1 {root_start} {ids}; {family}") == "2: [3, 4, 5], 5: [2, 3], 9: [1, 2]"
  expect planned("0 9 1 {root_start}; {family}")
    == "5: process 2 has a setuid, but the start at line 1 gives no user ids"

  // A pid that's used again keeps nothing from its last process.
  expect planned("0 1 1 {root_start} {ids}; 1 1 2 exit; 2 1 1 {root_start}; 3 1 2 setuid {ids}")
    == "4: process 1 has a setuid, but the start at line 3 gives no user ids"
  expect planned("0 1 1 {root_start}; 1 1 2 exit; 2 1 1 {root_start} {ids}; 3 1 2 setuid {ids}")
    == "1: [1, 2], 1: [3, 4]"
}

test "each thread gets its own turns" {
  expect plan_of(["0 1 1 {root_start}", "1 1/5 1 fork 2", "2 1 2 exit", "2 2 1 exit"]).threads == [
    Thread { process: 0, turns: [0, 2] },
    Thread { process: 0, turns: [1] },
    Thread { process: 1, turns: [1] },
  ]
}

test planned {
  "0 1 1 exit"                                     => "1: process 1 hasn't been started or forked by this time"
  "0 1 1 {root_start}; 5 1 2 fork 2; 4 2 1 exit"   => "3: process 2 hasn't been started or forked by this time"
  "0 1 1 {root_start}; 1 1 3 exit"                 => "2: thread 1/1 should be at event 2, not 3"
  "0 1 1 {root_start}; 1 1 2 fork 2; 2 1 2 fork 3" => "3: thread 1/1 should be at event 3, not 2"
  "0 1 1 {root_start}; 2 1 2 fork 2; 1 1 3 fork 3" => "3: thread 1/1 should be at event 2, not 3"
  "0 1 1 {root_start}; 1 1/2 2 exit"               => "2: thread 1/2 should be at event 1, not 2"
  "0 1 1 {root_start}; 1 1 2 exit; 2 1/2 1 fork 3" => "3: process 1 has already exited, at line 2"
  "0 1 1 {root_start}; 1 1 1 {root_start}"         => "2: process 1, from line 1, hasn't exited before this time"
  "0 1 1 {root_start}; 0 2 1 {root_start}; 1 1 2 fork 2" => "3: process 2, from line 2, hasn't exited before this time"
  "0 1 1 {root_start}; 1 1 2 fork 2; 2 1 3 fork 2" => "3: process 2, from line 2, hasn't exited before this time"
  "0 1 1 {root_start}; 1 1 2 exit; 1 1/2 1 exit"   => "3: process 1 has already exited, at line 2"
  "0 1 1 {root_start}; 1 1 4294967298 exit"        => "2: thread 1/1 should be at event 2, not 4294967298"
  "0 1 1 fork 1"                                   => "1: process 1 doesn't descend from one that has a start"
  "0 1 1 fork 2; 0 2 1 fork 1"                     => "2: process 1 doesn't descend from one that has a start"
}

test "a lost or repeated event is found anywhere in a long thread" {
  lines = List.filled_by(300, at => "{at + 1} 1/2 {at + 1} drop ambient none")
  for at in 0..lines.size - 1 {
    expect planned("0 1 1 {root_start}; {(lines[..at] + lines[at + 1..]).join("; ")}")
      == "{at + 2}: thread 1/2 should be at event {at + 1}, not {at + 2}"
    expect planned("0 1 1 {root_start}; {(lines[..=at] + lines[at..]).join("; ")}")
      == "{at + 3}: thread 1/2 should be at event {at + 2}, not {at + 1}"
  }
}

// A trace that's accepted has to be replayed to its end, with each line applied once.
fn is_accepted(records: [Record]) -> Bool {
  plan = plan_of_records(records) catch _ { return false }
  processes = replay(plan) catch _ { panic("nothing cancels the replay") }
  applied = processes.flat_map(
    process => process.steps
      .filter(step => step.event.pid == process.pid)
      .map(step => step.event.line)
  )
  expect applied.sorted() == List.filled_by(records.size, at => at + 1)
  true
}

test "a damaged trace is refused just if it's impossible" (story: Story, at: u8, other: u8) {
  records = story.records()
  expect is_possible(records)

  for damage in Damage.all {
    changed = damaged(records, damage, Int(at) % records.size, Int(other) % records.size)
    for trace in [changed, on_own_threads(changed)] {
      expect is_accepted(trace) == is_possible(trace)
    }
  }
}

// Tries `chosen`, and each way of adding up to `room` of the choices to it. Returns the number of
// those traces that are possible.
fn try_all(chosen: List<Record>, choices: [Record], room: Int) -> Int {
  trace = on_own_threads(chosen)
  expect is_accepted(trace) == is_possible(trace)
  var possible = if is_possible(trace) { 1 } else { 0 }
  if room == 0 { return possible }
  for at, choice in choices {
    possible += try_all(chosen + [choice], choices[at..], room - 1)
  }

  possible
}

test "every short trace of births and exits is refused just if it's impossible" {
  set_time_limit(120s)
  deeds: List<(Deed, Int)> = [(:start(Seed.full()), 0), (:fork, 1), (:fork, 2), (:exit, 0)]
  var choices = List<Record>()
  for time in 0..3 {
    for pid in 1..=2 {
      for (deed, child_pid) in deeds {
        choices.push(Record { time, process: 0, pid, tid: 1, sequence: 1, deed, child_pid })
      }
    }
  }

  expect try_all([], choices, 4) > 100
}
