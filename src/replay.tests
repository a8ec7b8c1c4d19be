import concurrency_check { Call, Timing }
import ./credentials { Credentials }
import ./events
import ./samples { plan_of, plan_of_records, root_start }
import ./stories { Host, Record, Story, host_after }

// What each process's bounding set ends as.
fn final_bounding(lines: [Str]) -> List<Text> {
  replay(plan_of(lines)).map(process => {
    last = process.steps.last() else panic("every process is born")
    "{process.pid} {last.state.credentials.bounding.text()}"
  })
}

test "a child has the drops that other threads made before its fork, and no later ones" {
  lines: List<Str> = [
    "5 3 1 drop bounding chown",
    "6 3 2 fork 4",
    "4 1/8 2 fork 3",
    "2 1/8 1 fork 2",
    "3 1/9 2 drop bounding bpf",
    "1 1/9 1 drop bounding kill",
    "5 1/9 3 drop bounding mknod",
    "0 1 1 {root_start}",
  ]
  simulate(only: [], () => {
    expect final_bounding(lines) == [
      "1 all,-kill,-mknod,-bpf",
      "2 all,-kill",
      "3 all,-chown,-kill,-bpf",
      "4 all,-chown,-kill,-bpf",
    ]
  })
}

test "an empty trace isn't replayed" { expect final_bounding([]) fails events.NoEvents {} }

test "every step of every process agrees with the model" (story: Story) {
  records = story.records()
  processes = replay(plan_of_records(records))
  host = host_after(records)
  expect processes.size == host.histories.size

  for _, history in host.histories {
    process = processes.first_where(each => each.steps[0].event.line == history[0].record.line)
      else panic("a process is missing")
    expect Int(process.pid) == history[0].pid
    expect process.steps.map(step => step.event.line) == history.map(each => each.record.line)

    for at, step in process.steps {
      expected = history[at]
      expect step.state.credentials == expected.model.to_credentials()
      expect step.state.image.program.value == expected.program
      expect (step.refusal is not none) == expected.is_refused
      for cap in expected.model.permitted {
        expect step.state.grant_of(cap)?.line == expected.granted_at.get(cap)
      }
    }
  }
}

// This goes by the sets' members, so that it doesn't share `is_within` with the code.
fn has_nested_sets(credentials: Credentials) -> Bool {
  permitted = credentials.permitted.members()
  credentials.effective.members().all(cap => permitted.has(cap))
    and credentials.ambient.members()
      .all(cap => permitted.has(cap) and credentials.inheritable.has(cap))
}

// Checks the latest step of each process, and that no fork is half done.
fn keeps_the_rules(plan: Plan) -> Bool {
  for process, script in plan.scripts {
    steps = Lives.steps(process)
    latest = steps.last() else continue
    now = latest.state.credentials
    if not has_nested_sets(now) { return false }

    for turn in 1..script.events.size {
      child = plan.child_of(script.events[turn].value) else continue
      inherited = Lives.steps(child).first()?.state
      if inherited != steps.get(turn)?.state { return false }
    }

    before = (steps.get(steps.size - 2) else continue).state.credentials
    if not now.bounding.members().all(cap => before.bounding.has(cap)) { return false }
    has_gained = now.permitted.members().any(cap => not before.permitted.has(cap))
    if has_gained and latest.event.action is not :change(:exec(_)) { return false }
  }

  true
}

fn replay_under_watch(plan: Plan) {
  with Lives = LifeTable.new(Frozen.of(plan)) {
    always(() => keeps_the_rules(plan), () => run_threads(plan))
    for process, script in plan.scripts { expect Lives.step_count(process) == script.events.size }
  }
}

test "the rules hold at every moment of a generated replay" (story: Story) {
  replay_under_watch(plan_of_records(story.records()))
}

test "the rules hold at every moment while threads fork and change one process at the same time" {
  plan = plan_of([
    "0 1 1 {root_start}",
    "0 1 2 capset permitted=all effective=all inheritable=kill,bpf",
    "0 1 3 raise ambient kill,bpf",
    "1 1/2 1 fork 10",
    "1 1/3 1 capset permitted=kill,setpcap effective=setpcap inheritable=kill",
    "1 1/4 1 fork 11",
    "1 1/5 1 drop bounding sys_module",
    "1 1/6 1 securebits noroot",
    "1 1/7 1 fork 12",
    "1 10 1 exec /a uid=7",
    "1 11 1 exec /b uid=0",
    "1 11/2 1 fork 13",
    "1 12 1 exec /c uid=0 file_permitted=sys_module,chown",
    "1 13 1 capset permitted=none effective=none inheritable=none",
  ])
  simulate(only: [], () => replay_under_watch(plan))
}

test "a child's ids are from the same moment as its sets, while other threads call setuid" {
  lines: List<Str> = [
    "0 1 1 {root_start} uid=0 euid=0 suid=0",
    "1 1/2 1 fork 10",
    "1 1/3 1 setuid uid=0 euid=33 suid=0",
    "1 1/4 1 fork 11",
    "1 1/5 1 setuid uid=33 euid=33 suid=33",
    "1 1/6 1 fork 12",
  ]
  simulate(only: [], () => {
    births = replay(plan_of(lines))[1..].map(child => {
      born = child.steps[0].state.credentials
      "{born.uids?.text() else "-"} {born.permitted.text()} {born.effective.text()}"
    })

    expect births == ["0,0,0 all all", "0,33,0 all none", "33,33,33 none none"]
    replay_under_watch(plan_of(lines))
  })
}

test "a child has all of a capset's sets or none, while other threads fork" {
  lines: List<Str> = [
    "0 1 1 {root_start}",
    "1 1/2 1 fork 10",
    "1 1/3 1 capset permitted=kill,setpcap effective=setpcap inheritable=bpf bounding=chown,kill",
    "1 1/4 1 fork 11",
    "1 1/5 1 capset permitted=none effective=none inheritable=none bounding=bpf",
    "1 1/6 1 fork 12",
    "1 1/7 1 capset permitted=kill effective=none inheritable=none bounding=chown",
    "1 1/8 1 fork 13",
  ]
  simulate(only: [], () => {
    births = replay(plan_of(lines))[1..].map(child => {
      born = child.steps[0].state.credentials
      [born.permitted, born.effective, born.inheritable, born.bounding]
        .map(set => set.text())
        .join(" ")
    })

    expect births == [
      "all all none all",
      "kill,setpcap setpcap bpf chown,kill",
      "kill,setpcap setpcap bpf chown,kill",
      "kill none none chown",
    ]
    replay_under_watch(plan_of(lines))
  })
}

// What an event left in its process, and what its child began with if it's a fork.
data Outcome { own: Credentials, child: Credentials? }

// The model's host, and the records that it hasn't applied yet.
data Progress { host: Host, left: List<Record> }

// This asks only what the trace records, so it lets events with the same time go in either order.
fn Progress.allows(self, record: Record) -> Bool {
  is_born = record.deed is :start(_) or @host.latest(record.process) is not none
  is_born
    and not @left.any(
      other => other.process == record.process
        and other != record
        and (other.time < record.time
          or (other.tid == record.tid and other.sequence < record.sequence)
          or record.deed is :exit)
    )
}

fn fits(edit progress: Progress, call: Call<Record, Outcome>) -> Bool {
  record = call.request
  if not progress.allows(record) { return false }
  progress.left.retain(other => other != record)
  progress.host.apply(record)

  own = progress.host.latest(record.process)?.model.to_credentials() else return false
  call.result == Outcome { own, child: if record.deed is :fork { own } else { none } }
}

// Takes a thread's turns with random pauses between them, and records each as a call.
fn calls_of(plan: Plan, records: [Record], thread: Thread) -> List<Call<Record, Outcome>> {
  thread.turns.map(turn => {
    event = plan.scripts[thread.process].events[turn]
    concurrency_check.call(records[event.line - 1], Timing { gaps: [0s, 1ms, 20ms] }, _ => {
      take_turn(plan, thread.process, turn) catch _ { panic("nothing cancels the replay") }
      latest = Lives.steps(thread.process).last() else panic("the turn has been taken")
      child = plan.child_of(event.value).map(born => Lives.steps(born)[0].state.credentials)
      Outcome { own: latest.state.credentials, child }
    })
  })
}

test "concurrent threads get the results of some sequential order of the trace" (story: Story) {
  records = story.records()
  plan = plan_of_records(records)
  with Lives = LifeTable.new(Frozen.of(plan)) {
    calls =
      concurrency_check.merge(tasks.map(plan.threads, thread => calls_of(plan, records, thread)))
    expect calls.size == records.size and calls.all(call => call.result is not none)

    first = Progress { host: Host {}, left: records }
    expect concurrency_check.find_violation(first, calls, fits) is none
  }
}
