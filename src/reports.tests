// These compare the reports on generated traces with what the model's histories say.
import ./model { Caps, Model }
import ./replay { replay }
import ./samples { plan_of, plan_of_records, root_start }
import ./secure_bits { SecureBit }
import ./stories { Host, Record, Snapshot, Story, bit_names, host_after, moments, names, seconds }

fn replayed(story: Story) -> List<Process> { replay(plan_of_records(story.records())) }

fn set_in(model: Model, name: SetName) -> Caps {
  match name {
    :permitted => model.permitted
    :effective => model.effective
    :inheritable => model.inheritable
    :bounding => model.bounding
    :ambient => model.ambient
  }
}

fn expected_block(birth: Snapshot, now: Snapshot) -> Text {
  origin = if birth.record.deed is :fork { "forked by {birth.record.pid}" } else { "first seen" }
  model = now.model
  var text = """
    process {now.pid} {now.program}, {origin} {birth.record.when()}
      permitted    {names(model.permitted)}
      effective    {names(model.effective)}
      inheritable  {names(model.inheritable)}
      bounding     {names(model.bounding)}
      ambient      {names(model.ambient)}
      securebits   {bit_names(SecureBit.all.filter(bit => model.bits.has(bit)))}

    """
  if model.users is some(users) { text.add("  uids         {users.listed()}\n") }
  for grantor in now.grantors {
    credited = model.permitted.filter(cap => now.granted_at[cap] == grantor.line)
    if not credited.is_empty() {
      text.add("  granted      {names(credited)} by {grantor.text}\n")
    }
  }

  text
}

fn expected_show(host: Host, at: Int?, pid: Int?) -> Text {
  snapshots = host.by_birth().flat_map(history => history)
  if pid is some(wanted) and snapshots.all(each => each.pid != wanted) { return "no process" }
  if at is some(time) and snapshots.all(each => each.record.time > time) { return "too early" }

  var blocks = List<Text>()
  for history in host.by_birth() {
    past = history.filter(snapshot => snapshot.record.time <= (at else Int.max_value()))
    now = past.last() else continue
    if now.record.deed is not :exit and (pid is none or pid == now.pid) {
      blocks.push(expected_block(history[0], now))
    }
  }

  blocks.join("\n")
}

fn show_or_refusal(processes: [Process], at: Time?, pid: u32?) -> Text {
  show(processes, at, pid) catch e {
    match e {
      NoProcess(_) => "no process"
      BeforeTrace(_) => "too early"
    }
  }
}

test "show agrees with the model" (story: Story) {
  host = host_after(story.records())
  processes = replayed(story)
  expect show(processes, none, none) == expected_show(host, none, none)
  for at in moments(story.records()) {
    expect show_or_refusal(processes, Time.units(at), none) == expected_show(host, at, none)
  }

  // No story uses pid 1.
  for pid in Set.of(host.by_birth().map(history => history[0].pid) + [1]) {
    expect show_or_refusal(processes, none, u32(pid)) == expected_show(host, none, pid)
    for at in moments(story.records()) {
      expect show_or_refusal(processes, Time.units(at), u32(pid)) == expected_show(host, at, pid)
    }
  }
}

fn granted_lines(report: Str) -> List<Text> {
  report.lines().filter_map(line => line.strip_prefix("  granted").map(rest => copy rest.trim()))
}

test "show credits each permitted capability once, and nothing else" {
  processes = replay(plan_of([
    "0 1 1 {root_start}",
    "1 1 2 capset permitted=all effective=all inheritable=kill,bpf",
    "2 1 3 raise ambient kill,bpf",
    "3 1 4 drop bounding all,-chown",
    "4 1 5 exec /a uid=7",
    "5 1 6 exec /b uid=0",
    "6 1 7 capset permitted=kill effective=none inheritable=kill",
  ]))
  expect granted_lines(show(processes, 4, none))
    == ["kill,bpf by start of /init in 1 at 0 (line 1)"]
  expect granted_lines(show(processes, 5, none))
    == ["chown,kill,bpf by exec of /b as root in 1 at 5 (line 6)"]
  expect granted_lines(show(processes, 6, none))
    == ["kill by exec of /b as root in 1 at 5 (line 6)"]
}

test "show gives the ids that a start gave, a fork copied or an exec set" {
  processes = replay(plan_of([
    "0 1 1 {root_start} uid=1 euid=2 suid=3",
    "1 1 2 fork 2",
    "2 1 3 exec /a uid=1 euid=4294967294",
    "0 3 1 {root_start}",
    "1 3 2 exec /a uid=1",
  ]))
  expect show(processes, none, 2).contains("  securebits   none\n  uids         1,2,3\n  granted ")
  expect show(processes, none, 1).contains("  uids         1,4294967294,4294967294\n")
  expect not show(processes, none, 3).contains("uids")
}

test "show finds whichever process had the pid at that time" {
  processes = replay(plan_of(["0 1 1 {root_start}", "1 1 2 fork 2", "2 2 1 exit", "3 1 3 fork 2"]))
  expect show(processes, 1, 2).starts_with("process 2 /init, forked by 1 at 1 (line 2)\n")
  expect show(processes, 2, 2) == ""
  expect show(processes, 3, 2).starts_with("process 2 /init, forked by 1 at 3 (line 4)\n")
  expect show(processes, none, 2) == show(processes, 3, 2)
}

// A table's rows without its heading, each with one space between its words.
fn rows_of(report: Str) -> List<Text> {
  report.lines().map(line => line.words().list().join(" ")).filter(row => not row.contains("PID"))
}

// What `who` would say of this moment, after the times.
fn holding_in(snapshot: Snapshot, name: SetName, cap: Capability) -> Text? {
  model = snapshot.model
  if snapshot.record.deed is :exit or not set_in(model, name).has(cap) { return none }
  effective = if model.effective.has(cap) { "yes" } else { "no" }
  if not model.permitted.has(cap) { return "{effective} {snapshot.program} -" }
  credited = snapshot.grantors.first_where(each => each.line == snapshot.granted_at[cap])
    else panic("the line is a start or an exec")
  "{effective} {snapshot.program} {credited.text}"
}

fn expected_who(host: Host, name: SetName, cap: Capability, after: Int?) -> List<Text> {
  gives_ids = host.by_birth()
    .any(history => history[0].record.deed is :start(seed) and seed.users is not none)
  var expected = List<Text>()
  for history in host.by_birth() {
    holdings = history.map(snapshot => (snapshot.model.users, holding_in(snapshot, name, cap)))
    for at, snapshot in history {
      (users, some(holding)) = holdings[at] else continue
      if at > 0 and holdings[at - 1] == holdings[at] { continue }
      lost = holdings[at..]
        .find_where(later => later != holdings[at])
        .map(ahead => history[at + ahead].record.time)
      if lost is some(time) and after is some(limit) and time < limit { continue }
      until = lost.map(time => seconds(time)) else "end"
      uids = if gives_ids { " {users?.listed() else "-"}" } else { "" }
      expected.push("{snapshot.pid}{uids} {seconds(snapshot.record.time)} {until} {holding}")
    }
  }

  expected
}

test "who agrees with the model" (story: Story) {
  host = host_after(story.records())
  processes = replayed(story)
  for name in SetName.all {
    for cap in [Capability.setpcap, :net_raw, :sys_module] {
      expect rows_of(who(processes, name, cap, none)) == expected_who(host, name, cap, none)
    }

    for after in moments(story.records()) {
      expect rows_of(who(processes, name, :sys_module, Time.units(after)))
        == expected_who(host, name, :sys_module, after)
    }
  }
}

test "who begins a new row when a program execs itself" {
  processes = replay(plan_of(["0 1 1 {root_start}", "1 1 2 exec /a uid=0", "2 1 3 exec /a uid=0"]))
  expect rows_of(who(processes, :permitted, :checkpoint_restore, none)) == [
    "1 0 1 yes /init start of /init in 1 at 0 (line 1)",
    "1 1 2 yes /a exec of /a as root in 1 at 1 (line 2)",
    "1 2 end yes /a exec of /a as root in 1 at 2 (line 3)",
  ]
}

test "who has a column of ids if any start gives them, even one that has no row" {
  processes =
    replay(plan_of(["0 1 1 {root_start} uid=0 euid=0 suid=0", "1 1 2 exit", "2 2 1 {root_start}"]))
  expect who(processes, :permitted, :kill, 2) == """
    PID  UIDS  FROM  UNTIL  EFFECTIVE  PROGRAM  GRANTED BY
    2    -     2     end    yes        /init    start of /init in 2 at 2 (line 3)

    """
}

test "grew agrees with the model" (story: Story) {
  var expected = List<(Int, Text)>()
  for history in host_after(story.records()).by_birth() {
    for at in 1..history.size {
      Snapshot { record, pid, model, program, .. } = history[at]
      step = "{seconds(record.time)} {pid} {record.line} {record.word()} {program}"
      for name in SetName.all {
        gained = set_in(model, name).difference(set_in(history[at - 1].model, name))
        if not gained.is_empty() {
          expected.push((record.time, "{step} {name.name} {names(gained)}"))
        }
      }
    }
  }

  expect rows_of(grew(replayed(story))) == expected.sorted_by(row => row.0).map(row => row.1)
}

test "grew orders steps that are a nanosecond apart" {
  processes = replay(plan_of([
    "0 1 1 {root_start}",
    "0 2 1 {root_start}",
    "1799999999.123456789 1 2 capset permitted=all effective=all inheritable=kill",
    "1799999999.123456788 2 2 capset permitted=all effective=all inheritable=bpf",
  ]))
  expect rows_of(grew(processes)) == [
    "1799999999.123456788 2 4 capset /init inheritable bpf",
    "1799999999.123456789 1 3 capset /init inheritable kill",
  ]
}

fn Record.subject(self) -> Text { "the {@word()} by {@pid}/{@tid}" }

// The tie that the history's record at `at` is the first change in, if there is one.
fn tie_at(history: [Snapshot], at: Int) -> Text? {
  change = history[at].record
  if change.deed is not :ask(_) { return none }
  tied = history[1..].map(snapshot => snapshot.record).filter(each => each.time == change.time)
  if tied.first_where(each => each.deed is :ask(_)) != change { return none }
  other = try tied.first_where(each => each.tid != change.tid and each.deed is not :exit)
  "{change.subject()} has the same time as {other.subject()} (line {other.line}), "
    + "so the lower thread id went first"
}

// The model says which events are refused. It gives no reasons, so those come from the program.
fn refusal_at(history: [Snapshot], at: Int) -> Text? {
  Snapshot { record, model, is_refused, .. } = history[at]
  if not is_refused { return none }
  :ask(request) = record.deed else panic("only a change is refused")
  _ = model.to_credentials().after(request.to_change()) catch refusal {
    return "{record.subject()} was ignored, because {refusal.reason}"
  }

  panic("the model refuses it")
}

fn missing_setuid_at(history: [Snapshot], at: Int) -> Text? {
  record = history[at].record
  was = (try history[at - 1].model.users).real
  now = (try history[at].model.users).real
  if record.deed is not :ask(:exec(_)) or now == was { return none }
  "{record.subject()} has uid {now.id}, not {was.id}, so a setuid may be missing"
}

test "check agrees with the model" (story: Story) {
  var expected = List<(Int, Text)>()
  for _, history in host_after(story.records()).histories {
    for at in 1..history.size {
      line = history[at].record.line
      for found in [tie_at(history, at), refusal_at(history, at), missing_setuid_at(history, at)] {
        if found is some(doubt) { expected.push((line, "line {line}: {doubt}\n")) }
      }
    }
  }

  expect doubt_lines(replayed(story)) == expected.sorted_by(each => each.0).map(each => each.1)
}

// The trace doesn't say that a lower id went first, so an answer that rests on that needs a doubt.
test "if check finds no tie, no answer depends on the threads' ids" (story: Story) {
  processes = replayed(story)
  if doubt_lines(processes).any(doubt => doubt.contains("has the same time")) { return }

  flipped =
    replay(plan_of_records(story.records().map(each => Record { ..each, tid: 9 - each.tid })))
  expect grew(flipped) == grew(processes)
  for name in SetName.all {
    expect who(flipped, name, :sys_module, none) == who(processes, name, :sys_module, none)
  }

  for at in moments(story.records()) {
    expect show_or_refusal(flipped, Time.units(at), none)
      == show_or_refusal(processes, Time.units(at), none)
  }
}

test "check lists each of a process's ties once, and not times that are only close" {
  processes = replay(plan_of([
    "0 1 1 {root_start}",
    "1799999999.123456781 1/2 1 drop bounding kill",
    "1799999999.123456781 1/3 1 drop bounding bpf",
    "1799999999.123456781 1/4 1 drop bounding chown",
    "1799999999.123456782 1/2 2 drop bounding mknod",
    "1799999999.123456783 1/3 2 fork 5",
    "1799999999.123456784 1/3 3 drop bounding lease",
    "1799999999.123456784 1/2 3 fork 6",
  ]))
  expect doubt_lines(processes).map(doubt => copy doubt.cut(',').0) == [
    "line 2: the drop by 1/2 has the same time as the drop by 1/3 (line 3)",
    "line 7: the drop by 1/3 has the same time as the fork by 1/2 (line 8)",
  ]
}

test "one long cell doesn't widen the other rows" {
  long = "x".repeat(4096)
  expect tabulate(["A", "B"], [[long, "1"], ["abc", "2"]]) == "A    B\n{long}  1\nabc  2\n"
}
