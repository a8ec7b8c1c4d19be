// These compare the reports on generated traces with what the model's histories say.
import ./events
import ./model { Caps, Model }
import ./plan { Plan }
import ./replay { replay }
import ./samples { plan_of }
import ./secure_bits { SecureBit }
import ./stories { Host, Snapshot, Story, bit_names, host_after, moments, names, seconds, text_of }

fn replayed(story: Story) -> List<Process> {
  replay(Plan.of(events.parse(text_of(story.records()))))
}

fn set_in(model: Model, name: SetName) -> Caps {
  match name {
    :permitted => model.permitted
    :effective => model.effective
    :inheritable => model.inheritable
    :bounding => model.bounding
    :ambient => model.ambient
  }
}

fn expected_block(birth: Snapshot, now: Snapshot) -> Text {
  origin = if birth.record.deed is :fork { "forked by {birth.record.pid}" } else { "first seen" }
  model = now.model
  var text = """
    process {now.pid} {now.program}, {origin} {birth.record.when()}
      permitted    {names(model.permitted)}
      effective    {names(model.effective)}
      inheritable  {names(model.inheritable)}
      bounding     {names(model.bounding)}
      ambient      {names(model.ambient)}
      securebits   {bit_names(SecureBit.all.filter(bit => model.bits.has(bit)))}

    """
  for grantor in now.grantors {
    credited = model.permitted.filter(cap => now.granted_at[cap] == grantor.line)
    if not credited.is_empty() {
      text.add("  granted      {names(credited)} by {grantor.text}\n")
    }
  }

  text
}

fn expected_show(host: Host, at: Int?, pid: Int?) -> Text {
  var blocks = List<Text>()
  for history in host.by_birth() {
    past = history.filter(snapshot => snapshot.record.time <= (at else Int.max_value()))
    now = past.last() else continue
    if now.record.deed is not :exit and (pid is none or pid == now.pid) {
      blocks.push(expected_block(history[0], now))
    }
  }

  blocks.join("\n")
}

test "show agrees with the model" (story: Story) {
  host = host_after(story.records())
  processes = replayed(story)
  expect show(processes, none, none) == expected_show(host, none, none)
  for at in moments(story.records()) {
    expect show(processes, Time.units(at), none) == expected_show(host, at, none)
  }

  // No story uses pid 1.
  for pid in Set.of(host.by_birth().map(history => history[0].pid) + [1]) {
    expect show(processes, none, u32(pid)) == expected_show(host, none, pid)
    for at in moments(story.records()) {
      expect show(processes, Time.units(at), u32(pid)) == expected_show(host, at, pid)
    }
  }
}

fn granted_lines(report: Str) -> List<Text> {
  report.lines().filter_map(line => line.strip_prefix("  granted").map(rest => copy rest.trim()))
}

test "show credits each permitted capability once, and nothing else" {
  processes = replay(plan_of([
    "0 1 1 root",
    "1 1 2 capset permitted=all effective=all inheritable=kill,bpf",
    "2 1 3 raise ambient kill,bpf",
    "3 1 4 drop bounding all,-chown",
    "4 1 5 exec /a uid=7",
    "5 1 6 exec /b uid=0",
    "6 1 7 capset permitted=kill effective=none inheritable=kill",
  ]))
  expect granted_lines(show(processes, 4, none))
    == ["kill,bpf by start of /init in 1 at 0 (line 1)"]
  expect granted_lines(show(processes, 5, none))
    == ["chown,kill,bpf by exec of /b as root in 1 at 5 (line 6)"]
  expect granted_lines(show(processes, 6, none))
    == ["kill by exec of /b as root in 1 at 5 (line 6)"]
}

test "show finds whichever process had the pid at that time" {
  processes = replay(plan_of(["0 1 1 root", "1 1 2 fork 2", "2 2 1 exit", "3 1 3 fork 2"]))
  expect show(processes, 1, 2).starts_with("process 2 /init, forked by 1 at 1 (line 2)\n")
  expect show(processes, 2, 2) == ""
  expect show(processes, 3, 2).starts_with("process 2 /init, forked by 1 at 3 (line 4)\n")
  expect show(processes, none, 2) == show(processes, 3, 2)
}

// A table's rows without its heading, each as its first columns and its last word.
fn rows_of(report: Str, columns: Int) -> List<Text> {
  rows = report.lines().map(line => line.words().list()).filter(words => not words.has("PID"))
  rows.map(words => "{words[..columns].join(" ")} {words[words.size - 1]}").sorted()
}

// What `who` would say of this moment, after the times.
fn holding_in(snapshot: Snapshot, name: SetName) -> Text? {
  model = snapshot.model
  if snapshot.record.deed is :exit or not set_in(model, name).has(:sys_module) { return none }
  effective = if model.effective.has(:sys_module) { "yes" } else { "no" }
  grant = if model.permitted.has(:sys_module) { "{snapshot.granted_at[:sys_module]})" } else { "-" }
  "{effective} {snapshot.program} {grant}"
}

fn expected_who(host: Host, name: SetName, after: Int) -> List<Text> {
  var expected = List<Text>()
  for _, history in host.histories {
    for at, snapshot in history {
      holding = holding_in(snapshot, name) else continue
      if at > 0 and holding_in(history[at - 1], name) == holding { continue }
      lost = history[at..].first_where(later => holding_in(later, name) != holding)?.record.time
      if lost is some(time) and time < after { continue }
      until = lost.map(time => seconds(time)) else "end"
      expected.push("{snapshot.pid} {seconds(snapshot.record.time)} {until} {holding}")
    }
  }

  expected.sorted()
}

test "who agrees with the model" (story: Story, name: SetName) {
  host = host_after(story.records())
  processes = replayed(story)
  for after in moments(story.records()) {
    report = who(processes, name, :sys_module, Time.units(after))
    expect rows_of(report, 5) == expected_who(host, name, after)
  }
}

test "grew agrees with the model" (story: Story) {
  var expected = List<Text>()
  for _, history in host_after(story.records()).histories {
    for at in 1..history.size {
      Snapshot { record, pid, model, .. } = history[at]
      for name in SetName.all {
        gained = set_in(model, name).difference(set_in(history[at - 1].model, name))
        if not gained.is_empty() {
          expected.push("{seconds(record.time)} {pid} {record.line} {names(gained)}")
        }
      }
    }
  }

  report = grew(replayed(story))
  expect rows_of(report, 3) == expected.sorted()
  expect report.lines().filter_map(line => Time.read(line.cut(' ').0)).is_sorted()
}

test "one long cell doesn't widen the other rows" {
  long = "x".repeat(4096)
  expect tabulate(["A", "B"], [[long, "1"], ["abc", "2"]]) == "A    B\n{long}  1\nabc  2\n"
}
