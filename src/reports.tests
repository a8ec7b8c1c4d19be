// These compare the reports on generated traces with what the model's histories say.
import ./events
import ./model { Caps, Model }
import ./plan { Plan }
import ./replay { replay }
import ./stories { Host, Snapshot, Story, host_after, moments, names, seconds, text_of }

fn replayed(story: Story) -> List<Process> {
  replay(Plan.of(events.parse(text_of(story.records()))))
}

fn set_in(model: Model, name: SetName) -> Caps {
  match name {
    :permitted => model.permitted
    :effective => model.effective
    :inheritable => model.inheritable
    :bounding => model.bounding
    :ambient => model.ambient
  }
}

// A table's rows without its heading, each as its first columns and its last word.
fn rows_of(report: Str, columns: Int) -> List<Text> {
  rows = report.lines().map(line => line.words().list()).filter(words => not words.has("PID"))
  rows.map(words => "{words[..columns].join(" ")} {words[words.size - 1]}").sorted()
}

// What `who` would say of this moment, after the times.
fn holding_in(snapshot: Snapshot, name: SetName) -> Text? {
  model = snapshot.model
  if snapshot.record.deed is :exit or not set_in(model, name).has(:sys_module) { return none }
  effective = if model.effective.has(:sys_module) { "yes" } else { "no" }
  grant = if model.permitted.has(:sys_module) { "{snapshot.granted_at[:sys_module]})" } else { "-" }
  "{effective} {snapshot.program} {grant}"
}

fn expected_who(host: Host, name: SetName, after: Int) -> List<Text> {
  var expected = List<Text>()
  for _, history in host.histories {
    for at, snapshot in history {
      holding = holding_in(snapshot, name) else continue
      if at > 0 and holding_in(history[at - 1], name) == holding { continue }
      lost = history[at..].first_where(later => holding_in(later, name) != holding)?.record.time
      if lost is some(time) and time < after { continue }
      until = lost.map(time => seconds(time)) else "end"
      expected.push("{snapshot.pid} {seconds(snapshot.record.time)} {until} {holding}")
    }
  }

  expected.sorted()
}

test "who agrees with the model" (story: Story, name: SetName) {
  host = host_after(story.records())
  processes = replayed(story)
  for after in moments(story.records()) {
    report = who(processes, name, :sys_module, Time.units(after))
    expect rows_of(report, 5) == expected_who(host, name, after)
  }
}

test "grew agrees with the model" (story: Story) {
  var expected = List<Text>()
  for _, history in host_after(story.records()).histories {
    for at in 1..history.size {
      Snapshot { record, pid, model, .. } = history[at]
      for name in SetName.all {
        gained = set_in(model, name).difference(set_in(history[at - 1].model, name))
        if not gained.is_empty() {
          expected.push("{seconds(record.time)} {pid} {record.line} {names(gained)}")
        }
      }
    }
  }

  report = grew(replayed(story))
  expect rows_of(report, 3) == expected.sorted()
  expect report.lines().filter_map(line => Time.read(line.cut(' ').0)).is_sorted()
}

test "one long cell doesn't widen the other rows" {
  long = "x".repeat(4096)
  expect tabulate(["A", "B"], [[long, "1"], ["abc", "2"]]) == "A    B\n{long}  1\nabc  2\n"
}
