import ./events
import ./samples { plan_of }
import ./stories { Record, Story, host_after, text_of }

// What each process's bounding set ends as.
fn final_bounding(lines: [Str]) -> List<Text> {
  replay(plan_of(lines)).map(process => {
    last = process.steps.last() else panic("every process is born")
    "{process.pid} {last.state.credentials.bounding.text()}"
  })
}

test "a child has the drops that other threads made before its fork, and no later ones" {
  lines: List<Str> = [
    "5 3 1 drop bounding chown",
    "6 3 2 fork 4",
    "4 1/8 2 fork 3",
    "2 1/8 1 fork 2",
    "3 1/9 2 drop bounding bpf",
    "1 1/9 1 drop bounding kill",
    "5 1/9 3 drop bounding mknod",
    "0 1 1 root",
  ]
  simulate(only: [], () => {
    expect final_bounding(lines) == [
      "1 all,-kill,-mknod,-bpf",
      "2 all,-kill",
      "3 all,-chown,-kill,-bpf",
      "4 all,-chown,-kill,-bpf",
    ]
  })
}

test "an empty trace has no processes" { expect final_bounding([]) == [] }

fn plan_for(records: [Record]) -> Plan { Plan.of(events.parse(text_of(records))) }

test "every step of every process agrees with the model" (story: Story) {
  records = story.records()
  processes = replay(plan_for(records))
  host = host_after(records)
  expect processes.size == host.histories.size

  for _, history in host.histories {
    process = processes.first_where(each => each.steps[0].event.line == history[0].record.line)
      else panic("a process is missing")
    expect Int(process.pid) == history[0].pid
    expect process.steps.map(step => step.event.line) == history.map(each => each.record.line)

    for at, step in process.steps {
      expected = history[at]
      expect step.state.credentials == expected.model.real()
      expect step.state.image.program == expected.program
      expect (step.refusal is not none) == expected.is_refused
      for cap in expected.model.permitted {
        expect step.state.grant_of(cap)?.event.line == expected.granted_at.get(cap)
      }
    }
  }
}
