// The text that each command prints.
import ./capabilities { CapSet, Capability }
import ./credentials { SetName }
import ./events { Event, Time, time_text }
import ./host { Process }
import ./life { Grant, State, Step }
import ./queries { Span }

pub data NoProcess { pid: u32 }
pub data BeforeTrace { time: Time, earliest: Time }

// With no time, this shows the end of the trace.
pub fn show(processes: [Process], at: Time?, pid: u32?) -> Text {
  // An empty answer reads as an all-clear, so it answers just about what the trace saw.
  claim succeeds
    == ((pid is none or any process in processes { process.pid == pid })
      and if at is some(time) {
        any process in processes { process.steps[0].event.time <= time }
      })

  refuse_unseen(processes, at, pid)

  var blocks = List<Text>()
  for process in processes {
    if pid is some(wanted) and process.pid != wanted { continue }
    time = at else process.steps[process.steps.size - 1].event.time
    if queries.state_at(process.steps, time) is some(state) {
      blocks.push(describe(process, state))
    }
  }

  blocks.join("\n")
}

// If the trace saw neither the pid nor the time, this reports the pid.
fn refuse_unseen(processes: [Process], at: Time?, pid: u32?) {
  if pid is some(wanted) and not processes.any(process => process.pid == wanted) {
    fail NoProcess { pid: wanted }
  }

  // No event comes before its process's birth.
  earliest =
    processes.map(process => process.steps[0].event.time).min() else panic("a trace has an event")
  if at is some(time) and time < earliest { fail BeforeTrace { time, earliest } }
}

fn describe(process: Process, state: State) -> Text {
  birth = process.steps[0].event
  origin = if birth.action is :fork(_) { "forked by {birth.pid}" } else { "first seen" }
  var text =
    "process {process.pid} {state.image.program.value}, {origin} {when(birth.time, birth.line)}\n"
  for name in SetName.all {
    text.add(field(name.name, state.credentials.set(name).text()))
  }

  text.add(field("securebits", state.credentials.securebits.text()))
  if state.credentials.uids is some(uids) { text.add(field("uids", uids.text())) }

  permitted = state.credentials.permitted
  if not permitted.is_empty() {
    text.add(field("granted", "{permitted.text()} by {grantor(state.image.grant)}"))
  }

  text
}

fn field(name: Str, value: Str) -> Text { "  {name.pad_end(12)} {value}\n" }

table WhoColumn | heading: Str {
  pid           | "PID"
  uids          | "UIDS"
  from          | "FROM"
  until         | "UNTIL"
  effective     | "EFFECTIVE"
  program       | "PROGRAM"
  granted_by    | "GRANTED BY"
}

pub fn who(processes: [Process], name: SetName, capability: Capability, after: Time?) -> Text {
  has_uids = processes.any(process => process.steps[0].state.credentials.uids is not none)
  columns = WhoColumn.all.filter(column => column != :uids or has_uids)
  var rows = List<List<Text>>()
  for process in processes {
    for span in queries.holdings(process.steps, name, capability) {
      if after is some(time) and not span.reaches(process.steps, time) { continue }
      rows.push(columns.map(column => column.cell(process, span, capability)))
    }
  }

  tabulate(columns.map(column => copy column.heading), rows)
}

fn WhoColumn.cell(self, process: Process, span: Span, capability: Capability) -> Text {
  Step { event, state, .. } = process.steps[span.first]
  match self {
    :pid => "{process.pid}"
    :uids => state.credentials.uids?.text() else "-"
    :from => time_text(event.time)
    :until => span.until(process.steps).map(time => time_text(time)) else "end"
    :effective => if state.credentials.effective.has(capability) { "yes" } else { "no" }
    :program => state.image.program.value
    :granted_by => state.grant_of(capability).map(grant => grantor(grant)) else "-"
  }
}

// What one step added to one of a process's sets.
data Growth { pid: u32, step: read Step, set: SetName, gained: CapSet }

pub fn grew(processes: [Process]) -> Text {
  var growths = processes.flat_map(process => growths_of(process))
  growths.sort_by(growth => growth.step.event.time)
  heading: List<Text> = ["TIME", "PID", "LINE", "EVENT", "PROGRAM", "SET", "GAINED"]
  tabulate(heading, growths.map(growth => growth.row()))
}

fn growths_of(process: Process) -> List<Growth> {
  var growths = List<Growth>()
  for at, step in process.steps {
    for set in SetName.all {
      gained = queries.gained_at(process.steps, at, set)
      if not gained.is_empty() { growths.push(Growth { pid: process.pid, step, set, gained }) }
    }
  }

  growths
}

fn Growth.row(self) -> List<Text> {
  Step { event, state, .. } = @step
  [
    time_text(event.time),
    "{@pid}",
    "{event.line}",
    event.action.word(),
    state.image.program.value,
    @set.name,
    @gained.text(),
  ]
}

// Returns a line for each doubt, in the order of the trace's lines.
pub fn doubt_lines(processes: [Process]) -> List<Text> {
  var found = List<(Int, Text)>()
  for process in processes {
    for doubt in queries.doubts(process.steps) {
      found.push(match doubt {
        :refused(event, refusal) =>
          (event.line, "{subject(event.value)} was ignored, because {refusal.reason}")
        :unordered(change, other) => (
          change.line,
          "{subject(change.value)} has the same time as {subject(other.value)} (line {other.line}), "
            + "so the lower thread id went first",
        )
        :new_real_id(event, was, now) => (
          event.line,
          "{subject(event.value)} has uid {now}, not {was}, so a setuid may be missing",
        )
      })
    }
  }

  found.sorted_by(each => each.0).map(((line, text)) => "line {line}: {text}\n")
}

fn subject(event: Event) -> Text { "the {event.action.word()} by {event.pid}/{event.tid}" }

// A wider cell juts out of its column. Otherwise one long program name, which whoever is under
// review can choose, would pad every row to its size.
const max_aligned_width = 48

// Cells are ASCII. With no rows, there's no heading either.
fn tabulate(take heading: List<Text>, take rows: List<List<Text>>) -> Text {
  if rows.is_empty() { return "" }
  var widths = List.filled(heading.size - 1, 0), text = ""
  rows.insert(0, heading)
  for row in rows {
    for column, edit width in widths {
      if row[column].size <= max_aligned_width { width = max(width, row[column].size) }
    }
  }

  for row in rows {
    for column, width in widths { text.add("{row[column].pad_end(width)}  ") }
    text.add("{row[widths.size]}\n")
  }

  text
}

fn grantor(grant: Grant) -> Text {
  how = match grant.source {
    :start => "start of {grant.program.value}"
    :root => "exec of {grant.program.value} as root"
    :file => "exec of {grant.program.value} with file capabilities"
  }

  "{how} in {grant.pid} {when(grant.time, grant.line)}"
}

fn when(time: Time, line: Int) -> Text { "at {time_text(time)} (line {line})" }
