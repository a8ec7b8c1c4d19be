// The questions that can be asked of a replayed process.
import ./capabilities { CapSet, Capability, no_caps }
import ./credentials { Refusal, SetName }
import ./events { Event, Time }
import ./life { State, Step }

// Returns the state after all of the events up to and including `time`, or none if the process
// wasn't running then.
pub fn state_at(steps: [Step], time: Time) -> State? {
  step = try steps.last_where(step => step.event.time <= time)
  if step.event.action is :exit { none } else { step.state }
}

// The claims use these in place of `holds` and `Credentials.set`, so that a slip in one is found.
pub spec fn is_in_set(step: Step, name: SetName, capability: Capability) -> Bool {
  credentials = step.state.credentials
  match name {
    :permitted => credentials.permitted.has(capability)
    :effective => credentials.effective.has(capability)
    :inheritable => credentials.inheritable.has(capability)
    :bounding => credentials.bounding.has(capability)
    :ambient => credentials.ambient.has(capability)
  }
}

pub spec fn is_held(step: Step, name: SetName, capability: Capability) -> Bool {
  is_in_set(step, name, capability) and step.event.action is not :exit
}

// The steps from `first` to just before `end`. The step at `end`, if there is one, ended the span.
pub data Span { first: Int, end: Int }

spec fn keeps_ids(steps: [Step], span: Span) -> Bool {
  0 <= span.first < span.end <= steps.size and every at in span.first..span.end {
    steps[at].state.credentials.uids == steps[span.first].state.credentials.uids
  }
}

// Returns the spans in which the process has the capability in that set. A new one begins at each
// exec, at each change of ids, and whenever the capability becomes or stops being permitted or
// effective.
pub fn holdings(steps: [Step], name: SetName, capability: Capability) -> List<Span> {
  // Every step at which the process has it is in a span, and no other step is.
  claim every at in 0..steps.size {
    if is_held(steps[at], name, capability) {
      any span in result { span.first <= at < span.end }
    }
  }

  claim every span in result {
    0 <= span.first < span.end <= steps.size
      and every at in span.first..span.end { is_held(steps[at], name, capability) }
  }

  // So the ids of a span's first step are true of all of it.
  claim every span in result { keeps_ids(steps, span) }

  var spans = List<Span>()
  for at, step in steps {
    invariant every span in spans {
      0 <= span.first < span.end <= at
        and every done in span.first..span.end { is_held(steps[done], name, capability) }
    }

    if not holds(step, name, capability) { continue }
    if edit spans.last() is some(open)
        and open.end == at
        and continues(steps[at - 1], step, capability) {
      open.end = at + 1
    } else {
      spans.push(Span { first: at, end: at + 1 })
    }
  }

  spans
}

fn holds(step: Step, name: SetName, capability: Capability) -> Bool {
  step.event.action is not :exit and step.state.credentials.set(name).has(capability)
}

fn continues(before: Step, step: Step, capability: Capability) -> Bool {
  was = before.state.credentials
  now = step.state.credentials
  has_new_program = step.event.action is :change(:exec(_)) and step.refusal is none
  not has_new_program
    and was.uids == now.uids
    and was.permitted.has(capability) == now.permitted.has(capability)
    and was.effective.has(capability) == now.effective.has(capability)
}

// Returns none if it lasts to the end of the trace.
pub fn Span.until(self, steps: [Step]) -> Time? { steps.get(@end)?.event.time }

// A span that ends at `time` counts, since the process may have used it within that clock tick.
pub fn Span.reaches(self, steps: [Step], time: Time) -> Bool {
  until = @until(steps) else return true
  until >= time
}

// Returns what a step added to one set. A birth adds nothing, since there's no set before it.
pub fn gained_at(steps: [Step], at: Int, name: SetName) -> CapSet {
  require 0 <= at < steps.size
  claim every capability: Capability {
    result.has(capability)
      == (at > 0
        and is_in_set(steps[at], name, capability)
        and not is_in_set(steps[at - 1], name, capability))
  }

  if at == 0 { return no_caps }
  steps[at].state.credentials.set(name).without(steps[at - 1].state.credentials.set(name))
}

// Something that the reviewer should know before she trusts an answer.
pub type Doubt =
  | refused(Frozen<Event>, Refusal)
  | unordered(Frozen<Event>, Frozen<Event>)  // a change, and another thread's event at its time
  | new_real_id(Frozen<Event>, was: u32, now: u32)  // On Linux, no exec changes the real id.

pub fn doubts(steps: [Step]) -> List<Doubt> {
  var found = List<Doubt>()

  // A birth and an exit are in order whatever their times, and so are left out.
  ordinary =
    steps[1..].filter_map(step => if step.event.action is :exit { none } else { step.event })
  for tied in ordinary.chunks_by(event => event.time) {
    change = tied.first_where(event => event.action is :change(_)) else continue
    other = tied.first_where(event => event.tid != change.tid) else continue
    found.push(:unordered(change, other))
  }

  for at in 1..steps.size {
    step = steps[at]
    if step.refusal is some(refusal) {
      found.push(:refused(step.event, refusal))
    } else if step.event.action is :change(:exec(exec))
        and steps[at - 1].state.credentials.uids is some(was)
        and exec.uid != was.real {
      found.push(:new_real_id(step.event, was.real, exec.uid))
    }
  }

  found
}
