// The history of one process: its state after each of its events.
import ./capabilities { CapSet, Capability, operations_match_membership, within_is_transitive }
import ./credentials { Credentials, Exec, Refusal }
import ./events { Event, Time }

pub type Source = start | root | file

// The start or exec that gave a process its permitted set. It may be an ancestor's. Every exec that
// carries a Grant copies it, so the program's name, which may be long, is shared.
pub data Grant {
  capabilities: CapSet,
  source: Source,
  program: Frozen<Text>,
  pid: u32,
  time: Time,
  line: Int,
}

fn Grant.new(capabilities: CapSet, source: Source, program: Frozen<Text>, event: Event) -> Grant {
  Grant { capabilities, source, program, pid: event.pid, time: event.time, line: event.line }
}

// What the latest exec left.
pub data Image { program: Frozen<Text>, grant: Grant }

// All that a fork hands to the child.
pub type State { pub readonly credentials: Credentials, pub readonly image: Frozen<Image> }
  // One start or exec granted all that's permitted, and so has all of the credit.
  claim @credentials.permitted.is_within(@image.grant.capabilities)

pub fn State.at_start(event: Frozen<Event>, name: Str, credentials: Credentials) -> State {
  program = Frozen.of(copy name)
  grant = Grant(credentials.permitted, :start, program, event.value)
  State { credentials, image: Frozen.of(Image { program, grant }) }
}

// Returns none if the capability isn't permitted.
pub fn State.grant_of(self, capability: Capability) -> read Grant? {
  if @credentials.permitted.has(capability) { @image.grant } else { none }
}

fn State.after(self, event: Frozen<Event>) -> State fails Refusal {
  :change(change) = event.action else return self
  credentials = @credentials.after(change)
  image = if change is :exec(exec) { Frozen.of(@image_after(event.value, exec)) } else { @image }
  prove credentials.permitted.is_within(image.grant.capabilities) by {
    if change is :exec(exec) { @credentials.exec_rules(exec) }
    within_is_transitive(credentials.permitted, @credentials.permitted, @image.grant.capabilities)
  }

  State { credentials, image }
}

// An exec that grants anything either clears the ambient set or grants all of it, so it takes all
// of the credit. After any other, just the ambient set is permitted, and keeps its earlier grant.
fn State.image_after(self, event: Event, exec: Exec) -> Image {
  claim result.program.value == exec.program
  claim if @credentials.granted_by(exec).is_empty() {
    result.grant == @image.grant
  } else {
    result.grant.capabilities == @credentials.granted_by(exec) and result.grant.line == event.line
  }

  program = Frozen.of(exec.program)
  granted = @credentials.granted_by(exec)
  if granted.is_empty() { return Image { program, grant: @image.grant } }

  source: Source = if @credentials.runs_as_root(exec) { :root } else { :file }
  Image { program, grant: Grant(granted, source, program, event) }
}

pub data Step { event: Frozen<Event>, state: State, refusal: Refusal? = none }

// Whether the step records just what its event's rule makes of the state before it.
pub spec fn Step.follows(self, before: State) -> Bool {
  :change(change) = @event.action else return @refusal is none and @state == before
  credentials = before.credentials.after(change) catch refusal {
    return @refusal == refusal and @state == before
  }

  @refusal is none
    and @state.credentials == credentials
    and if change is :exec(exec) {
      @state.image.program.value == exec.program
    } else {
      @state.image == before.image
    }
}

// It has no steps until the process is born.
pub type Life { pub readonly steps: List<Step> = [] }
  // Each step after the birth is what its event's rule gives.
  claim every at in 1..@steps.size { @steps[at].follows(@steps[at - 1].state) }

  // Whatever has left the bounding set stays out of it.
  claim every later in 0..@steps.size {
    every earlier in 0..later {
      @steps[later].state.credentials.bounding.is_within(@steps[earlier].state.credentials.bounding)
    }
  }

pub fn Life.new() -> Life { Life {} }

pub fn Life.state(self) -> State { @steps[@steps.size - 1].state }

pub fn Life.begin(edit self, event: Frozen<Event>, state: State) {
  require @steps.is_empty()
  claim @steps.size == 1 and @steps[0] == Step { event, state }

  @steps.push(Step { event, state })
}

// An event that the kernel would have refused is recorded too, and changes nothing.
pub fn Life.apply(edit self, event: Frozen<Event>) {
  require not @steps.is_empty()

  // It adds one step, and never rewrites the history.
  claim @steps.size == old @steps.size + 1 and @steps[old @steps.size].event == event
  claim every at in 0..old @steps.size { @steps[at] == (old @steps)[at] }

  before = @state()
  spec latest_bounding = before.credentials.bounding
  step = Step { event, state: before.after(event) } catch refusal {
    Step { event, state: before, refusal }
  }

  // The set is within the one before it, and so within every earlier one.
  prove every earlier in @steps {
    step.state.credentials.bounding.is_within(earlier.state.credentials.bounding)
  } by {
    within_is_transitive(
      step.state.credentials.bounding, latest_bounding, earlier.state.credentials.bounding,
    )
  }

  @steps.push(step)
}

// Whether that step is a drop of the capability from the bounding set, which had to take effect, or
// a capset that was allowed and left it out of that set.
pub spec fn Life.drops(self, at: Int, capability: Capability) -> Bool {
  0 < at < @steps.size and match @steps[at].event.action {
    :change(:drop_bounding(dropped)) => dropped.has(capability)
      and (@steps[at].refusal is none or @steps[at - 1].state.credentials.effective.has(:setpcap))
    :change(:capset(wanted)) =>
      wanted.bounding is some(kept) and not kept.has(capability) and @steps[at].refusal is none
    else => false
  }
}

pub proof fn drop_stays_dropped(life: Life, at: Int, later: Int, capability: Capability) {
  require life.drops(at, capability) and at <= later < life.steps.size
  claim not life.steps[later].state.credentials.bounding.has(capability)

  before = life.steps[at - 1].state.credentials.bounding
  after = life.steps[at].state.credentials.bounding

  // The step follows its event's rule, and each later set is within this one.
  if life.steps[at].event.action is :change(:drop_bounding(dropped)) {
    prove after == before.without(dropped)
    operations_match_membership(before, dropped, capability)
  }

  operations_match_membership(life.steps[later].state.credentials.bounding, after, capability)
}
