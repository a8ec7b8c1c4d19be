// The history of one process: its state after each of its events.
import ./capabilities { CapSet, Capability, operations_match_membership, within_is_transitive }
import ./credentials { Credentials, Exec, Refusal }
import ./events { Event }

pub type Source = start | root | file

// An event that put capabilities in a permitted set. It may be an ancestor's. Every exec that
// carries a Grant copies it, so it mustn't own anything as long as a program's name.
pub data Grant { capabilities: CapSet, source: Source, event: Frozen<Event> }

pub fn Grant.program(self) -> Str {
  match @event.action {
    :start(program, _) => program
    :change(:exec(exec)) => exec.program
    else => panic("only a start or an exec grants anything")
  }
}

// What the latest exec left. Its grants go from the latest to the earliest.
pub data Image { program: Text, grants: List<Grant> }

// All that a fork hands to the child.
pub type State { pub readonly credentials: Credentials, pub readonly image: Frozen<Image> }
  // Each permitted capability is credited to just one start or exec.
  claim every capability: Capability {
    if @credentials.permitted.has(capability) { credits(@image.grants, capability) == 1 }
  }

spec fn credits(grants: [Grant], capability: Capability) -> Int {
  grants.count(grant => grant.capabilities.has(capability))
}

pub fn State.at_start(event: Frozen<Event>, program: Str, credentials: Credentials) -> State {
  grant = Grant { capabilities: credentials.permitted, source: :start, event }
  State { credentials, image: Frozen.of(Image { program, grants: [grant] }) }
}

// Returns none if the capability isn't permitted.
pub fn State.grant_of(self, capability: Capability) -> read Grant? {
  if not @credentials.permitted.has(capability) { return none }
  @image.grants.first_where(grant => grant.capabilities.has(capability))
    else panic("whatever is permitted has been granted")
}

fn State.after(self, event: Frozen<Event>) -> State fails Refusal {
  :change(change) = event.action else return self
  credentials = @credentials.after(change)
  image = if change is :exec(exec) {
    Frozen.of(@image_after(event, exec, credentials.ambient))
  } else {
    @image
  }

  prove every capability: Capability {
    if credentials.permitted.has(capability) { credits(image.grants, capability) == 1 }
  } by {
    if change is :exec(exec) {
      operations_match_membership(@credentials.granted_by(exec), credentials.ambient, capability)
    } else {
      // Any other change keeps the grants, and can only shrink the permitted set.
      operations_match_membership(credentials.permitted, @credentials.permitted, capability)
    }
  }

  State { credentials, image }
}

// What the exec doesn't grant itself is carried by the ambient set, and keeps its earlier grant.
fn State.image_after(self, event: Frozen<Event>, exec: Exec, ambient: CapSet) -> Image {
  proved require ambient.is_within(@credentials.permitted)
  claim result.program == exec.program
  claim every capability: Capability {
    credits(result.grants, capability)
      == Int(@credentials.granted_by(exec).has(capability) or ambient.has(capability))
  }

  granted = @credentials.granted_by(exec)
  source: Source = if @credentials.runs_as_root(exec) { :root } else { :file }
  var grants: List<Grant> = [Grant { capabilities: granted, source, event }]
  for at, earlier in @image.grants {
    invariant every capability: Capability {
      credits(grants, capability)
        == if granted.has(capability) {
          1
        } else if ambient.has(capability) {
          credits(@image.grants[..at], capability)
        } else {
          0
        }
    }

    carried = earlier.capabilities.intersection(ambient).without(granted)
    prove every capability: Capability {
      carried.has(capability)
        == (earlier.capabilities.has(capability)
          and ambient.has(capability)
          and not granted.has(capability))
    }

    prove every capability: Capability {
      if carried.is_empty() { not carried.has(capability) }
    }

    if not carried.is_empty() { grants.push(Grant { ..earlier, capabilities: carried }) }
  }

  prove every capability: Capability {
    if ambient.has(capability) { @credentials.permitted.has(capability) }
  }

  Image { program: exec.program, grants }
}

pub data Step { event: Frozen<Event>, state: State, refusal: Refusal? = none }

// Whether the step records just what its event's rule makes of the state before it.
pub spec fn Step.follows(self, before: State) -> Bool {
  :change(change) = @event.action else return @refusal is none and @state == before
  credentials = before.credentials.after(change) catch refusal {
    return @refusal == refusal and @state == before
  }

  @refusal is none
    and @state.credentials == credentials
    and if change is :exec(exec) {
      @state.image.program == exec.program
    } else {
      @state.image == before.image
    }
}

// It has no steps until the process is born.
pub type Life { pub readonly steps: List<Step> = [] }
  // Each step after the birth is what its event's rule gives.
  claim every at in 1..@steps.size { @steps[at].follows(@steps[at - 1].state) }

  // Whatever has left the bounding set stays out of it.
  claim every later in 0..@steps.size {
    every earlier in 0..later {
      @steps[later].state.credentials.bounding.is_within(@steps[earlier].state.credentials.bounding)
    }
  }

pub fn Life.new() -> Life { Life {} }

pub fn Life.state(self) -> State { @steps[@steps.size - 1].state }

pub fn Life.begin(edit self, event: Frozen<Event>, state: State) {
  require @steps.is_empty()
  claim @steps.size == 1 and @steps[0] == Step { event, state }

  @steps.push(Step { event, state })
}

// An event that the kernel would have refused is recorded too, and changes nothing.
pub fn Life.apply(edit self, event: Frozen<Event>) {
  require not @steps.is_empty()

  // It adds one step, and never rewrites the history.
  claim @steps.size == old @steps.size + 1 and @steps[old @steps.size].event == event
  claim every at in 0..old @steps.size { @steps[at] == (old @steps)[at] }

  claim if event.action is not :change(:exec(_)) {
    @state().credentials.permitted.is_within((old self).state().credentials.permitted)
  }

  before = @state()
  spec latest_bounding = before.credentials.bounding
  step = Step { event, state: before.after(event) } catch refusal {
    Step { event, state: before, refusal }
  }

  // The set is within the one before it, and so within every earlier one.
  prove every earlier in @steps {
    step.state.credentials.bounding.is_within(earlier.state.credentials.bounding)
  } by {
    within_is_transitive(
      step.state.credentials.bounding, latest_bounding, earlier.state.credentials.bounding,
    )
  }

  @steps.push(step)
}

// Whether that step is a drop of the capability from the bounding set, which had to take effect, or
// a capset that was allowed and left it out of that set.
pub spec fn Life.drops(self, at: Int, capability: Capability) -> Bool {
  0 < at < @steps.size and match @steps[at].event.action {
    :change(:drop_bounding(dropped)) => dropped.has(capability)
      and (@steps[at].refusal is none or @steps[at - 1].state.credentials.effective.has(:setpcap))
    :change(:capset(wanted)) =>
      wanted.bounding is some(kept) and not kept.has(capability) and @steps[at].refusal is none
    else => false
  }
}

pub proof fn drop_stays_dropped(life: Life, at: Int, later: Int, capability: Capability) {
  require life.drops(at, capability) and at <= later < life.steps.size
  claim not life.steps[later].state.credentials.bounding.has(capability)

  before = life.steps[at - 1].state.credentials.bounding
  after = life.steps[at].state.credentials.bounding

  // The step follows its event's rule, and each later set is within this one.
  if life.steps[at].event.action is :change(:drop_bounding(dropped)) {
    prove after == before.without(dropped)
    operations_match_membership(before, dropped, capability)
  }

  operations_match_membership(life.steps[later].state.credentials.bounding, after, capability)
}
