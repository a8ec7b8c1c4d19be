// The history of every process, as far as a replay has got. A thread only says which process goes
// next, and the event comes from the plan. So these claims hold however the threads are scheduled.
import ./capabilities { Capability, operations_match_membership }
import ./life { Life, State, Step, drop_stays_dropped }
import ./plan { Plan }
import ./scripts { Script, one_turn }

// There's one Life for each of the plan's scripts, at the same position.
pub type LifeTable { plan: Frozen<Plan>, lives: List<Life> }
  claim @lives.size == @plan.scripts.size
  claim every process, life in @lives { keeps_to(life.steps, @plan.scripts[process]) }
  claim every born in @lives {
    every parent, life in @lives { inherits(born.steps, life.steps, @plan.scripts[parent]) }
  }

  claim every method { identical(@plan, old @plan) }

// The steps are those of the script's first events, one for each, and a start gives its own sets.
pub spec fn keeps_to(steps: [Step], script: Script) -> Bool {
  steps.size <= script.events.size
    and (every turn, step in steps { step.event == script.events[turn] })
    and if steps.size > 0 and script.events[0].action is :start(_, credentials) {
      steps[0].state.credentials == credentials
    }
}

// If the parent's script has the child's fork, the child began with the state just before that
// turn.
spec fn inherits(child: [Step], parent: [Step], script: Script) -> Bool {
  every turn in 1..script.events.size {
    if child.size > 0 and child[0].event == script.events[turn] {
      turn <= parent.size and child[0].state == parent[turn - 1].state
    }
  }
}

pub fn LifeTable.new(take plan: Frozen<Plan>) -> LifeTable {
  claim identical(result.plan, plan)

  lives = List.filled(plan.scripts.size, Life.new())
  LifeTable { plan, lives }
}

pub fn LifeTable.step_count(self, process: Int) -> Int { @lives[process].steps.size }

pub fn LifeTable.steps(self, process: Int) -> List<Step> { @lives[process].steps }

pub fn LifeTable.start(edit self, process: Int) {
  event = @plan.scripts[process].events[0]
  :start(program, credentials) = event.action else panic("only a start begins a process by itself")
  @lives[process].begin(event, State.at_start(event, program, credentials))
}

// Begins the child of the fork that's the parent's next event, and returns its position.
pub fn LifeTable.begin_child(edit self, parent: Int) -> Int {
  turn = @lives[parent].steps.size
  event = @plan.scripts[parent].events[turn]
  child = @plan.child_of(event.value) else panic("every fork has a script")
  state = @lives[parent].state()
  prove every other, script in @plan.scripts {
    every other_turn in 1..script.events.size {
      if script.events[other_turn] == event { other == parent and other_turn == turn }
    }
  } by {
    one_turn(@plan.scripts, parent, turn, other, other_turn)
  }

  @lives[child].begin(event, state)
  child
}

// Applies the process's next event.
pub fn LifeTable.apply(edit self, process: Int) {
  turn = @lives[process].steps.size
  @lives[process].apply(@plan.scripts[process].events[turn])
}

pub data Process { pid: u32, steps: List<Step> }

// Returns the finished histories, in order of birth.
pub fn LifeTable.processes(self) -> List<Process> {
  require every process, life in @lives { life.steps.size == @plan.scripts[process].events.size }

  // Each process has a step for each of its script's events, in that order, and no other.
  claim result.size == @plan.scripts.size
  claim every at, process in result {
    process.pid == @plan.scripts[at].pid
      and process.steps == @lives[at].steps
      and process.steps.map(step => step.event) == @plan.scripts[at].events
  }

  // Each fork has a child, which begins with all of its parent's state from just before it.
  claim every parent in result {
    every turn in 1..parent.steps.size {
      if parent.steps[turn].event.action is :fork(pid) {
        any child in result {
          child.pid == pid and child.steps.first()?.event == parent.steps[turn].event
        }
      }
    }
  }

  claim every parent in result {
    every child in result {
      every turn in 1..parent.steps.size {
        if child.steps.first() is some(birth) and birth.event == parent.steps[turn].event {
          birth.state == parent.steps[turn - 1].state
        }
      }
    }
  }

  List.filled_by(@lives.size, process => Process {
    pid: @plan.scripts[process].pid,
    steps: @lives[process].steps,
  })
}

// Whether `child` was forked by `parent`, at a turn after `at`.
pub spec fn LifeTable.is_forked_after(self, parent: Int, at: Int, child: Int) -> Bool {
  0 <= parent < @lives.size
    and 0 <= child < @lives.size
    and any turn, step in @lives[parent].steps {
      turn > at and @lives[child].steps.first()?.event == step.event
    }
}

pub spec fn LifeTable.never_has_in_bounding(self, process: Int, capability: Capability) -> Bool {
  0 <= process < @lives.size
    and every step in @lives[process].steps { not step.state.credentials.bounding.has(capability) }
}

// `heirs` is a child that was forked after the drop, then any child of that one, and so on.
pub proof fn drop_reaches_heirs(
  table: LifeTable,
  process: Int,
  at: Int,
  capability: Capability,
  heirs: [Int],
) {
  require 0 <= process < table.lives.size and table.lives[process].drops(at, capability)
  require heirs.size > 0 and table.is_forked_after(process, at, heirs[0])
  require every next in 1..heirs.size { table.is_forked_after(heirs[next - 1], 0, heirs[next]) }
  claim every heir in heirs { table.never_has_in_bounding(heir, capability) }

  if heirs.size == 1 {
    drop_stays_dropped(table.lives[process], at, at, capability)
    child_lacks_too(table, process, at, heirs[0], capability)
  } else {
    drop_reaches_heirs(table, process, at, capability, heirs[..heirs.size - 1])

    // The last heir's parent lacked it from birth.
    child_lacks_too(table, heirs[heirs.size - 2], 0, heirs[heirs.size - 1], capability)
  }
}

proof fn child_lacks_too(
  table: LifeTable,
  parent: Int,
  at: Int,
  child: Int,
  capability: Capability,
) {
  require 0 <= at and table.is_forked_after(parent, at, child)
  require not table.lives[parent].steps[at].state.credentials.bounding.has(capability)
  claim table.never_has_in_bounding(child, capability)

  lacking = table.lives[parent].steps[at].state.credentials.bounding
  inherited = table.lives[child].steps[0].state.credentials.bounding
  prove inherited.is_within(lacking)

  // Each of the child's later sets is within the one that it inherited.
  prove every step in table.lives[child].steps {
    not step.state.credentials.bounding.has(capability)
  }
}
