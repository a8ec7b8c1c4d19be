// Replays every thread's stream at once. A thread waits only for its own process: for the fork that
// begins it, and for the earlier events of its other threads.
import tasks
import ./events { Event }
import ./life { Life, State, Step }
import ./plan { Plan, Thread }

shared port Lives = LifeTable { step_count, state, begin, apply, steps }

// There's one Life for each of the plan's scripts, at the same position.
type LifeTable { lives: List<Life> }

fn LifeTable.new(plan: Plan) -> LifeTable {
  LifeTable { lives: List.filled(plan.scripts.size, Life.new()) }
}

fn LifeTable.step_count(self, process: Int) -> Int { @lives[process].steps.size }

fn LifeTable.state(self, process: Int) -> State {
  claim result.credentials == @lives[process].steps.last()?.state.credentials

  @lives[process].state()
}

fn LifeTable.steps(self, process: Int) -> List<Step> { @lives[process].steps }

fn LifeTable.begin(edit self, process: Int, event: Frozen<Event>, state: State) {
  claim @lives[process].steps.first()?.state.credentials == state.credentials

  @lives[process].begin(event, state)
}

fn LifeTable.apply(edit self, process: Int, event: Frozen<Event>) { @lives[process].apply(event) }

// An event's thread waits on the key that's derived from its line.
const turn_came = tasks.Notify.new()

pub data Process { pid: u32, steps: List<Step> }

// Returns the processes in order of birth.
pub fn replay(plan: Plan) -> List<Process> {
  with Lives = LifeTable.new(plan) {
    run_threads(plan)
    List.filled_by(plan.scripts.size, process => Process {
      pid: plan.scripts[process].pid,
      steps: Lives.steps(process),
    })
  }
}

// Don't limit the number of tasks, or those that run could all wait for one that hasn't started.
fn run_threads(plan: Plan) {
  tasks.each_index(plan.threads.size, at => run_thread(plan, plan.threads[at]))
}

fn run_thread(plan: Plan, thread: Thread) {
  for turn in thread.turns { take_turn(plan, thread.process, turn) }
}

// Waits for an event's turn, applies it, and wakes the threads that were waiting for it.
fn take_turn(plan: Plan, process: Int, turn: Int) {
  event = plan.scripts[process].events[turn]
  is_due = turn_came.derive(event.line).wait_until(forever, () => Lives.step_count(process) == turn)
  if not is_due or not tasks.yield_now() { fail NoAnswer {} }

  match event.action {
    :start(program, credentials) =>
      Lives.begin(process, event, State.at_start(event, program, credentials))
    :fork(_) => {
      child = plan.child_of(event.value) else panic("every fork has a script")
      fork(process, child, event)
      wake(plan, child, 1)
    }
    :change(_) | :exit => Lives.apply(process, event)
  }

  wake(plan, process, turn + 1)
}

fn fork(parent: Int, child: Int, event: Frozen<Event>) {
  // The child begins once, with all of one reading of its parent.
  claim Lives.begin.calls.size == 1
  claim before Lives.begin(born, _, copied) {
    born == child and last Lives.state(parent) returned seen and identical(seen, copied)
  }

  atomic Lives {
    Lives.begin(child, event, Lives.state(parent))
    Lives.apply(parent, event)
  }
}

fn wake(plan: Plan, process: Int, turn: Int) {
  if plan.scripts[process].events.get(turn) is some(event) {
    turn_came.derive(event.line).wake_all()
  }
}
