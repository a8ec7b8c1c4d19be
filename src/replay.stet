// Replays every thread's stream at once. A thread waits only for its own process: for the fork that
// begins it, and for the earlier events of its other threads.
import tasks
import ./host { LifeTable, Process }
import ./plan { Plan, Thread }

shared port Lives = LifeTable { step_count, steps, start, begin_child, apply, processes }

// An event's thread waits on the key that's derived from its line.
const turn_came = tasks.Notify.new()

// Returns the processes in order of birth.
pub fn replay(take plan: Plan) -> List<Process> {
  // Proofs can't follow the table through the tasks, so this ties its two ends to the caller's.
  claim before LifeTable.new(given) { identical(given.value, plan) }
  claim if succeeds {
    last LifeTable.processes returned finished and finished == result
  }

  frozen = Frozen.of(plan)
  with Lives = LifeTable.new(frozen) {
    run_threads(frozen.value)
    Lives.processes()
  }
}

// Don't limit the number of tasks, or those that run could all wait for one that hasn't started.
fn run_threads(plan: Plan) {
  tasks.each_index(plan.threads.size, at => run_thread(plan, plan.threads[at]))
}

fn run_thread(plan: Plan, thread: Thread) {
  for turn in thread.turns { take_turn(plan, thread.process, turn) }
}

// Waits for an event's turn, applies it, and wakes the threads that were waiting for it.
fn take_turn(plan: Plan, process: Int, turn: Int) {
  event = plan.scripts[process].events[turn]
  is_due = turn_came.derive(event.line).wait_until(forever, () => Lives.step_count(process) == turn)
  if not is_due or not tasks.yield_now() { fail NoAnswer {} }

  match event.action {
    :start(_, _) => Lives.start(process)
    :fork(_) => wake(plan, fork(process), 1)
    :change(_) | :exit => Lives.apply(process)
  }

  wake(plan, process, turn + 1)
}

// Returns the child's position. No thread sees a child whose parent hasn't recorded the fork.
fn fork(parent: Int) -> Int {
  claim Lives.begin_child.calls.size == 1
  claim before Lives.apply(process) { process == parent and Lives.begin_child(parent) returned _ }

  atomic Lives {
    child = Lives.begin_child(parent)
    Lives.apply(parent)
    child
  }
}

fn wake(plan: Plan, process: Int, turn: Int) {
  if plan.scripts[process].events.get(turn) is some(event) {
    turn_came.derive(event.line).wake_all()
  }
}
