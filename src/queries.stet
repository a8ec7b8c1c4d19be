// The questions that can be asked of a replayed process.
import ./events { Time }
import ./life { State, Step }

// Returns the state after all of the events up to and including `time`, or none if the process
// wasn't running then.
pub fn state_at(steps: [Step], time: Time) -> State? {
  step = try steps.last_where(step => step.event.time <= time)
  if step.event.action is :exit { none } else { step.state }
}
