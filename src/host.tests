import sim
import tasks
import ./samples { plan_of, root_start }

test "a replay that has left an event out gives no answer" {
  var table =
    LifeTable.new(Frozen.of(plan_of(["0 1 1 {root_start}", "1 1 2 fork 2", "2 2 1 exit"])))
  table.start(0)
  child = table.begin_child(0)
  table.apply(0)
  sim.allow_panics(1)
  expect tasks.isolated(() => table.processes().size) fails tasks.StopReport { .. }

  table.apply(child)
  expect table.processes().map(process => process.steps.size) == [2, 2]
}
