import sim
import tasks

// Makes a call in a task of its own, so that the test outlives a panic.
pub fn panics(call: concurrent fn()) -> Bool {
  sim.allow_panics(1)
  tasks.isolated(call) catch stop { return stop.reason is :panic }
  false
}
