// How the daemon's tasks take turns, and time their waits for each other.
import tasks

// Lets the other tasks run, every time. `tasks.yield_now` does that only once this task has run for
// a millisecond, which is enough to break up long work, but not where others have to get a turn.
// Returns false if it's canceled.
pub fn let_others_run() -> ignorable Bool { tasks.sleep(0s) is :woke }

// Times a wait by adding up its ticks, and not by the clock. So a pause of the daemon counts as one
// tick, and isn't blamed on whoever is being waited for.
pub type Stopwatch { tick: Duration, pub readonly elapsed: Duration = 0s }

pub fn Stopwatch.new(tick: Duration) -> Stopwatch { Stopwatch { tick } }

pub fn Stopwatch.reset(edit self) { @elapsed = 0s }

// Waits for a tick. Returns false if it's canceled first.
pub fn Stopwatch.sleep(edit self) -> Bool {
  @elapsed += @tick
  tasks.sleep(@tick) is :woke
}

// Waits up to a tick for `test` to hold. If it doesn't, this counts the tick and returns false.
pub fn Stopwatch.wait_for(edit self, wake: tasks.Notify, test: nonblocking fn() -> Bool) -> Bool {
  if wake.wait_until(@tick, test) { return true }
  @elapsed += @tick
  false
}
