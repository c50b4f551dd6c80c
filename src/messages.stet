// Prints to standard error without ever waiting for it, since a step may have to be stopped while
// nobody is reading.
import exec { Exec }
import io
import net { ConnId }
import tasks

const retry_interval = 20ms
const last_wait = 2s
const max_backlog = 1 << 20

const backlog_changed = tasks.Notify.new()

// There's no `stream` on the tests' simulated machine, or with no descriptor to spare, when no step
// could start either. Lines are then written plainly.
pub type Backlog { stream: ConnId?, unsent: List<u8> = [] }

pub shared port Messages = Backlog { add, send_some, size }

pub fn new() -> Backlog {
  Backlog { stream: if Exec.standard_stream(:error) is :ok(stream) { stream } else { none } }
}

pub fn Backlog.add(edit self, line: Str) {
  if @stream is none { return io.print_error(line) }
  @unsent.extend("{line}\n")
  @send_some()
}

pub fn Backlog.send_some(edit self) {
  match Net.write_some(@stream else return, @unsent) {
    :sent(count) => @unsent.remove_range(0, count)
    :closed | :secured => @unsent.clear()
  }

  backlog_changed.wake_all()
}

pub fn Backlog.size(self) -> Size { @unsent.size }

pub fn print(line: Str) { Messages.add(line) }

// This may wait for the reader, so it's only for when no step is running.
pub fn print_and_pace(line: Str) {
  print(line)
  _ = backlog_changed.wait_until(forever, () => Messages.size() <= max_backlog)
}

// Sends what there was no room for, until it's canceled.
pub fn keep_sending() {
  while backlog_changed.wait_until(forever, () => Messages.size() > 0) and try_again() {}
}

// Drops whatever the reader still hasn't taken after a short while.
pub fn finish() {
  tasks.limit_waits(last_wait, () => {
    while Messages.size() > 0 and try_again() {}
  })
}

// Returns false if it's canceled.
fn try_again() -> Bool {
  if tasks.sleep(retry_interval) is not :woke { return false }
  Messages.send_some()
  true
}
