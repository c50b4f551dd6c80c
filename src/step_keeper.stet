// A step's *keeper* is a second copy of this program, which starts the step and stops it. So the
// one SIGTERM and the end of the grace don't depend on what happens to `holds run` meanwhile.
//
// The two talk by signals and the keeper's exit code, since the step would inherit a pipe.
part of step

const keeper_program = "/proc/self/exe"
const keeper_flag = "--keep-step"

// What a keeper sends to `holds run`. After `has_ended`, it exits with the step's code, once all
// the step's processes are gone. After `has_not_started`, it waits to be stopped, and then its code
// is a position in `start_failures`.
const has_ended = SignalKind.rt0
const has_not_started = SignalKind.rt1

fn start_failures() -> List<Text> {
  var reasons = system.FsError.all.map(reason => "{reason}")
  reasons.push("it isn't a program, and has no #! line")
  reasons
}

// `run` is the process ID of `holds run`.
pub data Orders { run: Int, grace: Duration, command: Command }

fn Orders.keeper(self) -> Command {
  words: List<Text> = [keeper_flag, "{@run}", "{@grace.micros()}"]
  exec.any_program(keeper_program, words + @command.words())
}

// This is none unless this process was started as a keeper.
pub fn read_orders() -> Orders? {
  words = Env.args().map(word => copy Str(word))
  [flag, run, grace, program, ..] = words else return none
  if flag != keeper_flag { return none }
  Orders {
    run: try run.to_int(),
    grace: (try grace.to_int()) * 1us,
    command: exec.any_program(program, words[4..]),
  }
}

// Runs the step until it ends, `holds run` or an outer keeper sends SIGTERM, or the end of
// `holds run` sends SIGHUP.
pub fn keep(orders: Orders) -> u8 {
  // The step is started at most once, and gets one round of SIGTERMs, from here or the runtime.
  claim exec.start.calls.size <= 1 and exec.stop.calls.size <= 1 and Tree.terminate.calls.size <= 1
  claim before Tree.terminate(_) { exec.stop never called }
  claim before exec.stop(_, signal, grace) {
    (signal is :term and grace == orders.grace and Tree.terminate never called)
      or (signal is :kill and has_outlasted(orders.grace))
  }

  // It's sent nothing harsher until it has had its whole grace, counted from then.
  claim before ends_within(_, _) { Tree.terminate returned _ }
  claim before ProcessControl.signal_group(_, signal) { may_send(signal, orders.grace) }
  claim before ProcessControl.signal_exact(_, _, signal) { may_send(signal, orders.grace) }
  claim never uses Exec.signal except [exec.start, exec.stop]

  // A tree has a process of its own to track it, which finds what has left the step's group. With
  // no time limit, that signals nothing by itself, unless the keeper is killed.
  options = exec.Start {
    ..inheriting(),
    group: :tree(forever),
    ends_group: :after(orders.grace),
    parent_death_signal: :term,
  }

  sockets.receive_signals([:term, :int, :hup], requests => {
    child = match exec.start(orders.command, options) {
      :started(started) => started
      :failed(reason) => return orders.give_up(requests, Int(reason))
      :not_runnable => return orders.give_up(requests, system.FsError.all.size)
    }

    (_, has_exited) = tasks.race(() => requests.next(), () => wait_for_own_exit(child))
    if has_exited { orders.tell(has_ended) }
    outcome = stop_tree(child, orders.grace)
    u8(if outcome is :timed_out { wait_until_gone(child) } else { shell_code(outcome) })
  })
}

spec fn has_outlasted(length: Duration) -> Bool { ends_within(grace: length) returned false }

spec fn may_send(signal: SignalKind, grace: Duration) -> Bool {
  signal is :term | :cont or has_outlasted(grace)
}

fn Orders.give_up(self, requests: SignalQueue, failure: Int) -> u8 {
  if not @tell(has_not_started) { return 127 }  // It's then taken for the step's own code.
  _ = requests.next()
  u8(failure)
}

// Returns false if `holds run` is gone, or is process 1, which can't be signaled.
fn Orders.tell(self, word: SignalKind) -> ignorable Bool {
  Process.identity().parent == @run and @run > 1 and ProcessControl.signal(@run, word) is :done
}

// Waits for the step's own process to end, though others that it started may be running. Returns
// false if it's canceled first.
fn wait_for_own_exit(child: exec.Child) -> Bool {
  // The second side is for the simulated machine, where only the end of a tree wakes a task.
  (own_end, tree_end) = tasks.race(
    () => wait_for_process(Exec.pid(child)) or wait_for_end(child),
    () => wait_for_end(child),
  )
  own_end or tree_end
}

// Returns false if it's canceled, or the system hides the process. Only the end of the whole tree
// can then be seen.
fn wait_for_process(pid: Int) -> Bool {
  start_time = match Machine.process(pid) {
    :ok(process) => process.start_time else return false
    :failed(:missing) => 0  // The wait tells one that has ended from one that's hidden.
    :failed(_) => return false
  }

  ProcessControl.wait_for_exit(pid, start_time) is :exited
}
