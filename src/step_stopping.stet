// How a keeper stops its step, which may have other runs inside it.
//
// A process gets its SIGTERM only from the nearest keeper above it. An outer keeper signals that
// keeper instead, which stops its step once however often it's asked. But each keeper kills all
// that's below it when its own grace ends.
part of step

// `helper` is the runtime's process that tracks the tree. It's the step's parent, and adopts its
// orphans. `group` is the step's, and `own` has the processes that this is the nearest keeper to.
type Tree { helper: ProcessInfo, group: Int, own: List<ProcessInfo> }

fn stop_tree(child: exec.Child, grace: Duration) -> exec.StopResult {
  // The runtime signals everything in a tree, inner steps included, so it's only a last resort.
  tree = find_tree(Exec.pid(child)) else return exec.stop(child, :term, grace)
  tree.terminate()
  if ends_within(child, grace) { return exec.wait_for_end(child) }
  tree.kill_all_but_keepers()
  exec.stop(child, :kill, 0s)
}

// This is none if the whole tree has ended, or /proc doesn't show it. The step's own process is
// listed for as long as its tree lasts, even after it has exited.
fn find_tree(step_pid: Int) -> Tree? {
  helper = try processes.info(try processes.info(step_pid)?.parent)
  if helper.parent != Process.pid() { return none }

  // An orphaned helper's keeper was killed, and it's already stopping its step.
  own = helper.descendants(process => {
    is_keeper(process.pid) or (process.parent == helper.pid and is_helper(process.pid))
  })

  if not own.any(process => process.pid == step_pid) { return none }
  Tree { helper, group: step_pid, own }
}

fn is_keeper(pid: Int) -> Bool { was_started_as(pid, "{keeper_program}\0{keeper_flag}\0") }
fn is_helper(pid: Int) -> Bool { was_started_as(pid, "stet-exec\0") }

// Keepers and helpers are named after /proc/self/exe. That's tried first, since reading the
// arguments of a process that's stuck can hang.
fn was_started_as(pid: Int, first_words: Str) -> Bool {
  if processes.info(pid)?.name != "exe" { return false }
  processes.command_line(pid) is some(words) and words.starts_with(first_words)
}

// The group is signaled as a whole, which reaches a process that it has only just started. The rest
// are signaled parents first, so that a script doesn't see its command end and start the next.
fn Tree.terminate(self) {
  claim ProcessControl.signal_group(@group, :term).calls.size == 1

  @signal_group(:term)
  others = @own.filter(process => process.group != @group)
  for process in others { signal_process(process, :term) }

  // One that's frozen couldn't clean up, or pass the word on to its own step.
  @signal_group(:cont)
  for process in others { signal_process(process, :cont) }
}

fn ends_within(child: exec.Child, grace: Duration) -> Bool {
  tasks.limit_waits(grace, () => wait_for_end(child))
}

// A helper that outlived its keeper, however briefly, would send its step another SIGTERM.
fn Tree.kill_all_but_keepers(self) {
  others = @helper.descendants(_ => false).filter(process => process.group != @group)
  @signal_group(:kill)
  for process in others {
    if not is_keeper(process.pid) { signal_process(process, :kill) }
  }
}

// These fail only for processes that have ended, or have become another user.
fn Tree.signal_group(self, signal: SignalKind) { _ = ProcessControl.signal_group(@group, signal) }

fn signal_process(process: ProcessInfo, signal: SignalKind) {
  _ = ProcessControl.signal_exact(process.pid, process.start_time, signal)
}
