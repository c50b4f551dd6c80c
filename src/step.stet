// Starts the user's command, and stops it along with all that it started.
part step_keeper, step_stopping

import exec { Command, Exec }
import sockets { SignalQueue }
import system
import tasks
import unix { Machine, Process, ProcessControl, SignalKind }
import ./processes { ProcessInfo }
import ./protocol { Refusal }

pub type Step { keeper: exec.Child }

pub data NotStarted { reason: Text }

// A file that's there but can't be run isn't refused. It fails as a step.
pub fn find(program: Str, arguments: [Text]) -> Command {
  command = exec.any_program(program, arguments)
  exec.check_exists(command) catch e {
    if e is :missing | :not_folder | :invalid { fail Refusal { reason: "can't find {program}" } }
  }

  command
}

// Gives `f` the queue that `wait_for_exit` needs. This has to be called in main's own task.
pub fn listen_to_keeper<R: Owned>(f: fn(SignalQueue) -> R) -> R {
  sockets.receive_signals([has_ended, has_not_started], f)
}

pub fn start(command: Command, grace: Duration) -> Step {
  // In a group of its own, the keeper is spared what's sent to this program's job.
  options = exec.Start { ..inheriting(), group: :new_group, parent_death_signal: :hup }
  match exec.start(Orders { run: Process.pid(), grace, command }.keeper(), options) {
    :started(keeper) => Step { keeper }
    :not_runnable => fail NotStarted { reason: "its keeper can't be run" }
    :failed(reason) => fail NotStarted { reason: "{reason}" }
  }
}

fn inheriting() -> exec.Start {
  exec.Start {
    input: :inherit,
    output: :inherit,
    error: :inherit,
    passes_inherited_fds: true,
    env: stet_variables(),
  }
}

// A step gets every variable. The runtime would leave these out, unless they're passed by name.
fn stet_variables() -> List<exec.Variable> {
  Env.names().filter(name => name.starts_with("STET_")).filter_map(name => {
    exec.Variable { name: system.any_setting(name), value: copy Str(try Env.get_any(name)) }
  })
}

pub type Ending = exited | not_started

// Waits for the step's own process to end, though others that it started may be running. Returns
// none if it's canceled first.
pub fn Step.wait_for_exit(self, from_keeper: SignalQueue) -> Ending? {
  (word, is_gone) = tasks.race(() => from_keeper.next(), () => wait_for_end(@keeper))
  if word == has_not_started { return :not_started }
  if word == has_ended or is_gone { :exited } else { none }
}

// This and `exit_code` return once all the step's processes are gone, even in a canceled task.
pub fn Step.stop(self) -> ignorable Int {
  _ = Exec.signal(@keeper, :term, false)
  wait_until_gone(@keeper)
}

// The code as a shell gives it, for a step that has exited. Its keeper is stopping what it left.
pub fn Step.exit_code(self) -> Int { wait_until_gone(@keeper) }

pub fn Step.why_not_started(self) -> Text {
  start_failures().get(@stop()) else "its keeper was killed"
}

fn wait_for_end(child: exec.Child) -> Bool { Exec.wait_without_reaping(child) is :exited }

fn wait_until_gone(child: exec.Child) -> Int {
  shell_code(tasks.uncanceled(forever, () => exec.wait_for_end(child)))
}

fn shell_code(outcome: exec.StopResult) -> Int {
  match outcome {
    :exited(code) => code
    :killed(signal) => 128 + signal
    :gone | :timed_out => panic("a process is finished once, with no time limit")
  }
}
