// Starts the user's command, and stops it along with all that it started.
import exec { Command, Exec }
import system
import tasks
import unix { Process }
import ./protocol { Refusal }

const exit_poll_interval = 25ms

pub type Step { child: exec.Child, pid: Int, grace: Duration }

pub data NotStarted { reason: Text }

// A file that's there but can't be run isn't refused. It fails as a step.
pub fn find(program: Str, arguments: [Text]) -> Command {
  command = exec.any_program(program, arguments)
  exec.check_exists(command) catch e {
    if e is :missing | :not_folder | :invalid { fail Refusal { reason: "can't find {program}" } }
  }

  command
}

pub fn start(command: Command, grace: Duration) -> Step {
  // A tree has a process of its own to track it. That finds what has left the step's group, and
  // stops it all if the step ends or this program is killed.
  options = exec.Start {
    input: :inherit,
    output: :inherit,
    error: :inherit,
    passes_inherited_fds: true,
    env: withheld_variables(),
    group: :tree(0s),
    ends_group: :after(grace),
    parent_death_signal: :term,
  }

  match exec.start(command, options) {
    :started(child) => Step { pid: Exec.pid(child), child, grace }
    :not_runnable => fail NotStarted { reason: "it isn't a program, and has no #! line" }
    :failed(reason) => fail NotStarted { reason: "{reason}" }
  }
}

// A child inherits every variable but these.
fn withheld_variables() -> List<exec.Variable> {
  Env.names().filter(name => name.starts_with("STET_")).filter_map(name => {
    exec.Variable { name: system.any_setting(name), value: copy Str(try Env.get_any(name)) }
  })
}

// Whether the step's own process has ended, though others that it started may be running.
pub fn Step.has_exited(self) -> Bool { Exec.has_ended(@child) or not Process.is_alive(@pid) }

// Returns once it has exited, or when it's canceled.
pub fn Step.wait_for_exit(self) {
  while not (@has_exited() or tasks.is_canceled()) {
    _ = tasks.limit_waits(exit_poll_interval, () => Exec.wait_without_reaping(@child))
  }
}

// Stops the step if it's running, and returns once all its processes are gone, even if the task is
// canceled. The result is its exit code as a shell gives it, or none if it had to be stopped.
pub fn Step.finish(self) -> Int? {
  if not @has_exited() {
    if exec.stop(@child, :term, @grace) is :timed_out { _ = @wait_until_gone() }
    return none
  }

  match @wait_until_gone() {
    :exited(code) => code
    :killed(signal) => 128 + signal
    :gone | :timed_out => panic("a step is finished once, with no time limit")
  }
}

fn Step.wait_until_gone(self) -> exec.StopResult {
  tasks.uncanceled(forever, () => exec.wait_for_end(@child))
}
