// Starts the user's command, and stops it along with all that it started.
import exec { Command, Exec }
import system
import tasks
import unix { Machine, ProcessControl }
import ./protocol { Refusal }

pub type Step { child: exec.Child, grace: Duration }

pub data NotStarted { reason: Text }

// A file that's there but can't be run isn't refused. It fails as a step.
pub fn find(program: Str, arguments: [Text]) -> Command {
  command = exec.any_program(program, arguments)
  exec.check_exists(command) catch e {
    if e is :missing | :not_folder | :invalid { fail Refusal { reason: "can't find {program}" } }
  }

  command
}

pub fn start(command: Command, grace: Duration) -> Step {
  // A tree has a process of its own to track it. That finds what has left the step's group, and
  // stops it all if the step ends or this program is killed.
  options = exec.Start {
    input: :inherit,
    output: :inherit,
    error: :inherit,
    passes_inherited_fds: true,
    env: withheld_variables(),
    group: :tree(0s),
    ends_group: :after(grace),
    parent_death_signal: :term,
  }

  match exec.start(command, options) {
    :started(child) => Step { child, grace }
    :not_runnable => fail NotStarted { reason: "it isn't a program, and has no #! line" }
    :failed(reason) => fail NotStarted { reason: "{reason}" }
  }
}

// A child inherits every variable but these.
fn withheld_variables() -> List<exec.Variable> {
  Env.names().filter(name => name.starts_with("STET_")).filter_map(name => {
    exec.Variable { name: system.any_setting(name), value: copy Str(try Env.get_any(name)) }
  })
}

// Waits for the step's own process to end, though others that it started may be running. Returns
// false if it's canceled first.
pub fn Step.wait_for_exit(self) -> Bool {
  // The second side is for the simulated machine, where only the end of a tree wakes a task.
  (own_end, tree_end) =
    tasks.race(() => wait_for_process(Exec.pid(@child)) or @wait_for_tree(), () => @wait_for_tree())
  own_end or tree_end
}

fn Step.wait_for_tree(self) -> Bool { Exec.wait_without_reaping(@child) is :exited }

// Returns false if it's canceled, or the system hides the process. Only the end of the whole tree
// can then be seen.
fn wait_for_process(pid: Int) -> Bool {
  start_time = match Machine.process(pid) {
    :ok(process) => process.start_time else return false
    :failed(:missing) => 0  // The wait tells one that has ended from one that's hidden.
    :failed(_) => return false
  }

  ProcessControl.wait_for_exit(pid, start_time) is :exited
}

// This and `exit_code` return once all the step's processes are gone, even in a canceled task.
pub fn Step.stop(self) {
  if exec.stop(@child, :term, @grace) is :timed_out { _ = @wait_until_gone() }
}

// The code as a shell gives it, for a step that has exited. Its tree is stopping what it left.
pub fn Step.exit_code(self) -> Int {
  match @wait_until_gone() {
    :exited(code) => code
    :killed(signal) => 128 + signal
    :gone | :timed_out => panic("a step is finished once, with no time limit")
  }
}

fn Step.wait_until_gone(self) -> exec.StopResult {
  tasks.uncanceled(forever, () => exec.wait_for_end(@child))
}
