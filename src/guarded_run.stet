// `holds run`, which runs a step only while its guard holds.
import exec { Command }
import sockets { SignalQueue }
import tasks
import ./client { GuardCall, GuardOutcome }
import ./exits { Exit }
import ./messages { Messages }
import ./step

pub data Plan {
  condition: Text,
  guard: Text?,
  timeout: Duration,
  program: Text,
  arguments: List<Text>,
  grace: Duration,
}

pub fn run(socket: Path, plan: Plan) -> Exit {
  // The step's keeper is started at most once, and only after a release.
  claim exec.start.calls.size <= 1
  claim before exec.start(_, _) { client.wait_and_guard returned some(_) }

  command = step.find(plan.program, plan.arguments)
  sockets.receive_signals([:term, :int], signals => step.listen_to_keeper(from_keeper => {
    with Messages = messages.new() {
      (outcome, signal, _) = tasks.race(
        () => wait_and_run(socket, plan, command, from_keeper),
        () => signals.next(),
        messages.keep_sending,
      )
      messages.finish()

      // A signal that comes while a step is being stopped for a lapse doesn't hide that lapse.
      if outcome is :lapsed { return outcome }
      if signal is some(:int) or has_interrupt(signals) { return :interrupted }
      if signal is none { outcome } else { :terminated }
    }
  }))
}

// Ctrl-C counts even if it came when the run was already ending.
fn has_interrupt(signals: SignalQueue) -> Bool {
  while signals.next(wait: 0s) is some(signal) {
    if signal is :int { return true }
  }

  false
}

fn wait_and_run(socket: Path, plan: Plan, command: Command, from_keeper: SignalQueue) -> Exit {
  released = client.wait_and_guard(socket, plan.condition, plan.guard, plan.timeout) catch refusal {
    messages.print("holds: {refusal.reason}")
    return :refused
  }

  guard = take released else {
    if tasks.is_canceled() { return :terminated }
    messages.print("holds: timed out")
    return :timed_out
  }

  messages.print("released")
  run_step(guard, command, plan.grace, from_keeper)
}

fn run_step(
  take released: GuardCall,
  command: Command,
  grace: Duration,
  from_keeper: SignalQueue,
) -> Exit {
  // It succeeds only if the step did, and the daemon then said that the guard had held.
  claim if result is :done {
    step.Step.exit_code returned 0 and GuardCall.finish returned some(:held)
  }

  claim before GuardCall.finish(_) { step.Step.wait_for_exit returned some(:exited) }
  claim after step.start(_, _) returned _ { step.Step.stop called or step.Step.exit_code called }

  var guard = take released
  running = step.start(command, grace) catch e {
    messages.print("step failed {e.reason}")
    return :step_failed
  }

  (lapse, ending) =
    tasks.race(() => guard.wait_for_lapse(), () => running.wait_for_exit(from_keeper))
  if ending is some(:not_started) {
    messages.print("step failed {running.why_not_started()}")
    return :step_failed
  }

  has_exited = ending is some(:exited)
  outcome: GuardOutcome? = if lapse is some(line) {
    :lapsed(line)
  } else if has_exited {
    guard.finish()
  } else {
    none
  }

  if outcome is some(:lapsed(line)) { messages.print(line) }
  if not has_exited {
    running.stop()
    return if outcome is none { :terminated } else { :lapsed }
  }

  code = running.exit_code()
  if (outcome else return :terminated) is :lapsed(_) { return :lapsed }
  if code == 0 { return :done }
  messages.print("step failed {code}")
  :step_failed
}
