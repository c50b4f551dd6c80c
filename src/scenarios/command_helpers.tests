// Runs the daemon and the other commands on the simulated machine.
import exec { Script }
import server/scenarios {
  CommandResult, HostProcess, becomes_true, run_command, start_command, wait,
}
import /src/main { with_machine }

pub fn start_daemon() -> HostProcess {
  daemon = start_command("serve --data data")
  expect becomes_true(5s, () => daemon.stdout() == "ready\n")
  daemon
}

pub fn with_daemon(scene: fn()) {
  with_machine(() => {
    _ = start_daemon()
    scene()
  })
}

pub fn report(arguments: Str) { expect run_command("report {arguments}") == CommandResult {} }

pub fn report_true(names: [Str]) {
  for name in names { report("{name} true 10m") }
}

pub fn withdraw(prefix: Str, count: Int) {
  expect run_command("withdraw {prefix}") == CommandResult { stdout: "withdrew {count}\n" }
}

pub fn known_facts() -> Text {
  result = run_command("facts")
  expect result.exit_code == 0
  result.stdout
}

pub fn known_names() -> List<Text> { known_facts().lines().map(line => copy line.cut(' ').0) }

pub fn start_waiter(condition: Str) -> HostProcess {
  waiter = start_command("wait '{condition}'")
  wait(10ms)
  waiter
}

// Expects the waiter to be released after this long, to within a tenth of a second.
pub fn expect_release(waiter: HostProcess, after: Duration) {
  if after > 0s { expect waiter.wait_for_exit(after - 100ms) is none }
  expect waiter.wait_for_exit(200ms) == 0
  expect waiter.stdout().ends_with("released\n")
}

pub fn lasting(length: Duration, code: Int = 0, ignores_signals: Bool = false) -> Script {
  Script { steps: [:sleep(length)], code, ignores_signals }
}

pub fn start_run(arguments: Str) -> HostProcess { start_command("run {arguments} -- step") }

// Expects it to end after this long, to within a tenth of a second.
pub fn expect_end(runner: HostProcess, after: Duration, code: Int, last_line: Str) {
  if after > 0s { expect runner.wait_for_exit(after - 100ms) is none }
  expect runner.wait_for_exit(200ms) == code
  expect runner.stderr().lines().last() == last_line and runner.stdout() == ""
}
