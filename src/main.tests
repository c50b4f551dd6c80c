// These tests run the real daemon and its commands on a simulated machine.
import net
import tasks
import server/scenarios {
  CommandResult, HostProcess, becomes_true, main_host, run_command, start_command, wait,
}

fn with_machine(scene: fn()) {
  scenarios.run(main, autostart: false, settings: ["HOLDS_SOCKET=holds.sock"], scene)
}

fn start_daemon() -> HostProcess {
  daemon = start_command("serve")
  expect becomes_true(5s, () => daemon.stdout() == "ready\n")
  daemon
}

fn with_daemon(scene: fn()) {
  with_machine(() => {
    _ = start_daemon()
    scene()
  })
}

fn report(arguments: Str) { expect run_command("report {arguments}") == CommandResult {} }

fn known_facts() -> Text {
  result = run_command("facts")
  expect result.exit_code == 0
  result.stdout
}

// Sends bytes as a client of one's own would, and returns all that the daemon says within a second.
fn exchange(request: [u8]) -> Text {
  main_host().run_function(() => {
    connection = net.connect_at("holds.sock") catch _ { panic("the daemon isn't listening") }
    _ = Net.write(connection, request)
    var reply = List<u8>()
    tasks.limit_waits(1s, () => {
      while Net.read(connection, edit reply, 4096) is :ok(_) {}
    })

    reply.utf8_lossy()
  })
}

test "a fact is known until it expires, and the latest report wins" with scenarios {
  with_daemon(() => {
    report("sat1/battery true 1m")
    report("range/clear true 1h")
    report("range/clear false 10s")
    expect known_facts() == "range/clear false 10s\nsat1/battery true 1m0s\n"
    wait(10s)
    expect known_facts() == "sat1/battery true 50s\n"
    report("sat1/battery true 0s")
    expect known_facts() == ""
  })
}

test "a bad report is refused, and changes nothing" with scenarios {
  with_daemon(() => {
    arguments =
      each("a maybe 1m", "a true -1s", "a true soon", "a true", "not true 1m", "a! true 1m")
    expect run_command("report {arguments}").exit_code == 2
    expect exchange("report {arguments}\nreport b true 1m\n").starts_with("refused ")
    expect known_facts() == ""
  })
}

test "one connection can carry several requests" with scenarios {
  with_daemon(() => {
    expect exchange("report a true 1m\nreport b false 2s\nfacts\n")
      == "ok\nok\nfact a true 1m0s\nfact b false 2s\nok\n"
  })
}

test "a line that isn't a request is refused" with scenarios {
  with_daemon(() => {
    expect exchange([0xff, '\n']) == "refused a request has to be UTF-8\n"
    expect exchange("a".repeat(70_000)) == "refused the request is too long\n"
  })
}

test "a command fails with 3 if there's no daemon" with scenarios {
  with_machine(() => {
    expect run_command(each("facts", "report a true 1m")).exit_code == 3
  })
}
