// Downtime restarts a holding period, but a brief pause of the daemon is only a delay.
import exec { Exec }
import net
import sim
import tasks
import server/scenarios { HostProcess, main_host, move_clock, set_disk_fault, start_command, wait }
import /src/main { with_machine }
import ./command_helpers {
  expect_end, expect_release, known_facts, lasting, report, start_daemon, start_run, start_waiter,
  with_daemon,
}
import ./socket_helpers { connect, converse, send, with_client }

test "a waiter outlasts the daemon, and its holding period starts again" with scenarios {
  with_machine(() => {
    daemon = start_daemon()
    report("a true 1h")
    waiter = start_waiter("a held for 10s")
    wait(8s)
    daemon.signal(each(:term, :kill))
    expect daemon.wait_for_exit(500ms) is not none
    wait(5s)
    _ = start_command("serve --data data")
    expect waiter.wait_for_exit(9900ms) is none

    // It may take a quarter of a second to find that the daemon is back.
    expect waiter.wait_for_exit(500ms) == 0
  })
}

test "a pause of the whole machine restarts a holding period" with scenarios {
  with_daemon(() => {
    report("a true 1h")
    waiter = start_waiter("a held for 10s")
    wait(5s)
    length = each(1100ms, 30s)
    main_host().pause(length)
    wait(length)
    expect_release(waiter, 10s)
    expect waiter.stdout() == "waiting a=holding:10s\nwaiting a=holding:10s\nreleased\n"
  })
}

test "a daemon that's stopped and continued restarts a holding period" with scenarios {
  with_machine(() => {
    daemon = start_daemon()
    report("a true 1h")
    waiter = start_waiter("a held for 10s")
    daemon.signal(:stop)
    wait(20s)
    daemon.signal(:cont)
    expect_release(waiter, 10s)
  })
}

test "setting the date neither ends a holding period nor keeps a fact alive" with scenarios {
  with_daemon(() => {
    report("a true 15s")
    waiter = start_waiter("a held for 10s")
    move_clock(each(1h, -1h))
    expect_release(waiter, 10s)
    wait(5s)
    expect known_facts() == ""
  })
}

test "a brief pause is only a delay" with scenarios {
  with_daemon(() => {
    report("a true 1h")
    waiter = start_waiter("a held for 10s")
    main_host().pause(500ms)
    expect_release(waiter, 10s)
  })
}

test "bad news that arrives during a brief pause is heard before any release" with scenarios {
  with_machine(() => {
    daemon = start_daemon()
    names = List.filled_by(10, index => "f{index}")
    for name in names { report("{name} true 1h") }
    waiters = names.map(name => start_command("wait '{name} held for 500ms'"))
    untouched = start_waiter("any({names.join(", ")}, good) held for 500ms")
    report("good true 1h")
    wait(100ms)
    daemon.signal(:stop)
    for name in names { _ = start_command("report {name} false 1h") }
    wait(450ms)
    sim.set_max_delay(20ms)  // A stall of a second would be downtime, and not a brief pause.
    simulate(only: [], () => {
      daemon.signal(:cont)
      wait(2s)
    })

    for index, waiter in waiters { expect waiter.stdout().ends_with("waiting f{index}=false\n") }
    expect untouched.exit_code() == 0
  })
}

test "a lapse that's read after the holding period ended still restarts it" with scenarios {
  with_machine(() => {
    daemon = start_daemon()
    report("a true 1h")
    waiter = start_waiter("a held for 2s")
    wait(1700ms)
    daemon.signal(:stop)
    with_client(["report a false 1h SENT\n", "report a true 1h SENT\n"], () => {
      wait(500ms)
      daemon.signal(:cont)
      expect_release(waiter, 1600ms)  // The fact came true again 400 ms ago.
    })
  })
}

// `a` expires at 2 s, and is renewed at `renewal`, while the daemon is paused from 1.6 s to 2.2 s.
// Returns a run and a waiter that both began at 0 s.
fn renew_during_pause(daemon: HostProcess, renewal: Duration) -> (HostProcess, HostProcess) {
  report("a true 2s")
  runner = start_run("a")
  waiter = start_command("wait 'a held for 3s'")
  wait(1600ms)
  daemon.signal(:stop)
  wait(renewal - 1600ms)
  reporter = start_command("report a true 1h")
  wait(2200ms - renewal)
  daemon.signal(:cont)
  expect reporter.wait_for_exit(10ms) == 0
  (runner, waiter)
}

test "a renewal that waits out a brief pause in the socket leaves no gap" with scenarios {
  with_machine(() => {
    Exec.register("step", lasting(3s))
    (runner, waiter) = renew_during_pause(start_daemon(), 1600ms)
    expect_release(waiter, 800ms)
    expect_end(runner, 0s, 0, "released")
    expect waiter.stdout() == "waiting a=holding:3s\nreleased\n"
  })
}

test "an expiry during a brief pause is a lapse, though the renewal is read with it"
    with scenarios {
  with_machine(() => {
    Exec.register("step", lasting(3s))
    (runner, waiter) = renew_during_pause(start_daemon(), 2100ms)
    expect_end(runner, 0s, 4, "lapsed a=unknown")
    expect waiter.wait_for_exit(2850ms) is none and waiter.wait_for_exit(200ms) == 0
  })
}

test "a renewal counts though its client's last report is still being dealt with" with scenarios {
  with_machine(() => {
    daemon = start_daemon()
    report("a true 2s")
    Exec.register("step", lasting(3s))
    runner = start_run("a")
    wait(1800ms)
    set_disk_fault(:slow(10ms))
    with_client(["report b true 1h SENT\n", "report a true 1h SENT\n"], () => {
      wait(each(1us, 1ms, 5ms))
      daemon.signal(:stop)
      wait(each(200ms, 500ms))
      daemon.signal(:cont)
      expect runner.wait_for_exit(2s) == 0
    })
  })
}

test "a client that's stuck with unread requests delays word of an expiry by only 100 ms"
    with scenarios {
  with_daemon(() => {
    report("{"x".repeat(200)} true 1h")
    report("a true 2s")
    Exec.register("step", lasting(1m))
    runner = start_run("a")
    wait(1s)
    with_client(["facts\n".repeat(5000)], () => expect_end(runner, 1050ms, 4, "lapsed a=unknown"))
  })
}

// The lifetimes and the period below end between two beats, so that nothing ties.
table Check | report: Str {
  brief     | "true 130ms"
  short     | "true 330ms"
  lasting   | "true 1h"
  bad       | "false 1h"
}

// At each beat, 100 ms apart, a check may report `a` or `b`, on a kept connection or a new one.
data Beat { is_a: Bool, check: Check, is_kept: Bool }
type Beats = [Beat?; 8]

const guards: List<Text> = [
  "N/a",
  "any(N/a, N/b)",
  "any(N/a, N/b held for 250ms)",
  "any(N/a, not N/a, N/b)",
  "any(not N/a, not N/b)",
]

// Returns what each guard is told. The facts are under `prefix`, and `a` starts true for 460 ms.
fn play(beats: Beats, prefix: Str, meanwhile: concurrent fn()) -> List<Text> {
  report("{prefix}b false 1h")
  report("{prefix}a true 460ms")
  (replies, _, _) = tasks.all(
    () => tasks.map(guards, guard => converse([
      "guard {guard.replace("N/", prefix)}\n",
      "",
      "done\n",
    ])),
    meanwhile,
    () => main_host().run_function(() => {
      var connections = List<net.Conn>()
      connections.push(connect())
      for beat in beats {
        _ = tasks.sleep(100ms)
        Beat { is_a, check, is_kept } = beat else continue
        if not is_kept { connections.push(connect()) }
        line = "report {prefix}{if is_a { "a" } else { "b" }} {check.report} SENT\n"
        send(connections[if is_kept { 0 } else { connections.size - 1 }], line)
      }

      _ = tasks.sleep(2s)
    }),
  )

  replies.map(lines => lines.join(", ").replace(prefix, ""))
}

test "a pause that's only a delay neither makes a lapse nor hides one" (beats: Beats)
    with scenarios {
  with_machine(() => {
    daemon = start_daemon()
    unpaused = play(beats, "x/", () => {})
    expect unpaused.all(told => told.starts_with("released, "))
    for number, (start, length) in [(0, 7), (1, 2), (2, 5), (3, 1), (4, 1), (4, 4)] {
      expect unpaused == play(beats, "y{number}/", () => {
        wait(start * 100ms + 10ms)
        daemon.signal(:stop)
        wait(length * 100ms + 10ms)
        daemon.signal(:cont)
      })
    }
  })
}
