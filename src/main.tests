// These tests run the real daemon and its commands on a simulated machine.
import exec { Exec }
import net
import sim
import tasks
import server/scenarios {
  CommandResult, HostProcess, main_host, move_clock, power_loss, run_command, set_disk_fault,
  start_command, stored_rows, wait,
}
import ./scenarios/command_helpers {
  expect_end, expect_release, known_facts, known_names, lasting, report, report_true, start_daemon,
  start_run, start_waiter, with_daemon, withdraw,
}
import ./scenarios/socket_helpers {
  connect, converse, exchange, first_reply, is_refusal_for_sent, machine_uptime, proc_uptime,
  reply_after_stop, send, unordered, with_client,
}

pub fn with_machine(scene: fn()) {
  scenarios.run(
    main,
    autostart: false,
    settings: ["HOLDS_SOCKET=holds.sock"],
    other_programs: _ => main(),  // a step's keeper
    scene,
  )
}

test "a waiter outlasts the daemon, and its holding period starts again" with scenarios {
  with_machine(() => {
    daemon = start_daemon()
    report("a true 1h")
    waiter = start_waiter("a held for 10s")
    wait(8s)
    daemon.signal(each(:term, :kill))
    expect daemon.wait_for_exit(500ms) is not none
    wait(5s)
    _ = start_command("serve --data data")
    expect waiter.wait_for_exit(9900ms) is none

    // It may take a quarter of a second to find that the daemon is back.
    expect waiter.wait_for_exit(500ms) == 0
  })
}

test "a pause of the whole machine restarts a holding period" with scenarios {
  with_daemon(() => {
    report("a true 1h")
    waiter = start_waiter("a held for 10s")
    wait(5s)
    length = each(1100ms, 30s)
    main_host().pause(length)
    wait(length)
    expect_release(waiter, 10s)
    expect waiter.stdout() == "waiting a=holding:10s\nwaiting a=holding:10s\nreleased\n"
  })
}

test "a daemon that's stopped and continued restarts a holding period" with scenarios {
  with_machine(() => {
    daemon = start_daemon()
    report("a true 1h")
    waiter = start_waiter("a held for 10s")
    daemon.signal(:stop)
    wait(20s)
    daemon.signal(:cont)
    expect_release(waiter, 10s)
  })
}

test "a brief pause is only a delay" with scenarios {
  with_daemon(() => {
    report("a true 1h")
    waiter = start_waiter("a held for 10s")
    main_host().pause(500ms)
    expect_release(waiter, 10s)
  })
}

test "setting the date neither ends a holding period nor keeps a fact alive" with scenarios {
  with_daemon(() => {
    report("a true 15s")
    waiter = start_waiter("a held for 10s")
    move_clock(each(1h, -1h))
    expect_release(waiter, 10s)
    wait(5s)
    expect known_facts() == ""
  })
}

test "bad news that arrives during a brief pause is heard before any release" with scenarios {
  with_machine(() => {
    daemon = start_daemon()
    names = List.filled_by(10, index => "f{index}")
    for name in names { report("{name} true 1h") }
    waiters = names.map(name => start_command("wait '{name} held for 500ms'"))
    untouched = start_waiter("any({names.join(", ")}, good) held for 500ms")
    report("good true 1h")
    wait(100ms)
    daemon.signal(:stop)
    for name in names { _ = start_command("report {name} false 1h") }
    wait(450ms)
    sim.set_max_delay(20ms)  // A stall of a second would be downtime, and not a brief pause.
    simulate(only: [], () => {
      daemon.signal(:cont)
      wait(2s)
    })

    for index, waiter in waiters { expect waiter.stdout().ends_with("waiting f{index}=false\n") }
    expect untouched.exit_code() == 0
  })
}

test "a lapse that's read after the holding period ended still restarts it" with scenarios {
  with_machine(() => {
    daemon = start_daemon()
    report("a true 1h")
    waiter = start_waiter("a held for 2s")
    wait(1700ms)
    daemon.signal(:stop)
    with_client(["report a false 1h SENT\n", "report a true 1h SENT\n"], () => {
      wait(500ms)
      daemon.signal(:cont)
      expect_release(waiter, 1600ms)  // The fact came true again 400 ms ago.
    })
  })
}

test "a withdrawal takes the facts under its prefix, and no others" with scenarios {
  with_daemon(() => {
    report_true(["sat1/battery", "sat10/battery", "sat1", "range/sat1/clear"])
    report("sat1/radio/tx false 10m")
    withdraw("sat1/", 2)
    expect known_names() == ["range/sat1/clear", "sat1", "sat10/battery"]
    withdraw("sat1/", 0)
  })
}

test "a withdrawal doesn't count an expired fact, or keep out a later report" with scenarios {
  with_daemon(() => {
    report("sat1/battery true 500ms")
    report_true(["sat1/latch", "sat1/radio/tx"])
    wait(1s)
    withdraw("sat1/radio/", 1)
    withdraw("sat1/", 1)
    report_true(["sat1/latch"])
    expect known_names() == ["sat1/latch"]
    expect run_command("wait --timeout 1s sat1/latch") == CommandResult { stdout: "released\n" }
  })
}

test "a bad withdrawal is refused, and one with no daemon fails" with scenarios {
  with_machine(() => {
    daemon = start_daemon()
    report_true(["sat1/battery"])
    for arguments in ["sat1", "''", "'sat*/'", "sat1/ sat2/", "", "{"x".repeat(200)}/", "-x/"] {
      expect run_command("withdraw {arguments}").exit_code == 2
      expect exchange("withdraw {arguments.replace("'", "")} SENT\n").starts_with("refused ")
    }

    expect run_command("withdraw 'sat1/ 0s\nwithdraw x/'").exit_code == 2
    expect exchange("withdraw\n").contains("`withdraw PREFIX SENT`")
    expect is_refusal_for_sent(exchange("withdraw sat1/\n"))
    expect exchange("withdraw sat1/ 1000h\n").starts_with("refused the withdrawal's time")
    expect known_names() == ["sat1/battery"]

    daemon.signal(:term)
    expect daemon.wait_for_exit(5s) == 0
    result = run_command("withdraw sat1/")
    expect result.exit_code == 3 and result.stdout == ""
    expect run_command("withdraw sat1").exit_code == 2
  })
}

test "a waiter is told of a whole withdrawal in one line" with scenarios {
  with_daemon(() => {
    for arguments in ["sat1/battery true 10m", "sat1/armed false 10m"] { report(arguments) }
    waiter = start_command("wait --timeout 3s 'all(sat1/battery, not sat1/armed, go)'")
    wait(1s)
    withdraw("sat1/", 2)
    wait(1s)
    report_true(["go"])
    expect waiter.wait_for_exit(2s) == 1
    expect waiter.stdout() == """
      waiting go=unknown
      waiting sat1/battery=unknown sat1/armed=unknown go=unknown
      waiting sat1/battery=unknown sat1/armed=unknown

      """
  })
}

test "a withdrawal stops just the steps whose guards it breaks" with scenarios {
  with_daemon(() => {
    report_true(["sat1/battery", "sat1/radio", "sat2/battery", "sat3/battery"])
    Exec.register("step", lasting(3s))
    doomed = start_run("'all(sat1/battery, sat1/radio)'")
    spared = start_run("'at least 2 of (sat1/battery, sat2/battery, sat3/battery)'")
    wait(1s)
    withdraw("sat1/", 2)
    expect_end(doomed, 0s, 4, "lapsed sat1/battery=unknown sat1/radio=unknown")
    expect_end(spared, 2s, 0, "released")
  })
}

test "a client of one's own can withdraw, and then list what's left" with scenarios {
  with_daemon(() => {
    for satellite in ["sat1", "sat2"] {
      lines = List.filled_by(1000, cell => "report {satellite}/cell{cell} true 10m SENT\n")
      expect exchange(lines.join("")) == "ok\n".repeat(1000)
    }

    replies = exchange("withdraw sat1/ SENT\nfacts\n")
    expect replies.starts_with("withdrew 1000\n") and replies.ends_with("\nok\n")
    expect replies.count("\nfact sat2/cell") == 1000 and replies.lines().size == 1002
  })
}

test "a withdrawal keeps its place in a burst, and restarts a holding period" with scenarios {
  with_daemon(() => {
    report_true(["s/a"])
    waiter = start_waiter("s/a held for 10s")
    wait(5s)
    expect first_reply("report s/b true 1h SENT\nwithdraw s/ SENT\nreport s/a true 1h SENT\n")
      == "ok\nwithdrew 2\nok\n"
    expect known_names() == ["s/a"]
    expect_release(waiter, 10s)
  })
}

test "nobody is released on a fact whose withdrawal has been written, whatever its client does"
    with scenarios {
  with_daemon(() => {
    report_true(["s/a", "good", "x".repeat(200)])
    set_disk_fault(:full, optional: true)
    ahead = each("report b true 1h SENT\nfacts\nreport b true 1h SENT\n", "facts\n".repeat(500))
    with_client([ahead, "withdraw s/ SENT\n"], hangs_up: each(false, true), () => {
      wait(1s)
      waiter = start_waiter("s/a")
      expect start_waiter("good").wait_for_exit(7s) == 0
      expect waiter.wait_for_exit(1s) is none
    })
  })
}

test "a report that was sent before a withdrawal can't undo it, even if it's its fact's first"
    with scenarios {
  with_daemon(() => {
    report_true(["s/r/old"])
    wait(each(1s, 3s, 6s, 9s))
    earlier = machine_uptime() - 20ms
    withdraw(each("s/", "s/r/"), 1)
    wait(3s)
    for name in ["s/r/old", "s/r/new", "s0/r/new"] {
      expect first_reply("report {name} true 1h {earlier}\n") == "ok\n"
    }

    expect known_names() == ["s0/r/new"]
  })
}

test "a withdrawal takes a report that's stuck behind a slow save" with scenarios {
  with_daemon(() => {
    waiter = start_waiter("s/a")
    set_disk_fault(:slow(500ms))
    with_client(["report b true 1h SENT\n", "report s/a true 1h SENT\n"], () => {
      wait(200ms)
      withdraw("s/", 0)
      expect waiter.wait_for_exit(20s) is none and known_names() == ["b"]
    })
  })
}

test "a report whose rounded SENT may be before a withdrawal is told that it failed"
    with scenarios {
  with_daemon(() => {
    report_true(["s/a"])
    wait(proc_uptime() + 11ms - machine_uptime())
    withdraw("s/", 1)
    expect exchange("report s/a {each(true, false)} 1h {proc_uptime()}\nfacts\n")
      == "{unordered}ok\n"
  })
}

test "a withdrawal outlasts a restart, and still keeps older reports out" with scenarios {
  with_machine(() => {
    daemon = start_daemon()
    report_true(["s/old", "s/again"])
    earlier = machine_uptime() - 1ms
    withdraw("s/", 2)
    report_true(["s/again"])
    daemon.signal(:kill)
    _ = start_daemon()
    expect first_reply("report {each("s/old", "s/new")} true 1h {earlier}\n") == unordered
    report_true(["s/later"])
    expect known_names() == ["s/again", "s/later"]
    wait(15s)
    expect stored_rows("reports").size == 2 and stored_rows("withdrawn").is_empty()
  })
}

test "a withdrawal that can't be saved takes effect, but fails, even when it's repeated"
    with scenarios {
  with_daemon(() => {
    report_true(["s/a", "b"])
    set_disk_fault(:full)
    for _ in 0..2 {
      expect run_command("withdraw s/") == CommandResult {
        exit_code: 3,
        stderr: "holds: the withdrawal is in effect, but hasn't been saved\n",
      }

      expect known_names() == ["b"]
    }
  })
}

test "a withdrawal that was stuck in the socket takes effect, but fails" with scenarios {
  with_machine(() => {
    daemon = start_daemon()
    report_true(["s/a", "b"])
    reply = reply_after_stop(daemon, 6s, "withdraw s/ SENT\n")
    expect reply.starts_with("failed the withdrawal arrived too late") and known_names() == ["b"]
  })
}

test "whatever fails, withdrawals that run together each take all of their facts or none"
    with scenarios {
  with_machine(() => {
    main_host().start_service("serve --data data")
    wait(1s)
    for name in ["s/a", "s/b", "t/a", "t/b", "other"] { report("{name} true 1h") }
    commands = ["withdraw s/", "withdraw t/", "report other true 2h"]

    // A new date can't be told from time that passed while the power was off.
    codes = simulate(
      except: [:clock_jump],
      () => tasks.map(commands, command => run_command(command).exit_code),
    )
    power_loss()
    main_host().start()
    wait(1s)

    known = known_names()
    if codes[2] == 0 { expect known.has("other") }
    for index, prefix in ["s/", "t/"] {
      left = known.count(name => name.starts_with(prefix))
      expect left == 0 or left == 2 and codes[index] != 0
    }
  })
}

// `a` expires at 2 s, and is renewed at `renewal`, while the daemon is paused from 1.6 s to 2.2 s.
// Returns a run and a waiter that both began at 0 s.
fn renew_during_pause(daemon: HostProcess, renewal: Duration) -> (HostProcess, HostProcess) {
  report("a true 2s")
  runner = start_run("a")
  waiter = start_command("wait 'a held for 3s'")
  wait(1600ms)
  daemon.signal(:stop)
  wait(renewal - 1600ms)
  reporter = start_command("report a true 1h")
  wait(2200ms - renewal)
  daemon.signal(:cont)
  expect reporter.wait_for_exit(10ms) == 0
  (runner, waiter)
}

test "a renewal that waits out a brief pause in the socket leaves no gap" with scenarios {
  with_machine(() => {
    Exec.register("step", lasting(3s))
    (runner, waiter) = renew_during_pause(start_daemon(), 1600ms)
    expect_release(waiter, 800ms)
    expect_end(runner, 0s, 0, "released")
    expect waiter.stdout() == "waiting a=holding:3s\nreleased\n"
  })
}

test "an expiry during a brief pause is a lapse, though the renewal is read with it"
    with scenarios {
  with_machine(() => {
    Exec.register("step", lasting(3s))
    (runner, waiter) = renew_during_pause(start_daemon(), 2100ms)
    expect_end(runner, 0s, 4, "lapsed a=unknown")
    expect waiter.wait_for_exit(2850ms) is none and waiter.wait_for_exit(200ms) == 0
  })
}

// The lifetimes and the period below end between two beats, so that nothing ties.
table Check | report: Str {
  brief     | "true 130ms"
  short     | "true 330ms"
  lasting   | "true 1h"
  bad       | "false 1h"
}

// At each beat, 100 ms apart, a check may report `a` or `b`, on a kept connection or a new one.
data Beat { is_a: Bool, check: Check, is_kept: Bool }
type Beats = [Beat?; 8]

const guards: List<Text> = [
  "N/a",
  "any(N/a, N/b)",
  "any(N/a, N/b held for 250ms)",
  "any(N/a, not N/a, N/b)",
  "any(not N/a, not N/b)",
]

// Returns what each guard is told. The facts are under `prefix`, and `a` starts true for 460 ms.
fn play(beats: Beats, prefix: Str, meanwhile: concurrent fn()) -> List<Text> {
  report("{prefix}b false 1h")
  report("{prefix}a true 460ms")
  (replies, _, _) = tasks.all(
    () => tasks.map(guards, guard => converse([
      "guard {guard.replace("N/", prefix)}\n",
      "",
      "done\n",
    ])),
    meanwhile,
    () => main_host().run_function(() => {
      var connections = List<net.Conn>()
      connections.push(connect())
      for beat in beats {
        _ = tasks.sleep(100ms)
        Beat { is_a, check, is_kept } = beat else continue
        if not is_kept { connections.push(connect()) }
        line = "report {prefix}{if is_a { "a" } else { "b" }} {check.report} SENT\n"
        send(connections[if is_kept { 0 } else { connections.size - 1 }], line)
      }

      _ = tasks.sleep(2s)
    }),
  )

  replies.map(lines => lines.join(", ").replace(prefix, ""))
}

test "a pause that's only a delay neither makes a lapse nor hides one" (beats: Beats)
    with scenarios {
  with_machine(() => {
    daemon = start_daemon()
    unpaused = play(beats, "x/", () => {})
    expect unpaused.all(told => told.starts_with("released, "))
    for number, (start, length) in [(0, 7), (1, 2), (2, 5), (3, 1), (4, 1), (4, 4)] {
      expect unpaused == play(beats, "y{number}/", () => {
        wait(start * 100ms + 10ms)
        daemon.signal(:stop)
        wait(length * 100ms + 10ms)
        daemon.signal(:cont)
      })
    }
  })
}

test "a client that's stuck with unread requests delays word of an expiry by only 100 ms"
    with scenarios {
  with_daemon(() => {
    report("{"x".repeat(200)} true 1h")
    report("a true 2s")
    Exec.register("step", lasting(1m))
    runner = start_run("a")
    wait(1s)
    with_client(["facts\n".repeat(5000)], () => expect_end(runner, 1050ms, 4, "lapsed a=unknown"))
  })
}

test "a renewal counts though its client's last report is still being dealt with" with scenarios {
  with_machine(() => {
    daemon = start_daemon()
    report("a true 2s")
    Exec.register("step", lasting(3s))
    runner = start_run("a")
    wait(1800ms)
    set_disk_fault(:slow(10ms))
    with_client(["report b true 1h SENT\n", "report a true 1h SENT\n"], () => {
      wait(each(1us, 1ms, 5ms))
      daemon.signal(:stop)
      wait(each(200ms, 500ms))
      daemon.signal(:cont)
      expect runner.wait_for_exit(2s) == 0
    })
  })
}
