// `holds run`: starting a step, stopping it, and how the run ends.
import exec { Exec, Script }
import sim
import tasks
import unix { SignalKind }
import server/scenarios { becomes_true, run_command, set_disk_fault, start_command, wait }
import /src/main { with_machine }
import ./command_helpers { expect_end, lasting, report, start_daemon, start_run, with_daemon }
import ./socket_helpers { first_reply, machine_uptime, with_client }

test "a step runs once, with its own arguments, and a renewal doesn't stop it" with scenarios {
  with_daemon(() => {
    report("a true 2500ms")
    Exec.register("step", Script { steps: [:sleep(2s)] })
    runner = start_command("run --timeout 2s 'a held for 1s' -- step '--grace b' -- -h")
    wait(2s)
    report("a true 10m")
    expect_end(runner, 1s, 0, "released")
    expect runner.stderr() == "waiting a=holding:1s\nreleased\n"
    expect Exec.calls[1..] == [["step", "--grace b", "--", "-h"]]  // The first is its keeper.
  })
}

test "no step is started if the wait times out" with scenarios {
  with_machine(() => {
    if each(true, false) { _ = start_daemon() }
    Exec.register("step", lasting(1s))
    expect_end(start_run("--timeout 1s a"), 1s, 1, "holds: timed out")
    expect Exec.calls.is_empty()
  })
}

test "a bad `holds run` is refused before any waiting" with scenarios {
  with_machine(() => {
    Exec.only_scripts = true
    Exec.register("step", Script {})
    arguments = each(
      "a -- no-such-program",
      "a --",
      "a step",
      "a step -- step",
      "-- a step",
      "'all(' -- step",
      "--while 'all(' a -- step",
      "--grace -1s a -- step",
      "'all({"{"x".repeat(200)},".repeat(400)}a)' -- step",
    )
    expect run_command("run {arguments}").exit_code == 2 and Exec.calls.is_empty()
  })
}

test "a step that fails, or can't be started, gives 5" with scenarios {
  with_daemon(() => {
    report("a true 10m")
    Exec.register("step", lasting(1s, code: 4))
    expect_end(start_run("a"), 1s, 5, "step failed 4")
    Exec.register("notes", Script { runnable: false })
    expect_end(
      start_command("run a -- notes"),
      0s,
      5,
      "step failed it isn't a program, and has no #! line",
    )
  })
}

test "a keeper that can't say why its step didn't start still fails" with scenarios {
  with_machine(() => {
    Exec.register("notes", Script { runnable: false })
    expect start_command("--keep-step 1 0 notes").wait_for_exit(1s) == 127
  })
}

test "word of a lapse before the start sends a run back to waiting" with scenarios {
  with_daemon(() => {
    Exec.register("step", lasting(1s))
    runner = start_run("--while a go")
    report("a true 10m")
    wait(100ms)
    runner.signal(:stop)
    report("go true 10m")
    wait(100ms)
    (name, pause) = each(("a", 100ms), ("go", 6s))
    report("{name} false 10m")
    wait(pause)
    runner.signal(:cont)
    wait(2s)
    expect Exec.calls.is_empty() and runner.stderr().ends_with("waiting {name}=false\n")
    report("{name} true 10m")
    expect_end(runner, 1s, 0, "released")
    expect runner.stderr().count("released") == 1
  })
}

test "any lapse stops a step, however short, and says what was in the way" with scenarios {
  with_daemon(() => {
    for arguments in ["a true 10m", "storm false 10m"] { report(arguments) }
    Exec.register("step", lasting(1m))
    runner = start_run("'all(any(a, b), not storm)'")
    wait(10s)
    earlier = machine_uptime() - 1s
    (reports, reason) = each(
      ("storm true 10m SENT\nreport storm false 10m SENT", "storm=true"),
      ("storm false 0s SENT\nreport storm false 10m SENT", "storm=unknown"),
      ("storm false 10m {earlier - 5s}", "storm=unknown"),
      ("a false 10m SENT\nreport b true 10m SENT", "a=false b=unknown"),
      ("storm true 10m {earlier - 1ms}\nreport storm false 10m SENT", "storm=true"),
      ("storm false 10m SENT\nreport storm true 10m {earlier}", "late report"),
      ("b true 10m SENT\nreport a false 10m {earlier}", "late report"),
    )
    _ = first_reply("report {reports}\n")
    expect_end(runner, 0s, 4, "lapsed {reason}")

    // Its keeper is started and signaled first.
    expect Exec.signals.first_items(2) == [:term, :term] and Exec.calls.size == 2
  })
}

test "only the guard matters after the start, and its holding periods carry on" with scenarios {
  with_daemon(() => {
    (guard, left, code, last_line) = each(
      ("any(x, y) held for 1s", 1s, 0, "released"),
      ("any(x held for 1s, y held for 1s)", 0s, 4, "lapsed x=false y=holding:1s"),
    )
    report("go true 3s")
    Exec.register("step", lasting(3s))
    runner = start_run("--while '{guard}' go")
    wait(1s)
    expect runner.stderr() == "waiting x=unknown y=unknown\n"
    report("x true 10m")
    wait(2500ms)
    report("y true 10m")
    wait(500ms)
    report("x false 10m")
    expect_end(runner, left, code, last_line)
  })
}

test "downtime stops a step within 3 s, even if the daemon stays frozen" with scenarios {
  with_machine(() => {
    daemon = start_daemon()
    report("a true 10m")
    Exec.register("step", lasting(8s))
    runner = start_run("a")
    wait(each(1s, 1010ms, 1240ms))
    (signal, comes_back) =
      each<(SignalKind, Bool)>((:kill, false), (:term, false), (:stop, false), (:stop, true))
    daemon.signal(signal)
    wait(1100ms)
    if comes_back { daemon.signal(:cont) }
    wait(1500ms)
    expect_end(runner, 0s, 4, "lapsed daemon down")
  })
}

test "a step outlasts a brief pause of the daemon, and any pause of `holds run`" with scenarios {
  with_machine(() => {
    daemon = start_daemon()
    report("a true 10m")
    Exec.register("step", lasting(100s))
    runner = start_run("a")
    wait(1s)
    (process, length) = each((daemon, 700ms), (runner, 90s))
    process.signal(:stop)
    wait(length)
    process.signal(:cont)
    expect_end(runner, 99s - length, 0, "released")
  })
}

test "a step's end counts the bad news that was written before it, and no later lapse"
    with scenarios {
  with_daemon(() => {
    (length, code, last_line) = each((1050ms, 0, "released"), (1150ms, 4, "lapsed a=false"))
    report("a true 10m")
    Exec.register("step", lasting(length))
    runner = start_run("a")
    wait(900ms)
    set_disk_fault(:full)
    pieces: List<Text> = [
      "report b true 1h SENT\n",
      "report c true 1h SENT\n",
      "report a false 1h SENT\n",
    ]
    with_client(pieces, () => expect_end(runner, 5s, code, last_line))
  })
}

test "guards, waiters and reporters act at the same time" with scenarios {
  with_daemon(() => {
    for name in ["a", "b"] { report("{name} true 10m") }
    Exec.register("step", lasting(3s))
    runners = ["a", "b", "'all(a, b)'", "'any(a, b)'"].map(guard => start_run(guard))
    wait(1s)
    commands = ["report a false 10m", "report b true 1h", "report b true 10m", "wait 'not a'"]
    sim.set_max_delay(20ms)  // A stall of a second would be downtime.
    simulate(only: [], () => {
      expect tasks.map(commands, command => run_command(command).exit_code) == [0, 0, 0, 0]
      wait(3s)
    })

    expect runners.filter_map(runner => runner.exit_code()) == [4, 0, 4, 0]
  })
}

test "a step that ignores SIGTERM is killed after its grace" with scenarios {
  with_daemon(() => {
    report("a true 2s")
    (option, grace) = each(("", 5s), ("--grace 0s", 0s), ("--grace 1s", 1s), ("--grace 2m", 2m))
    Exec.register("step", lasting(1h, ignores_signals: true))
    runner = start_run("{option} a")
    expect becomes_true(2100ms, () => runner.stderr() == "released\nlapsed a=unknown\n")
    report("a true 10m")
    expect_end(runner, grace, 4, "lapsed a=unknown")
  })
}

test "SIGTERM or SIGINT stops a step as a lapse would" with scenarios {
  with_daemon(() => {
    (signal, code) = each((SignalKind.term, 143), (SignalKind.int, 130))
    is_stubborn = each(false, true)
    Exec.register("step", lasting(1h, ignores_signals: is_stubborn))
    waiting = start_run("a")
    wait(1s)
    waiting.signal(signal)
    expect_end(waiting, 0s, code, "waiting a=unknown")

    report("a true 10m")
    runner = start_run("--grace 20s a")
    wait(1s)
    runner.signal(signal)
    if is_stubborn {
      wait(1s)
      runner.signal(signal)
    }

    expect_end(runner, if is_stubborn { 19s } else { 0s }, code, "released")

    // Its keeper is started and signaled first.
    expect Exec.signals.first_items(2) == [:term, :term] and Exec.calls.size == 2
  })
}

test "a signal during the grace neither shortens it nor hides the lapse" with scenarios {
  with_daemon(() => {
    report("a true 1s")
    Exec.register("step", lasting(1h, ignores_signals: true))
    runner = start_run("a")
    wait(2s)
    runner.signal(:term)
    expect_end(runner, 4s, 4, "lapsed a=unknown")
  })
}
