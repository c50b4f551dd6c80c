// `holds wait`: when a waiter is released, and what it's told meanwhile.
import tasks
import server/scenarios { CommandResult, run_command, start_command, wait }
import /src/main { with_machine }
import ./command_helpers {
  expect_release, known_facts, report, start_daemon, start_waiter, with_daemon,
}
import ./socket_helpers { exchange, first_reply, machine_uptime, too_late }

test "a waiter is released when its facts hold together" with scenarios {
  with_daemon(() => {
    waiter = start_waiter("all(battery, at least 2 of (a, b, c), not fault)")
    for arguments in ["battery true 5s", "a true 1m", "c true 1m"] { report(arguments) }
    expect waiter.wait_for_exit(5s) is none
    report("fault false 1m")
    expect waiter.wait_for_exit(5s) is none
    report("battery true 5s")
    expect_release(waiter, 0s)
    expect_release(start_waiter("battery"), 0s)
  })
}

test "a holding period ends by itself, and starts when the waiter arrives" with scenarios {
  with_daemon(() => {
    report("a true 1h")
    wait(20s)
    expect_release(start_waiter("a held for 2m"), 2m)
  })
}

test "a waiter is told what's in the way, as facts change and lapse" with scenarios {
  with_daemon(() => {
    waiter = start_waiter("all(battery, not fault) held for 10s")
    report("fault true 1m")
    report("battery true 5s")
    report("battery true 5s")  // Neither this nor the next changes what's in the way.
    report("other true 5s")
    report("fault false 1m")
    wait(6s)
    expect waiter.stdout() == """
      waiting battery=unknown fault=unknown
      waiting battery=unknown fault=true
      waiting fault=true
      waiting battery=holding:10s fault=holding:10s
      waiting battery=unknown

      """
  })
}

test "where holding periods nest, a waiter is told of the inner and then the outer" with scenarios {
  with_daemon(() => {
    report("a true 1h")
    waiter = start_waiter("(a held for 1s) held for 2s")
    expect_release(waiter, 3s)
    expect waiter.stdout() == "waiting a=holding:1s\nwaiting a=holding:2s\nreleased\n"
  })
}

test "a fact that's named twice counts twice, and is listed once" with scenarios {
  with_daemon(() => {
    report("a true 1h")
    expect_release(start_waiter("at least 2 of (a, all(a))"), 0s)
    result = run_command("wait --timeout 1s 'any(b, all(b, c))'")
    expect result.exit_code == 1 and result.stdout == "waiting b=unknown c=unknown\n"
  })
}

test "a condition can span lines" with scenarios {
  with_daemon(() => {
    report("b true 1m")
    expect_release(start_waiter("any(\n  a,\n  b\n)\n"), 0s)
  })
}

test "a bad condition is refused by the command and by the daemon" with scenarios {
  with_machine(() => {
    expect run_command("wait 'a held 5s'")
      == CommandResult { exit_code: 2, stderr: "holds: expected `for`, at column 8\n" }
    _ = start_daemon()
    expect exchange("wait a held 5s\n") == "refused expected `for`, at column 8\n"
    expect exchange("wait a\nfacts\n").ends_with("refused nothing can be sent during a wait\n")
  })
}

test "a waiter gives up at its timeout, whether or not there's a daemon" with scenarios {
  with_machine(() => {
    has_daemon = each(true, false)
    if has_daemon { _ = start_daemon() }
    waiter = start_command("wait --timeout 5s a")
    expect waiter.wait_for_exit(4900ms) is none and waiter.wait_for_exit(200ms) == 1
    expect waiter.stderr().ends_with("holds: timed out\n")
    expect waiter.stderr().count("trying again") == if has_daemon { 0 } else { 1 }
  })
}

test "a waiter that was stopped doesn't act on an old release" with scenarios {
  with_daemon(() => {
    waiter = start_waiter("a")
    waiter.signal(:stop)
    report("a true 10s")
    wait(20s)
    waiter.signal(:cont)
    expect waiter.wait_for_exit(5s) is none
    report("a true 10s")
    expect_release(waiter, 0s)
  })
}

test "a waiter that died or stopped reading doesn't hold up the others" with scenarios {
  with_daemon(() => {
    // Each report sends the first waiter 20 KB, which soon fills its socket.
    long_names = List.filled_by(100, index => "{index}".pad_end(200, 'x')).join(", ")
    stuck = start_waiter("all(a, {long_names})")
    waiter = start_waiter("all(a, b)")
    stuck.signal(each(:stop, :kill))
    for round in 0..20 { report("a {round % 2 == 1} 1h") }
    report("b true 1h")
    expect_release(waiter, 0s)
  })
}

test "teams report and scripts wait at the same time" with scenarios {
  with_daemon(() => {
    commands = [
      "wait --timeout 1m 'all(a, b)'",
      "wait --timeout 1m 'all(a, b, not c) held for 2s'",
      "wait --timeout 5s 'all(a, c)'",
      "report a true 1h",
      "report b true 1h",
      "report c false 1h",
    ]
    codes = simulate(only: [], () => tasks.map(commands, command => run_command(command).exit_code))
    expect codes == [0, 0, 1, 0, 0, 0]
  })
}

test "a lapse between two reports in one packet restarts the holding period" with scenarios {
  with_daemon(() => {
    report("a true 1h")
    waiter = start_waiter("a held for 10s")
    wait(5s)
    _ = exchange("report a {each("false 1h", "true 0s")} SENT\nreport a true 1h SENT\n")
    expect_release(waiter, 9s)  // The exchange took a second.
  })
}

test "a handover in one write keeps a holding period going only if it leaves no gap"
    with scenarios {
  with_daemon(() => {
    report("x true 1h")
    report("y false 1h")
    waiter = start_waiter("any(x, y) held for 3s")
    wait(2s)
    (first, second, left) = each(("y true", "x false", 1s), ("x false", "y true", 3s))
    earlier = machine_uptime() - 20ms
    expect first_reply("report {first} 1h {earlier}\nreport {second} 1h SENT\n") == "ok\nok\n"
    expect_release(waiter, left)
  })
}

test "facts that are true at different points of one burst don't add up" with scenarios {
  with_daemon(() => {
    waiter = start_waiter("all(a, b)")
    expect exchange("report a true 1h SENT\nreport a false 1h SENT\nreport b true 1h SENT\n")
      == "ok\nok\nok\n"
    expect waiter.exit_code() is none and waiter.stdout().ends_with("waiting a=false\n")
  })
}

// Each step gives a value to one of a team's two facts.
type Burst = List<(Bool, Bool)> where 1 <= it.size <= 6

test "bursts from several teams at once keep their order, their lapses and their own replies" (
  bursts: [Burst; 3],
) with scenarios {
  with_daemon(() => {
    for team in 0..3 {
      _ = first_reply("report a{team} true 1h SENT\nreport b{team} true 1h SENT\n")
    }

    waiters = List.filled_by(3, team => start_waiter("any(a{team}, b{team}) held for 10s"))
    wait(6s)

    // The report that's too late has a different place in each team's replies.
    replies = tasks.map_index(
      3,
      team => exchange(
        "report other{team} true 1h SENT\n".repeat(team)
          + "report late{team} true 1h 0s\n"
          + bursts[team]
            .map(((is_a, value)) => "report {if is_a { "a" } else { "b" }}{team} {value} 1h SENT\n")
            .join("")
      ),
    )
    wait(4s)
    known = known_facts()
    for team, burst in bursts {
      var a = true, b = true, has_lapsed = false
      for (is_a, value) in burst {
        if is_a { a = value } else { b = value }
        if not (a or b) { has_lapsed = true }
      }

      expect replies[team] == "ok\n".repeat(team) + too_late + "ok\n".repeat(burst.size)
      expect known.contains("a{team} {a} ") and known.contains("b{team} {b} ")
      expect (waiters[team].exit_code() is none) == has_lapsed
    }
  })
}
