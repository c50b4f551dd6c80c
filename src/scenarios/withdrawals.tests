// `holds withdraw`, and a withdrawal's place among reports.
import exec { Exec }
import tasks
import server/scenarios {
  CommandResult, main_host, power_loss, run_command, set_disk_fault, start_command, stored_rows,
  wait,
}
import /src/main { with_machine }
import ./command_helpers {
  expect_end, expect_release, known_names, lasting, report, report_true, start_daemon, start_run,
  start_waiter, with_daemon, withdraw,
}
import ./socket_helpers {
  exchange, first_reply, is_refusal_for_sent, machine_uptime, proc_uptime, reply_after_stop,
  unordered, with_client,
}

test "a withdrawal takes the facts under its prefix, and no others" with scenarios {
  with_daemon(() => {
    report_true(["sat1/battery", "sat10/battery", "sat1", "range/sat1/clear"])
    report("sat1/radio/tx false 10m")
    withdraw("sat1/", 2)
    expect known_names() == ["range/sat1/clear", "sat1", "sat10/battery"]
    withdraw("sat1/", 0)
  })
}

test "a withdrawal doesn't count an expired fact, or keep out a later report" with scenarios {
  with_daemon(() => {
    report("sat1/battery true 500ms")
    report_true(["sat1/latch", "sat1/radio/tx"])
    wait(1s)
    withdraw("sat1/radio/", 1)
    withdraw("sat1/", 1)
    report_true(["sat1/latch"])
    expect known_names() == ["sat1/latch"]
    expect run_command("wait --timeout 1s sat1/latch") == CommandResult { stdout: "released\n" }
  })
}

test "a bad withdrawal is refused, and one with no daemon fails" with scenarios {
  with_machine(() => {
    daemon = start_daemon()
    report_true(["sat1/battery"])
    for arguments in ["sat1", "''", "'sat*/'", "sat1/ sat2/", "", "{"x".repeat(200)}/", "-x/"] {
      expect run_command("withdraw {arguments}").exit_code == 2
      expect exchange("withdraw {arguments.replace("'", "")} SENT\n").starts_with("refused ")
    }

    expect run_command("withdraw 'sat1/ 0s\nwithdraw x/'").exit_code == 2
    expect exchange("withdraw\n").contains("`withdraw PREFIX SENT`")
    expect is_refusal_for_sent(exchange("withdraw sat1/\n"))
    expect exchange("withdraw sat1/ 1000h\n").starts_with("refused the withdrawal's time")
    expect known_names() == ["sat1/battery"]

    daemon.signal(:term)
    expect daemon.wait_for_exit(5s) == 0
    result = run_command("withdraw sat1/")
    expect result.exit_code == 3 and result.stdout == ""
    expect run_command("withdraw sat1").exit_code == 2
  })
}

test "a waiter is told of a whole withdrawal in one line" with scenarios {
  with_daemon(() => {
    for arguments in ["sat1/battery true 10m", "sat1/armed false 10m"] { report(arguments) }
    waiter = start_command("wait --timeout 3s 'all(sat1/battery, not sat1/armed, go)'")
    wait(1s)
    withdraw("sat1/", 2)
    wait(1s)
    report_true(["go"])
    expect waiter.wait_for_exit(2s) == 1
    expect waiter.stdout() == """
      waiting go=unknown
      waiting sat1/battery=unknown sat1/armed=unknown go=unknown
      waiting sat1/battery=unknown sat1/armed=unknown

      """
  })
}

test "a withdrawal stops just the steps whose guards it breaks" with scenarios {
  with_daemon(() => {
    report_true(["sat1/battery", "sat1/radio", "sat2/battery", "sat3/battery"])
    Exec.register("step", lasting(3s))
    doomed = start_run("'all(sat1/battery, sat1/radio)'")
    spared = start_run("'at least 2 of (sat1/battery, sat2/battery, sat3/battery)'")
    wait(1s)
    withdraw("sat1/", 2)
    expect_end(doomed, 0s, 4, "lapsed sat1/battery=unknown sat1/radio=unknown")
    expect_end(spared, 2s, 0, "released")
  })
}

test "a client of one's own can withdraw, and then list what's left" with scenarios {
  with_daemon(() => {
    for satellite in ["sat1", "sat2"] {
      lines = List.filled_by(1000, cell => "report {satellite}/cell{cell} true 10m SENT\n")
      expect exchange(lines.join("")) == "ok\n".repeat(1000)
    }

    replies = exchange("withdraw sat1/ SENT\nfacts\n")
    expect replies.starts_with("withdrew 1000\n") and replies.ends_with("\nok\n")
    expect replies.count("\nfact sat2/cell") == 1000 and replies.lines().size == 1002
  })
}

test "a withdrawal keeps its place in a burst, and restarts a holding period" with scenarios {
  with_daemon(() => {
    report_true(["s/a"])
    waiter = start_waiter("s/a held for 10s")
    wait(5s)
    expect first_reply("report s/b true 1h SENT\nwithdraw s/ SENT\nreport s/a true 1h SENT\n")
      == "ok\nwithdrew 2\nok\n"
    expect known_names() == ["s/a"]
    expect_release(waiter, 10s)
  })
}

test "nobody is released on a fact whose withdrawal has been written, whatever its client does"
    with scenarios {
  with_daemon(() => {
    report_true(["s/a", "good", "x".repeat(200)])
    set_disk_fault(:full, optional: true)
    ahead = each("report b true 1h SENT\nfacts\nreport b true 1h SENT\n", "facts\n".repeat(500))
    with_client([ahead, "withdraw s/ SENT\n"], hangs_up: each(false, true), () => {
      wait(1s)
      waiter = start_waiter("s/a")
      expect start_waiter("good").wait_for_exit(7s) == 0
      expect waiter.wait_for_exit(1s) is none
    })
  })
}

test "a report that was sent before a withdrawal can't undo it, even if it's its fact's first"
    with scenarios {
  with_daemon(() => {
    report_true(["s/r/old"])
    wait(each(1s, 3s, 6s, 9s))
    earlier = machine_uptime() - 20ms
    withdraw(each("s/", "s/r/"), 1)
    wait(3s)
    for name in ["s/r/old", "s/r/new", "s0/r/new"] {
      expect first_reply("report {name} true 1h {earlier}\n") == "ok\n"
    }

    expect known_names() == ["s0/r/new"]
  })
}

test "a withdrawal takes a report that's stuck behind a slow save" with scenarios {
  with_daemon(() => {
    waiter = start_waiter("s/a")
    set_disk_fault(:slow(500ms))
    with_client(["report b true 1h SENT\n", "report s/a true 1h SENT\n"], () => {
      wait(200ms)
      withdraw("s/", 0)
      expect waiter.wait_for_exit(20s) is none and known_names() == ["b"]
    })
  })
}

test "a report whose rounded SENT may be before a withdrawal is told that it failed"
    with scenarios {
  with_daemon(() => {
    report_true(["s/a"])
    wait(proc_uptime() + 11ms - machine_uptime())
    withdraw("s/", 1)
    expect exchange("report s/a {each(true, false)} 1h {proc_uptime()}\nfacts\n")
      == "{unordered}ok\n"
  })
}

test "a withdrawal outlasts a restart, and still keeps older reports out" with scenarios {
  with_machine(() => {
    daemon = start_daemon()
    report_true(["s/old", "s/again"])
    earlier = machine_uptime() - 1ms
    withdraw("s/", 2)
    report_true(["s/again"])
    daemon.signal(:kill)
    _ = start_daemon()
    expect first_reply("report {each("s/old", "s/new")} true 1h {earlier}\n") == unordered
    report_true(["s/later"])
    expect known_names() == ["s/again", "s/later"]
    wait(15s)
    expect stored_rows("reports").size == 2 and stored_rows("withdrawn").is_empty()
  })
}

test "a withdrawal that can't be saved takes effect, but fails, even when it's repeated"
    with scenarios {
  with_daemon(() => {
    report_true(["s/a", "b"])
    set_disk_fault(:full)
    for _ in 0..2 {
      expect run_command("withdraw s/") == CommandResult {
        exit_code: 3,
        stderr: "holds: the withdrawal is in effect, but hasn't been saved\n",
      }

      expect known_names() == ["b"]
    }
  })
}

test "a withdrawal that was stuck in the socket takes effect, but fails" with scenarios {
  with_machine(() => {
    daemon = start_daemon()
    report_true(["s/a", "b"])
    reply = reply_after_stop(daemon, 6s, "withdraw s/ SENT\n")
    expect reply.starts_with("failed the withdrawal arrived too late") and known_names() == ["b"]
  })
}

test "whatever fails, withdrawals that run together each take all of their facts or none"
    with scenarios {
  with_machine(() => {
    main_host().start_service("serve --data data")
    wait(1s)
    for name in ["s/a", "s/b", "t/a", "t/b", "other"] { report("{name} true 1h") }
    commands = ["withdraw s/", "withdraw t/", "report other true 2h"]

    // A new date can't be told from time that passed while the power was off.
    codes = simulate(
      except: [:clock_jump],
      () => tasks.map(commands, command => run_command(command).exit_code),
    )
    power_loss()
    main_host().start()
    wait(1s)

    known = known_names()
    if codes[2] == 0 { expect known.has("other") }
    for index, prefix in ["s/", "t/"] {
      left = known.count(name => name.starts_with(prefix))
      expect left == 0 or left == 2 and codes[index] != 0
    }
  })
}
