// What a report's SENT decides: its lifetime, its place in the order, and whether it's too late.
import exec { Exec }
import server/scenarios { start_command, wait }
import /src/main { with_machine }
import ./command_helpers {
  expect_end, expect_release, known_facts, lasting, report, start_daemon, start_run, start_waiter,
  with_daemon, withdraw,
}
import ./socket_helpers {
  exchange, first_reply, is_refusal_for_sent, machine_uptime, proc_uptime, reply_after_stop,
  too_late, unordered,
}

type Stamp = exact | hundredths | missing

fn Stamp.text(self) -> Text {
  match self {
    :exact => "{machine_uptime()}"
    :hundredths => "{proc_uptime()}"
    :missing => ""
  }
}

type Tenths = Int where 0 <= it <= 70

test "a report's lifetime counts from when it was sent" with scenarios {
  with_machine(() => {
    daemon = start_daemon()
    daemon.signal(:stop)
    reporter = start_command("report a true 10s")
    wait(4s)
    daemon.signal(:cont)
    expect reporter.wait_for_exit(100ms) == 0
    expect known_facts() == "a true 6s\n"
    expect exchange("report a true 1m 1000h\n").starts_with("refused the report's time of sending")
  })
}

test "a report that was stuck in the socket makes its fact unknown" with scenarios {
  with_machine(() => {
    daemon = start_daemon()
    report("a true 1h")
    daemon.signal(:stop)
    reporter = start_command("report a {each(true, false)} 1h")
    wait(each(6s, 1m))
    daemon.signal(:cont)
    wait(100ms)
    expect reporter.exit_code() == 3
    expect known_facts() == ""
  })
}

test "a report that ran out in a stopped daemon's socket releases nobody" with scenarios {
  with_machine(() => {
    daemon = start_daemon()
    waiter = start_command("wait --timeout 5s a")
    wait(100ms)
    sent = each(" SENT", "")
    reply = reply_after_stop(daemon, 3s, "report a true 1s{sent}\n")
    expect waiter.wait_for_exit(2s) == 1 and waiter.stdout() == "waiting a=unknown\n"
    expect if sent == "" { is_refusal_for_sent(reply) } else { reply == "ok\n" }
  })
}

test "no report counts past its lifetime, however it's stamped and however late it's read" (
  stamp: Stamp,
  value: Bool,
  lifetime: Tenths,
  delay: Tenths,
  restarts: Bool,
) with scenarios {
  with_machine(() => {
    daemon = start_daemon()
    ends = machine_uptime() + lifetime * 100ms
    request = "report a {value} {lifetime * 100ms} {stamp.text()}\n"
    _ = reply_after_stop(daemon, delay * 100ms, request)
    if stamp is not :missing and delay < min(lifetime, 50) {
      expect known_facts().starts_with("a {value} ")
    }

    if restarts {
      daemon.signal(:kill)
      _ = start_daemon()
    }

    wait(max(ends - machine_uptime(), 0s))
    expect first_reply("wait any(a, not a)\n") == "waiting a=unknown\n"
    expect known_facts() == ""
  })
}

type Earlier = report | withdrawal

test "a report is told that it's too late exactly when it's over 5 s old" (
  earlier: Earlier,
  restarts: Bool,
  is_rounded: Bool,
  age: Tenths,
) with scenarios {
  with_machine(() => {
    daemon = start_daemon()
    wait(proc_uptime() + 11ms - machine_uptime())
    sent = if is_rounded { proc_uptime() } else { machine_uptime() }
    if earlier is :report { report("s/a false 1h") } else { withdraw("s/", 0) }
    if restarts {
      daemon.signal(:kill)
      _ = start_daemon()
    }

    wait(max(sent + age * 100ms + 50ms - machine_uptime(), 0s))
    expect first_reply("report s/a true 1h {sent}\n")
      == if age >= 50 { too_late } else if restarts or is_rounded { unordered } else { "ok\n" }
  })
}

test "a report that was overtaken replaces nothing" with scenarios {
  with_daemon(() => {
    sent = machine_uptime()
    expect exchange("report o false 1h {sent}\nreport o true 1h {sent - 2s}\n") == "ok\nok\n"
    expect exchange("wait o\n") == "waiting o=false\n"
  })
}

test "of two reports that were sent at once, the last to arrive wins" with scenarios {
  with_daemon(() => {
    sent = machine_uptime()
    expect exchange("report o true 1h {sent}\nreport o false 1h {sent}\n") == "ok\nok\n"
    expect known_facts().starts_with("o false ")
  })
}

test "a report that was overtaken restarts a holding period if it shows a lapse" with scenarios {
  with_daemon(() => {
    report("a true 1h")
    waiter = start_waiter("a held for 10s")
    wait(5s)
    (older, left) = each(("false 1h", 9s), ("true 2s", 9s), ("true 2001ms", 4s))
    sent = machine_uptime()
    expect exchange("report a true 1h {sent}\nreport a {older} {sent - 2s}\n") == "ok\nok\n"
    expect_release(waiter, left)  // The exchange took a second.
  })
}

test "a sweep doesn't let an older report undo a withdrawal" with scenarios {
  with_daemon(() => {
    wait(each(0s, 3s, 6s, 9s))
    sent = machine_uptime()
    expect exchange("report a true 0s {sent}\n") == "ok\n"
    wait(3s)
    expect exchange("report a true 1h {sent - 1ms}\n") == "ok\n"
    expect known_facts() == ""
  })
}

test "a restart doesn't let an older report win" with scenarios {
  with_machine(() => {
    daemon = start_daemon()
    earlier = machine_uptime() - 1ms
    report(each("a false 1h", "a false 0s"))
    daemon.signal(:kill)
    _ = start_daemon()
    expect exchange("report a true 1h {earlier}\n") == unordered
    expect known_facts() == ""
  })
}

test "if either of two reports may be the latest, only what both say is known" with scenarios {
  with_machine(() => {
    (other, replies) = each(
      ("false 1h", "{unordered}"),
      ("true 1h", "ok\nfact a true 1m0s\n"),
      ("true 10s", "ok\nfact a true 9s\n"),
    )
    daemon = start_daemon()
    report("a true 1m")
    daemon.signal(:kill)
    _ = start_daemon()
    earlier = machine_uptime() - 1s
    expect exchange("report a {other} {earlier}\nfacts\n") == "{replies}ok\n"
  })
}

test "bad news whose SENT is from /proc/uptime isn't overruled by the report just before it"
    with scenarios {
  with_daemon(() => {
    wait(proc_uptime() + 11ms - machine_uptime())
    report("a true 1h")
    expect exchange("report a false 1h {proc_uptime()}\nfacts\n") == "{unordered}ok\n"
  })
}

type Micros = Int where 0 <= it <= 12_000
type Turns = List<(Micros, Stamp, Bool)> where it.size <= 8

test "a report never loses to one that was answered before it was sent" (turns: Turns)
    with scenarios {
  with_daemon(() => {
    for (pause, stamp, value) in turns {
      wait(pause * 1us)
      known_before = first_reply("facts\n")
      reply = first_reply("report a {value} 1h {stamp.text()}\n")
      known = first_reply("facts\n")
      if stamp is :missing {
        expect is_refusal_for_sent(reply) and known == known_before
        continue
      }

      expect not known.contains("{not value}")

      // A rounded stamp can't show the order of two reports in the same hundredth.
      if stamp is not :hundredths or pause >= 10_000 {
        expect reply == "ok\n" and known.starts_with("fact a {value} ")
      }
    }
  })
}

test "a gap between two facts restarts a holding period, though their reports cross"
    with scenarios {
  with_daemon(() => {
    report("a true 1h")
    waiter = start_waiter("any(a, b) held for 10s")
    wait(5s)
    (gap, left) = each((1s, 9s), (0s, 4s), (-1s, 4s))
    sent = machine_uptime() - 1s
    expect exchange("report b true 1h {sent}\nreport a false 1h {sent - gap}\n") == "ok\nok\n"
    expect_release(waiter, left)  // The exchange took a second.
  })
}

test "a timely renewal that crosses a handover costs a guard or a holding period nothing"
    with scenarios {
  with_daemon(() => {
    for arguments in ["a true 10m", "x true 10m", "z false 10m"] { report(arguments) }
    Exec.register("step", lasting(10s))
    runner = start_run("'all(a, any(x, y, z))'")
    waiter = start_waiter("all(a, any(x, y, z)) held for 10s")
    wait(5s)
    now = machine_uptime()
    taking_over = "report y true 10m {now - 2s}\n"
    giving_up = "report x false 10m {now - 1s}\n"
    _ = first_reply(
      taking_over + each(
        giving_up + "report a true 10m SENT\nreport a true 10m {now - 3s}\n",
        giving_up + "report z false 10m SENT\nreport z false 10m {now - 3s}\n",
        "report y true 10m SENT\n" + giving_up,
      )
    )
    expect_end(runner, 5s, 0, "released")
    expect_release(waiter, 0s)
  })
}
