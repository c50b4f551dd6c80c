// Reports and other requests: how they're answered, and which are refused.
import server/scenarios { run_command, wait }
import /src/main { with_machine }
import ./command_helpers {
  expect_release, known_facts, known_names, report, start_waiter, with_daemon,
}
import ./socket_helpers { exchange, is_refusal_for_sent }

test "a fact is known until it expires, and the latest report wins" with scenarios {
  with_daemon(() => {
    report("sat1/battery true 1m")
    report("range/clear true 1h")
    report("range/clear false 10s")
    expect known_facts() == "range/clear false 10s\nsat1/battery true 1m0s\n"
    wait(10s)
    expect known_facts() == "sat1/battery true 50s\n"
    report("sat1/battery true 0s")
    expect known_facts() == ""
  })
}

test "a bad report is refused, and changes nothing" with scenarios {
  with_daemon(() => {
    arguments =
      each("a maybe 1m", "a true -1s", "a true soon", "a true", "not true 1m", "a! true 1m")
    expect run_command("report {arguments}").exit_code == 2
    sent = each("", " SENT")
    expect exchange("report {arguments}{sent}\nreport b true 1m SENT\n").starts_with("refused ")
    expect known_facts() == ""
  })
}

test "a fact can be named `held`, but can't have a name of 201 letters" with scenarios {
  with_daemon(() => {
    for name in ["a", "held"] { report("{name} true 1h") }
    waiter = start_waiter("held held for 1s")
    expect_release(waiter, 1s)
    expect waiter.stdout() == "waiting held=holding:1s\nreleased\n"
    expect run_command("report {"x".repeat(201)} true 1h").exit_code == 2
    expect known_names() == ["a", "held"]
  })
}

test "a report with no SENT is refused, and leaves its fact as it was" with scenarios {
  with_daemon(() => {
    report("a true 1m")
    expect is_refusal_for_sent(exchange("report a {each(true, false)} 1h\nfacts\n"))
    expect known_facts() == "a true 1m0s\n"  // Had it stayed open, the exchange would take 1 s.
  })
}

test "a report with no SENT ends a batch" with scenarios {
  with_daemon(() => {
    replies = exchange("report p true 1m SENT\nreport q true 1m\nreport r true 1m SENT\n")
    expect replies.strip_prefix("ok\n") is some(rest) and is_refusal_for_sent(rest)
    expect known_facts() == "p true 1m0s\n"
  })
}

test "the reports ahead of a refused request are answered first" with scenarios {
  with_daemon(() => {
    bad_line = each("report b maybe 1m SENT", "b".repeat(70_000))
    replies = exchange("report a true 1m SENT\n{bad_line}\nreport c true 1m SENT\n")
    expect replies.starts_with("ok\nrefused ") and replies.lines().size == 2
    expect known_facts() == "a true 1m0s\n"
  })
}

test "one connection can carry several requests" with scenarios {
  with_daemon(() => {
    expect exchange("report a true 1m SENT\nreport b false 2s SENT\nfacts\n")
      == "ok\nok\nfact a true 1m0s\nfact b false 2s\nok\n"
  })
}

test "a wait that's met at once can have another request behind it" with scenarios {
  with_daemon(() => {
    replies = exchange("report a true 1h SENT\nwait a\nfacts\n")
    expect replies.starts_with("ok\nreleased ") and replies.ends_with("\nfact a true 1h0m0s\nok\n")
  })
}

test "a line that isn't a request is refused" with scenarios {
  with_daemon(() => {
    expect exchange([0xff, '\n']) == "refused a request has to be UTF-8\n"
    expect exchange("a".repeat(70_000)) == "refused the request is too long\n"
  })
}

test "a command fails with 3 if there's no daemon" with scenarios {
  with_machine(() => {
    expect run_command(each("facts", "report a true 1m")).exit_code == 3
  })
}

test "a second daemon can't share the socket or the data" with scenarios {
  with_daemon(() => {
    arguments = each("serve --data other", "--socket other.sock serve --data data")
    expect run_command(arguments).exit_code == 3
    report("a true 1m")
  })
}
