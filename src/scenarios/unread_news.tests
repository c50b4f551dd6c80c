// A release has to wait for the bad news that's already in the daemon's sockets.
import server/scenarios { set_disk_fault, start_command, wait }
import ./command_helpers { expect_release, report, start_waiter, with_daemon }
import ./socket_helpers { exchange, with_client }

test "bad news doesn't wait for the report ahead of it to be saved" with scenarios {
  with_daemon(() => {
    report("a true 1h")
    waiter = start_waiter("a held for 3s")
    set_disk_fault(:full)
    expect exchange("report b true 1h SENT\nreport a false 1h SENT\n") == ""
    expect waiter.stdout().ends_with("waiting a=false\n")
    expect waiter.wait_for_exit(20s) is none
  })
}

test "a release waits for bad news that came while an earlier report was being saved"
    with scenarios {
  with_daemon(() => {
    report("a true 1h")
    waiter = start_waiter("a held for 1s")
    set_disk_fault(:full)
    with_client(["report b true 1h SENT\n", "report a false 1h SENT\n"], () => wait(20s))
    expect waiter.stdout() == "waiting a=holding:1s\nwaiting a=false\n"
  })
}

test "bad news still counts when a reply that's ahead of it can't be delivered" with scenarios {
  with_daemon(() => {
    report("a true 1h")
    set_disk_fault(:full)
    ahead = "report b true 1h SENT\nfacts\nreport b true 1h SENT\n"
    with_client([ahead, "report a false 1h SENT\n"], hangs_up: true, () => {
      wait(1s)
      expect start_waiter("a").wait_for_exit(20s) is none
    })
  })
}

test "bad news isn't passed over because its client leaves its replies unread" with scenarios {
  with_daemon(() => {
    report("a true 1h")
    report("{"x".repeat(200)} true 1h")
    with_client(["facts\n".repeat(500), "report a false 1h SENT\n"], () => {
      waiter = start_waiter("a held for 1s")
      expect waiter.wait_for_exit(70s) is none
      expect waiter.stdout().ends_with("waiting a=unknown\n")
    })
  })
}

table Chatter | line: Str                 | times: Size {
  report      | "report b true 1h SENT\n" | 1
  renewal     | "report a true 1h SENT\n" | 1
  listing     | "facts\n"                 | 1
  flood       | "facts\n"                 | 500
}

type Ahead = List<Chatter> where it.size <= 5

fn expect_bad_news_to_count(ahead: Ahead, is_paced: Bool, hangs_up: Bool, is_disk_full: Bool) {
  with_daemon(() => {
    for name in ["a", "good", "x".repeat(200)] { report("{name} true 1h") }
    if is_disk_full { set_disk_fault(:full, optional: true) }
    pieces = ahead.map(chatter => chatter.line.repeat(chatter.times)) + ["report a false 1h SENT\n"]
    with_client(if is_paced { pieces } else { [pieces.join("")] }, hangs_up, () => {
      wait(1s)
      waiter = start_waiter("a")
      expect start_waiter("good").wait_for_exit(7s) == 0
      expect waiter.wait_for_exit(1s) is none
    })
  })
}

test "nobody is released on a fact whose bad news has been written, whatever its client does" (
  ahead: Ahead,
  is_paced: Bool,
  hangs_up: Bool,
  is_disk_full: Bool,
) with scenarios {
  expect_bad_news_to_count(ahead, is_paced, hangs_up, is_disk_full)
}

test "bad news counts when its client hangs up behind two slow saves" with scenarios {
  expect_bad_news_to_count([:report, :report], is_paced: true, hangs_up: true, is_disk_full: true)
}

test "facts that were never true together don't add up while bad news waits for the disk"
    with scenarios {
  with_daemon(() => {
    for name in ["a", "c"] { report("{name} true 1h") }
    set_disk_fault(:full)
    with_client(["report x true 1h SENT\n", "report a false 1h SENT\n"], () => {
      wait(1s)
      waiter = start_waiter("any(a, all(b, c))")
      wait(1s)
      with_client(["report y true 1h SENT\n", "report c false 1h SENT\n"], () => {
        wait(1s)
        _ = start_command("report b true 1h")
        expect waiter.wait_for_exit(20s) is none
        expect waiter.stdout() == "waiting a=false c=false\n"
      })
    })
  })
}

test "a fact that takes over while a release is being confirmed still leads to it" with scenarios {
  with_daemon(() => {
    report("a true 1h")
    set_disk_fault(:full)
    with_client(["report x true 1h SENT\n", "report a false 1h SENT\n"], () => {
      wait(1s)
      waiter = start_waiter("any(a, b)")
      wait(1s)
      _ = start_command("report b true 1h")
      expect_release(waiter, 3s)  // when the daemon gives up on saving x
    })
  })
}

test "a client with no request left unread doesn't delay a release" with scenarios {
  with_daemon(() => {
    report("a true 1h")
    set_disk_fault(:full, optional: true)
    with_client(
      [each("", "report a fal", "report b true 1h SENT\n", "wait b\n")],
      hangs_up: each(false, true),
      () => expect_release(start_waiter("a held for 1s"), 1s),
    )
  })
}

test "a client that's stuck with unread requests delays releases once, by 6 s" with scenarios {
  with_daemon(() => {
    report("a true 1h")
    report("{"x".repeat(200)} true 1h")
    with_client(["facts\n".repeat(5000)], () => {
      waiter = start_waiter("a held for 1s")
      expect waiter.wait_for_exit(6900ms) is none and waiter.wait_for_exit(500ms) == 0
      expect_release(start_waiter("a"), 0s)
    })
  })
}

test "a client that has hung up delays releases only until its last report is read" with scenarios {
  with_daemon(() => {
    for name in ["a", "good"] { report("{name} true 1h") }
    set_disk_fault(:full)
    with_client(["report a true 1h SENT\nfacts\nreport a false 1h SENT\n"], hangs_up: true, () => {
      wait(1s)
      waiter = start_waiter("a")
      expect_release(start_waiter("good"), 4s)
      expect waiter.wait_for_exit(1s) is none
    })
  })
}
