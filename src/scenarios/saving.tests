// What outlasts a restart, a power failure or a failing disk.
import tasks
import server/scenarios {
  CommandResult, main_host, move_clock, power_loss, run_command, set_disk_fault, start_command,
  stored_rows, wait,
}
import /src/main { with_machine }
import ./command_helpers { known_facts, report, start_daemon, start_waiter, with_daemon }
import ./socket_helpers { with_client }

test "reports outlast a power failure, and age meanwhile" with scenarios {
  with_daemon(() => {
    for arguments in [
      "a true 1m", "b true 1h", "b false 2m", "c true 10s", "d true 1h", "d true 0s",
    ] {
      report(arguments)
    }

    power_loss()
    wait(20s)
    _ = start_daemon()
    expect known_facts() == "a true 40s\nb false 1m40s\n"
  })
}

test "setting the date back during a restart doesn't bring back an expired fact" with scenarios {
  with_machine(() => {
    daemon = start_daemon()
    report("a true 5s")
    daemon.signal(:kill)
    wait(6s)
    move_clock(each(-5s, -1h))
    _ = start_daemon()
    expect known_facts() == ""
  })
}

test "a report whose age can't be known after a restart is unknown" with scenarios {
  with_daemon(() => {
    report("a true 1h")
    power_loss()
    move_clock(-1m)
    _ = start_daemon()
    expect known_facts() == ""
  })
}

test "an expired report is dropped from the disk" with scenarios {
  with_daemon(() => {
    report("a true 5s")
    report("b true 1m")
    wait(15s)
    expect stored_rows("reports").size == 1
  })
}

test "bad news counts even if the disk is full, and is saved once there's room" with scenarios {
  with_daemon(() => {
    report("a true 1h")
    waiter = start_waiter("a held for 3s")
    set_disk_fault(:full)
    expect run_command("report a false 1h") == CommandResult {
      exit_code: 3,
      stderr: "holds: the report is in effect, but hasn't been saved\n",
    }

    expect waiter.exit_code() is none and waiter.stdout().ends_with("waiting a=false\n")

    set_disk_fault(:ok)
    wait(2s)
    power_loss()
    _ = start_daemon()
    expect known_facts().starts_with("a false ")
  })
}

test "a report isn't answered by the save of an earlier one" with scenarios {
  with_daemon(() => {
    report("a true 1h")
    set_disk_fault(:slow(300ms))
    with_client(["report a true 2h SENT\n"], () => {
      wait(each(1ms, 100ms, 299ms))
      report("a false 1h")
      power_loss()
    })

    set_disk_fault(:ok)
    _ = start_daemon()
    expect known_facts().starts_with("a false ")
  })
}

test "a report that's saved late, or saved again at each restart, gains no time" with scenarios {
  with_daemon(() => {
    set_disk_fault(:full)
    _ = start_command("report a true 1m")
    wait(20s)
    set_disk_fault(:ok)
    wait(2s)
    for _ in 0..3 {
      power_loss()
      wait(5s)
      _ = start_command("serve --data data")
      wait(1s)
    }

    wait(500ms)
    expect known_facts() == "a true 20s\n"
  })
}

test "whatever fails, a report that was accepted isn't undone" with scenarios {
  with_machine(() => {
    main_host().start_service("serve --data data")
    wait(1s)
    report("a true 1h")
    report("untouched true 1h")
    commands = ["report a false 1h", "report b true 1h"]

    // A new date can't be told from time that passed while the power was off. The next test has it.
    codes = simulate(
      except: [:clock_jump],
      () => tasks.map(commands, command => run_command(command).exit_code),
    )
    power_loss()
    main_host().start()
    wait(1s)

    known = known_facts()
    expect known.contains("untouched true")
    if codes[0] == 0 { expect known.contains("a false") }
    if codes[1] == 0 { expect known.contains("b true") }
  })
}
