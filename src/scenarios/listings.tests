// `holds facts`, and the listings behind it.
import net
import tasks
import server/scenarios { main_host, run_command, wait }
import /src/main { with_machine }
import ./command_helpers { expect_release, known_facts, report, start_waiter, with_daemon }
import ./socket_helpers { connect, exchange, first_reply, send }

type FactNumber = Int where 0 <= it < 4
type Seconds = Int where 0 <= it <= 12
type Event = report(FactNumber, Bool, Seconds) | pass(Seconds) | list
type Events = List<Event> where it.size <= 12

test "a listing shows just the facts that are known when it's asked for" (events: Events)
    with scenarios {
  with_daemon(() => {
    var said = [(true, 0); 4]  // each fact's value, and the seconds that it has left
    for event in events + [:list] {
      match event {
        :report(number, value, lifetime) => {
          expect first_reply("report f{number} {value} {lifetime}s SENT\n") == "ok\n"
          said[number] = (value, lifetime)
        }
        :pass(seconds) => {
          wait(seconds * 1s)
          for edit fact in said { fact.1 -= seconds }
        }
        :list => {
          var expected = ""
          for number, (value, left) in said {
            if left > 0 { expected.add("f{number} {value} {left}s\n") }
          }

          expect known_facts() == expected
        }
      }
    }
  })
}

test "a slow listing is whole and delays no release, though its client has stopped sending"
    with scenarios {
  with_daemon(() => {
    report("a true 1h")
    for group in 0..20 {
      _ = exchange(
        List
          .filled_by(
            100,
            index => "report {(group * 100 + index).zero_pad(4)}{"x".repeat(196)} true 1h SENT\n",
          )
          .join("")
      )
    }

    waiter = start_waiter("a held for 1s")
    (listing, _) = tasks.all(
      () => main_host().run_function(() => {
        connection = connect()
        send(connection, "facts\n")
        _ = tasks.sleep(100ms)
        Net.shutdown(connection)
        var reply = List<u8>()
        while Net.read(connection, edit reply, 65_536) is :ok(_) {
          if reply.size > 100_000 { _ = tasks.sleep(5s) }
        }

        reply.utf8_lossy()
      }),
      () => expect_release(waiter, 1s),
    )
    expect listing.count("fact ") == 2001 and listing.ends_with("\nok\n")
  })
}

test "`holds facts` gives up on silence, and not on a long listing" with scenarios {
  with_machine(() => {
    (pause, code) = each((14s, 0), (16s, 3))
    result = tasks.cancel_when(
      () => {
        wait(10ms)
        run_command("facts")
      },
      () => main_host().run_function(() => {
        listening = net.listen_at("holds.sock") catch _ { panic("the socket is taken") }
        :ok(connection) = Net.accept(listening) else return
        for line in ["fact a true 1s\n", "fact b true 1s\n", "ok\n"] {
          _ = Net.write(connection, line)
          _ = tasks.sleep(pause)
        }
      }),
    )
    expect result.exit_code == code
    expect result.stdout == if code == 0 { "a true 1s\nb true 1s\n" } else { "" }
  })
}
