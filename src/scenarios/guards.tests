// The protocol's guards, as a client of one's own uses them.
import server/scenarios
import ./command_helpers { report, with_daemon }
import ./socket_helpers { converse }

test "a client of one's own can ask for a guard, and for another after it" with scenarios {
  with_daemon(() => {
    report("a true 3500ms")
    report("go true 1500ms")
    expect converse(["after go\nguard a held for 500ms\n", "ping\nping\n", "done\n", "guard a\n"])
      == [
        "waiting a=holding:1s",
        "released",
        "pong",
        "pong",
        "held",
        "released",
        "lapsed a=unknown",
      ]
  })
}

test "a guard's client is told of a lapse, though it has said nothing or half a line"
    with scenarios {
  with_daemon(() => {
    (piece, seconds) = each(("", 90), ("pi", 3))
    report("a true {seconds}s")
    expect converse(["guard a\n", piece] + List.filled(seconds, ""))
      == ["released", "lapsed a=unknown"]
  })
}

test "a line that has no place in a guard is refused" with scenarios {
  with_daemon(() => {
    report("a true 1h")
    (first, second) = each(
      ("guard all(\n", ""),
      ("after all(\n", "guard a\n"),
      ("after a\n", "wait a\n"),
      ("guard b\n", "done\n"),
      ("guard a\n", "facts\n"),
      ("guard a\n", "x".repeat(70_000)),
    )
    expect converse([first, second]).last() is some(reply) and reply.starts_with("refused ")
  })
}
