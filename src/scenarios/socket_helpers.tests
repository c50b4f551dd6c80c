// Talks to the simulated daemon as a client of one's own would.
import net
import tasks
import server/scenarios { HostProcess, main_host, wait }
import /src/facts { Uptime }

pub const too_late = "failed the report arrived too late, so the fact is now unknown\n"
pub const unordered = "failed the report's order couldn't be told, so the fact is now unknown\n"

pub fn is_refusal_for_sent(reply: Str) -> Bool {
  reply.starts_with("refused ")
    and reply.lines().size == 1
    and ["SENT", "CLOCK_BOOTTIME", "/proc/uptime"].all(word => reply.contains(word))
}

pub fn machine_uptime() -> Uptime { main_host().run_function(facts.uptime) }

// /proc/uptime gives whole hundredths of a second.
pub fn proc_uptime() -> Uptime { machine_uptime() / 10ms * 10ms }

pub fn connect() -> net.Conn {
  net.connect_at("holds.sock") catch _ { panic("the daemon isn't listening") }
}

// Puts the time in place of each SENT.
pub fn send(connection: net.Conn, requests: [u8]) {
  _ = Net.write(connection, requests.replace("SENT", "{facts.uptime()}"))
}

type Listening = for_a_second | until_a_reply

// Sends these pieces on one connection, listening after each, and returns all that the daemon said.
fn talk(pieces: [[u8]], listening: Listening) -> Text {
  main_host().run_function(() => {
    connection = connect()
    var replies = List<u8>()
    for piece in pieces {
      send(connection, piece)
      match listening {
        :until_a_reply => _ = Net.read(connection, edit replies, 4096)
        :for_a_second => tasks.limit_waits(1s, () => {
          while Net.read(connection, edit replies, 4096) is :ok(_) {}
        })
      }
    }

    replies.utf8_lossy()
  })
}

// This takes a second, unless the daemon closes the connection.
pub fn exchange(requests: [u8]) -> Text { talk([requests], :for_a_second) }

pub fn first_reply(requests: [u8]) -> Text { talk([requests], :until_a_reply) }

// Sends these pieces a second apart, and returns each reply, with no time in a release.
pub fn converse(pieces: [Text]) -> List<Text> {
  replies = talk(pieces.map(piece => piece.bytes), :for_a_second)
  replies.lines().map(line => if line.starts_with("released ") { "released" } else { copy line })
}

// Leaves a request in the daemon's socket for a while.
pub fn reply_after_stop(daemon: HostProcess, length: Duration, request: Str) -> Text {
  daemon.signal(:stop)
  (reply, _) = tasks.all(
    () => first_reply(request),
    () => {
      wait(length)
      daemon.signal(:cont)
    },
  )

  reply
}

// Runs a scene beside a client that sends these pieces, 100 ms apart, and never reads.
pub fn with_client(pieces: [Text], hangs_up: Bool = false, scene: fn()) {
  tasks.cancel_when(scene, () => main_host().run_function(() => {
    connection = connect()
    for piece in pieces {
      send(connection, piece)
      _ = tasks.sleep(100ms)
    }

    if hangs_up { Net.close(connection) }
    _ = tasks.sleep(1h)
  }))
}
