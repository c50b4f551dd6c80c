// The commands that scripts run, each of which talks to the daemon.
import error
import net
import streams
import system
import tasks
import ./protocol { Refusal, Request }

const reply_timeout = 15s

// A request that has been sent, and whose replies can be read.
type Call { connection: net.Conn, lines: streams.LineReader }

fn Call.start(socket: Path, request: Request) -> Call {
  connection = net.connect_at(socket) catch e { fail error.other("can't reach the daemon: {e}") }
  connection.add(request.line())
  Call { connection, lines: streams.LineReader.new(system.no_limit) }
}

fn Call.next_reply(edit self) -> Text {
  if not @connection.next_line(edit @lines) { fail error.other("the daemon closed the connection") }
  reply = @lines.line().utf8_lossy()
  if reply.strip_prefix("refused ") is some(reason) { fail Refusal { reason } }
  if reply.strip_prefix("failed ") is some(reason) {
    fail error.other(system.unquoted_line(reason))
  }

  reply
}

fn unexpected_reply() -> error.Error { error.other("the daemon's reply makes no sense") }

pub fn report(socket: Path, name: Str, value: Bool, lifetime: Duration) {
  protocol.check_name(name)  // A space or a line break in it would make another request.
  tasks.limit_waits(reply_timeout, () => {
    var call = Call.start(socket, :report(name, value, lifetime))
    if call.next_reply() != "ok" { fail unexpected_reply() }
  })
}

// Returns a line for each fact that's known.
pub fn list_facts(socket: Path) -> List<Text> {
  tasks.limit_waits(reply_timeout, () => {
    var call = Call.start(socket, :facts), facts = List<Text>()
    loop {
      reply = call.next_reply()
      if reply == "ok" { return facts }
      facts.push(reply.strip_prefix("fact ") else fail unexpected_reply())
    }
  })
}
