// The commands that scripts run, each of which talks to the daemon.
part client_guard

import error
import net
import streams
import system
import tasks
import ./facts { Uptime, uptime }
import ./messages
import ./parser
import ./protocol { GuardRequest, Refusal, Reply, Request }

const reply_timeout = 15s
const reconnect_delay = 250ms

// A request that has been sent, and whose replies can be read.
type Call { connection: net.Conn, lines: streams.LineReader }

fn Call.start(socket: Path, requests: [Request]) -> Call {
  connection = net.connect_at(socket) catch e { fail error.other("can't reach the daemon: {e}") }
  connection.add(requests.map(request => request.line()).join(""))
  Call { connection, lines: streams.LineReader.new(system.no_limit) }
}

fn Call.next_reply(edit self) -> Reply {
  if not @connection.next_line(edit @lines) { fail error.other("the daemon closed the connection") }
  reply = Reply.parse(@lines.line().utf8_lossy())
  if reply is :refused(reason) { fail Refusal { reason } }
  if reply is :failed(reason) { fail error.other(system.unquoted_line(reason)) }
  reply
}

fn unexpected_reply() -> error.Error { error.other("the daemon's reply makes no sense") }

pub fn report(socket: Path, name: Str, value: Bool, lifetime: Duration) {
  protocol.check_name(name)  // A space or a line break in it would make another request.
  tasks.limit_waits(reply_timeout, () => {
    var call = Call.start(socket, [:update(:report(name, value, lifetime, uptime()))])
    if call.next_reply() is not :ok { fail unexpected_reply() }
  })
}

// Returns how many known facts became unknown.
pub fn withdraw(socket: Path, prefix: Str) -> Int {
  protocol.check_prefix(prefix)
  tasks.limit_waits(reply_timeout, () => {
    var call = Call.start(socket, [:update(:withdrawal(prefix, uptime()))])
    :withdrew(count) = call.next_reply() else fail unexpected_reply()
    count
  })
}

// Returns a line for each fact that's known. That may take any time, so long as they keep coming.
pub fn list_facts(socket: Path) -> List<Text> {
  var call = tasks.limit_waits(reply_timeout, () => Call.start(socket, [:query(:facts)]))
  var lines = List<Text>()
  loop {
    match tasks.limit_waits(reply_timeout, () => call.next_reply()) {
      :fact(description) => lines.push(description)
      :ok => return lines
      else => fail unexpected_reply()
    }
  }
}

// Prints which facts are in the way, each time that changes.
// Returns true once the daemon releases this waiter, or false if the time runs out first. If the
// daemon is down or goes down, this asks again when it's back, so holding periods start from zero.
pub fn wait(socket: Path, condition: Str, timeout: Duration) -> Bool {
  _ = parser.parse(condition)  // A mistake is reported at once, even if the daemon is down.
  released = keep_trying(
    timeout,
    line => Log.line(line),
    () => {
      var call = Call.start(socket, [:query(:wait(condition))])
      check_release(call.wait_for_release(line => Console.print(line)))
    },
  )

  released is not none
}

// Returns none if the time runs out, or it's canceled, before an attempt succeeds.
fn keep_trying<T: Owned>(
  timeout: Duration,
  log: fn(LogLine),
  attempt: fn() -> T fails error.Error | Refusal,
) -> T? {
  tasks.limit_waits(timeout, () => {
    var last_problem = ""
    loop {
      return attempt() catch error.Error(problem) {
        if tasks.is_canceled() { return none }
        if "{problem}" != last_problem { log("holds: {problem}; trying again") }
        last_problem = "{problem}"
        if tasks.sleep(reconnect_delay) is not :woke { return none }
        continue
      }
    }
  })
}

// Returns when the release was sent.
fn Call.wait_for_release(edit self, print: fn(Str)) -> Uptime {
  loop {
    reply = @next_reply()
    match reply {
      :waiting(_) => print(reply.printed())
      :released(sent) => return sent
      else => fail unexpected_reply()
    }
  }
}

fn check_release(sent: Uptime) {
  if protocol.is_stale(sent, uptime()) { fail error.other("the release was read too late") }
}
