// Serves the socket: reads each request, applies it to the board, and replies.
import net
import tasks
import server/config
import server/listener { Connection }
import server/saved_state
import ./board { Shared, WaiterId }
import ./conditions { Condition }
import ./facts { Report, Uptime, uptime }
import ./ordering { Notice }
import ./parser
import ./protocol { Refusal, Request }
import ./storage { database }
import ./watch { Blocker }

const options = listener.Options { files_per_connection: 0, shutdown_timeout: 4s }
const save_timeout = 5s

// Runs until SIGTERM or SIGINT. Returns false if it couldn't listen.
pub fn serve(socket: Path, data: Path) -> Bool {
  with saved_state.Store = database.open_in(data), Shared = board.new() {
    storage.restore()
    database.upkeep().run(
      () => listener.serve(
        net.socket_at(socket),
        0,
        options,
        _ => Console.line("ready"),
        handle_connection,
        send_goodbye,
        background: () => tasks.all(board.keep_time, board.keep_sweeping, storage.keep_saving),
      )
    )
  }
}

fn handle_connection(edit connection: Connection) {
  loop {
    connection.mark_idle()
    line = connection.read_line(protocol.max_request_size)

    // A refusal closes the connection, since the client may be speaking some other protocol.
    answer(edit connection, Request.parse(line)) catch Refusal { reason } {
      return connection.send("refused {reason}\n")
    }
  }
}

fn answer(edit connection: Connection, request: Request) {
  match request {
    :report(name, value, lifetime, stamp) =>
      take_report(edit connection, name, value, lifetime, stamp)
    :wait(condition) => wait(edit connection, parser.parse(condition))
    :facts => connection.send(list_facts())
  }
}

fn take_report(
  edit connection: Connection,
  name: Str,
  value: Bool,
  lifetime: Duration,
  stamp: Uptime?,
) {
  now = uptime()
  sent = stamp else now
  if sent > now {
    fail Refusal { reason: "the report's time of sending is in the future" }
  }

  report = Report { value, expires: sent + lifetime }
  notice = Notice { report, sent, is_stamped: stamp is not none }
  receipt = board.change((state, tx) => state.report(edit tx, name, notice))
  connection.flush()
  is_saved = board.wait_until_saved(receipt.version, save_timeout)
  connection.send(
    if not receipt.is_accepted {
      "failed the report arrived too late, so the fact is now unknown\n"
    } else if is_saved {
      "ok\n"
    } else {
      "failed the report is in effect, but hasn't been saved\n"
    }
  )
}

// However its connection ends, a waiter is taken off the board.
unique type Waiter { id: WaiterId } cleanup leave(id)

fn leave(id: WaiterId) { board.change((state, _) => state.leave(id)) }

fn wait(edit connection: Connection, condition: Condition) {
  if not config.has_memory_for_growth() {
    return connection.send("failed the daemon has no room for another waiter\n")
  }

  waiter = Waiter { id: board.change((state, _) => state.join(condition)) }
  var told = List<Blocker>()
  loop {
    (status, now) = board.change((state, _) => (state.status(waiter.id), state.now))
    :waiting(blockers, next_change) = status else return connection.send(protocol.release_line(now))
    if blockers != told { connection.send(protocol.waiting_line(blockers, now)) }
    told = blockers
    connection.mark_idle()  // so that a shutdown doesn't wait for this client
    woken_by = connection.wait_for_input_or(
      board.news_for(waiter.id),
      if next_change is some(at) { at - uptime() } else { forever },
      () => board.read(state => state.has_news(waiter.id)),
    )
    if woken_by is :input { fail Refusal { reason: "nothing can be sent during a wait" } }
  }
}

fn list_facts() -> Text {
  now = uptime()
  var lines = ""
  for (name, report) in board.read(state => state.current_reports(now)) {
    lines.add("fact {name} {report.value} {protocol.time_left(report.expires - now)}\n")
  }

  lines + "ok\n"
}

fn send_goodbye(socket: net.Conn, reason: listener.EndReason) {
  match reason {
    :full => _ = Net.write(socket, "failed the daemon has too many clients\n")
    :too_long => _ = Net.write(socket, "refused the request is too long\n")
    :draining | :idle | :stopped(_) | :closed | :aborted => {}
  }
}
