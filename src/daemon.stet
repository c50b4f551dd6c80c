// Serves the socket: reads each request, applies it to the board, and replies.
import net
import tasks
import server/config
import server/listener { Connection }
import server/saved_state
import ./board { Receipt, Shared, Version, WaiterId }
import ./conditions { Condition }
import ./facts { Report, Uptime, uptime }
import ./ordering { Notice }
import ./parser
import ./protocol { Refusal, Request }
import ./storage { database }
import ./watch { Blocker }

const options = listener.Options { files_per_connection: 0, shutdown_timeout: 4s }
const save_timeout = 5s

// This is about five times what Linux lets a socket hold by default, so a batch has all that had
// arrived when it began, even if its client never stops sending.
const max_batch_size = 1 << 20

// Runs until SIGTERM or SIGINT. Returns false if it couldn't listen.
pub fn serve(socket: Path, data: Path) -> Bool {
  with saved_state.Store = database.open_in(data), Shared = board.new() {
    storage.restore()
    database.upkeep().run(
      () => listener.serve(
        net.socket_at(socket),
        0,
        options,
        _ => Console.line("ready"),
        handle_connection,
        send_goodbye,
        background: () => tasks.all(board.keep_time, board.keep_sweeping, storage.keep_saving),
      )
    )
  }
}

fn handle_connection(edit connection: Connection) {
  loop {
    connection.mark_idle()
    first = connection.read_line(protocol.max_request_size)

    // A refusal closes the connection, since the client may be speaking some other protocol.
    answer_batch(edit connection, first) catch Refusal { reason } {
      return connection.send("refused {reason}\n")
    }
  }
}

// Answers the reports that have arrived, and then any one other request. The reports all take
// effect before any is waited for, so bad news doesn't sit in line while an earlier report is
// saved.
fn answer_batch(edit connection: Connection, first: [u8]) {
  buffer_input(edit connection)
  var receipts = List<Receipt>()
  other = take_reports(edit connection, first, edit receipts) catch e {
    answer_reports(edit connection, receipts)
    fail e
  }

  answer_reports(edit connection, receipts)
  match other else return {
    :wait(condition) => wait(edit connection, parser.parse(condition))
    :facts => connection.send(list_facts())
  }
}

fn buffer_input(edit connection: Connection) {
  while connection.buffered_size() < max_batch_size and Net.peek(connection.socket) is not :quiet {
    // What came before the end of the input still counts, and the next read finds the end again.
    connection.fill_buffer() catch _ { return }
  }
}

type Query = wait(condition: Text) | facts

// Stops at a request that isn't a report, and returns it.
fn take_reports(edit connection: Connection, first: [u8], edit receipts: List<Receipt>) -> Query? {
  var request = Request.parse(first)
  loop {
    match request {
      :report(name, value, lifetime, stamp) =>
        receipts.push(take_report(name, value, lifetime, stamp))
      :wait(condition) => return :wait(condition)
      :facts => return :facts
    }

    if not has_request(connection) { return none }
    request = Request.parse(connection.read_line(protocol.max_request_size))
  }
}

fn has_request(connection: Connection) -> Bool { connection.buffered().has('\n') }

fn take_report(name: Str, value: Bool, lifetime: Duration, stamp: Uptime?) -> Receipt {
  now = uptime()
  sent = stamp else now
  if sent > now {
    fail Refusal { reason: "the report's time of sending is in the future" }
  }

  report = Report { value, expires: sent + lifetime }
  notice = Notice { report, sent, is_stamped: stamp is not none }
  board.change((state, tx) => state.report(edit tx, name, notice))
}

fn answer_reports(edit connection: Connection, receipts: [Receipt]) {
  latest = receipts.last() else return
  connection.flush()
  saved = board.wait_until_saved(latest.version, save_timeout)
  connection.send(receipts.map(receipt => reply_to_report(receipt, saved)).join(""))
  connection.mark_idle()
}

fn reply_to_report(receipt: Receipt, saved: Version) -> Str {
  if not receipt.is_accepted {
    "failed the report arrived too late, so the fact is now unknown\n"
  } else if receipt.version <= saved {
    "ok\n"
  } else {
    "failed the report is in effect, but hasn't been saved\n"
  }
}

// However its connection ends, a waiter is taken off the board.
unique type Waiter { id: WaiterId } cleanup leave(id)

fn leave(id: WaiterId) { board.change((state, _) => state.leave(id)) }

fn wait(edit connection: Connection, condition: Condition) {
  if not config.has_memory_for_growth() {
    return connection.send("failed the daemon has no room for another waiter\n")
  }

  waiter = Waiter { id: board.change((state, _) => state.join(condition)) }
  var told = List<Blocker>()
  loop {
    (status, now) = board.change((state, _) => (state.status(waiter.id), state.now))
    :waiting(blockers, next_change) = status else return connection.send(protocol.release_line(now))
    if blockers != told { connection.send(protocol.waiting_line(blockers, now)) }
    told = blockers
    connection.mark_idle()  // so that a shutdown doesn't wait for this client
    woken_by = connection.wait_for_input_or(
      board.news_for(waiter.id),
      if next_change is some(at) { at - uptime() } else { forever },
      () => board.read(state => state.has_news(waiter.id)),
    )
    if woken_by is :input { fail Refusal { reason: "nothing can be sent during a wait" } }
  }
}

fn list_facts() -> Text {
  now = uptime()
  var lines = ""
  for (name, report) in board.read(state => state.current_reports(now)) {
    lines.add("fact {name} {report.value} {protocol.time_left(report.expires - now)}\n")
  }

  lines + "ok\n"
}

fn send_goodbye(socket: net.Conn, reason: listener.EndReason) {
  match reason {
    :full => _ = Net.write(socket, "failed the daemon has too many clients\n")
    :too_long => _ = Net.write(socket, "refused the request is too long\n")
    :draining | :idle | :stopped(_) | :closed | :aborted => {}
  }
}
