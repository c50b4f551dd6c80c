// Serves the socket: reads each request, applies it to the board, and replies.
part daemon_background, daemon_input, daemon_batches, daemon_receipts
part daemon_waits, daemon_guards, daemon_listings

import net
import serving
import tasks
import server/config
import server/listener { Connection }
import server/saved_state
import ./board { Fate, GuardStatus, Receipt, ReceiptKind, Shared, Version, WaitStatus, WaiterId }
import ./conditions { Condition }
import ./facts { Uptime, end_of_time, uptime }
import ./inbox { Inbox }
import ./intake { Intake }
import ./pacing
import ./parser
import ./protocol { GuardRequest, Query, Refusal, Reply, Request, Update }
import ./roster { Entry }
import ./storage { database }
import ./watch { Blocker }

// A line for new clients would let in one waiter a millisecond, and releases would wait for them
// all.
const options = listener.Options {
  files_per_connection: 0,
  shutdown_timeout: 4s,
  queues_new_callers: false,
}

// Runs until SIGTERM or SIGINT.
pub fn serve(socket: Path, data: Path) {
  with saved_state.Store = database.open_in(data),
      Shared = board.new(),
      Inbox = inbox.new(),
      Intake = intake.new() {
    storage.restore()
    database.upkeep().run(() => {
      _serving = serving.begin()
      listening = net.listen_at(socket)
      Console.line("ready")
      listener.serve_on(
        listening,
        options,
        () => inbox.accept(listening),
        handle_connection,
        send_goodbye,
        background: () => tasks.all(
          board.keep_time,
          board.keep_sweeping,
          storage.keep_saving,
          inbox.keep_tidying,
          () => keep_confirming(socket),
          () => keep_catching_up(socket),
        ),
      )
    })
  }
}

fn handle_connection(edit connection: Connection) {
  visit = inbox.Visit(connection.socket)
  tasks.cancel_when(
    () => answer_requests(edit connection),
    () => inbox.wait_until_cut_off(visit.socket),
  ) catch e {
    if e is not :too_long { salvage_unread_updates(connection) }
    fail e
  }
}

fn answer_requests(edit connection: Connection) {
  socket = connection.socket
  loop {
    connection.mark_idle()
    Inbox.set_activity(socket, :reading)
    first = connection.read_line_or(
      protocol.max_request_size,
      inbox.round_began,
      () => inbox.is_asked(socket),
    )

    // A refusal closes the connection, since the client may be speaking some other protocol.
    answer_batch(edit connection, first) catch Refusal { reason } {
      return connection.send(Reply.refused(reason).line())
    }
  }
}

fn answer_query(edit connection: Connection, query: Query) {
  match query {
    :wait(condition) => { _released = wait(edit connection, parser.parse(condition)) }
    :facts => list_facts(edit connection)
    :after(condition) => {
      awaited = parser.parse(condition)
      guarded = parser.parse(read_guard(edit connection))
      guard(edit connection, [awaited, guarded])
    }
    :guard(condition) => guard(edit connection, [parser.parse(condition)])
  }
}

fn send_goodbye(socket: net.Conn, reason: listener.EndReason) {
  Inbox.remove(socket.id())
  goodbye: Reply = match reason {
    :full => :failed("the daemon has too many clients")
    :too_long => :refused(protocol.too_long)
    :draining | :idle | :stopped(_) | :closed | :aborted => return
  }

  _ = Net.write(socket, goodbye.line())
}
