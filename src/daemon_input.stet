// Reads what has already arrived on a connection, without waiting for more.
part of daemon

// This is about five times what Linux lets a socket hold by default, so a batch has all that had
// arrived when it began, even if its client never stops sending.
const max_batch_size = 1 << 20

// Returns what kept it from reading, such as the end of the input, or an earlier reply that
// couldn't be sent.
fn buffer_input(edit connection: Connection) -> listener.EndReason? {
  while connection.buffered_size() < max_batch_size and Net.peek(connection.socket) is not :quiet {
    // What came before the end of the input still counts, and the next read finds the end again.
    connection.fill_buffer() catch e { return e }
  }

  none
}

fn next_request(edit connection: Connection) -> List<u8>? {
  if has_request(connection) { connection.read_line(protocol.max_request_size) } else { none }
}

fn has_request(connection: Connection) -> Bool { connection.buffered().has('\n') }

// A round can't tell the end of a client's input from more of it, and would wait for its replies.
fn notice_hang_up(edit connection: Connection) {
  if has_request(connection) or Net.peek(connection.socket) is :quiet { return }
  Inbox.set_activity(connection.socket, :reading)
  connection.fill_buffer() catch e {
    if e is :aborted { fail e }
    if e is :closed { Inbox.set_activity(connection.socket, :silent) }
  }
}
