// A *batch* is the requests that have arrived on one connection, up to the first query.
part of daemon

// Answers the updates that have arrived, and then any one query. The updates all take effect before
// any is waited for, so bad news doesn't sit in line while an earlier one is saved.
fn answer_batch(edit connection: Connection, first: List<u8>?) {
  round = Inbox.round()

  // If the last batch left much in the buffer, this one may not empty the socket.
  has_room = connection.buffered_size() < max_batch_size / 2
  began = uptime()
  problem = buffer_input(edit connection)
  read_until = if problem is some(:closed) { end_of_time } else { began }
  var receipts = List<Receipt>()
  query = take_updates(edit connection, first, read_until, edit receipts) catch e {
    answer_updates(edit connection, receipts)
    fail e
  }

  if problem is some(:aborted) { fail listener.EndReason.aborted }
  if has_room and problem is none | some(:closed) and not has_request(connection) {
    Inbox.answer(connection.socket, round)
  }

  answer_updates(edit connection, receipts)
  answer_query(edit connection, query else return)
}

// Applies the updates that are ahead of the first query or refusal, and returns that query.
fn take_updates(
  edit connection: Connection,
  take first: List<u8>?,
  read_until: Uptime,
  edit receipts: List<Receipt>,
) -> Query? {
  var updates = List<Update>()
  query = read_updates(edit connection, first, edit updates) catch e {
    apply_updates(connection.socket, updates, read_until, edit receipts)
    fail e
  }

  apply_updates(connection.socket, updates, read_until, edit receipts)
  query
}

fn read_updates(
  edit connection: Connection,
  take first: List<u8>?,
  edit updates: List<Update>,
) -> Query? {
  var line = first else try next_request(edit connection)
  loop {
    match parse_request(line) {
      :update(update) => updates.push(update)
      :query(query) => return query
    }

    line = try next_request(edit connection)
  }
}

fn parse_request(line: [u8]) -> Request {
  request = Request.parse(line)
  if request is :update(update) and update.sent() > uptime() {
    kind = if update is :withdrawal(_, _) { "withdrawal" } else { "report" }
    fail Refusal { reason: "the {kind}'s time of sending is in the future" }
  }

  request
}

fn apply_updates(
  socket: net.ConnId,
  take updates: List<Update>,
  read_until: Uptime,
  edit receipts: List<Receipt>,
) {
  last_sent = updates.map(update => update.sent()).max() else return
  Inbox.set_activity(socket, :queued(max(read_until, last_sent)))
  outcome = intake.apply(updates)
  Inbox.set_activity(socket, :reading)
  receipts += outcome.receipts
  if outcome.refusal is some(refusal) { fail refusal }
}

// A report that's left on a broken connection may be bad news. It may also be old, or be meant to
// follow a wait, so all that it can do is make its fact unknown. That's all that a withdrawal does.
fn salvage_unread_updates(connection: Connection) {
  var unread = copy connection.buffered()
  limit = unread.size + max_batch_size
  while Net.read_some(connection.socket, edit unread, limit - unread.size) is :ok(1..) {}
  end = unread.find_last('\n') else return
  var updates = List<Update>()
  for line in unread[..end].split('\n') {
    request = parse_request(line) catch Refusal(_) { continue }
    match request {
      :update(:report(name, value, _, sent)) => updates.push(:report(name, value, 0s, sent))
      :update(:withdrawal(prefix, sent)) => updates.push(:withdrawal(prefix, sent))
      :query(_) => {}
    }
  }

  intake.apply_at_once(updates)
}
