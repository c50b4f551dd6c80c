// Answers `guard`, and the `ping` and `done` that follow its release.
part of daemon

fn read_guard(edit connection: Connection) -> Text {
  Inbox.set_activity(connection.socket, :silent)
  :query(:guard(condition)) = Request.parse(connection.read_line(protocol.max_request_size))
    else fail Refusal { reason: "`after` has to be followed by `guard CONDITION`" }
  condition
}

// Waits for all of these conditions at once, and then guards the last, until it lapses or has held
// for as long as the client needed.
fn guard(edit connection: Connection, take conditions: List<Condition>) {
  // It says `held` only when the board has just decided so.
  claim before Reply.line(reply) { reply is not :held or last ask_guard_status returned :held }

  waiter = wait(edit connection, :at_least(conditions.size, conditions), is_guard: true)
  news = board.news_for(waiter.id)
  var ended: Uptime? = none
  loop {
    request = next_guard_request(edit connection)
    if request is some(:done) and ended is none { ended = uptime() }
    if ended is some(end) { board.wait_until(end) }
    next_change = match ask_guard_status(waiter.id, ended) {
      :holding(at) => at
      :held => return connection.send(Reply.held.line())
      :lapsed(lapse) => return connection.send(protocol.lapse_reply(lapse).line())
    }

    if request is some(:ping) { connection.send(Reply.pong.line()) }
    connection.mark_idle()
    _ = connection.wait_for_more_input_or(
      news,
      time_until(next_change),
      () => has_news(waiter.id, ended),
    )
    if next_change <= uptime() { board.wait_until(next_change) }
  }
}

fn next_guard_request(edit connection: Connection) -> GuardRequest? {
  // A stream of news could otherwise end every wait before it had read anything.
  _ = buffer_input(edit connection)
  line = next_request(edit connection) else {
    if connection.buffered_size() > protocol.max_request_size { fail listener.EndReason.too_long }
    return none
  }

  GuardRequest.parse(line)
}

fn ask_guard_status(id: WaiterId, ended: Uptime?) -> GuardStatus {
  board.change((state, tx) => state.guard_status(edit tx, id, ended))
}
