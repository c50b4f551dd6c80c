// Answers `wait`, and a `guard` until it's released.
part of daemon

// However its connection ends, a waiter is taken off the board.
unique type Registration { id: WaiterId } cleanup leave(id)

fn leave(id: WaiterId) { board.change((state, _) => state.leave(id)) }

fn wait(edit connection: Connection, condition: Condition, is_guard: Bool = false) -> Registration {
  // The only release that's sent is one that the board has just decided on.
  claim before Reply.line(reply) {
    if reply is :released(sent) {
      last ask_status returned (decision, decided_at)
        and decision is :released
        and sent == decided_at
    }
  }

  board.wait_until(uptime())
  if not has_room_for_waiter() { fail listener.EndReason.full }
  waiter = Registration { id: board.change((state, _) => state.join(condition)) }
  Inbox.set_activity(connection.socket, :silent)
  news = board.news_for(waiter.id)
  var told = List<Blocker>()
  loop {
    (status, now) = ask_status(waiter.id, is_guard)
    match status {
      :released => {
        connection.send(Reply.released(now).line())
        return waiter
      }
      :unconfirmed(next_change) =>
        _ = connection.wait_for(news, time_until(next_change), () => has_news(waiter.id))
      :waiting(blockers, next_change) => {
        if blockers != told {
          connection.send(protocol.waiting_reply(blockers, now).line())
        }

        told = blockers
        connection.mark_idle()  // so that a shutdown doesn't wait for this client
        woken_by =
          connection.wait_for_input_or(news, time_until(next_change), () => has_news(waiter.id))
        if woken_by is :input { fail Refusal { reason: "nothing can be sent during a wait" } }
      }
    }

    // A large condition is costly to look at, and that mustn't slow a board that's catching up.
    board.wait_until(uptime())
  }
}

// Waiters stay until they're released, so they mustn't take the room that reports need.
fn has_room_for_waiter() -> Bool {
  max_waiters = options.effective_max_connections() / 4 * 3
  config.has_memory_for_growth() and board.read(state => state.waiter_count()) < max_waiters
}

// A guard begins in the change that releases it, so that no lapse can come in between.
fn ask_status(id: WaiterId, is_guard: Bool) -> (WaitStatus, Uptime) {
  board.change((state, tx) => {
    status = state.status(edit tx, id)
    if is_guard and status is :released { state.start_guard(id) }
    (status, state.now)
  })
}

fn has_news(id: WaiterId, ended: Uptime? = none) -> Bool {
  board.read(state => state.has_news(id, ended))
}

fn time_until(moment: Uptime) -> Duration { moment - uptime() }
