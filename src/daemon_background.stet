// The loops that have the sockets read whenever the board needs all the news.
part of daemon

const retry_delay = 250ms

// Whenever the board falls behind the clock, gives it what was sent meanwhile, until it's canceled.
fn keep_catching_up(socket: Path) {
  // The board may be behind again at once, and then that wait neither yields nor notices a cancel.
  while pacing.let_others_run() and board.wait_until_behind() {
    until = inbox.read_to_catch_up(socket)
    intake.replay(until)
    board.change((state, tx) => state.mark_caught_up(edit tx, until))
  }
}

// Whenever a waiter's condition is met, makes sure that no bad news is still unread, so that it can
// be released. In between, checks that news can still get in. Runs until it's canceled.
fn keep_confirming(socket: Path) {
  claim before board.Board.mark_heard(_, _, until) {
    last inbox.confirm_heard returned began and until == began
  }

  while not tasks.is_canceled() {
    {
      if board.wait_for_unconfirmed(inbox.probe_interval) {
        heard_until = inbox.confirm_heard(socket)
        board.change((state, tx) => state.mark_heard(edit tx, heard_until))
      } else {
        inbox.accept_queued(socket)
      }
    } catch e {
      if tasks.is_canceled() or listener.is_stopping() { return }
      Log.line("holds: reports can't reach the daemon, so it counts as down: {e}")
      wait_out_downtime(socket)
    }
  }
}

fn wait_out_downtime(socket: Path) {
  board.begin_downtime()
  while tasks.sleep(retry_delay) is :woke {
    inbox.accept_queued(socket) catch _ { continue }
    Log.line("holds: reports can reach the daemon, so holding periods start again")
    return board.end_downtime()
  }
}
