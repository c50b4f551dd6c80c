// *Downtime* is any time in which the daemon couldn't have heard bad news, though its process
// lived. It restarts every holding period, and is a lapse for every guard.
part of board

// A daemon that hasn't run for longer than this was stopped, starved of the processor, or on a
// machine that slept.
const max_silence = 1s

fn Board.count_long_silence_as_downtime(edit self, edit tx: Tx, clock: Uptime) {
  silence = clock - @last_ran
  if silence <= max_silence { return }
  tx.log_after_commit("holds: didn't run for {silence}, so holding periods start again")
  @come_back(edit tx, clock)
}

// Says that reports can't reach the daemon. A guard can't wait for the end of that to be told.
pub fn begin_downtime() { change((board, tx) => board.set_unreachable(edit tx, true)) }

fn Board.set_unreachable(edit self, edit tx: Tx, is_unreachable: Bool) {
  @is_unreachable = is_unreachable
  for id in @waiters.keys() { tx.wake_all(news_for(id)) }
}

// Says that reports couldn't reach the daemon until now, though it was running.
pub fn end_downtime() {
  // A watch restarts only if its latest look was before the downtime ended.
  while uptime() == read(board => board.last_ran) {
    if tasks.sleep(1ms) is not :woke { return }
  }

  now = uptime()
  shared_state.change(Shared, (board, tx) => {
    board.come_back(edit tx, now)
    board.set_unreachable(edit tx, false)
  })
}

fn Board.come_back(edit self, edit tx: Tx, now: Uptime) {
  require now > @last_ran

  @last_ran = now
  @move_to(edit tx, now)
  @up_since = now
  for id in @waiters.keys() { tx.wake_all(news_for(id)) }
}
