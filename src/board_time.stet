// The board's time normally follows the clock. But it *falls behind* after a pause, and when a fact
// that someone waits on expires, because the sockets may hold reports that were sent in time. It
// stays there until the daemon has read them, and each is applied at the time that it was sent.
part of board

const heartbeat_interval = 50ms
const min_pause = 2 * heartbeat_interval

// Reports, and word of an expiry, are due within 2 s however much there is to catch up with.
const max_lag = 1500ms

const fell_behind = tasks.Notify.new()
const time_moved = tasks.Notify.new()

// Shows that the daemon is running, even when nothing happens, until it's canceled.
pub fn keep_time() {
  while tasks.sleep(heartbeat_interval) is :woke { check_clock() }
}

fn check_clock() {
  change((_, _) => {})
}

// Returns once the board's time has reached a moment that the clock has, even in a canceled task.
pub fn wait_until(moment: Uptime) {
  check_clock()
  while read(board => board.now) < moment {
    _ = tasks.uncanceled(
      forever,
      () => time_moved.wait_until(max_lag, () => read(board => board.now >= moment)),
    )
    check_clock()
  }
}

// Returns false if it's canceled first.
pub fn wait_until_behind() -> Bool {
  fell_behind.wait_until(forever, () => read(board => board.now < board.last_ran))
}

fn Board.set_time(edit self, edit tx: Tx, clock: Uptime) {
  require clock >= @last_ran
  claim @last_ran == clock and old @now <= @now and clock - @now <= 1500ms
  claim @up_since == if clock - old @last_ran > 1s { clock } else { old @up_since }

  silence = clock - @last_ran
  @count_long_silence_as_downtime(edit tx, clock)
  if silence > min_pause { @resumed_at = clock }
  @last_ran = clock
  may_miss_news = @now < @resumed_at or @next_expiry <= clock
  @move_to(edit tx, if may_miss_news and not @waiters.is_empty() { clock - max_lag } else { clock })
  if @now < clock { tx.wake_all(fell_behind) }
}

// Lets time pass, as far as a moment that the clock has reached. It never goes back.
pub fn Board.move_to(edit self, edit tx: Tx, moment: Uptime) {
  require moment <= @last_ran
  claim @now == max(old @now, moment)

  if moment <= @now { return }
  @now = moment
  tx.wake_all(time_moved)
}

// Says that the reports which were written by this moment have been applied.
pub fn Board.mark_caught_up(edit self, edit tx: Tx, moment: Uptime) {
  require moment <= @last_ran

  @move_to(edit tx, moment)
  var first = end_of_time
  @waiters.each((_, waiter) => { first = min(first, first_expiry(waiter.watch.reports, @now)) })
  @next_expiry = first
  @set_time(edit tx, @last_ran)
}

fn first_expiry(reports: Map<Text, Report>, now: Uptime) -> Uptime {
  var first = end_of_time
  for _, report in reports { first = min(first, report.next_expiry(now)) }
  first
}
