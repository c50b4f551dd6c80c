// A released waiter can stay on the board as a guard, until it lapses or its step ends.
part of board

// Has a waiter that was released in this same change go on as a guard of its condition's last part.
pub fn Board.start_guard(edit self, id: WaiterId) {
  claim @waiters.get(id) is some(after)
    and (old @waiters).get(id) is some(before)
    and after.watch.guard is :holding
    and identical(after.watch.looks, before.watch.looks)
    and after.watch.release.look == before.watch.looks.size - 1

  guard = @waiters.at(id).watch.guard_last_part()
  @waiters.put(id, Waiter { names: Frozen.of(Set.of(guard.condition.names())), watch: guard })
}

pub type GuardStatus =
  | holding(next_change: Uptime)  // There's no lapse to tell of, unless there's unread news.
  | held                          // It held until its step ended.
  | lapsed(Lapse)

// `ended` is a time by which the guard's step had ended, if it has.
pub fn Board.guard_status(edit self, edit tx: Tx, id: WaiterId, ended: Uptime?) -> GuardStatus {
  require (ended else @now) <= @now

  // It has held only if all the news up to the step's end is in, there has been no downtime, and
  // every look from the release to that end found its condition true.
  claim if result is :held {
    ended is some(end)
      and end <= @heard_until
      and not @is_unreachable
      and @waiters.get(id) is some(after)
      and has_held_until(after.watch, end)
      and after.watch.now == @now
      and after.watch.looks[0].at >= @up_since
  }

  // While its step runs, no lapse is kept back.
  claim if ended is none and @waiters.get(id) is some(after) {
    (result is :holding(_)) == (after.watch.guard is :holding and not @is_unreachable)
      and (result is :lapsed(_) or has_held_until(after.watch, @now))
  }

  watch = @waiters.at(id).watch
  if watch.guard is :off { panic("the waiter is a guard") }

  // Clients ask often, and changing a watch copies it.
  if ended is none and watch.guard is :holding and not @has_news(id) {
    next_change = watch.next_change()
    if next_change > @now { return :holding(next_change) }
  }

  edit waiter = @waiters.at_to_edit(id)
  waiter.has_news = false
  waiter.watch.advance(@up_since, @now)
  guard = waiter.watch.guard
  is_after_end = ended is some(moment) and not guard.has_lapsed_by(moment)
  if guard is :lapsed(lapse, _) and not is_after_end { return :lapsed(lapse) }
  if @is_unreachable { return :lapsed(:daemon_down) }
  end = ended else return :holding(waiter.watch.next_change())
  if end <= @heard_until { return :held }
  @unconfirmed.put(id, end)
  tx.wake_all(condition_met)
  :holding(end_of_time)
}
