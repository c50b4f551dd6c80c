// Who is waiting, when they're woken, and when they're released.
part of board

const news = tasks.Notify.new()
const condition_met = tasks.Notify.new()

pub type WaiterId = Int

// `has_news` is set if the watch has changed since the waiter last asked for its status.
type Waiter { names: Frozen<Set<Text>>, watch: Watch, has_news: Bool = false }
  claim every name: Text { @names.has(name) == mentions(@watch.condition, name) }

pub fn Board.join(edit self, condition: Condition) -> WaiterId {
  claim not (old @waiters).has(result)
  claim @waiters.get(result) is some(waiter)
    and waiter.watch.condition.value == condition
    and waiter.watch.looks[0].at == @now

  names = Frozen.of(Set.of(condition.names()))
  reports = @reports_of(names)
  @next_expiry = min(@next_expiry, first_expiry(reports, @now))
  id = @next_id
  @next_id += 1
  @waiters.put(id, Waiter { names, watch: Watch.new(condition, reports, @now) })
  id
}

fn Board.reports_of(self, names: Set<Text>) -> Map<Text, Report> {
  claim every name: Text {
    if names.has(name) { result.get(name) == @notices.get(name)?.report }
  }

  var reports = Map<Text, Report>()
  for name in names {
    invariant every each: Text {
      reports.get(each)
        == if names.has(each) and not _rest.has(each) { @notices.get(each)?.report } else { none }
    }

    if @report_of(name) is some(report) { reports[name] = report }
  }

  reports
}

pub fn Board.waiter_count(self) -> Size { @waiters.size() }

pub fn Board.leave(edit self, id: WaiterId) {
  @waiters.remove(id)
  @unconfirmed.remove(id)
}

pub type WaitStatus =
  | released
  | unconfirmed(next_change: Uptime)  // The condition is met, unless there's unread news.
  | waiting(blockers: List<Blocker>, next_change: Uptime)

// A release isn't remembered, so a waiter is never let go for a moment that has already passed.
pub fn Board.status(edit self, edit tx: Tx, id: WaiterId) -> WaitStatus {
  claim @waiters.get(id) is some(after)
    and after.watch.now == @now
    and (result is not :waiting(_, _)) == is_true(after.watch.condition, after.watch.looks)

  // It's released only when the facts that satisfy its condition have done so since a moment whose
  // news is all in. That's enough, unless the board has fallen behind.
  claim @waiters.get(id) is some(after)
    and if has_stood_since(after.watch.condition, after.watch.looks, @heard_until) {
      result is :released or @now < @last_ran
    } else {
      result is not :released
    }

  // Nobody is released unless the board's own reports satisfy their condition by the clock, or for
  // time before the daemon was last down.
  claim if result is :released and @waiters.get(id) is some(after) {
    is_satisfied(after.watch.condition, @notices, @last_ran)
      and after.watch.looks[0].at >= @up_since
  }

  // One that has to wait is told exactly which facts are in its way.
  claim if result is :waiting(blockers, _) and @waiters.get(id) is some(after) {
    every blocker: Blocker {
      blockers.has(blocker) == blocks(blocker, after.watch.condition, after.watch.looks)
    }
  }

  edit waiter = @waiters.at_to_edit(id)
  waiter.has_news = false
  waiter.watch.advance(@up_since, @now)
  met_since = waiter.watch.met_since()
    else return :waiting(waiter.watch.blockers(), waiter.watch.next_change())
  if waiter.watch.stands_since(@heard_until)
      and still_stands(waiter.watch, proof_only(@notices), @heard_until, @last_ran) {
    return :released
  }

  @unconfirmed.put(id, met_since)
  tx.wake_all(condition_met)
  :unconfirmed(waiter.watch.next_change())
}

// Whether a condition would still stand at the clock's time, if no renewal is waiting to be read.
fn still_stands(
  watching: Watch,
  notices: ProofOnly<Table<Text, Notice>>,
  since: Uptime,
  clock: Uptime,
) -> Bool {
  require clock >= watching.now
  proved require every name: Text {
    if mentions(watching.condition, name) {
      is_copy(watching.reports.get(name), notices.get(name), watching.now)
    }
  }

  claim if result { is_satisfied(watching.condition, notices, clock) }
  claim if clock == watching.now {
    result == has_stood_since(watching.condition, watching.looks, since)
  }

  var later = copy watching
  if clock > later.now { later.advance(later.now, clock) }
  proof meaning.facts_hold_together(later.condition, later.looks)
  proof copies_agree(later.condition, later.looks[later.looks.size - 1], notices)
  later.stands_since(since)
}

pub fn Board.mark_heard(edit self, edit tx: Tx, until: Uptime) {
  @heard_until = until
  for id in @unconfirmed.keys_where((_, met_since) => met_since <= until) {
    @unconfirmed.remove(id)
    tx.wake_all(news_for(id))
  }
}

// Returns false if it's canceled or the time runs out first.
pub fn wait_for_unconfirmed(timeout: Duration) -> Bool {
  condition_met.wait_until(timeout, () => read(board => not board.unconfirmed.is_empty()))
}

// `ended` is as for `guard_status`.
pub fn Board.has_news(self, id: WaiterId, ended: Uptime? = none) -> Bool {
  waiter = @waiters.at(id)
  waiter.has_news
    or waiter.watch.now < @up_since
    or if waiter.watch.guard is :off {
      waiter.watch.stands_since(@heard_until)
    } else {
      @is_unreachable or ended is some(end) and end <= @heard_until
    }
}

// This is woken when `has_news` becomes true.
pub fn news_for(id: WaiterId) -> tasks.Notify { news.derive(id) }
