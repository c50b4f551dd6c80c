// The state that all connections share: the facts, and who is waiting on them. It's told the time,
// and never waits.
import shared_state { SharedState, Table, Tx, Visitor }
import tasks
import ./conditions { Condition }
import ./facts { Report, Uptime }
import ./protocol { Refusal }
import ./watch { Blocker, Watch }

const max_facts = 100_000
const news = tasks.Notify.new()

pub shared port Shared = SharedState<Board>

pub type WaiterId = Int

// `has_news` is set if the watch has changed since the waiter last asked for its status.
type Waiter { names: Set<Text>, watch: Watch, has_news: Bool = false }

pub type Board {
  reports: Table<Text, Report> = Table(),
  waiters: Table<WaiterId, Waiter> = Table(),
  next_id: WaiterId = 0,
}

fn Board.visit_tables(edit self, edit visitor: Visitor) {
  @reports.visit(edit visitor)
  @waiters.visit(edit visitor)
}

pub fn new() -> SharedState<Board> { shared_state.new(Board {}, Board.visit_tables) }

// Replaces whatever was known about a fact. Every watch hears of it here, and not when its waiter's
// task next runs, by which time a second report could have hidden a lapse.
pub fn Board.report(edit self, edit tx: Tx, name: Str, report: Report, now: Uptime) {
  if @reports.size() >= max_facts and not @reports.has(name) {
    fail Refusal { reason: "there are already {max_facts} facts" }
  }

  @reports.put(name, report)
  for id in @waiters.keys_where((_, waiter) => waiter.names.has(name)) {
    edit waiter = @waiters.at_to_edit(id)
    waiter.watch.advance(now)
    waiter.watch.hear(name, report)
    waiter.has_news = true
    tx.wake_all(news_for(id))
  }
}

// The facts that are known, in the order of their names.
pub fn Board.current_reports(self, now: Uptime) -> List<(Text, Report)> {
  names = @reports.keys_where((_, report) => report.is_current(now)).sorted()
  names.map(name => (name, @reports.at(name)))
}

pub fn Board.join(edit self, condition: Condition, now: Uptime) -> WaiterId {
  names = Set.of(condition.names())
  var reports = Map<Text, Report>()
  for name in names {
    if @reports.get(name) is some(report) { reports[name] = report }
  }

  id = @next_id
  @next_id += 1
  @waiters.put(id, Waiter { names, watch: Watch.new(condition, reports, now) })
  id
}

pub fn Board.leave(edit self, id: WaiterId) { @waiters.remove(id) }

pub type Status = released | waiting(blockers: List<Blocker>, next_change: Uptime?)

// A release isn't remembered, so a waiter is never let go for a moment that has already passed.
pub fn Board.status(edit self, id: WaiterId, now: Uptime) -> Status {
  edit waiter = @waiters.at_to_edit(id)
  waiter.has_news = false
  waiter.watch.advance(now)
  if waiter.watch.is_met() { return :released }
  :waiting(waiter.watch.blockers(), waiter.watch.next_change())
}

pub fn Board.has_news(self, id: WaiterId) -> Bool { @waiters.at(id).has_news }

// This is woken when `has_news` becomes true.
pub fn news_for(id: WaiterId) -> tasks.Notify { news.derive(id) }
