// The state that all connections share: the facts, and who is waiting on them.
part board_rules, board_time, board_downtime, withdrawal

import shared_state { SharedState, Table, Tx, Visitor }
import tasks
import ./conditions { Condition }
import ./facts { Report, Uptime, end_of_time, uptime }
import ./in_the_way { blocks }
import ./meaning { Look, has_stood_since, holds_at_once, is_known, is_true, mentions }
import ./ordering { Notice, Verdict, Withdrawal }
import ./protocol { Refusal, Update }
import ./roster { Roster }
import ./watch { Blocker, Lapse, LateNews, Watch }

const max_facts = 100_000

const sweep_interval = 5s
const max_drops_per_change = 5000  // A withdrawal can leave every fact to be dropped at once.

const news = tasks.Notify.new()
const condition_met = tasks.Notify.new()
const report_changed = tasks.Notify.new()
const report_saved = tasks.Notify.new()

pub shared port Shared = SharedState<Board>

pub type WaiterId = Int

// Counts the changes to the reports.
pub type Version = Int

// `has_news` is set if the watch has changed since the waiter last asked for its status.
type Waiter { names: Frozen<Set<Text>>, watch: Watch, has_news: Bool = false }
  claim every name: Text { @names.has(name) == mentions(@watch.condition, name) }

pub type Board {
  notices: Table<Text, Notice> = Table(),
  flipped: Table<Text, Uptime> = Table(),        // when a fact may last have had another value
  withdrawn: Table<Text, Withdrawal> = Table(),  // by prefix, while older reports may come
  waiters: Table<WaiterId, Waiter> = Table(),
  next_id: WaiterId = 0,
  heard_until: Uptime = 0s,  // Every report that was sent before this has been applied.
  unconfirmed: Table<WaiterId, Uptime> = Table(),  // whom to wake once `heard_until` gets that far
  changed: Table<Text, Version> = Table(),  // the facts whose latest change isn't on disk yet
  changed_prefixes: Table<Text, Version> = Table(),  // the same, for `withdrawn`
  listed: Roster = Roster.new(),
  unlisted: Table<Text, ()> = Table(),  // the facts whose latest change isn't in `listed` yet
  version: Version = 0,
  saved_version: Version = 0,
  pub readonly now: Uptime,           // This is `last_ran`, unless the board has fallen behind.
  last_ran: Uptime,                   // when the daemon last ran
  resumed_at: Uptime = 0s,            // when its last pause ended
  next_expiry: Uptime = end_of_time,  // No fact that's waited on expires between `now` and this.
  up_since: Uptime,                   // when it last came back from being down
  is_unreachable: Bool = false,       // Reports can't get in, though the daemon is running.
}
  claim @up_since <= @now <= @last_ran
  claim every prefix: Text {
    if @withdrawn.get(prefix) is some(withdrawal) { withdrawal.sent <= @now }
  }
  claim every id: WaiterId {
    if @waiters.get(id) is some(waiter) {
      id < @next_id and is_on_time(waiter.watch, @up_since, @now)
    }
  }
  // Every watch has the board's report of each of its facts.
  claim every id: WaiterId {
    every name: Text {
      if @waiters.get(id) is some(waiter) and waiter.names.has(name) {
        is_copy(waiter.watch.reports.get(name), @notices.get(name), @now)
      }
    }
  }
  // A change to a report stays on the list to be saved, until a version that has it is on disk.
  claim every method { loses_no_change(old self, self) }
  claim every method except [mark_saved] { @saved_version == old @saved_version }
  // It stays on the list for the roster too, until that's brought up to date.
  claim every method except [roster] { owes_roster_each_change(old self, self) }

fn Board.visit_tables(edit self, edit visitor: Visitor) {
  @notices.visit(edit visitor)
  @flipped.visit(edit visitor)
  @withdrawn.visit(edit visitor)
  @waiters.visit(edit visitor)
  @unconfirmed.visit(edit visitor)
  @changed.visit(edit visitor)
  @changed_prefixes.visit(edit visitor)
  @unlisted.visit(edit visitor)
}

pub fn new() -> SharedState<Board> {
  now = uptime()
  shared_state.new(Board { now, last_ran: now, up_since: now }, Board.visit_tables)
}

// Every change goes through here, so none can act before a pause or downtime is noticed.
pub fn change<R: Owned, E>(f: fn(edit Board, edit Tx) -> R fails E) -> R fails E {
  now = uptime()
  shared_state.change(Shared, (board, tx) => {
    board.set_time(edit tx, now)
    f(edit board, edit tx)
  })
}

pub fn read<R: Owned>(f: pure fn(Board) -> R) -> R { shared_state.read(Shared, f) }

// Goes between jobs that may each touch every fact, as they do after a large withdrawal. Back to
// back, they would keep word of a lapse from its guard, and could pass for downtime. Most are
// small, so unlike `pacing.let_others_run`, this yields only after a millisecond of work.
pub fn give_way() {
  _ = tasks.yield_now()
  check_clock()
}

// Makes room by dropping the reports that have expired, until it's canceled.
pub fn keep_sweeping() {
  while tasks.sleep(sweep_interval) is :woke {
    loop {
      is_finished = change((board, tx) => board.sweep(edit tx))
      _ = change((board, _) => board.roster())  // or dropped names would pile up until a listing
      if is_finished or tasks.sleep(1ms) is not :woke { break }
    }
  }
}

fn Board.report_of(self, name: Str) -> Report? { @notices.get(name)?.report }

// What came of an update. It's safe once `version` has been saved.
pub data Receipt { kind: ReceiptKind, fate: Fate, version: Version }

// A withdrawal's count is how many known facts became unknown.
pub type ReceiptKind = report | withdrawal(count: Size)

// An update that isn't accepted leaves its facts unknown.
pub type Fate =
  | accepted
  | too_late
  | unordered  // There's no telling whether it came before a report or withdrawal that disagrees.

pub fn Board.apply(edit self, edit tx: Tx, update: Update) -> Receipt {
  match update {
    :report(name, value, lifetime, sent) =>
      @report(edit tx, name, Notice { report: Report { value, expires: sent + lifetime }, sent })
    :withdrawal(prefix, sent) => @withdraw(edit tx, prefix, sent)
  }
}

// Takes in a report of a fact. Every watch hears of it here, and not when its waiter's task next
// runs, by which time a second report could have hidden a lapse.
pub fn Board.report(edit self, edit tx: Tx, name: Str, notice: Notice) -> Receipt {
  spec weighed = ordering.weigh((old self).last_word(name, notice.report), notice, old @now)
  claim fails == ((old @notices).size() >= 100_000 and not (old @notices).has(name))
  claim if succeeds {
    @notices.get(name) == weighed.kept and (result.fate is :accepted) == weighed.is_accepted
  }

  claim every other: Text {
    other == name or @notices.get(other) == (old @notices).get(other)
  }

  // A report that was sent before a withdrawal of its prefix doesn't undo it.
  claim every prefix: Text {
    if prefix.ends_with("/")
        and name.starts_with(prefix)
        and @withdrawn.get(prefix) is some(withdrawal)
        and notice.sent < withdrawal.sent {
      is_known_in(old @notices, name, @now) or not is_known_in(@notices, name, @now)
    }
  }

  // The receipt is for a version that no earlier save can have had.
  claim if succeeds {
    result.version > old @version and @changed.get(name) == result.version
  }

  // Each waiter whose condition has this fact hears of it, and no other is touched.
  claim every id: WaiterId {
    if succeeds and (old @waiters).get(id) is some(before) {
      @waiters.get(id) is some(after)
        and if before.names.has(name) {
          has_heard(before, after, name, weighed)
        } else {
          identical(after, before)
        }
    }
  }

  if @notices.size() >= max_facts and not @notices.has(name) {
    fail Refusal { reason: "there are already {max_facts} facts" }
  }

  verdict = ordering.weigh(@last_word(name, notice.report), notice, @now)
  if @report_of(name)?.value == (not verdict.kept.report.value) { @flipped.put(name, notice.sent) }

  // A report that was overtaken is only a renewal, unless it shows a lapse or an earlier flip.
  rewrites_past = verdict.shows_lapse
    or @flipped.get(name) is some(flip) and notice.sent < min(flip, verdict.kept.sent)
  ids = waiters_on(@waiters, name)
  @mark_changed(edit tx, name)
  @notices.put(name, verdict.kept)
  if not ids.is_empty() {
    @next_expiry = min(@next_expiry, verdict.kept.report.next_expiry(@now))
  }

  for done, id in ids {
    invariant every each: WaiterId { @waiters.has(each) == (old @waiters).has(each) }
    invariant every each: WaiterId {
      if @waiters.get(each) is some(after) and (old @waiters).get(each) is some(before) {
        if ids[..done].has(each) {
          has_heard(before, after, name, verdict) and is_on_time(after.watch, @up_since, @now)
        } else {
          identical(after, before)
        }
      }
    }

    @waiters.at_to_edit(id).hear(name, notice.sent, verdict, rewrites_past, @up_since, @now)
    tx.wake_all(news_for(id))
  }

  prove every id: WaiterId {
    if @waiters.get(id) is some(after) {
      (old @waiters).get(id) is some(before)
        and if before.names.has(name) {
          has_heard(before, after, name, verdict)
        } else {
          identical(after, before)
        }
    }
  }

  prove every other: Text {
    other == name or @notices.get(other) == (old @notices).get(other)
  }

  prove @notices.get(name) == verdict.kept

  is_late = protocol.is_stale(notice.sent, @now)
  fate: Fate = if verdict.is_accepted {
    :accepted
  } else if is_late {
    :too_late
  } else {
    :unordered
  }

  Receipt { kind: :report, fate, version: @version }
}

fn waiters_on(waiters: Table<WaiterId, Waiter>, name: Str) -> List<WaiterId> {
  claim every id: WaiterId {
    if waiters.get(id) is some(waiter) and waiter.names.has(name) { result.has(id) }
  }

  claim every id in result { waiters.get(id) is some(waiter) and waiter.names.has(name) }

  waiters.keys_where((_, waiter) => waiter.names.has(name))
}

fn Waiter.hear(
  edit self,
  name: Str,
  sent: Uptime,
  verdict: Verdict,
  rewrites_past: Bool,
  up_since: Uptime,
  now: Uptime,
) {
  claim has_heard(old self, self, name, verdict)
  claim if is_on_time(old @watch, up_since, now) { is_on_time(@watch, up_since, now) }

  report = verdict.kept.report
  @watch.advance(up_since, now)
  takes_nothing_away = not rewrites_past
    and report.is_current(now)
    and @watch.reports.get(name)?.value != (not report.value)
  first = if verdict.shows_lapse { Report { ..report, expires: now } } else { report }
  is_past = verdict.shows_lapse and report.is_current(now)
  @watch.hear(name, first, verdict.kept.sent, is_past)
  if not takes_nothing_away { @watch.allow_for(LateNews { name, sent }) }
  if verdict.shows_lapse { @watch.hear(name, report, verdict.kept.sent) }
  @has_news = true
}

// Returns false if there's more to drop.
fn Board.sweep(edit self, edit tx: Tx) -> Bool {
  claim has_only_dropped(old @notices, @notices, @now)

  for name in @flipped.keys_where((_, flip) => protocol.is_stale(flip, @now)) {
    @flipped.remove(name)
  }

  for prefix in @withdrawn.keys_where((_, withdrawal) => protocol.is_stale(withdrawal.sent, @now)) {
    @mark_prefix_changed(edit tx, prefix)
    @withdrawn.remove(prefix)
  }

  names = @notices.keys_where((_, notice) => notice.can_be_dropped(@now))
  prove every name in names {
    @notices.get(name) is some(notice) and notice.report.expires <= @now and @now - notice.sent > 5s
  }

  for dropped in names.first_items(max_drops_per_change) { @drop(edit tx, dropped) }

  names.size <= max_drops_per_change
}

fn Board.drop(edit self, edit tx: Tx, name: Str) {
  proved require if @notices.get(name) is some(notice) { notice.report.expires <= @now }
  claim not @notices.has(name)
  claim every other: Text {
    other == name or @notices.get(other) == (old @notices).get(other)
  }

  @mark_changed(edit tx, name)
  if @report_of(name) is some(report) { @flipped.put(name, report.expires) }
  @notices.remove(name)
}

// Every report as it stands now. Some may have expired.
pub fn Board.roster(edit self) -> Roster {
  names = @unlisted.keys().sorted()
  @listed = @listed.updated(names.map(name => roster.Change { name, report: @report_of(name) }))
  for name in names { @unlisted.remove(name) }
  @listed
}

pub fn Board.join(edit self, condition: Condition) -> WaiterId {
  claim not (old @waiters).has(result)
  claim @waiters.get(result) is some(waiter)
    and waiter.watch.condition.value == condition
    and waiter.watch.looks[0].at == @now

  names = Frozen.of(Set.of(condition.names()))
  reports = @reports_of(names)
  @next_expiry = min(@next_expiry, first_expiry(reports, @now))
  id = @next_id
  @next_id += 1
  @waiters.put(id, Waiter { names, watch: Watch.new(condition, reports, @now) })
  id
}

fn Board.reports_of(self, names: Set<Text>) -> Map<Text, Report> {
  claim every name: Text {
    if names.has(name) { result.get(name) == @notices.get(name)?.report }
  }

  var reports = Map<Text, Report>()
  for name in names {
    invariant every each: Text {
      reports.get(each)
        == if names.has(each) and not _rest.has(each) { @notices.get(each)?.report } else { none }
    }

    if @report_of(name) is some(report) { reports[name] = report }
  }

  reports
}

pub fn Board.waiter_count(self) -> Size { @waiters.size() }

pub fn Board.leave(edit self, id: WaiterId) {
  @waiters.remove(id)
  @unconfirmed.remove(id)
}

pub type WaitStatus =
  | released
  | unconfirmed(next_change: Uptime)  // The condition is met, unless there's unread news.
  | waiting(blockers: List<Blocker>, next_change: Uptime)

// A release isn't remembered, so a waiter is never let go for a moment that has already passed.
pub fn Board.status(edit self, edit tx: Tx, id: WaiterId) -> WaitStatus {
  claim @waiters.get(id) is some(after)
    and after.watch.now == @now
    and (result is not :waiting(_, _)) == is_true(after.watch.condition, after.watch.looks)

  // It's released only when the facts that satisfy its condition have done so since a moment whose
  // news is all in. That's enough, unless the board has fallen behind.
  claim @waiters.get(id) is some(after)
    and if has_stood_since(after.watch.condition, after.watch.looks, @heard_until) {
      result is :released or @now < @last_ran
    } else {
      result is not :released
    }

  // Nobody is released unless the board's own reports satisfy their condition by the clock, or for
  // time before the daemon was last down.
  claim if result is :released and @waiters.get(id) is some(after) {
    is_satisfied(after.watch.condition, @notices, @last_ran)
      and after.watch.looks[0].at >= @up_since
  }

  // One that has to wait is told exactly which facts are in its way.
  claim if result is :waiting(blockers, _) and @waiters.get(id) is some(after) {
    every blocker: Blocker {
      blockers.has(blocker) == blocks(blocker, after.watch.condition, after.watch.looks)
    }
  }

  edit waiter = @waiters.at_to_edit(id)
  waiter.has_news = false
  waiter.watch.advance(@up_since, @now)
  met_since = waiter.watch.met_since()
    else return :waiting(waiter.watch.blockers(), waiter.watch.next_change())
  if waiter.watch.stands_since(@heard_until)
      and still_stands(waiter.watch, proof_only(@notices), @heard_until, @last_ran) {
    return :released
  }

  @unconfirmed.put(id, met_since)
  tx.wake_all(condition_met)
  :unconfirmed(waiter.watch.next_change())
}

// Whether a condition would still stand at the clock's time, if no renewal is waiting to be read.
fn still_stands(
  watching: Watch,
  notices: ProofOnly<Table<Text, Notice>>,
  since: Uptime,
  clock: Uptime,
) -> Bool {
  require clock >= watching.now
  proved require every name: Text {
    if mentions(watching.condition, name) {
      is_copy(watching.reports.get(name), notices.get(name), watching.now)
    }
  }

  claim if result { is_satisfied(watching.condition, notices, clock) }
  claim if clock == watching.now {
    result == has_stood_since(watching.condition, watching.looks, since)
  }

  var later = copy watching
  if clock > later.now { later.advance(later.now, clock) }
  proof meaning.facts_hold_together(later.condition, later.looks)
  proof copies_agree(later.condition, later.looks[later.looks.size - 1], notices)
  later.stands_since(since)
}

// Has a waiter that was released in this same change go on as a guard of its condition's last part.
pub fn Board.start_guard(edit self, id: WaiterId) {
  claim @waiters.get(id) is some(after)
    and (old @waiters).get(id) is some(before)
    and after.watch.guard is :holding
    and identical(after.watch.looks, before.watch.looks)
    and after.watch.release.look == before.watch.looks.size - 1

  guard = @waiters.at(id).watch.guard_last_part()
  @waiters.put(id, Waiter { names: Frozen.of(Set.of(guard.condition.names())), watch: guard })
}

pub type GuardStatus =
  | holding(next_change: Uptime)  // There's no lapse to tell of, unless there's unread news.
  | held                          // It held until its step ended.
  | lapsed(Lapse)

// `ended` is a time by which the guard's step had ended, if it has.
pub fn Board.guard_status(edit self, edit tx: Tx, id: WaiterId, ended: Uptime?) -> GuardStatus {
  require (ended else @now) <= @now

  // It has held only if all the news up to the step's end is in, there has been no downtime, and
  // every look from the release to that end found its condition true.
  claim if result is :held {
    ended is some(end)
      and end <= @heard_until
      and not @is_unreachable
      and @waiters.get(id) is some(after)
      and has_held_until(after.watch, end)
      and after.watch.now == @now
      and after.watch.looks[0].at >= @up_since
  }

  // While its step runs, no lapse is kept back.
  claim if ended is none and @waiters.get(id) is some(after) {
    (result is :holding(_)) == (after.watch.guard is :holding and not @is_unreachable)
      and (result is :lapsed(_) or has_held_until(after.watch, @now))
  }

  watch = @waiters.at(id).watch
  if watch.guard is :off { panic("the waiter is a guard") }

  // Clients ask often, and changing a watch copies it.
  if ended is none and watch.guard is :holding and not @has_news(id) {
    next_change = watch.next_change()
    if next_change > @now { return :holding(next_change) }
  }

  edit waiter = @waiters.at_to_edit(id)
  waiter.has_news = false
  waiter.watch.advance(@up_since, @now)
  guard = waiter.watch.guard
  is_after_end = ended is some(moment) and not guard.has_lapsed_by(moment)
  if guard is :lapsed(lapse, _) and not is_after_end { return :lapsed(lapse) }
  if @is_unreachable { return :lapsed(:daemon_down) }
  end = ended else return :holding(waiter.watch.next_change())
  if end <= @heard_until { return :held }
  @unconfirmed.put(id, end)
  tx.wake_all(condition_met)
  :holding(end_of_time)
}

pub fn Board.mark_heard(edit self, edit tx: Tx, until: Uptime) {
  @heard_until = until
  for id in @unconfirmed.keys_where((_, met_since) => met_since <= until) {
    @unconfirmed.remove(id)
    tx.wake_all(news_for(id))
  }
}

// Returns false if it's canceled or the time runs out first.
pub fn wait_for_unconfirmed(timeout: Duration) -> Bool {
  condition_met.wait_until(timeout, () => read(board => not board.unconfirmed.is_empty()))
}

// `ended` is as for `guard_status`.
pub fn Board.has_news(self, id: WaiterId, ended: Uptime? = none) -> Bool {
  waiter = @waiters.at(id)
  waiter.has_news
    or waiter.watch.now < @up_since
    or if waiter.watch.guard is :off {
      waiter.watch.stands_since(@heard_until)
    } else {
      @is_unreachable or ended is some(end) and end <= @heard_until
    }
}

// This is woken when `has_news` becomes true.
pub fn news_for(id: WaiterId) -> tasks.Notify { news.derive(id) }

fn Board.mark_changed(edit self, edit tx: Tx, name: Str) {
  @version += 1
  @changed.put(name, @version)
  @unlisted.put(name, ())
  tx.wake_all(report_changed)
}

fn Board.mark_prefix_changed(edit self, edit tx: Tx, prefix: Str) {
  @version += 1
  @changed_prefixes.put(prefix, @version)
  tx.wake_all(report_changed)
}

// What the disk needs to be as of `version`. A fact with no report has been dropped.
pub data Unsaved { reports: Map<Text, Report?>, is_withdrawn: Map<Text, Bool>, version: Version }

pub fn unsaved() -> Unsaved { read(board => board.unsaved()) }

fn Board.unsaved(self) -> Unsaved {
  claim result.version == @version
  claim every name: Text {
    if result.reports.get(name) is some(latest) {
      latest == @notices.get(name)?.report
    } else {
      not @changed.has(name)
    }
  }

  var reports = Map<Text, Report?>()
  names = @changed.keys()
  prove every name: Text {
    if @changed.has(name) { names.has(name) }
  }

  for done, name in names {
    invariant every each: Text {
      if reports.get(each) is some(latest) {
        latest == @notices.get(each)?.report
      } else {
        not names[..done].has(each)
      }
    }

    reports[name] = @report_of(name)
  }

  is_withdrawn = Map.of(@changed_prefixes.keys(), prefix => (prefix, @withdrawn.has(prefix)))
  Unsaved { reports, is_withdrawn, version: @version }
}

pub fn Board.mark_saved(edit self, edit tx: Tx, version: Version) {
  claim @saved_version == version

  for name in @changed.keys() {
    invariant every each: Text {
      if (old @changed).get(each) is some(owed) and owed > version { @changed.get(each) == owed }
    }

    if @changed.at(name) <= version { @changed.remove(name) }
  }

  @changed_prefixes.retain((_, owed) => owed > version)
  @saved_version = version
  tx.wake_all(report_saved)
}

// Returns false if it's canceled first.
pub fn wait_for_unsaved() -> Bool {
  report_changed.wait_until(forever, () => read(board => board.saved_version < board.version))
}

// Returns the version that's on disk, which is less than `version` if the time ran out first.
pub fn wait_until_saved(version: Version, timeout: Duration) -> Version {
  _ = report_saved.wait_until(timeout, () => read(board => board.saved_version >= version))
  read(board => board.saved_version)
}
