// The state that all connections share: the facts, and who is waiting on them.
part board_time, board_downtime, board_reports, board_withdrawals, board_waiters, board_guards
part board_sweeping, board_saving, board_rules

import shared_state { SharedState, Table, Tx, Visitor }
import tasks
import ./conditions { Condition }
import ./facts { Report, Uptime, end_of_time, uptime }
import ./in_the_way { blocks }
import ./meaning { Look, has_stood_since, holds_at_once, is_known, is_true, mentions }
import ./ordering { Notice, Verdict, Withdrawal }
import ./protocol { Refusal, Update }
import ./roster { Roster }
import ./watch { Blocker, Lapse, LateNews, Watch }

pub shared port Shared = SharedState<Board>

pub type Board {
  notices: Table<Text, Notice> = Table(),
  flipped: Table<Text, Uptime> = Table(),        // when a fact may last have had another value
  withdrawn: Table<Text, Withdrawal> = Table(),  // by prefix, while older reports may come
  waiters: Table<WaiterId, Waiter> = Table(),
  next_id: WaiterId = 0,
  heard_until: Uptime = 0s,  // Every report that was sent before this has been applied.
  unconfirmed: Table<WaiterId, Uptime> = Table(),  // whom to wake once `heard_until` gets that far
  changed: Table<Text, Version> = Table(),  // the facts whose latest change isn't on disk yet
  changed_prefixes: Table<Text, Version> = Table(),  // the same, for `withdrawn`
  listed: Roster = Roster.new(),
  unlisted: Table<Text, ()> = Table(),  // the facts whose latest change isn't in `listed` yet
  version: Version = 0,
  saved_version: Version = 0,
  pub readonly now: Uptime,           // This is `last_ran`, unless the board has fallen behind.
  last_ran: Uptime,                   // when the daemon last ran
  resumed_at: Uptime = 0s,            // when its last pause ended
  next_expiry: Uptime = end_of_time,  // No fact that's waited on expires between `now` and this.
  up_since: Uptime,                   // when it last came back from being down
  is_unreachable: Bool = false,       // Reports can't get in, though the daemon is running.
}
  claim @up_since <= @now <= @last_ran
  claim every prefix: Text {
    if @withdrawn.get(prefix) is some(withdrawal) { withdrawal.sent <= @now }
  }
  claim every id: WaiterId {
    if @waiters.get(id) is some(waiter) {
      id < @next_id and is_on_time(waiter.watch, @up_since, @now)
    }
  }
  // Every watch has the board's report of each of its facts.
  claim every id: WaiterId {
    every name: Text {
      if @waiters.get(id) is some(waiter) and waiter.names.has(name) {
        is_copy(waiter.watch.reports.get(name), @notices.get(name), @now)
      }
    }
  }
  // A change to a report stays on the list to be saved, until a version that has it is on disk.
  claim every method { loses_no_change(old self, self) }
  claim every method except [mark_saved] { @saved_version == old @saved_version }
  // It stays on the list for the roster too, until that's brought up to date.
  claim every method except [roster] { owes_roster_each_change(old self, self) }

fn Board.visit_tables(edit self, edit visitor: Visitor) {
  @notices.visit(edit visitor)
  @flipped.visit(edit visitor)
  @withdrawn.visit(edit visitor)
  @waiters.visit(edit visitor)
  @unconfirmed.visit(edit visitor)
  @changed.visit(edit visitor)
  @changed_prefixes.visit(edit visitor)
  @unlisted.visit(edit visitor)
}

pub fn new() -> SharedState<Board> {
  now = uptime()
  shared_state.new(Board { now, last_ran: now, up_since: now }, Board.visit_tables)
}

// Every change goes through here, so none can act before a pause or downtime is noticed.
pub fn change<R: Owned, E>(f: fn(edit Board, edit Tx) -> R fails E) -> R fails E {
  now = uptime()
  shared_state.change(Shared, (board, tx) => {
    board.set_time(edit tx, now)
    f(edit board, edit tx)
  })
}

pub fn read<R: Owned>(f: pure fn(Board) -> R) -> R { shared_state.read(Shared, f) }

// Goes between jobs that may each touch every fact, as they do after a large withdrawal. Back to
// back, they would keep word of a lapse from its guard, and could pass for downtime. Most are
// small, so unlike `pacing.let_others_run`, this yields only after a millisecond of work.
pub fn give_way() {
  _ = tasks.yield_now()
  check_clock()
}

fn Board.report_of(self, name: Str) -> Report? { @notices.get(name)?.report }

// What came of an update. It's safe once `version` has been saved.
pub data Receipt { kind: ReceiptKind, fate: Fate, version: Version }

// A withdrawal's count is how many known facts became unknown.
pub type ReceiptKind = report | withdrawal(count: Size)

// An update that isn't accepted leaves its facts unknown.
pub type Fate =
  | accepted
  | too_late
  | unordered  // It's a report that can't be put in order with an update that disagrees.

pub fn Board.apply(edit self, edit tx: Tx, update: Update) -> Receipt {
  match update {
    :report(name, value, lifetime, sent) =>
      @report(edit tx, name, Notice { report: Report { value, expires: sent + lifetime }, sent })
    :withdrawal(prefix, sent) => @withdraw(edit tx, prefix, sent)
  }
}

// Every report as it stands now. Some may have expired.
pub fn Board.roster(edit self) -> Roster {
  names = @unlisted.keys().sorted()
  @listed = @listed.updated(names.map(name => roster.Change { name, report: @report_of(name) }))
  for name in names { @unlisted.remove(name) }
  @listed
}
