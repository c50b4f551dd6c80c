// Drops the reports and withdrawals that can no longer matter.
part of board

const sweep_interval = 5s
const max_drops_per_change = 5000  // A withdrawal can leave every fact to be dropped at once.

// Makes room by dropping the reports that have expired, until it's canceled.
pub fn keep_sweeping() {
  while tasks.sleep(sweep_interval) is :woke {
    loop {
      is_finished = change((board, tx) => board.sweep(edit tx))
      _ = change((board, _) => board.roster())  // or dropped names would pile up until a listing
      if is_finished or tasks.sleep(1ms) is not :woke { break }
    }
  }
}

// Returns false if there's more to drop.
fn Board.sweep(edit self, edit tx: Tx) -> Bool {
  claim has_only_dropped(old @notices, @notices, @now)

  for name in @flipped.keys_where((_, flip) => protocol.is_stale(flip, @now)) {
    @flipped.remove(name)
  }

  for prefix in @withdrawn.keys_where((_, withdrawal) => protocol.is_stale(withdrawal.sent, @now)) {
    @mark_prefix_changed(edit tx, prefix)
    @withdrawn.remove(prefix)
  }

  names = @notices.keys_where((_, notice) => notice.can_be_dropped(@now))
  prove every name in names {
    @notices.get(name) is some(notice) and notice.report.expires <= @now and @now - notice.sent > 5s
  }

  for dropped in names.first_items(max_drops_per_change) { @drop(edit tx, dropped) }

  names.size <= max_drops_per_change
}

fn Board.drop(edit self, edit tx: Tx, name: Str) {
  proved require if @notices.get(name) is some(notice) { notice.report.expires <= @now }
  claim not @notices.has(name)
  claim every other: Text {
    other == name or @notices.get(other) == (old @notices).get(other)
  }

  @mark_changed(edit tx, name)
  if @report_of(name) is some(report) { @flipped.put(name, report.expires) }
  @notices.remove(name)
}
