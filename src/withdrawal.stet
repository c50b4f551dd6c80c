// A withdrawal takes all the facts under a prefix in one change to the board. Nothing else runs
// meanwhile, so it visits each fact once and each waiter once, and not each waiter for each fact.
part of board

// Weighs each known fact under the prefix against a report of 0s that was sent at `sent`.
pub fn Board.withdraw(edit self, edit tx: Tx, prefix: Str, sent: Uptime) -> Receipt {
  require sent <= @now

  names = @notices.keys_where(
    (name, notice) => notice.report.is_current(@now) and name.starts_with(prefix)
  )
  ids = @waiters.keys_where((_, waiter) => waiter.names.any(name => name.starts_with(prefix)))
  @remember(edit tx, prefix, Withdrawal { sent, is_stamped: true })
  for name in names { @mark_changed(edit tx, name) }
  count = withdraw_each(edit @notices, names, sent, @now)
  for id in ids {
    @waiters.at_to_edit(id).hear_withdrawal(prefix, sent, @notices, @up_since, @now)
    tx.wake_all(news_for(id))
  }

  Receipt { is_accepted: not protocol.is_stale(sent, @now), version: @version, withdrew: count }
}

// Returns how many of these facts are now unknown.
fn withdraw_each(
  edit notices: Table<Text, Notice>,
  names: [Text],
  sent: Uptime,
  now: Uptime,
) -> Size {
  var count = 0
  for name in names {
    kept = notices.at(name).after_withdrawal(sent, now)
    notices.put(name, kept)
    if not kept.report.is_current(now) { count += 1 }
  }

  count
}

// `notices` is what the withdrawal has left. A fact under the prefix that's still known was
// reported after the withdrawal was sent, so it lapsed in between.
fn Waiter.hear_withdrawal(
  edit self,
  prefix: Str,
  sent: Uptime,
  notices: Table<Text, Notice>,
  up_since: Uptime,
  now: Uptime,
) {
  var gone = Map<Text, Report>(), spared = Map<Text, Notice>()
  for name in @names.value {
    if name.starts_with(prefix) and notices.get(name) is some(notice) {
      if notice.report.is_current(now) { spared[name] = notice } else { gone[name] = notice.report }
    }
  }

  @watch.advance(up_since, now)
  @watch.hear_together(gone)
  for name, notice in spared {
    @watch.hear(name, Report { ..notice.report, expires: now }, notice.sent, is_past: true)
  }

  @watch.allow_for(LateNews { name: prefix, sent, is_prefix: true })
  for name, notice in spared { @watch.hear(name, notice.report, notice.sent) }
  @has_news = true
}

// A report that was sent before a withdrawal may still be unread, and be its fact's first.
pub fn Board.remember(edit self, edit tx: Tx, prefix: Str, withdrawal: Withdrawal) {
  @mark_prefix_changed(edit tx, prefix)
  if @withdrawn.get(prefix) is some(other) and other.sent > withdrawal.sent { return }
  @withdrawn.put(prefix, withdrawal)
}

// The latest that has been said of a fact, by a report of it or by a withdrawal.
fn Board.last_word(self, name: Str, arriving: Report) -> Notice? {
  withdrawal = latest_withdrawal(@withdrawn, name) else return @notices.get(name)
  withdrawal.or_newer(@notices.get(name), arriving, @now)
}

fn latest_withdrawal(withdrawn: Table<Text, Withdrawal>, name: Str) -> Withdrawal? {
  var latest: Withdrawal? = none
  for at, byte in name.bytes {
    if byte != '/' { continue }
    withdrawal = withdrawn.get(name[..at + 1]) else continue
    if not (latest is some(other) and other.sent > withdrawal.sent) { latest = withdrawal }
  }

  latest
}
